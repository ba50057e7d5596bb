[seed 12]

DOCTOR DIMMOCK
a moth, and an authority on the moon

A moth, an expert on the moon,
mistook the time (for it was noon),
mistook the flytrap for a lamp,
and landed, dignified but damp.
“Ah, enter,” said the plant. “I'm deep
in higher sums. But they will keep.”

    “I study moons. So far I've found
     some ninety, all quite near the ground.
     Excuse me if I sway and hum.
     I fell, at lunch, in someone's RUM.”
The flytrap saw a sum begun,
and, showing working, murmured, “One.”
The guest now had a nasty hunch:
that word again, and she was lunch.

“This baba's dry. It's missing some...”
    “It should be soaked in...
        old sea water”
“Jamaica! What does cane become?”
    “They turn it into...
        a dRUMstick—”
“Two.”

                * * *

MRS PIMLOTT
a ladybird, collecting for charity

A ladybird, in red and black,
with seven spots upon her back,
came up the path, and shook a tin,
and, as the leaf stood wide, walked in.
“Come in, old thing!” the flytrap cried.
“There's bags of room! I'm all inside!”

    “Has Doctor Dimmock been this way?
     I'm told she planned to call today.”
“Top hole! She's staying for a spell!
Inside! And going down quite well!”
    “Those are her glasses, I could swear.”
“I need them, dear, to do my hair.”

    “It's for the Fire Brigade. You know,
     my house burnt down not long ago.
     Excuse the gravy on my thigh.
     I stopped off briefly in a PIE.”
The flytrap, loud as any gun
till now, leaned in and murmured, “One.”
The guest could count as well, and found
that word must not come twice around.

“Those apples are in good supply.”
    “They'd make a lovely...
        baked goods”
“I've mincemeat in, with Christmas nigh.”
    “I'd love a hot mince...
        a PIEce—”
“Two.”

                * * *

THE VISITORS' BOOK

Doctor Dimmock  rum  (stayed for dinner)
Mrs Pimlott     pie  (stayed for dinner)

Left: none. Stayed: two.
