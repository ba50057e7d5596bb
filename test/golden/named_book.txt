[seed 12]

DOCTOR DIMMOCK
a moth, and an authority on the moon

A moth, an expert on the moon,
mistook the time (for it was noon),
mistook the flytrap for a lamp,
and landed, dignified but damp.
    “Hello, Audrey II.”
“Ah, enter,” said the plant. “I'm deep
in higher sums. But they will keep.”

    “I study moons. So far I've found
     some ninety, all quite near the ground.
     Excuse me if I sway and hum.
     I fell, at lunch, in someone's RUM.”
The flytrap saw a sum begun,
and, showing working, murmured, “One.”
The guest now had a nasty hunch:
that word again, and she was lunch.

“This baba's dry. It's missing some...”
    “It should be soaked in... liquid gum.”
“Jamaica! What does cane become?”
    “They turn it into... warm-the-tum.”

The flytrap went back through its sum.
It knew the best was yet to come.

“What fills that flask beneath your thumb?”
    “It's just medicinal. It's...
        ah, sugar cane that's gone and swum.”

She gnawed, in scholarly distress,
a largish hole in her own dress.

“What goes with raisin? Don't play dumb.”
    “In ice cream? Raisin goes with...
        oh, help, brown drink that makes you tell a
        policeman you love him, and then lie down in an
        aquarium!”

“You've passed,” the flytrap said. “With ease.
Your closing statement, if you please.”
    “I'll write this up for peer review!
     I hate to blow my tRUMpet—”
“Two.”

                * * *

MRS PIMLOTT
a ladybird, collecting for charity

A ladybird, in red and black,
with seven spots upon her back,
came up the path, and shook a tin,
and, as the leaf stood wide, walked in.
    “Hello, Audrey II.”
“Come in, old thing!” the flytrap cried.
“There's bags of room! I'm all inside!”

    “Has Doctor Dimmock been this way?
     I'm told she planned to call today.”
“Top hole! She's staying for a spell!
Inside! And going down quite well!”
    “Those are her glasses, I could swear.”
“I need them, dear, to do my hair.”

    “It's for the Fire Brigade. You know,
     my house burnt down not long ago.
     Excuse the gravy on my thigh.
     I stopped off briefly in a PIE.”
The flytrap, loud as any gun
till now, leaned in and murmured, “One.”
The guest could count as well, and found
that word must not come twice around.

“Those apples are in good supply.”
    “They'd make a lovely... tart, but high.”
“I've mincemeat in, with Christmas nigh.”
    “I'd love a hot mince... pastry sty.”

“Good shot!” the flytrap boomed. “Well hit!”
and dribbled, just a little bit.

“And Melton Mowbray? Your reply?”
    “It's famous for its cold pork...
        hm, quiche that has an alibi.”

She'd gone so pale, by now, with dread
that half her spots had upped and fled.

“What hit that poor clown in the eye?”
    “It seems to be a custard...
        no, wait, round thing, three point one four one
        five nine, no, that's the other sort, oh my!”

“Fair's fair!” the plant cried. “Game and match!
Be off with you! I'll lift the latch!”
    “Well, I must fly away. Adieu!
     As easy as a... lidded stew.”

The flytrap sneezed a mighty sneeze,
and lost its count among the trees.
“Oh, dash it all! I'd got so far!
Halfway, I'd swear! Well, there you are.”
She flew away, as in the rhyme,
and got back home in record time.

                * * *

AUDREY II'S VISITORS' BOOK

Doctor Dimmock  rum  (stayed for dinner)
Mrs Pimlott     pie  “Gave nothing. Nearly took everything.”

Left: one. Stayed: one.
