[seed 5]

DOCTOR DIMMOCK
a moth, and an authority on the moon

A moth, an expert on the moon,
mistook the time (for it was noon),
mistook the flytrap for a lamp,
and landed, dignified but damp.
“Come in, old thing!” the flytrap cried.
“There's bags of room! I'm all inside!”

    “I study moons. So far I've found
     some ninety, all quite near the ground.
     I'm slightly winded. Pardon that.
     I had some trouble with a CAT.”
The flytrap halted in mid-pun,
and licked its lips, and murmured, “One.”
The guest now saw the fatal flaw:
that word, said twice, would work the jaw.

“What purrs, and sleeps, and runs to fat?”
    “My auntie's ginger...
        hot mud at home”
“I need advice. I have a rat.”
    “You ought to get a...
        a very small striped atlas”

“Good shot!” the flytrap boomed. “Well hit!”
and dribbled, just a little bit.

“You've gone so quiet. Can't we chat?”
    “My tongue's been taken by the...
        a lion, but on a budget”

She gnawed, in scholarly distress,
a largish hole in her own dress.

“And what's inside the bag? A bat?”
    “No, peep, and you'll let out the...
