[seed 8]

MISTER CRANNY
an earwig, and estate agent

An earwig, in a shiny suit,
came sliding upward from the root,
and paced the leaf from side to side,
and tapped the walls, and called it wide.
“Come in, old thing!” the flytrap cried.
“There's bags of room! I'm all inside!”

    “A bijou home! So green! So neat!
     With walls that rush to meet and greet!
     I didn't have to fly too far.
     I rode the windscreen of a CAR.”
The flytrap, loud as any gun
till now, leaned in and murmured, “One.”
The leaf drew inward by a hair.
That word once more, and he'd stay there.

“Your boot, I see, has come ajar.”
    “I never lock the...
        tin jaguar”
“What's in the garage? Ask Papa.”
    “I think he keeps his...
        box on wheels”

“Good shot!” the flytrap boomed. “Well hit!”
and dribbled, just a little bit.

“Do Bentley deal in caviar?”
    “Oh no, they make a kind of...
        a bus, but small”
“That dealer, with the fat cigar...”
    “He sold me such a dreadful...
        a horse with no horse”

The room, he couldn't help but feel,
was losing some of its appeal.

“Four wheels, a horn, and there you are!”
    “Why, yes, you have a motor...
        the thing that goes brum brum”

“By Jove!” the flytrap said. “I'm beat!
Let's have a speech! Up on your feet!”
    “I have another leaf to view!
     Take CARe—”
“Two.”
