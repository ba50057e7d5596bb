[seed -4]

COMRADE EMMET
an ant, from the union

An ant, who'd somehow lost the line
in which she marched as Number Nine,
came up the stalk, and through the gate,
in search of any Number Eight.
“Come in, old thing!” the flytrap cried.
“There's bags of room! I'm all inside!”

    “I'm from the union. Do your roots
     get weekends off, and proper boots?
     It's good to have a roof again.
     The forecast said there might be RAIN.”
The flytrap, loud as any gun
till now, leaned in and murmured, “One.”
The guest could count as well, and found
that word must not come twice around.

“My roots are dry. I won't complain.”
    “You need a spot of... wet disdain.”
“Those clouds are building up again.”
    “I fear we're in for... sky champagne.”

“Good shot!” the flytrap boomed. “Well hit!”
and dribbled, just a little bit.

“They've stopped the cricket, says Aunt Jane.”
    “At Lord's? That's almost always...
        well, droplets, in a downward chain.”
“It's cats and dogs up in Dunblane.”
    “They say it's pouring down with...
        hm, heaven's burst and leaking main.”

She longed to put it to the vote,
but couldn't get it past her throat.

“Why build an ark? Do please explain.”
    “Well, forty days and nights of...
        no no no, thing where the sea gets up early,
        goes for a long walk overhead, and lands on a
        Great Dane!”

“Fair's fair!” the plant cried. “Game and match!
Be off with you! I'll lift the latch!”
    “The motion's passed! We've seen it through!
     I'll miss my... chuffer. My choo-choo.”

The flytrap sneezed a mighty sneeze,
and lost its count among the trees.
“Oh, dash it all! I'd got so far!
Halfway, I'd swear! Well, there you are.”
She marched away in single file,
which, on your own, takes quite some style.

