[seed 5]

DOCTOR DIMMOCK
a moth, and an authority on the moon

A moth, an expert on the moon,
mistook the time (for it was noon),
mistook the flytrap for a lamp,
and landed, dignified but damp.
“Come in, old thing!” the flytrap cried.
“There's bags of room! I'm all inside!”

    “I study moons. So far I've found
     some ninety, all quite near the ground.
     Now, please don't make a fuss for me.
     I've only just got up from TEA.”
The flytrap halted in mid-pun,
and licked its lips, and murmured, “One.”
The guest now saw the fatal flaw:
that word, said twice, would work the jaw.

“There's scones, beneath the apple tree.”
    “A scone goes well with...
        hot mud”
“The kettle's on. What shall it be?”
    “A pot of China...
        boiled bay leaves”

“Good shot!” the flytrap boomed. “Well hit!”
and dribbled, just a little bit.

“What did the Boston mob set free?”
    “Three hundred chests of British...
        quite a strong brew”

She gnawed, in scholarly distress,
a largish hole in her own dress.

“What's sipped from Delhi to Dundee?”
    “With milk and sugar? Must be...
        what you pour on knees”

“Fair's fair!” the plant cried. “Game and match!
Be off with you! I'll lift the latch!”
    “I'll write this up for peer review!
     Toodle-oo”

The flytrap sneezed a mighty sneeze,
and lost its count among the trees.
“Oh, dash it all! I'd got so far!
Halfway, I'd swear! Well, there you are.”
She left, a wiser moth by far,
and hit the porch lamp. “Ah! A star!”
