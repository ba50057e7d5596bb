[seed 5]

DOCTOR DIMMOCK
a moth, and an authority on the moon

A moth, an expert on the moon,
mistook the time (for it was noon),
mistook the flytrap for a lamp,
and landed, dignified but damp.
“Come in, old thing!” the flytrap cried.
“There's bags of room! I'm all inside!”

    “I study moons. So far I've found
     some ninety, all quite near the ground.
     Now, please don't make a fuss for me.
     I've only just got up from TEA.”
The flytrap halted in mid-pun,
and licked its lips, and murmured, “One.”
The guest now saw the fatal flaw:
that word, said twice, would work the jaw.

“There's scones, beneath the apple tree.”
    “A scone goes well with...
        hot mud”
“The kettle's on. What shall it be?”
    “A pot of China...
        insTEAd—”
“Two.”
