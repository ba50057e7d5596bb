[seed 27]

DOCTOR DIMMOCK
a moth, and an authority on the moon

A moth, an expert on the moon,
mistook the time (for it was noon),
mistook the flytrap for a lamp,
and landed, dignified but damp.
    “Hello, Audrey.”
“A caller,” moaned the plant. “At last.
I've had so few. They go so fast.”

    “I study moons. So far I've found
     some ninety, all quite near the ground.
     Now, please don't make a fuss for me.
     I've only just got up from TEA.”
The flytrap, which had little fun,
looked almost well, and murmured, “One.”
The guest went cold. She'd heard it said:
say that word twice, and you are dead.

“You look quite parched, it seems to me.”
    “I am. I'd kill for... liquid Brie.”
“Do stay, it's very nearly three.”
    “I'd love a cup of... warm brown sea.”

The flytrap wiped away a drop.
Its mouth was wet, and wouldn't stop.

“What's that you're spilling on your knee?”
    “It's nothing, just a drop of...
        hm, shrub, infused to some degree.”

She gnawed, in scholarly distress,
a largish hole in her own dress.

“What did the Boston mob set free?”
    “Three hundred chests of British...
        no no no, stuff that comes in a bag, with a
        string on, and is poured on television by a
        chimpanzee!”

The flytrap drooped. “I'm done, I fear.
Say something, as you disappear.”
    “I'll write this up for peer review!
     And now I'll simply sTEAl—”
“Two.”
