[seed 3]

NANNY BUMBLE
a bee, who never gossips

A bumblebee, of ample size,
with pollen up to all six thighs,
reversed, with shopping, through the door
and dropped it all upon the floor.
“A guest!” the flytrap cried. “Sit, do.
I've kept a place inside for you.”

    “I never gossip, as you know,
     but have you heard about the sloe?
     I've had a morning, as you see.
     I haven't even stopped for TEA.”
The flytrap, basking in the sun,
inclined its head and murmured, “One.”
The guest went cold. She'd heard it said:
say that word twice, and you are dead.

“You look quite parched, it seems to me.”
    “I am. I'd kill for...
        hot brown puddle”
“Do stay, it's very nearly three.”
    “I'd love a cup of...
        InsTEAd—”
“Two.”
