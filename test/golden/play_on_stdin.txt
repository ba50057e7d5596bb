[seed 7]

NANNY BUMBLE
a bee, who never gossips

A bumblebee, of ample size,
with pollen up to all six thighs,
reversed, with shopping, through the door
and dropped it all upon the floor.
“Ah, enter,” said the plant. “I'm deep
in higher sums. But they will keep.”

    “I never gossip, as you know,
     but have you heard about the sloe?
     Now, please don't make a fuss for me.
     I've only just got up from TEA.”
The flytrap let the figures run,
and checked them through, and murmured, “One.”
The guest looked up, saw teeth, and knew
that word again would never do.

“Do stay, it's very nearly three.”
    “I'd love a cup of...
        sTEAm—”
“Two.”

