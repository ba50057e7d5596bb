[seed 2]

MRS PIMLOTT
a ladybird, collecting for charity

A ladybird, in red and black,
with seven spots upon her back,
came up the path, and shook a tin,
and, as the leaf stood wide, walked in.
“A guest!” the flytrap cried. “Sit, do.
I've kept a place inside for you.”

    “It's for the Fire Brigade. You know,
     my house burnt down not long ago.
     Now, please don't make a fuss for me.
     I've only just got up from TEA.”
The flytrap, basking in the sun,
inclined its head and murmured, “One.”
The guest now saw the fatal flaw:
that word, said twice, would work the jaw.

“Do stay, it's very nearly three.”
    “I'd love a cup of...
        hot mud”
“There's scones, beneath the apple tree.”
    “A scone goes well with...
