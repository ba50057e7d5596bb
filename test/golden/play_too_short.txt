[seed 2]

MRS PIMLOTT
a ladybird, collecting for charity

A ladybird, in red and black,
with seven spots upon her back,
came up the path, and shook a tin,
and, as the leaf stood wide, walked in.
“A guest!” the flytrap cried. “Sit, do.
I've kept a place inside for you.”

    “It's for the Fire Brigade. You know,
     my house burnt down not long ago.
     Excuse the blots. Just now and then
     I get a dribble from my PEN.”
The flytrap, basking in the sun,
inclined its head and murmured, “One.”
The guest now saw the fatal flaw:
that word, said twice, would work the jaw.

“Do sign the book. Just tell me when.”
    “I'll go and get my...
        ripe nectarine”
“I'd like that written down by ten.”
    “Then kindly pass a...
        $he has {ink}”

The flytrap smiled. It had the knack,
with rows of smile from front to back.

“Beside the inkwell in my den...”
    “A blotter, and a goose-quill...
        a thing that writes”

She'd gone so pale, by now, with dread
that half her spots had upped and fled.

“What beats the sword, say clever men?”
    “What's mightier? They say the...
        a quill, or a quill”

The flytrap paused to pour the cream,
and lost its count, as in a dream.
“Now, was it one, my dear, or none?
How rude of me. I've not begun.”
She flew away, as in the rhyme,
and got back home in record time.
