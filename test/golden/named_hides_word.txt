[seed 1]

NANNY BUMBLE
a bee, who never gossips

A bumblebee, of ample size,
with pollen up to all six thighs,
reversed, with shopping, through the door
and dropped it all upon the floor.
    “Hello.”
“What ho!” the flytrap roared. “Roll in!
Sit anywhere! Just mind my chin!”

    “I never gossip, as you know,
     but have you heard about the sloe?
     Excuse the little spots of tar.
     I had a run-in with a CAR.”
The flytrap, loud as any gun
till now, leaned in and murmured, “One.”
The guest looked up, saw teeth, and knew
that word again would never do.

“What's that you've parked outside the bar?”
    “That's just my dear old... tin bazaar.”
“Your boot, I see, has come ajar.”
    “I never lock the... honking tsar.”

“Good shot!” the flytrap boomed. “Well hit!”
and dribbled, just a little bit.

“That dealer, with the fat cigar...”
    “He sold me such a dreadful...
        ah, horseless, roadside samovar.”
“Was Ford renowned for his guitar?”
    “No, no, he built a cheap black...
        well, roving petrol reservoir.”

For once in all her life, she found
she didn't want to make a sound.

“Four wheels, a horn, and there you are!”
    “Why, yes, you have a motor...
        oh, heavens, small room, with a window on every
        side, that runs off down the road with you in
        it, hurrah!”

“Fair's fair!” the plant cried. “Game and match!
Be off with you! I'll lift the latch!”
    “Just wait until I tell the queue!
     Do keep in touch. Look, here's my... shoe.”

The flytrap laughed until it shook,
and lost its count, and had to look
beneath the pot. “Now, what's the score?
Nil-nil? Oh, blast it. There's the door.”
She left, and by the stroke of five
had sworn to silence half the hive.
