import ../verse { Word }

pub const word = Word {
  name: "cat",
  mentions: [
    ("Excuse the hairs upon my hat.", "I got a lift here on a CAT."),
    ("I'm slightly winded. Pardon that.", "I had some trouble with a CAT."),
  ],
  gentle_baits: [
    ("Remind me, what sat on the mat?", "I think it was the"),
    ("I need advice. I have a rat.", "You ought to get a"),
    ("The cream's all gone! Now, who did that?", "I'd blame the neighbour's"),
    ("What purrs, and sleeps, and runs to fat?", "My auntie's ginger"),
  ],
  pressing_baits: [
    ("In Cheshire, something grinned and sat...", "Yes, Alice met the Cheshire"),
    ("I hear you have a tiny flat.", "There's hardly room to swing a"),
    ("You've gone so quiet. Can't we chat?", "My tongue's been taken by the"),
    ("A witch must have a broom, a hat...", "A cauldron, and a big black"),
    ("Nine lives! Who has them? Not the gnat.", "No, that would be the common"),
    ("And what's inside the bag? A bat?", "No, peep, and you'll let out the"),
  ],
  neat_swerves: ["whiskered brat", "plutocrat", "milk-fed prat", "live cravat"],
  wordy_swerves: [
    "small, four-legged autocrat",
    "purring, fur-lined thermostat",
    "flea's upholstered habitat",
  ],
  frantic_swerves: [
    "indoor tiger, the economy size, that looks at you as if you were the proletariat",
    "creature that is like a dog but has been to a better school, oh, what's it called, oh, drat",
    "thing with a leg at each corner that pushes your egg off the table just to hear it go splat",
  ],
  wrecked_swerves: ["MIAOW! THE MIAOW ANIMAL!", "DOG! THE OTHER SORT OF DOG!"],
  slips: [
    "I'm one you simply couldn't CATch!",
    "We've dodged a small CATastrophe!",
    "It's late, and so I'd better sCAT.",
    "I must get home and feed the CAT.",
  ],
  close_shaves: ["I'm off to feed the... you know. Mew.", "I have a bus to... to pursue."],
}
