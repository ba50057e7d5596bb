import ../verse { Word }

pub const word = Word {
  name: "jam",
  mentions: [
    ("Forgive how sticky-toed I am.", "I had a meeting in some JAM."),
    ("I'm late. I had to take the tram.", "My wings were all gummed up with JAM."),
  ],
  gentle_baits: [
    ("There's toast. I fear we're out of ham.", "I'm fine with bread and"),
    ("I've plums to spare, from Uncle Sam.", "You ought to make some"),
    ("A scone? With what? Don't be a clam.", "With cream, and also"),
    ("This doughnut's empty! What a sham!", "They've left out all the"),
  ],
  pressing_baits: [
    ("The road is blocked to Amsterdam.", "Oh dear, another traffic"),
    ("What's in a tart, my little lamb?", "A spoon or so of damson"),
    ("What's smeared on Baby, and the pram?", "It looks to me like raspberry"),
    ("What's sold at fairs by Auntie Pam?", "A hundred little jars of"),
    ("Preserves: discuss. A short exam.", "There's marmalade, and then there's"),
    ("The wasps are drowning! In they swam...", "They will go diving into"),
  ],
  neat_swerves: ["fruit-based Spam", "berry scam", "sweet, squashed yam", "plum grand slam"],
  wordy_swerves: [
    "sticky orchard telegram",
    "fruit that's had to sit and cram",
    "berries, murdered by the gram",
  ],
  frantic_swerves: [
    "stuff that happens to a strawberry when it has been very bad, or has gone under a tram",
    "red glue, edible red glue, with pips, give me a pencil and I will draw you a diagram",
    "fruit that has been put in a jar for its own protection, and I am perfectly calm, I am, I am",
  ],
  wrecked_swerves: ["TOAST PAINT! RED TOAST PAINT!", "CHUTNEY! HAPPY CHUTNEY!"],
  slips: [
    "It's been a perfect JAMboree!",
    "I'm off to get in my pyJAMas.",
    "I really thought I'd hit a JAM!",
  ],
  close_shaves: ["I nearly landed in a... stew.", "I'm off to don my... night things. Phew."],
}
