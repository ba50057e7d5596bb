import ../verse { Word }

pub const word = Word {
  name: "rain",
  mentions: [
    ("Forgive the drips. I should explain:", "I had a little brush with RAIN."),
    ("It's good to have a roof again.", "The forecast said there might be RAIN."),
  ],
  gentle_baits: [
    ("Those clouds are building up again.", "I fear we're in for"),
    ("What's dripping off the weathervane?", "It looks to me like"),
    ("You've left wet footprints down the lane.", "I had to walk through"),
    ("My roots are dry. I won't complain.", "You need a spot of"),
  ],
  pressing_baits: [
    ("What is it falls, they say, in Spain?", "It's mainly on the plain. The"),
    ("You've brought a brolly, not a cane.", "You never know. In case of"),
    ("Why build an ark? Do please explain.", "Well, forty days and nights of"),
    ("They've stopped the cricket, says Aunt Jane.", "At Lord's? That's almost always"),
    ("Gene Kelly! He could entertain!", "I loved his Singing in the"),
    ("It's cats and dogs up in Dunblane.", "They say it's pouring down with"),
  ],
  neat_swerves: ["sky champagne", "cloud chow mein", "airborne Seine", "wet disdain"],
  wordy_swerves: [
    "heaven's burst and leaking main",
    "water's vertical campaign",
    "droplets, in a downward chain",
  ],
  frantic_swerves: [
    "thing where the sea gets up early, goes for a long walk overhead, and lands on a Great Dane",
    "very small ponds, thousands of them, delivered from a height, not even wrapped in cellophane",
    "weather that, if it were indoors, would be a bath, and I think I am getting a pain",
  ],
  wrecked_swerves: ["UP-PUDDLES! COMING DOWN!", "WET! WET FROM ABOVE!"],
  slips: [
    "I'd better run, or miss my tRAIN.",
    "I think I showed superb restRAINt.",
    "It only takes a bit of bRAIN!",
    "I'm off, before it starts to RAIN.",
  ],
  close_shaves: ["I'll miss my... chuffer. My choo-choo.", "It only takes some... grey head-goo."],
}
