import ../verse { Word }

pub const word = Word {
  name: "bed",
  mentions: [
    ("Excuse the yawns. I feel half dead.", "I've only just got out of BED."),
    ("I overslept, it must be said.", "I've such a comfy little BED."),
  ],
  gentle_baits: [
    ("You're yawning, dear. Do rest your head.", "I ought to find my"),
    ("Where's Teddy, now that prayers are said?", "He's tucked up in my"),
    ("It's late. Your eyes are rather red.", "I'm longing for my"),
    ("Your sheets are always neatly spread?", "I always make my"),
  ],
  pressing_baits: [
    ("Where lurk the monsters children dread?", "They mostly lurk beneath the"),
    ("Four posts, and drapes, for when you wed...", "A fine antique four-poster"),
    ("And where was Goldie when she fled?", "Asleep in Baby Bear's own"),
    ("Where do the roses grow? The shed?", "No, no, they're in the flower"),
    ("You're cross today. You've not been fed?", "I left the wrong side of my"),
    ("That pea! The princess bruised and bled!", "That comes of peas inside a"),
  ],
  neat_swerves: ["place of zed", "pillow sled", "quilted bread"],
  wordy_swerves: [
    "shelf for people playing dead",
    "soft and silent quadruped",
    "chair that's lying down instead",
  ],
  frantic_swerves: [
    "sort of sandwich, made of linen, in which I am the filling and the mattress is the bread",
    "long soft table on which I am laid out every night, hanging on to my sanity by a thread",
    "horizontal wardrobe, no, horizontal holiday, no, I don't know, ask my brother Ned",
  ],
  wrecked_swerves: ["SLEEP RECTANGLE!", "THE SOFT! THE BIG FLAT SOFT!"],
  slips: [
    "I must get back to work. It's BEDlam.",
    "I'm fine! A bit BEDraggled, though.",
    "Your wit has left me quite BEDazzled.",
    "And so, as Pepys would say, to BED!",
  ],
  close_shaves: ["And so, to my... soft night canoe.", "I must get back. It's be... a zoo."],
}
