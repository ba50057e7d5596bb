import ../verse { Word }

pub const word = Word {
  name: "tea",
  mentions: [
    ("I've had a morning, as you see.", "I haven't even stopped for TEA."),
    ("Now, please don't make a fuss for me.", "I've only just got up from TEA."),
  ],
  gentle_baits: [
    ("Do stay, it's very nearly three.", "I'd love a cup of"),
    ("The kettle's on. What shall it be?", "A pot of China"),
    ("You look quite parched, it seems to me.", "I am. I'd kill for"),
    ("There's scones, beneath the apple tree.", "A scone goes well with"),
  ],
  pressing_baits: [
    ("What's that you're spilling on your knee?", "It's nothing, just a drop of"),
    ("Now, where's that little caddy key?", "The caddy? Where you keep the"),
    ("What did the Boston mob set free?", "Three hundred chests of British"),
    ("Earl Grey! Now, who or what was he?", "A lord. And, well, a kind of"),
    ("I'll read your leaves. There is no fee.", "But first I'd have to drink the"),
    ("What's sipped from Delhi to Dundee?", "With milk and sugar? Must be"),
  ],
  neat_swerves: ["warm brown sea", "leafy glee", "liquid Brie", "potpourri"],
  wordy_swerves: [
    "water with a pedigree",
    "gravy for the bourgeoisie",
    "shrub, infused to some degree",
  ],
  frantic_swerves: [
    "stuff that comes in a bag, with a string on, and is poured on television by a chimpanzee",
    "drink that sounds exactly like the letter that comes after S and a little before V",
    "hot wet leaves, with the leaves taken out, leaving the hot and the wet, as advised by my GP",
  ],
  wrecked_swerves: ["COFFEE! BUT WRONG!", "BROWN! THE MORNING BROWN!"],
  slips: [
    "And thank you for the lovely TEA!",
    "And now I'll simply sTEAl away.",
    "You really are a dreadful TEAse!",
    "I must get up a head of sTEAm.",
  ],
  close_shaves: ["And thank you for the... lovely brew.", "We make a splendid... sort of crew."],
}
