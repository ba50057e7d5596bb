import ../verse { Word }

pub const word = Word {
  name: "rum",
  mentions: [
    ("Excuse me if I sway and hum.", "I fell, at lunch, in someone's RUM."),
    ("My feet have gone a little numb.", "I crossed a trifle soaked in RUM."),
  ],
  gentle_baits: [
    ("A nip of something warm, old chum?", "Perhaps a tot of"),
    ("What cheers a sailor when he's glum?", "His daily dose of"),
    ("Jamaica! What does cane become?", "They turn it into"),
    ("This baba's dry. It's missing some...", "It should be soaked in"),
  ],
  pressing_baits: [
    ("Sing yo-ho-ho! Join in! Don't hum!", "Yo-ho! A bottle full of"),
    ("What goes with raisin? Don't play dumb.", "In ice cream? Raisin goes with"),
    ("The pudding's lit! It's made of plum...", "And drenched in half a pint of"),
    ("What leaves a pirate's legs so numb?", "I'd say a quart of Navy"),
    ("What fills that flask beneath your thumb?", "It's just medicinal. It's"),
    ("What's grog? Just water, says my mum.", "It's water, yes, but mixed with"),
  ],
  neat_swerves: ["pirate yum", "sugar scum", "liquid gum", "warm-the-tum"],
  wordy_swerves: [
    "sugar cane that's gone and swum",
    "treacle, living in a slum",
    "juice that knocks you on your bum",
  ],
  frantic_swerves: [
    "stuff that pirates have instead of breakfast, a pension, or any sense of equilibrium",
    "sugar that has run away to sea, fallen in with a bad crowd, and caused pandemonium",
    "brown drink that makes you tell a policeman you love him, and then lie down in an aquarium",
  ],
  wrecked_swerves: ["PIRATE MILK!", "ARRR! THE ARRR DRINK! ARRR!"],
  slips: [
    "Well, all in all, I mustn't gRUMble.",
    "I hate to blow my tRUMpet, though.",
    "And thank you for the buttered cRUMpet.",
    "I think I've earned a tot of RUM!",
  ],
  close_shaves: ["I think I've earned a... pirate brew.", "I hate to blow my own... kazoo."],
}
