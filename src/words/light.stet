import ../verse { Word }

pub const word = Word {
  name: "light",
  mentions: [
    ("I meant to come on Tuesday night,", "but got distracted by a LIGHT."),
    ("Your sill is such a charming site.", "You get a lovely lot of LIGHT."),
  ],
  gentle_baits: [
    ("It's getting dark. Are you all right?", "I'll just switch on the"),
    ("That bulb is really far too bright.", "Then let me dim the"),
    ("It's much too dim to take a bite.", "You need a better"),
    ("The tunnel ends! And what's in sight?", "At last, I see the"),
  ],
  pressing_baits: [
    ("What gives a moth an appetite?", "They will go flapping round a"),
    ("The keeper's tower is tall and white...", "And at the top he keeps the"),
    ("Let there be... what? I've lost it, quite.", "It's Genesis. Let there be"),
    ("My candle's out. I've had a fright.", "Hold on, I'll try to strike a"),
    ("What speed was Einstein's? Do recite.", "He mostly did the speed of"),
    ("The traffic's stopped. It's packed in tight.", "They're waiting for a nice green"),
  ],
  neat_swerves: ["not-the-night", "bottled sprite", "glowing mite", "Fahrenheit"],
  wordy_swerves: [
    "very gentle dynamite",
    "darkness, in reverse, at height",
    "shadow's foe in every fight",
  ],
  frantic_swerves: [
    "stuff that comes out of the sun, and also the fridge, which keeps it hidden all day out of spite",
    "thing that there is less of in December, and none of inside a cow, or a firmly closed knight",
    "pear that hangs from the ceiling and has been plugged in and is trying with all its might",
  ],
  wrecked_swerves: ["UNDARK! THE UNDARK!", "SMALL SUN! SMALL CEILING SUN!"],
  slips: [
    "It's been an absolute deLIGHT!",
    "I'd better go and catch my fLIGHT.",
    "I was, at most, just sLIGHTly scared.",
    "I'll get off home. We're losing LIGHT.",
  ],
  close_shaves: [
    "It's been a sheer de... sheer... yahoo.",
    "I'll miss my... big, winged sky canoe.",
  ],
}
