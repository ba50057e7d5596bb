import ../verse { Word }

pub const word = Word {
  name: "pen",
  mentions: [
    ("I'll sign your book, if you say when.", "I never go without my PEN."),
    ("Excuse the blots. Just now and then", "I get a dribble from my PEN."),
  ],
  gentle_baits: [
    ("Do sign the book. Just tell me when.", "I'll go and get my"),
    ("Your pocket's blue. What's leaking, then?", "It's this confounded"),
    ("No chalk? No crayon? Well, what then?", "I tend to use a"),
    ("I'd like that written down by ten.", "Then kindly pass a"),
  ],
  pressing_baits: [
    ("What beats the sword, say clever men?", "What's mightier? They say the"),
    ("Now, what has got a nib? A hen?", "You're thinking of a fountain"),
    ("Where are the sheep kept, down the glen?", "The farmer shuts them in a"),
    ("A Biro? That's beyond my ken.", "It's just a kind of ballpoint"),
    ("Beside the inkwell in my den...", "A blotter, and a goose-quill"),
    ("A feather, from a goose or wren...", "Would make a very decent"),
  ],
  neat_swerves: ["stick called Ben", "tube of Zen", "pocket fen", "squid named Gwen"],
  wordy_swerves: [
    "leaky wand that cost a yen",
    "scribble twig I got from Len",
    "little, inky, thin Big Ben",
  ],
  frantic_swerves: [
    "stick that bleeds, on purpose, in the shape of words, a friend of mine has one, ask Sven",
    "thing on a chain at the bank that doesn't work, I know it, it has three letters and ends in N",
    "tube I would keep behind my ear, if I had ears, and is it hot in here, or is that cayenne",
  ],
  wrecked_swerves: ["WORD STICK! WORD STICK!", "INK CARROT! THE INK CARROT!"],
  slips: [
    "I couldn't stand much more susPENse!",
    "And what a pleasant hour to sPENd!",
    "I'll call again. It all dePENds.",
    "I'll sign your book. Now, where's my PEN?",
  ],
  close_shaves: ["I'll sign your book with my... bamboo.", "I couldn't stand more... ballyhoo."],
}
