import ../verse { Word }

pub const word = Word {
  name: "car",
  mentions: [
    ("I didn't have to fly too far.", "I rode the windscreen of a CAR."),
    ("Excuse the little spots of tar.", "I had a run-in with a CAR."),
  ],
  gentle_baits: [
    ("You can't have walked. It's much too far.", "Oh no, I brought the"),
    ("What's that you've parked outside the bar?", "That's just my dear old"),
    ("Your boot, I see, has come ajar.", "I never lock the"),
    ("What's in the garage? Ask Papa.", "I think he keeps his"),
  ],
  pressing_baits: [
    ("Four wheels, a horn, and there you are!", "Why, yes, you have a motor"),
    ("Do Bentley deal in caviar?", "Oh no, they make a kind of"),
    ("A chauffeur drives a movie star...", "Around, in some enormous"),
    ("What left these skid marks on the tar?", "At that speed? It's a racing"),
    ("Was Ford renowned for his guitar?", "No, no, he built a cheap black"),
    ("That dealer, with the fat cigar...", "He sold me such a dreadful"),
  ],
  neat_swerves: ["four-door spa", "honking tsar", "tin bazaar"],
  wordy_swerves: [
    "roving petrol reservoir",
    "sofa that goes vroom, ha ha",
    "horseless, roadside samovar",
  ],
  frantic_swerves: [
    "small room, with a window on every side, that runs off down the road with you in it, hurrah",
    "bus, a private bus, a very short bus for people who don't like people, and so on, blah blah blah",
    "horse, but metal, and you sit inside the horse, which, now that I say it, does sound bizarre",
  ],
  wrecked_swerves: ["VROOM! VROOM VROOM! BEEP!", "ROAD BOAT! THE ROAD BOAT!"],
  slips: [
    "Do keep in touch. Look, here's my CARd.",
    "Now, where on earth's my woolly sCARf?",
    "And what a pretty CARpet, too.",
    "I'll just go out and start the CAR.",
  ],
  close_shaves: [
    "Do keep in touch. Look, here's my... shoe.",
    "Now, where's my woolly... neck lasso?",
  ],
}
