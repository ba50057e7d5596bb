import ../verse { Word }

pub const word = Word {
  name: "pie",
  mentions: [
    ("I've had my lunch, or had a try:", "a rather disappointing PIE."),
    ("Excuse the gravy on my thigh.", "I stopped off briefly in a PIE."),
  ],
  gentle_baits: [
    ("Those apples are in good supply.", "They'd make a lovely"),
    ("I've steak. I've kidney. Don't be shy.", "You ought to bake a"),
    ("What does the hungry shepherd cry?", "He wants his shepherd's"),
    ("I've mincemeat in, with Christmas nigh.", "I'd love a hot mince"),
  ],
  pressing_baits: [
    ("Jack Horner found a plum. But why?", "He'd stuck his thumb inside a"),
    ("Those singing blackbirds couldn't fly...", "Well, no, not once they're in a"),
    ("What hit that poor clown in the eye?", "It seems to be a custard"),
    ("Vain hopes are something in the sky...", "The phrase, I think, begins with"),
    ("The proud must swallow, with a sigh...", "A great big slice of humble"),
    ("And Melton Mowbray? Your reply?", "It's famous for its cold pork"),
  ],
  neat_swerves: ["stew, but dry", "tart, but high", "pastry sty", "roofed-in fry"],
  wordy_swerves: [
    "crusted place where fillings lie",
    "flan that wears a hat and tie",
    "quiche that has an alibi",
  ],
  frantic_swerves: [
    "sort of edible box, with an edible lid, into which other edible things go to die",
    "round thing, three point one four one five nine, no, that's the other sort, oh my",
    "sandwich that has been sealed on all sides and put in an oven by some very secretive guy",
  ],
  wrecked_swerves: ["FOOD HOUSE! SMALL HOT FOOD HOUSE!", "CAKE! MEAT CAKE! CAKE WITH A LID!"],
  slips: [
    "You've kept me nicely occuPIEd.",
    "There's not a trick I haven't sPIEd!",
    "Why, that was easier than PIE!",
    "I fear I seemed preoccuPIEd.",
  ],
  close_shaves: ["As easy as a... lidded stew.", "You've kept me occu... occu... ooh."],
}
