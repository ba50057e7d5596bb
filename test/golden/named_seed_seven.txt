[seed 3]

NANNY BUMBLE
a bee, who never gossips

A bumblebee, of ample size,
with pollen up to all six thighs,
reversed, with shopping, through the door
and dropped it all upon the floor.
    “Hello, Audrey seed seven.”
“A guest!” the flytrap cried. “Sit, do.
I've kept a place inside for you.”

    “I never gossip, as you know,
     but have you heard about the sloe?
     I've had my lunch, or had a try:
     a rather disappointing PIE.”
The flytrap, basking in the sun,
inclined its head and murmured, “One.”
The guest went cold. She'd heard it said:
say that word twice, and you are dead.

“What does the hungry shepherd cry?”
    “He wants his shepherd's... roofed-in fry.”
“Those apples are in good supply.”
    “They'd make a lovely... pastry sty.”

The flytrap, perfectly at ease,
spread out a napkin on its knees.

“Vain hopes are something in the sky...”
    “The phrase, I think, begins with...
        hm, quiche that has an alibi.”
“Jack Horner found a plum. But why?”
    “He'd stuck his thumb inside a...
        um, crusted place where fillings lie.”

For once in all her life, she found
she didn't want to make a sound.

“And Melton Mowbray? Your reply?”
    “It's famous for its cold pork...
        no no no, sandwich that has been sealed on all
        sides and put in an oven by some very secretive
        guy!”
“What hit that poor clown in the eye?”
    “It seems to be a custard...
        FOOD HOUSE! SMALL HOT FOOD HOUSE!”

“But how I've kept you!” said the plant.
“You mustn't let me. No, you shan't.”
    “Just wait until I tell the queue!
     I fear I seemed preoccuPIEd—”
“Two.”
