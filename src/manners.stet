// The moods that the plant may be in. Its verse has no forbidden word in it, and carries its own
// quotation marks, since it mixes speech with narration. "$he" and the like stand for the guest.
import ./verse { Couplet, Quatrain }

pub data Manner {
  label: Str,
  welcomes: List<Couplet>,
  // It hears the word, and murmurs “One.”
  ones: List<Couplet>,
  // It bides its time, partway through the duel.
  asides: List<Couplet>,
  // It pretends to give up, so that the guest will relax.
  feints: List<Couplet>,
  // It loses count.
  lapses: List<Quatrain>,
  // It's asked about an earlier guest, who was eaten or who got away.
  alibis: List<Couplet>,
  sulks: List<Couplet>,
}

pub Manner is Shown {
  fn text(self) -> Text { @label }
}

const gracious = Manner {
  label: "gracious",
  welcomes: [
    ("“Come in,” the flytrap said. “How sweet!", "You're just the sort I like to meet.”"),
    ("“A guest!” the flytrap cried. “Sit, do.", "I've kept a place inside for you.”"),
  ],
  ones: [
    ("The flytrap, basking in the sun,", "inclined its head and murmured, “One.”"),
    ("The flytrap passed a sugared bun", "and, very sweetly, murmured, “One.”"),
  ],
  asides: [
    ("The flytrap smiled. It had the knack,", "with rows of smile from front to back."),
    ("The flytrap, perfectly at ease,", "spread out a napkin on its knees."),
  ],
  feints: [
    ("“You win,” the flytrap sighed. “Well played.", "I only wish you could have stayed.”"),
    ("“But how I've kept you!” said the plant.", "“You mustn't let me. No, you shan't.”"),
  ],
  lapses: [
    [
      "The flytrap paused to pour the cream,",
      "and lost its count, as in a dream.",
      "“Now, was it one, my dear, or none?",
      "How rude of me. I've not begun.”",
    ],
    [
      "The flytrap thought about dessert,",
      "and ceased, a while, to be alert.",
      "“I've lost my count. It was so small.",
      "I don't believe it's here at all.”",
    ],
  ],
  alibis: [
    ("“We had $him round for lunch, my dear.", "In many ways, $he's still right here.”"),
    ("“We differed, once, to some degree,", "but now $he quite agrees with me.”"),
    ("“A charming guest, with such good taste.", "And none of it has gone to waste.”"),
  ],
  sulks: [
    ("“$He left before the meal. So rude.", "I do dislike a fuss with food.”"),
    ("“$He couldn't stay. It was a blow.", "I'd warmed the plate, as well, you know.”"),
  ],
}

const mournful = Manner {
  label: "mournful",
  welcomes: [
    ("“Oh,” sighed the flytrap. “Do come through.", "My friends don't last. Perhaps you'll do.”"),
    ("“A caller,” moaned the plant. “At last.", "I've had so few. They go so fast.”"),
  ],
  ones: [
    ("The flytrap, which had little fun,", "looked almost well, and murmured, “One.”"),
    ("The flytrap, like a dying nun,", "raised half a leaf and murmured, “One.”"),
  ],
  asides: [
    ("The flytrap wiped away a drop.", "Its mouth was wet, and wouldn't stop."),
    ("The flytrap gave a hollow moan.", "(Its hollowness was widely known.)"),
  ],
  feints: [
    ("“Go, then,” the plant said. “Never mind.", "But say goodbye. It would be kind.”"),
    ("The flytrap drooped. “I'm done, I fear.", "Say something, as you disappear.”"),
  ],
  lapses: [
    [
      "The flytrap started to recall",
      "its griefs, and tried to count them all,",
      "which used up both its numbers. “Oh.",
      "I've lost my count of you. Just go.”",
    ],
    [
      "The flytrap heaved so deep a sigh",
      "it blew its total to the sky.",
      "“I've lost my count. I had it here.",
      "They all desert me, year by year.”",
    ],
  ],
  alibis: [
    ("“$He's gone. I feel it, deep inside.", "Just here, where I have grown so wide.”"),
    ("“Don't speak of $him. It's all too raw.", "I feel it mostly in the jaw.”"),
    ("“We grew so close, towards the end.", "I am, in part, made up of friend.”"),
  ],
  sulks: [
    ("“$He left me, as I knew $he would.", "I'm empty now. Perhaps for good.”"),
    ("“$He slipped away. I've grown so thin.", "I only tried to take $him in.”"),
  ],
}

const hearty = Manner {
  label: "hearty",
  welcomes: [
    ("“What ho!” the flytrap roared. “Roll in!", "Sit anywhere! Just mind my chin!”"),
    ("“Come in, old thing!” the flytrap cried.", "“There's bags of room! I'm all inside!”"),
  ],
  ones: [
    ("The flytrap, loud as any gun", "till now, leaned in and murmured, “One.”"),
    ("The flytrap halted in mid-pun,", "and licked its lips, and murmured, “One.”"),
  ],
  asides: [
    ("The flytrap slapped its pot, and roared,", "and chalked up nothing on the board."),
    ("“Good shot!” the flytrap boomed. “Well hit!”", "and dribbled, just a little bit."),
  ],
  feints: [
    ("“Fair's fair!” the plant cried. “Game and match!", "Be off with you! I'll lift the latch!”"),
    ("“By Jove!” the flytrap said. “I'm beat!", "Let's have a speech! Up on your feet!”"),
  ],
  lapses: [
    [
      "The flytrap laughed until it shook,",
      "and lost its count, and had to look",
      "beneath the pot. “Now, what's the score?",
      "Nil-nil? Oh, blast it. There's the door.”",
    ],
    [
      "The flytrap sneezed a mighty sneeze,",
      "and lost its count among the trees.",
      "“Oh, dash it all! I'd got so far!",
      "Halfway, I'd swear! Well, there you are.”",
    ],
  ],
  alibis: [
    ("“Oh, splendid sort! Went down a treat!", "A bit of trouble with the feet.”"),
    ("“What, $him? Good egg! We had a bite!", "Or I did. Kept me up all night!”"),
    ("“Top hole! $He's staying for a spell!", "Inside! And going down quite well!”"),
  ],
  sulks: [
    ("“Ran off, the bounder! Wouldn't play!", "The biggest yet! And got away!”"),
    ("“Retired, not out! A rotten shame!", "And I'm so partial, too, to game!”"),
  ],
}

const scholarly = Manner {
  label: "scholarly",
  welcomes: [
    ("“Come in,” the flytrap said. “You'll find", "I have a calculating mind.”"),
    ("“Ah, enter,” said the plant. “I'm deep", "in higher sums. But they will keep.”"),
  ],
  ones: [
    ("The flytrap saw a sum begun,", "and, showing working, murmured, “One.”"),
    ("The flytrap let the figures run,", "and checked them through, and murmured, “One.”"),
  ],
  asides: [
    ("The flytrap went back through its sum.", "It knew the best was yet to come."),
    ("The flytrap noted this reply,", "and marked it “Wrong, but worth a try.”"),
  ],
  feints: [
    ("“My proof has failed,” the plant confessed.", "“Sum up, and we shall let it rest.”"),
    ("“You've passed,” the flytrap said. “With ease.", "Your closing statement, if you please.”"),
  ],
  lapses: [
    [
      "The flytrap, growing overbold,",
      "tried “three,” of which it had been told,",
      "and lost its count, and, from the shock,",
      "stood blinking like an oven clock.",
    ],
    [
      "The flytrap thought it best to check,",
      "and counted backwards from the neck,",
      "took one away, and stood, distraught.",
      "“I've lost my count. I make it nought.”",
    ],
  ],
  alibis: [
    ("“I found $him most absorbing. Well,", "the other way around. Don't tell.”"),
    ("“$He was subtracted. Such is fate.", "Remainder: nothing, on a plate.”"),
    ("“I'm still digesting what $he said.", "I've done the legs, but not the head.”"),
  ],
  sulks: [
    ("“$He was a rounding error, which", "I'm told is quite a common hitch.”"),
    ("“$He didn't count. Or I did not.", "I'd rather that we both forgot.”"),
  ],
}

pub const all: List<Manner> = [gracious, mournful, hearty, scholarly]
