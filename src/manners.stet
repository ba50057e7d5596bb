// The moods that the plant may be in. Its verse has no forbidden word in it, and carries its own
// quotation marks, since it mixes speech with narration. "$he" and the like stand for the guest.
import ./verse { Couplet, Quatrain }

pub data Manner {
  label: Str,
  welcomes: List<Couplet>,
  // It hears the word, and murmurs “One.”
  ones: List<Couplet>,
  // It bides its time, partway through the duel.
  asides: List<Couplet>,
  // It pretends to give up, so that the guest will relax.
  feints: List<Couplet>,
  // It loses count.
  lapses: List<Quatrain>,
}

pub Manner is Shown {
  fn text(self) -> Text { @label }
}

const gracious = Manner {
  label: "gracious",
  welcomes: [
    ("“Come in,” the flytrap said. “How sweet!", "You're just the sort I like to meet.”"),
    ("“A guest!” the flytrap cried. “Sit, do.", "I've kept a place inside for you.”"),
  ],
  ones: [
    ("The flytrap, basking in the sun,", "inclined its head and murmured, “One.”"),
    ("The flytrap passed a sugared bun", "and, very sweetly, murmured, “One.”"),
  ],
  asides: [
    ("The flytrap smiled. It had the knack,", "with rows of smile from front to back."),
    ("The flytrap, perfectly at ease,", "spread out a napkin on its knees."),
  ],
  feints: [
    ("“You win,” the flytrap sighed. “Well played.", "I only wish you could have stayed.”"),
    ("“But how I've kept you!” said the plant.", "“You mustn't let me. No, you shan't.”"),
  ],
  lapses: [
    [
      "The flytrap paused to pour the cream,",
      "and lost its count, as in a dream.",
      "“Now, was it one, my dear, or none?",
      "How rude of me. I've not begun.”",
    ],
    [
      "The flytrap thought about dessert,",
      "and ceased, a while, to be alert.",
      "“I've lost my count. It was so small.",
      "I don't believe it's here at all.”",
    ],
  ],
}

pub const all: List<Manner> = [gracious]
