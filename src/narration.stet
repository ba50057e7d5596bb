// Verse that suits any guest, any word and any mood of the plant's.
import ./verse { Couplet }

// The guest sees the danger, and the reader learns the rule.
pub const alarms: List<Couplet> = [
  ("The guest looked up, saw teeth, and knew", "that word again would never do."),
  ("The guest went cold. $He'd heard it said:", "say that word twice, and you are dead."),
  ("The leaf drew inward by a hair.", "That word once more, and $he'd stay there."),
  ("The guest now saw the fatal flaw:", "that word, said twice, would work the jaw."),
  ("The guest now had a nasty hunch:", "that word again, and $he was lunch."),
  ("The guest could count as well, and found", "that word must not come twice around."),
]
