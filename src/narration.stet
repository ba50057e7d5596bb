// Verse that suits any guest, any word and any mood of the plant's.
import ./verse { Couplet }

// The guest sees the danger, and the reader learns the rule.
pub const alarms: List<Couplet> = [
  ("The guest looked up, saw teeth, and knew", "that word again would never do."),
  ("The guest went cold. $He'd heard it said:", "say that word twice, and you are dead."),
  ("The leaf drew inward by a hair.", "That word once more, and $he'd stay there."),
  ("The guest now saw the fatal flaw:", "that word, said twice, would work the jaw."),
  ("The guest now had a nasty hunch:", "that word again, and $he was lunch."),
  ("The guest could count as well, and found", "that word must not come twice around."),
]

// A guest asks after an earlier one, who was eaten.
pub const enquiries_after_missing: List<Couplet> = [
  ("Has $Name been this way?", "I'm told $he planned to call today."),
  ("Is $Name here at all?", "$He mentioned that $he meant to call."),
  ("Did $Name call on you?", "$He's rather badly overdue."),
  ("Dear $Name can't be found.", "I thought $he might have come around."),
  ("Is $Name still your guest?", "I know $his mother's most distressed."),
]

// A guest asks after an earlier one, who got away.
pub const enquiries_after_shaken: List<Couplet> = [
  ("Poor $Name only mimes,", "and faints if anybody rhymes."),
  ("Did $Name lunch with you?", "$He's hiding in a tennis shoe."),
  ("Was $Name here this week?", "$He saw some cress, and gave a shriek."),
  ("Poor $Name came home numb.", "And now $he's only saying ‘um.’"),
  ("Has $Name called? You see,", "$he ran a mile to dodge a pea."),
]

// A question has no room in its metre for "No. 2", so the narrator says who is meant.
pub const which_relative: Couplet =
  ("(That's not the first to bear the name,", "but just the latest one who came.)")
