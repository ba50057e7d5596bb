// Judges a finished poem as its reader would, from the printed lines.
import ./guests { Guest }
import ./manners
import ./narration

// Returns whether the guest was eaten.
pub fn expect_fair_poem(lines: [Text], word: Str) -> Bool {
  printed = lines.filter(line => line != "")
  expect Set.of(printed).size == printed.size
  expect printed.all(line => line.char_count() <= 80 and not line.contains("$"))

  // Only a guest's speech is indented.
  sayings = printed.filter(line => line.lower_ascii().contains(word))
  expect sayings.all(line => line.starts_with("    ") and line.lower_ascii().count(word) == 1)

  first = printed.find(sayings[0]) else panic("the line came from this list")
  expect printed[first + 2].ends_with("murmured, “One.”")

  text = printed.join("\n")
  has_lost_count = text.contains("lost my count") or text.contains("lost its count")
  if sayings.size == 1 {
    expect has_lost_count and not text.contains("Two")
    return false
  }

  expect sayings.size == 2 and not has_lost_count
  expect lines.last_items(2) == [sayings[1], "“Two.”"]

  // Not another word is spoken after the fatal one.
  last_spoken = sayings[1].cut_last(' ').1 else panic("a guest's line is indented")
  expect last_spoken.lower_ascii().contains(word) and last_spoken.ends_with("—”")
  true
}

// The whole stanza that asks after `earlier` fits their fate: the question, the answer and the
// rest.
pub fn expect_fitting_enquiry(lines: [Text], earlier: Guest, was_eaten: Bool) {
  naming = lines
    .split_where(line => line == "")
    .filter(stanza => stanza.any(line => line.contains(earlier.name)))
  expect naming.size == 1
  stanza = naming[0]

  questions = if was_eaten {
    narration.enquiries_after_missing
  } else {
    narration.enquiries_after_shaken
  }

  expect questions.any(
    ((first, second)) => stanza[..2]
      == [earlier.fill_in("    “{first}"), earlier.fill_in("     {second}”")]
  )

  answers = manners.all.flat_map(manner => if was_eaten { manner.alibis } else { manner.sulks })
  expect answers.any(
    ((first, second)) => stanza[2..4] == [earlier.fill_in(first), earlier.fill_in(second)]
  )

  (sighting, excuse) = earlier.remains
  expect stanza[4..].join("\n") == if was_eaten { "    “{sighting}”\n“{excuse}”" } else { "" }
}
