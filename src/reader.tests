// Judges a finished poem as its reader would, from the printed lines.
import ./guests { Guest }
import ./manners
import ./narration
import ./verse { Word }
import ./words

pub fn guest_who_arrived(poem: Str) -> Guest {
  from constants

  guests.all.first_where(guest => poem.contains(guest.arrival[0])) else panic("nobody arrived")
}

// The word in capitals that ends the guest's speech, just before the couplet with “One.”
pub fn word_let_drop(poem: Str) -> Word {
  from constants

  lines = poem.lines()
  murmur = lines.find_where(line => line.ends_with("“One.”")) else panic("the plant never counted")
  words.all.first_where(word => lines[murmur - 2].ends_with(" {word.name.upper_ascii()}.”"))
    else panic("nobody let a word drop")
}

// Each setup is answered by its own reply, and no swerve comes after a more desperate one.
fn expect_worsening_duel(printed: [Text], name: Str) {
  word = words.all.first_where(word => word.name == name) else panic("the word has no verse")
  text = printed.map(line => line.trim()).join(" ")
  baits = (word.gentle_baits + word.pressing_baits).filter(bait => text.contains(bait.0))
  expect baits.all(((setup, reply)) => text.contains("“{setup}” “{reply}... "))

  stages = [word.neat_swerves, word.wordy_swerves, word.frantic_swerves, word.wrecked_swerves]
  places = stages.map(swerves => swerves.filter_map(swerve => text.find_bytes(swerve)).sorted())
  expect places[..3].all(found => not found.is_empty())

  in_stages = places.flat_map(found => found)
  expect in_stages.is_sorted() and in_stages.size == baits.size
  expect text.find_bytes("“One.”") is some(murmur) and murmur < in_stages[0]
}

// Returns whether the guest was eaten.
pub fn expect_fair_poem(lines: [Text], word: Str) -> Bool {
  printed = lines.filter(line => line != "")
  expect Set.of(printed).size == printed.size
  expect printed.all(line => line.char_count() <= 80 and not line.contains("$"))

  // Only a guest's speech is indented.
  sayings = printed.filter(line => line.lower_ascii().contains(word))
  expect sayings.all(line => line.starts_with("    ") and line.lower_ascii().count(word) == 1)
  expect sayings.all(line => line.contains(word.upper_ascii()))
  expect_worsening_duel(printed, word)

  first = printed.find(sayings[0]) else panic("the line came from this list")
  expect printed[first + 2].ends_with("murmured, “One.”")
  expect printed.count(line => line.contains("“One.”")) == 1

  // The guest who arrived then sees the danger.
  text = printed.join("\n")
  guest = guest_who_arrived(text)
  expect narration.alarms.any(alarm => guest.fill_in(alarm.1) == printed[first + 4])

  has_lost_count = text.contains("lost my count") or text.contains("lost its count")
  if sayings.size == 1 {
    expect has_lost_count and not text.contains("Two")

    // The plant loses count, and then the guest gets away.
    expect lines.last_items(2) == [guest.getaway.0, guest.getaway.1]
    expect lines.last_items(6).any(line => line.contains("count"))
    return false
  }

  expect sayings.size == 2 and not has_lost_count
  expect lines.last_items(2) == [sayings[1], "“Two.”"]

  // Not another word is spoken after the fatal one.
  last_spoken = sayings[1].cut_last(' ').1 else panic("a guest's line is indented")
  expect last_spoken.lower_ascii().contains(word) and last_spoken.ends_with("—”")
  true
}

// The whole stanza that asks after `earlier` fits their fate: the question, the answer and the
// rest.
pub fn expect_fitting_enquiry(lines: [Text], earlier: Guest, is_relative: Bool, was_eaten: Bool) {
  naming = lines
    .split_where(line => line == "")
    .filter(stanza => stanza.any(line => line.contains(earlier.name)))
  expect naming.size == 1
  var stanza = copy naming[0]
  if is_relative {
    expect stanza[2..4] == [narration.which_relative.0, narration.which_relative.1]
    stanza.remove_range(2, 4)
  }

  questions = if was_eaten {
    narration.enquiries_after_missing
  } else {
    narration.enquiries_after_shaken
  }

  expect questions.any(
    ((first, second)) => stanza[..2]
      == [earlier.fill_in("    “{first}"), earlier.fill_in("     {second}”")]
  )

  answers = manners.all.flat_map(manner => if was_eaten { manner.alibis } else { manner.sulks })
  expect answers.any(
    ((first, second)) => stanza[2..4] == [earlier.fill_in(first), earlier.fill_in(second)]
  )

  (sighting, excuse) = earlier.remains
  expect stanza[4..].join("\n") == if was_eaten { "    “{sighting}”\n“{excuse}”" } else { "" }
}
