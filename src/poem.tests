import ./plant { name_from }
import ./reader { expect_fair_poem, expect_fitting_enquiry }
import ./words

// Composes a visit, lets the trap hear it, and expects a reader to find the outcome fair.
fn fair_poem(
  edit dealer: Dealer,
  guest: Guest,
  word: Word,
  asks_after: Predecessor? = none,
  plant_name: Name? = none,
) -> trap.Outcome {
  poem = trap.cut_script(compose(edit dealer, guest, word, asks_after, plant_name).lines, word.name)
  expect expect_fair_poem(poem.lines, word.name) == (poem.fate is :eaten)
  poem
}

test "any guest may meet any word, and the poem is fair" {
  var seed = 0
  for guest in guests.all {
    for word in words.all {
      seed += 1
      var dealer = Dealer(seed)
      _ = fair_poem(edit dealer, guest, word)
    }
  }
}

test "with any word, some guests slip, some nearly do, and some never drop their guard" {
  for word in words.all {
    var dealer = Dealer(1), seen = Set<Text>()
    for _ in 0..40 {
      guest = dealer.deal(guests.all)
      poem = fair_poem(edit dealer, guest, word)
      has_said_goodbye = poem.lines.any(line => line.contains(guest.farewell))
      seen.add("{poem.fate.name}{if has_said_goodbye { " after a goodbye" } else { "" }}")
    }

    expect seen.keys().sorted() == ["eaten after a goodbye", "escaped", "escaped after a goodbye"]
  }
}

test "a guest asks after a predecessor by name, and question and answer both fit their fate" {
  is_relative = each(false, true)
  var dealer = Dealer(1)
  for earlier in guests.all {
    for fate in trap.Fate.all {
      word = dealer.deal(words.all)
      guest = dealer.deal(guests.all.filter(other => other.name != earlier.name))
      asks_after = Predecessor { guest: earlier, is_relative, fate }
      lines = fair_poem(edit dealer, guest, word, asks_after).lines
      expect_fitting_enquiry(lines, earlier, is_relative, fate is :eaten)
      expect lines.any(line => line.contains(earlier.remains.0)) == (fate is :eaten)
    }
  }
}

test "a guest leaves out a name that hides the word, and the poem is as fair as ever" {
  var dealer = Dealer(1)
  for word in words.all {
    for typed in [word.name, word.name.upper_ascii(), "Os{word}y", "Sir {word}-{word}"] {
      guest = dealer.deal(guests.all)
      poem = fair_poem(edit dealer, guest, word, plant_name: name_from(typed))
      expect poem.lines[4] == "    “Hello.”"
    }
  }
}

test "a name that doesn't quite spell the word is said in full" {
  typed = each("Oscar", "Te a", "Te-a", "T'ea", "Tee", "Two")
  expect greeting(name_from(typed), "tea") == "    “Hello, {typed}.”"
}
