import ./reader { expect_fair_poem }
import ./words

test "any guest may meet any word, and the poem is fair" {
  var seed = 0
  for guest in guests.all {
    for word in words.all {
      seed += 1
      var dealer = Dealer(seed)
      poem = compose(edit dealer, guest, word)
      expect expect_fair_poem(poem.lines, word.name) == (poem.fate is :eaten)
    }
  }
}

test "with any word, some guests slip, some nearly do, and some never drop their guard" {
  for word in words.all {
    var dealer = Dealer(1), seen = Set<Text>()
    for _ in 0..40 {
      guest = dealer.deal(guests.all)
      poem = compose(edit dealer, guest, word)
      expect expect_fair_poem(poem.lines, word.name) == (poem.fate is :eaten)
      has_said_goodbye = poem.lines.any(line => line.contains(guest.farewell))
      seen.add("{poem.fate.name}{if has_said_goodbye { " after a goodbye" } else { "" }}")
    }

    expect seen.keys().sorted() == ["eaten after a goodbye", "escaped", "escaped after a goodbye"]
  }
}
