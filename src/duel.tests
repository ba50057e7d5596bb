import ./prosody { expect_couplet, expect_rhyme, expect_to_scan }
import ./words

fn reply(round: Round) -> Text { round.lines[1..].map(line => line.trim()).join(" ") }

test "a duel starts neatly, only gets worse, and never repeats itself" (seed: Int) {
  // Later duels on a word are dealt from pools that have been used up, which is when a pool that's
  // too small would repeat itself.
  var dealer = Dealer(seed)
  for word in words.all.flat_map(word => List.filled(8, word)) {
    duel = rounds(edit dealer, word)
    expect duel[0].desperation is :neat
    expect duel[duel.size - 1].desperation is :frantic | :wrecked
    expect duel.map(round => Int(round.desperation)).is_sorted()
    expect Set.of(duel.map(round => round.lines[0])).size == duel.size

    replies = duel.map(reply).join(" ")
    for desperation in Desperation.all {
      expect swerves(word, desperation).all(swerve => replies.count(swerve) <= 1)
    }
  }
}

test "each round is a couplet, until the guest falls apart" (seed: Int) {
  var dealer = Dealer(seed)
  for word in words.all {
    for round in rounds(edit dealer, word) {
      setup = round.lines[0]
      expect_to_scan(setup)
      expect_rhyme(setup, word.name)
      expect not round.lines.join(" ").lower_ascii().contains(word.name)
      expect round.lines.all(line => line.char_count() <= 80)
      if round.desperation is not :neat { expect_couplet(setup, "{round.lines[1]} {word.name}") }
      match round.desperation {
        :neat => expect_couplet(setup, reply(round))
        :wordy | :frantic => expect_rhyme(setup, reply(round))
        :wrecked => expect reply(round).ends_with("!”")
      }
    }
  }
}
