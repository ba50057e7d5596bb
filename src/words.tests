// Every line of every word, in every pairing that a poem can put it in.
import ./expectations { expect_that }
import ./prosody { expect_couplet, expect_rhyme, expect_setup, expect_to_scan, iambic_length }

fn times_in(line: Str, word: Word) -> Int { line.lower_ascii().count(word.name) }

test "a mention is a couplet that ends with the word" {
  for word in all {
    for (first, second) in word.mentions {
      expect_couplet(first, second)
      expect second.ends_with(" {word.name.upper_ascii()}.")
      expect times_in("{first} {second}", word) == 1
    }
  }
}

test "every setup scans, and the word would complete its rhyme and its reply's metre" {
  for word in all {
    for (setup, reply) in word.gentle_baits {
      expect_setup(setup, word.name)
      expect_that(iambic_length("{reply} {word.name}") == 6, reply)
    }

    for (setup, reply) in word.pressing_baits {
      expect_setup(setup, word.name)
      expect_to_scan("{reply} {word.name}")
    }
  }
}

test "a neat swerve completes the couplet" {
  for word in all {
    for (setup, reply) in word.gentle_baits {
      for swerve in word.neat_swerves { expect_couplet(setup, "{reply} {swerve}") }
    }
  }
}

test "a wordy swerve overruns on the beat, and it and a frantic one still rhyme" {
  for word in all {
    for (setup, reply) in word.pressing_baits {
      for swerve in word.wordy_swerves {
        expect_that(iambic_length("{reply} {swerve}") is some(12 | 14 | 16), "{reply} {swerve}")
      }

      for swerve in word.wordy_swerves + word.frantic_swerves { expect_rhyme(setup, swerve) }
    }
  }
}

test "a frantic swerve rambles on further than any wordy one, and a wrecked one is just a shout" {
  for word in all {
    for swerve in word.frantic_swerves {
      expect_that(word.wordy_swerves.all(wordy => swerve.size > 2 * wordy.size), swerve)
    }

    for swerve in word.wrecked_swerves {
      expect_that(swerve == swerve.upper_ascii() and swerve.ends_with("!"), swerve)
    }
  }
}

test "no bait, swerve or close shave has the word in it" {
  for word in all {
    baits = (word.gentle_baits + word.pressing_baits).map(((setup, reply)) => "{setup} {reply}")
    for bait in baits { expect_that(times_in(bait, word) == 0, bait) }

    swerves = word.neat_swerves + word.wordy_swerves + word.frantic_swerves + word.wrecked_swerves
    for line in swerves + word.close_shaves { expect_that(times_in(line, word) == 0, line) }
  }
}

test "a slip keeps the beat, and has the word in it once, in capitals" {
  for word in all {
    for slip in word.slips {
      // The trap cuts the line off, so it may have a weak syllable to spare.
      expect_that(iambic_length(slip) is some(8 | 9), slip)
      expect times_in(slip, word) == 1 and slip.contains(word.name.upper_ascii())
    }
  }
}

test "a close shave scans, and rhymes where “Two” would have" {
  for word in all {
    for line in word.close_shaves {
      expect_to_scan(line)
      expect_rhyme(line, "two")
    }
  }
}
