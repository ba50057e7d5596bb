// Checks for the verse that can turn up beside any guest and any forbidden word.
import ./expectations { expect_that }
import ./guests
import ./prosody { expect_couplet }
import ./verse { Couplet, Quatrain }
import ./words

pub fn expect_harmless(line: Str) {
  for word in words.all {
    expect_that(not line.lower_ascii().contains(word.name), "has {word} in it: {line}")
  }
}

// Whichever guest it's about, it scans, rhymes and has no forbidden word in it.
pub fn expect_sound(couplet: Couplet) {
  for guest in guests.all {
    (first, second) = (guest.fill_in(couplet.0), guest.fill_in(couplet.1))
    expect_couplet(first, second)
    expect_harmless("{first} {second}")
    expect not "{first} {second}".contains("$")
  }
}

pub fn expect_sound_quatrain(lines: Quatrain) {
  expect_sound((lines[0], lines[1]))
  expect_sound((lines[2], lines[3]))
}
