import ./prosody { expect_couplet, expect_rhyme, expect_to_scan }
import ./stanzas { expect_harmless, expect_sound, expect_sound_quatrain }
import ./words

test "every guest's verse scans, rhymes and is harmless" {
  for guest in all {
    expect_harmless("{guest.name} {guest.description} {guest.farewell}")
    expect_sound_quatrain(guest.arrival)
    for couplet in [guest.fluster, guest.getaway, guest.pitch, guest.remains] {
      expect_sound(couplet)
    }
  }
}

test "a farewell is answered by “Two”, or by any close shave" {
  for guest in all {
    expect_to_scan(guest.farewell)
    expect_rhyme(guest.farewell, "two")
    for word in words.all {
      for shave in word.close_shaves { expect_couplet(guest.farewell, shave) }
    }
  }
}

test "a line that suits anyone takes the guest's name and pronouns" {
  line = "$Name? $He said $he had $his hat with $him."
  expect Guest { ..all[0], name: "Al", pronouns: :he }.fill_in(line)
    == "Al? He said he had his hat with him."
  expect Guest { ..all[0], name: "Jo", pronouns: :she }.fill_in(line)
    == "Jo? She said she had her hat with her."
}
