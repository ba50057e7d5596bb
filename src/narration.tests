import ./prosody { expect_that }
import ./stanzas { expect_sound }

test "the narration scans, rhymes and is harmless" {
  for couplet in alarms + enquiries_after_missing + enquiries_after_shaken { expect_sound(couplet) }
  expect_sound(which_relative)
}

// The other tests trust each list to hold the right sort of question, so this one reads them.
const signs_of_life: List<Str> = ["faints", "hiding", "gave a shriek", "came home", "ran a mile"]

test "a guest has news of a survivor, and none of anyone who was eaten" {
  for (first, second) in enquiries_after_shaken + enquiries_after_missing {
    has_news = signs_of_life.any(sign => "{first} {second}".contains(sign))
    expect_that(has_news == enquiries_after_shaken.has((first, second)), "misfiled: {first}")
  }
}
