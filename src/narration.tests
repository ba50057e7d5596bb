import ./expectations { expect_that }
import ./guests
import ./manners
import ./stanzas { expect_sound }

test "the narration scans, rhymes and is harmless" {
  for couplet in alarms + enquiries_after_missing + enquiries_after_shaken { expect_sound(couplet) }
  expect_sound(which_relative)
}

// The other tests trust each list to hold the right sort of question, so this one reads them.
const signs_of_life: List<Str> = ["faints", "hiding", "gave a shriek", "came home", "ran a mile"]

test "a guest has news of a survivor, and none of anyone who was eaten" {
  for (first, second) in enquiries_after_shaken + enquiries_after_missing {
    has_news = signs_of_life.any(sign => "{first} {second}".contains(sign))
    expect_that(has_news == enquiries_after_shaken.has((first, second)), "misfiled: {first}")
  }
}

fn having_any(couplets: [Couplet], phrases: [Str]) -> List<Couplet> {
  couplets.filter(((first, second)) => {
    text = "{first} {second}".lower_ascii()
    phrases.any(phrase => text.contains(phrase))
  })
}

const other_days: List<Str> = [
  "yesterday", "tomorrow", "last night", "last week", "next week", "a week", "weeks", "fortnight",
  "month", "year", "days", "next day", "monday", "tuesday", "wednesday", "thursday", "friday",
  "saturday", "sunday",
]

// A book is one day, which is all that the mayfly has.
test "nothing that's told of a guest after their visit belongs to another day" {
  questions = enquiries_after_missing + enquiries_after_shaken
  answers = manners.all.flat_map(manner => manner.alibis + manner.sulks)
  endings = guests.all.map(guest => guest.getaway) + guests.all.map(guest => guest.remains)
  expect having_any(questions + answers + endings, other_days) == []
}

const signs_of_voice: List<Str> = [
  "sound", "silent", "mute", "dumb", "mime", "a word", "voice", "speak", "spoke", "speech", "talk",
  "preach", "sermon", "lecture", "sang", "shout", "shriek", "scream", "whisper",
]

// Any question may follow any getaway, and one has the guest miming while another has a shriek.
test "a getaway doesn't say whether the guest has kept their voice" {
  expect having_any(guests.all.map(guest => guest.getaway), signs_of_voice) == []
}
