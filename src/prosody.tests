// An ear for the tests: it judges metre and rhyme by two hand-written lists, and panics at a word
// that they don't have, so that nothing passes by guesswork.

const stress_list: [u8] = embed "../test/stresses.txt"
const rhyme_list: [u8] = embed "../test/rhymes.txt"

type Stress = on_beat | off_beat | either

// Two words rhyme if they have the same ending, and come to it by different sounds.
data Sound { ending: Int, onset: Int }

fn rows(list: [u8]) -> List<Str> {
  text = list.utf8() else panic("a list isn't UTF-8")
  text.lines().filter(line => not line.starts_with("#"))
}

fn stress_of(syllable: Str) -> Stress {
  if syllable != syllable.lower_ascii() { :on_beat } else { :either }
}

fn read_stresses() -> Map<Text, List<Stress>> {
  var found = Map<Text, List<Stress>>()
  for row in rows(stress_list) {
    for entry in row.words() {
      found[entry.replace("-", "").lower_ascii()] = entry.split('-').map(stress_of)
    }
  }

  for article in ["a", "an", "the"] { found[article] = [:off_beat] }
  found
}

fn read_sounds() -> Map<Text, Sound> {
  var found = Map<Text, Sound>()
  for ending, row in rows(rhyme_list) {
    for onset, alike in row.words().list() {
      for word in alike.split('/') { found[word] = Sound { ending, onset } }
    }
  }

  found
}

const stresses = read_stresses()
const sounds = read_sounds()
const between_words = ascii_set_where(c => not c.is_letter() and c != '\'')

fn words_of(line: Str) -> List<Text> {
  var plain = line.lower_ascii()
  for quote in ["“", "”", "‘", "’"] { plain = plain.replace(quote, " ") }
  plain.split_in(between_words).filter(word => word != "").map(word => "{word}")
}

// The number of syllables, or none unless they go "da DUM da DUM" from start to finish.
pub fn iambic_length(line: Str) -> Int? {
  var length = 0
  for word in words_of(line) {
    syllables = stresses.get(word) else panic("stresses.txt lacks {word}")
    for stress in syllables {
      length += 1
      clash: Stress = if length % 2 == 0 { :off_beat } else { :on_beat }
      if stress == clash { return none }
    }
  }

  length
}

fn scans(line: Str) -> Bool { iambic_length(line) == 8 }

fn last_sound(line: Str) -> Sound {
  words = words_of(line)
  word = words.last() else panic("the line has no words")
  sounds.get(word) else panic("rhymes.txt lacks {word}")
}

fn rhymes(first: Str, second: Str) -> Bool {
  (a, b) = (last_sound(first), last_sound(second))
  a.ending == b.ending and a.onset != b.onset
}

// A plain `expect` would fail without saying which of several hundred lines is at fault.
pub fn expect_that(is_true: Bool, complaint: Str) {
  fault = if is_true { "" } else { complaint }
  expect fault == ""
}

pub fn expect_to_scan(line: Str) { expect_that(scans(line), "doesn't scan: {line}") }

pub fn expect_rhyme(first: Str, second: Str) {
  expect_that(rhymes(first, second), "doesn't rhyme: {first} / {second}")
}

pub fn expect_couplet(first: Str, second: Str) {
  expect_to_scan(first)
  expect_to_scan(second)
  expect_rhyme(first, second)
}

test scans {
  "Do stay, it's very nearly three."    => true
  "I'd love a cup of... warm brown sea" => true
  "Do stay, it's nearly three."         => false
  "Do stay, it's very nearly three, do" => false
  "Very nearly three, it's, do stay"    => false
  "Do stay, I'd love a warm brown sea"  => true
  "Do stay, I'd love warm a brown sea"  => false
}

test rhymes {
  "nearly three.", "tea" => true
  "three", "three"       => false
  "see", "sea"           => false
  "three", "brew"        => false
}
