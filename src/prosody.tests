// An ear for the tests: it judges metre and rhyme by hand-written lists, and panics at a word
// that they don't have, so that nothing passes by guesswork.
import ./expectations { expect_that }

const stress_list: [u8] = embed "../test/stresses.txt"
const weak_list: [u8] = embed "../test/weak_words.txt"
const rhyme_list: [u8] = embed "../test/rhymes.txt"

// A longer word has one main stress, and its other syllables are minor. A word of one syllable is
// strong, weak or an article. A weak one that ends a phrase, as in "The kettle's on", counts as
// minor.
type Stress = main_stress | minor | strong | weak | article

// Two words rhyme if they have the same ending, and come to it by different sounds.
data Sound { ending: Int, onset: Int }

fn rows(list: [u8]) -> List<Str> {
  text = list.utf8() else panic("a list isn't UTF-8")
  text.lines().filter(line => not line.starts_with("#"))
}

fn stress_of(syllable: Str) -> Stress {
  if syllable != syllable.lower_ascii() { :main_stress } else { :minor }
}

fn read_stresses() -> Map<Text, List<Stress>> {
  var found = Map<Text, List<Stress>>()
  for row in rows(stress_list) {
    for entry in row.words() {
      found[entry.replace("-", "").lower_ascii()] = if entry.has('-') {
        entry.split('-').map(stress_of)
      } else {
        [:strong]
      }
    }
  }

  for row in rows(weak_list) {
    for word in row.words() { found[word] = [:weak] }
  }

  for article in ["a", "an", "the"] { found[article] = [:article] }
  found
}

fn read_sounds() -> Map<Text, Sound> {
  var found = Map<Text, Sound>()
  for ending, row in rows(rhyme_list) {
    for onset, alike in row.words().list() {
      for word in alike.split('/') { found[word] = Sound { ending, onset } }
    }
  }

  found
}

const stresses = read_stresses()
const sounds = read_sounds()
const between_phrases = ascii_set(".,:;!?()")
const between_words = ascii_set_where(c => not c.is_letter() and c != '\'')

fn words_of(line: Str) -> List<Text> {
  var plain = line.lower_ascii()
  for quote in ["“", "”", "‘", "’"] { plain = plain.replace(quote, " ") }
  plain.split_in(between_words).filter(word => word != "").map(word => "{word}")
}

fn syllables_of(line: Str) -> List<Stress> {
  var syllables = List<Stress>()

  // An ellipsis is only a hesitation, so the phrase goes on after it.
  for phrase in line.replace("...", " ").split_in(between_phrases) {
    words = words_of(phrase)
    for i, word in words {
      listed = stresses.get(word) else panic("stresses.txt lacks {word}")
      ends_phrase = i == words.size - 1
      if ends_phrase and listed == [:weak] { syllables.push(:minor) } else { syllables += listed }
    }
  }

  syllables
}

fn is_stressed(syllable: Stress?) -> Bool { syllable is some(:main_stress | :strong) }

// The beats are the second syllable, the fourth and so on. The metre can lift a weak word onto one,
// but not twice running, and not from between two stresses.
fn fits_its_place(syllables: [Stress], at: Size) -> Bool {
  if at % 2 == 0 { return syllables[at] is not :main_stress }

  match syllables[at] {
    :main_stress | :minor | :strong => true
    :article => false
    :weak => syllables.get(at - 2) is not some(:weak)
      and not (is_stressed(syllables.get(at - 1)) and is_stressed(syllables.get(at + 1)))
  }
}

// The number of syllables, or none unless they go "da DUM da DUM" from start to finish.
pub fn iambic_length(line: Str) -> Int? {
  syllables = syllables_of(line)
  for at in 0..syllables.size {
    if not fits_its_place(syllables, at) { return none }
  }

  syllables.size
}

fn scans(line: Str) -> Bool { iambic_length(line) == 8 }

// A setup has to set the beat, so that the reader hears the word coming. Only one of its four beats
// may be a weak word.
fn scans_firmly(line: Str) -> Bool {
  syllables = syllables_of(line)
  scans(line) and [1, 3, 5, 7].count(beat => syllables[beat] is :weak) <= 1
}

fn last_sound(line: Str) -> Sound {
  words = words_of(line)
  word = words.last() else panic("the line has no words")
  sounds.get(word) else panic("rhymes.txt lacks {word}")
}

fn rhymes(first: Str, second: Str) -> Bool {
  (a, b) = (last_sound(first), last_sound(second))
  a.ending == b.ending and a.onset != b.onset
}

pub fn expect_to_scan(line: Str) { expect_that(scans(line), "doesn't scan: {line}") }

pub fn expect_setup(line: Str, word: Str) {
  expect_that(scans_firmly(line), "doesn't scan firmly: {line}")
  expect_rhyme(line, word)
}

pub fn expect_rhyme(first: Str, second: Str) {
  expect_that(rhymes(first, second), "doesn't rhyme: {first} / {second}")
}

pub fn expect_couplet(first: Str, second: Str) {
  expect_to_scan(first)
  expect_to_scan(second)
  expect_rhyme(first, second)
}

test scans {
  "Do stay, it's very nearly three."       => true
  "I'd love a cup of... warm brown sea"    => true
  "Do stay, it's nearly three."            => false
  "Do stay, it's very nearly three, do"    => false
  "Very nearly three, it's, do stay"       => false
  "Do stay, I'd love a warm brown sea"     => true
  "Do stay, I'd love warm a brown sea"     => false
  "Stay, it is of to and at three."        => false
  "I thought that I was in a stew."        => false
  "Cats and dogs like milk with brown tea" => false
  "The plant is on the carpet, dear."      => true
  "Come in, old thing, and have some tea." => true
  "Come in old boots, and have some tea."  => false
}

test scans_firmly {
  "Do stay, it's very nearly three."  => true
  "The plant is on the carpet, dear." => true
  "What's in the bag? Is it a bat?"   => false
  "Do stay, it's nearly three."       => false
}

test rhymes {
  "nearly three.", "tea" => true
  "three", "three"       => false
  "see", "sea"           => false
  "three", "brew"        => false
}

// A longer word with no capitals would fit anywhere, and a second entry would hide the first.
test "the list of stresses has each word once, with one main stress if it's a longer one" {
  var seen = Set<Text>()
  for entry in rows(stress_list).flat_map(row => row.words().list()) {
    word = entry.replace("-", "").lower_ascii()
    expect_that(not seen.has(word), "listed twice: {entry}")
    seen.add(word)

    main_stresses = entry.split('-').map(stress_of).count(stress => stress is :main_stress)
    expect_that(main_stresses == 1 or not entry.has('-'), "needs one main stress: {entry}")
  }
}

test "the list of rhymes has each word once" {
  listed = rows(rhyme_list).flat_map(row => words_of(row))
  for word in listed {
    expect_that(listed.count(other => other == word) == 1, "twice: {word}")
  }
}
