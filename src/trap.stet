// The trap: it listens to a script, and ends it where a word is said for the second time.
//
// Nothing else decides a guest's fate. A script always runs on to a safe exit, and the trap either
// lets it get there or doesn't.

pub type Fate = escaped | eaten

// What's left of a script once the trap has heard it.
pub data Outcome { lines: List<Text>, fate: Fate }

// The place in a script where a saying of the word begins.
data Place { line: Size, byte: Size }

const last_word = "“Two.”"
const interruption = "—”"

// Capitals don't matter, and nor do the letters on either side.
spec fn is_said_at(line: [u8], word: [u8], start: Int) -> Bool {
  0 <= start
    and start + word.size <= line.size
    and every i in 0..word.size { line[start + i].lower_ascii() == word[i].lower_ascii() }
}

// How many sayings begin before the byte at `end`.
spec fn times_said_before(line: [u8], word: [u8], end: Int) -> Int {
  claim result >= 0

  if end <= 0 { return 0 }
  times_said_before(line, word, end - 1) + if is_said_at(line, word, end - 1) { 1 } else { 0 }
}

spec fn times_said(lines: [Text], word: [u8]) -> Int {
  lines.sum(line => times_said_before(line.bytes, word, line.size))
}

fn hears(line: [u8], word: [u8], start: Size) -> Bool {
  claim result == is_said_at(line, word, start)

  start + word.size <= line.size and line[start..start + word.size].equals_no_case_ascii(word)
}

fn second_saying(script: [Text], word: [u8]) -> Place? {
  claim (result is none) == (times_said(script, word) < 2)
  claim if result is some(place) {
    place.line < script.size
      and is_said_at(script[place.line].bytes, word, place.byte)
      and times_said(script[..place.line], word)
          + times_said_before(script[place.line].bytes, word, place.byte)
        == 1
  }

  var count = 0
  for line, text in script {
    invariant 0 <= count <= 1 and count == times_said(script[..line], word)

    for byte in 0..text.size {
      invariant count
        == times_said(script[..line], word) + times_said_before(text.bytes, word, byte)

      if hears(text.bytes, word, byte) { count += 1 }
      if count == 2 { return Place { line, byte } }
    }
  }

  none
}

// Lets the speaker finish the word that the byte at `start` is in, and no more.
fn cut_off(line: Str, start: Size) -> Text {
  var end = start
  while end < line.size and line[end].is_letter() { end += 1 }
  line.first_bytes(end) + interruption
}

pub fn listen(script: [Text], word: Str) -> Outcome {
  claim (result.fate is :eaten) == (times_said(script, word.bytes) >= 2)
  claim if result.fate is :escaped { result.lines == script }

  // All that follows the line with the second saying is “Two.”, and the lines before it are intact.
  claim if result.fate is :eaten {
    fatal = result.lines.size - 2
    0 <= fatal < script.size
      and result.lines[..fatal] == script[..fatal]
      and times_said(script[..fatal], word.bytes) < 2
      and times_said(script[..fatal + 1], word.bytes) >= 2
      and result.lines[fatal + 1] == "“Two.”"
  }

  place = second_saying(script, word.bytes) else return Outcome { lines: script, fate: :escaped }
  var lines = copy script[..place.line]
  lines.push(cut_off(script[place.line], place.byte))
  lines.push(last_word)
  Outcome { lines, fate: :eaten }
}
