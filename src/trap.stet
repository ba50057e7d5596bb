// The trap. Nothing else decides a guest's fate.
//
// It has two jobs. A script always runs on to a safe exit, and `cut_script` either lets it get
// there or doesn't. When the guest is played, `cut_reply` listens to each reply instead. This file
// has what the two share, with the rules first and then the code.
part trap/script, trap/line

// Capitals don't matter, and nor do the letters on either side.
spec fn is_said_at(line: [u8], word: [u8], start: Int) -> Bool {
  0 <= start
    and start + word.size <= line.size
    and every i in 0..word.size { line[start + i].lower_ascii() == word[i].lower_ascii() }
}

spec fn all_letters(line: [u8], start: Int, end: Int) -> Bool {
  0 <= start <= end <= line.size and every i in start..end { line[i].is_letter() }
}

pub type Fate = escaped | eaten

pub const closing_line = "“Two.”"
const dash_and_quote = "—”"

// The trap knows where a word ends by its letters, so it can only break off neatly after one of
// these.
pub fn is_plain_word(word: Str) -> Bool {
  word.size > 0 and word.bytes.all(byte => byte.is_letter())
}

fn has_word_at(line: [u8], word: [u8], start: Size) -> Bool {
  claim result == is_said_at(line, word, start)

  // This runs for every byte of a poem, where a call to `equals_no_case_ascii` costs too much.
  if start + word.size > line.size { return false }
  for i, letter in word {
    if line[start + i].lower_ascii() != letter.lower_ascii() { return false }
  }

  true
}

// Lets the speaker finish the word that the byte at `start` is in, and no more.
fn break_off_line(line: Str, start: Size) -> Text {
  claim if start < line.size and line[start].is_letter() {
    kept = result.size - "—”".size
    all_letters(line.bytes, start, kept)
      and (kept == line.size or not line[kept].is_letter())
      and result.bytes == line.bytes[..kept] + "—”".bytes
  }

  var end = start
  while end < line.size and line[end].is_letter() { end += 1 }
  line.first_bytes(end) + dash_and_quote
}
