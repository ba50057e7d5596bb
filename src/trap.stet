// The trap: it listens to a script, and ends it where a word is said for the second time.
//
// Nothing else decides a guest's fate. A script always runs on to a safe exit, and the trap either
// lets it get there or doesn't. When the guest is played, it listens to each reply instead.

pub type Fate = escaped | eaten

// What's left of a script once the trap has heard it.
pub data Outcome { lines: List<Text>, fate: Fate }

// The place in a script where a saying of the word begins.
data Place { line: Size, byte: Size }

pub const closing_line = "“Two.”"
const dash_and_quote = "—”"

// Capitals don't matter, and nor do the letters on either side.
spec fn is_said_at(line: [u8], word: [u8], start: Int) -> Bool {
  0 <= start
    and start + word.size <= line.size
    and every i in 0..word.size { line[start + i].lower_ascii() == word[i].lower_ascii() }
}

// How many sayings begin before the byte at `end`.
spec fn times_said_before(line: [u8], word: [u8], end: Int) -> Int {
  claim result >= 0

  if end <= 0 { return 0 }
  times_said_before(line, word, end - 1) + if is_said_at(line, word, end - 1) { 1 } else { 0 }
}

spec fn times_said(lines: [Text], word: [u8]) -> Int {
  lines.sum(line => times_said_before(line.bytes, word, line.size))
}

// The trap knows where a word ends by its letters, so it can only break off neatly after one of
// these.
pub fn is_plain_word(word: Str) -> Bool {
  word.size > 0 and word.bytes.all(byte => byte.is_letter())
}

spec fn all_letters(line: [u8], start: Int, end: Int) -> Bool {
  0 <= start <= end <= line.size and every i in start..end { line[i].is_letter() }
}

// The second saying is in `spoken`, which goes on only to finish the word that it's hidden in.
spec fn stops_at_second_saying(earlier: [Text], spoken: [u8], word: [u8]) -> Bool {
  any start in 0..spoken.size {
    is_said_at(spoken, word, start)
      and times_said(earlier, word) + times_said_before(spoken, word, start) == 1
      and all_letters(spoken, start, spoken.size)
  }
}

// The trap's rule, as a reader can check it from a finished poem. A survivor's has the word at most
// once. Any other breaks off with a dash at the second saying, and then there's only “Two.”
pub spec fn is_fair(lines: [Text], word: [u8], fate: Fate) -> Bool {
  if fate is :escaped { return times_said(lines, word) < 2 }

  fatal = lines.size - 2
  if fatal < 0 { return false }

  spoken = lines[fatal].size - "—”".size
  spoken >= 0
    and stops_at_second_saying(lines[..fatal], lines[fatal].bytes[..spoken], word)
    and lines[fatal].bytes[spoken..] == "—”".bytes
    and lines[fatal + 1] == "“Two.”"
}

fn has_word_at(line: [u8], word: [u8], start: Size) -> Bool {
  claim result == is_said_at(line, word, start)

  // This runs for every byte of a poem, where a call to `equals_no_case_ascii` costs too much.
  if start + word.size > line.size { return false }
  for i, letter in word {
    if line[start + i].lower_ascii() != letter.lower_ascii() { return false }
  }

  true
}

fn second_saying_in_script(script: [Text], word: [u8]) -> Place? {
  claim (result is none) == (times_said(script, word) < 2)
  claim if result is some(place) {
    place.line < script.size
      and is_said_at(script[place.line].bytes, word, place.byte)
      and times_said(script[..place.line], word)
          + times_said_before(script[place.line].bytes, word, place.byte)
        == 1
  }

  var count = 0
  for line, text in script {
    invariant 0 <= count <= 1 and count == times_said(script[..line], word)

    for byte in 0..text.size {
      invariant count
        == times_said(script[..line], word) + times_said_before(text.bytes, word, byte)

      if has_word_at(text.bytes, word, byte) { count += 1 }
      if count == 2 { return Place { line, byte } }
    }
  }

  none
}

// Lets the speaker finish the word that the byte at `start` is in, and no more.
fn break_off_line(line: Str, start: Size) -> Text {
  claim if start < line.size and line[start].is_letter() {
    kept = result.size - "—”".size
    all_letters(line.bytes, start, kept)
      and (kept == line.size or not line[kept].is_letter())
      and result.bytes == line.bytes[..kept] + "—”".bytes
  }

  var end = start
  while end < line.size and line[end].is_letter() { end += 1 }
  line.first_bytes(end) + dash_and_quote
}

pub fn cut_script(script: [Text], word: Str) -> Outcome {
  claim (result.fate is :eaten) == (times_said(script, word.bytes) >= 2)
  claim if result.fate is :escaped { result.lines == script }

  // All that follows the line with the second saying is “Two.”, and the lines before it are intact.
  claim if result.fate is :eaten {
    fatal = result.lines.size - 2
    0 <= fatal < script.size
      and result.lines[..fatal] == script[..fatal]
      and times_said(script[..fatal], word.bytes) < 2
      and times_said(script[..fatal + 1], word.bytes) >= 2
      and result.lines[fatal + 1] == "“Two.”"
  }

  claim if is_plain_word(word) { is_fair(result.lines, word.bytes, result.fate) }

  // The fatal line is the script's own as far as the dash, which doesn't split a word.
  claim if is_plain_word(word) and result.fate is :eaten {
    fatal = result.lines.size - 2
    kept = result.lines[fatal].size - "—”".size
    0 <= kept <= script[fatal].size
      and result.lines[fatal].bytes[..kept] == script[fatal].bytes[..kept]
      and (kept == script[fatal].size or not script[fatal][kept].is_letter())
  }

  place = second_saying_in_script(script, word.bytes)
    else return Outcome { lines: script, fate: :escaped }
  var lines = copy script[..place.line]
  lines.push(break_off_line(script[place.line], place.byte))
  lines.push(closing_line)

  // Without this step, the search for a proof takes most of a minute.
  spec fatal = script[place.line].bytes
  prove times_said(script[..place.line + 1], word.bytes)
    == times_said(script[..place.line], word.bytes)
      + times_said_before(fatal, word.bytes, fatal.size)

  Outcome { lines, fate: :eaten }
}

pub spec fn spells_out(reply: [u8], word: [u8]) -> Bool {
  any start in 0..reply.size { is_said_at(reply, word, start) }
}

// Capitals aside, `cut` is the reply as far as the end of the letters around its first saying, and
// then a dash.
pub spec fn breaks_off_at_word(cut: [u8], reply: [u8], word: [u8]) -> Bool {
  kept = cut.size - "—”".size
  0 <= kept <= reply.size
    and (every i in 0..kept { cut[i].lower_ascii() == reply[i].lower_ascii() })
    and cut[kept..] == "—”".bytes
    and (kept == reply.size or not reply[kept].is_letter())
    and any start in 0..kept {
      is_said_at(reply, word, start)
        and (every earlier in 0..start { not is_said_at(reply, word, earlier) })
        and all_letters(reply, start, kept)
    }
}

fn first_saying_in_line(line: [u8], word: [u8]) -> Size? {
  claim (result is not none) == spells_out(line, word)
  claim if result is some(start) {
    start < line.size
      and is_said_at(line, word, start)
      and every earlier in 0..start { not is_said_at(line, word, earlier) }
  }

  for start in 0..line.size {
    if has_word_at(line, word, start) { return start }
  }

  none
}

pub fn line_has_word(line: Str, word: Str) -> Bool {
  claim result == spells_out(line.bytes, word.bytes)

  first_saying_in_line(line.bytes, word.bytes) is not none
}

fn with_word_in_capitals(line: Str, word: [u8]) -> Text {
  claim result.size == line.size
  claim every i in 0..line.size { result[i] == line[i] or result[i] == line[i].upper_ascii() }

  var bytes = copy line.bytes
  for start in 0..line.size {
    if not has_word_at(line.bytes, word, start) { continue }
    for i in start..start + word.size { bytes[i] = line[i].upper_ascii() }
  }

  bytes.into_text() else panic("only ASCII letters were changed")
}

// Listens to a player. The guest has said the word once already, so any saying is the second.
// Returns what's left of a fatal reply, or none for one that's safe.
pub fn cut_reply(reply: Str, word: Str) -> Text? {
  claim (result is not none) == spells_out(reply.bytes, word.bytes)
  claim if is_plain_word(word) and result is some(cut) {
    breaks_off_at_word(cut.bytes, reply.bytes, word.bytes)
  }

  start = try first_saying_in_line(reply.bytes, word.bytes)
  with_word_in_capitals(break_off_line(reply, start), word.bytes)
}
