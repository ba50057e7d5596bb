// The trap's job for a whole script: it ends the script where the word is said for the second time.
// The rules come first, and then the code that's proved to follow them.
part of trap

// How many sayings begin before the byte at `end`.
spec fn times_said_before(line: [u8], word: [u8], end: Int) -> Int {
  claim result >= 0

  if end <= 0 { return 0 }
  times_said_before(line, word, end - 1) + if is_said_at(line, word, end - 1) { 1 } else { 0 }
}

spec fn times_said(lines: [Text], word: [u8]) -> Int {
  lines.sum(line => times_said_before(line.bytes, word, line.size))
}

// The second saying is in `spoken`, which goes on only to finish the word that it's hidden in.
spec fn stops_at_second_saying(earlier: [Text], spoken: [u8], word: [u8]) -> Bool {
  any start in 0..spoken.size {
    is_said_at(spoken, word, start)
      and times_said(earlier, word) + times_said_before(spoken, word, start) == 1
      and all_letters(spoken, start, spoken.size)
  }
}

// The trap's rule, as a reader can check it from a finished poem. A survivor's has the word at most
// once. Any other breaks off with a dash at the second saying, and then there's only “Two.”
pub spec fn is_fair(lines: [Text], word: [u8], fate: Fate) -> Bool {
  if fate is :escaped { return times_said(lines, word) < 2 }

  fatal = lines.size - 2
  if fatal < 0 { return false }

  spoken = lines[fatal].size - "—”".size
  spoken >= 0
    and stops_at_second_saying(lines[..fatal], lines[fatal].bytes[..spoken], word)
    and lines[fatal].bytes[spoken..] == "—”".bytes
    and lines[fatal + 1] == "“Two.”"
}

// What's left of a script once the trap has heard it.
pub data Outcome { lines: List<Text>, fate: Fate }

// The place in a script where a saying of the word begins.
data Place { line: Size, byte: Size }

fn second_saying_in_script(script: [Text], word: [u8]) -> Place? {
  claim (result is none) == (times_said(script, word) < 2)
  claim if result is some(place) {
    place.line < script.size
      and is_said_at(script[place.line].bytes, word, place.byte)
      and times_said(script[..place.line], word)
          + times_said_before(script[place.line].bytes, word, place.byte)
        == 1
  }

  var count = 0
  for line, text in script {
    invariant 0 <= count <= 1 and count == times_said(script[..line], word)

    for byte in 0..text.size {
      invariant count
        == times_said(script[..line], word) + times_said_before(text.bytes, word, byte)

      if has_word_at(text.bytes, word, byte) { count += 1 }
      if count == 2 { return Place { line, byte } }
    }
  }

  none
}

pub fn cut_script(script: [Text], word: Str) -> Outcome {
  claim (result.fate is :eaten) == (times_said(script, word.bytes) >= 2)
  claim if result.fate is :escaped { result.lines == script }

  // All that follows the line with the second saying is “Two.”, and the lines before it are intact.
  claim if result.fate is :eaten {
    fatal = result.lines.size - 2
    0 <= fatal < script.size
      and result.lines[..fatal] == script[..fatal]
      and times_said(script[..fatal], word.bytes) < 2
      and times_said(script[..fatal + 1], word.bytes) >= 2
      and result.lines[fatal + 1] == "“Two.”"
  }

  claim if is_plain_word(word) { is_fair(result.lines, word.bytes, result.fate) }

  // The fatal line is the script's own as far as the dash, which doesn't split a word.
  claim if is_plain_word(word) and result.fate is :eaten {
    fatal = result.lines.size - 2
    kept = result.lines[fatal].size - "—”".size
    0 <= kept <= script[fatal].size
      and result.lines[fatal].bytes[..kept] == script[fatal].bytes[..kept]
      and (kept == script[fatal].size or not script[fatal][kept].is_letter())
  }

  place = second_saying_in_script(script, word.bytes)
    else return Outcome { lines: script, fate: :escaped }
  var lines = copy script[..place.line]
  lines.push(break_off_line(script[place.line], place.byte))
  lines.push(closing_line)

  // Without this step, the search for a proof takes most of a minute.
  spec fatal = script[place.line].bytes
  prove times_said(script[..place.line + 1], word.bytes)
    == times_said(script[..place.line], word.bytes)
      + times_said_before(fatal, word.bytes, fatal.size)

  Outcome { lines, fate: :eaten }
}
