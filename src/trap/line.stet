// The trap's job for one line, such as a player's reply or a greeting: any saying of the word
// counts. The rules come first, and then the code that's proved to follow them.
part of trap

pub spec fn spells_out(reply: [u8], word: [u8]) -> Bool {
  any start in 0..reply.size { is_said_at(reply, word, start) }
}

// Capitals aside, `cut` is the reply as far as the end of the letters around its first saying, and
// then a dash.
pub spec fn breaks_off_at_word(cut: [u8], reply: [u8], word: [u8]) -> Bool {
  kept = cut.size - "—”".size
  0 <= kept <= reply.size
    and (every i in 0..kept { cut[i].lower_ascii() == reply[i].lower_ascii() })
    and cut[kept..] == "—”".bytes
    and (kept == reply.size or not reply[kept].is_letter())
    and any start in 0..kept {
      is_said_at(reply, word, start)
        and (every earlier in 0..start { not is_said_at(reply, word, earlier) })
        and all_letters(reply, start, kept)
    }
}

fn first_saying_in_line(line: [u8], word: [u8]) -> Size? {
  claim (result is not none) == spells_out(line, word)
  claim if result is some(start) {
    start < line.size
      and is_said_at(line, word, start)
      and every earlier in 0..start { not is_said_at(line, word, earlier) }
  }

  for start in 0..line.size {
    if has_word_at(line, word, start) { return start }
  }

  none
}

pub fn line_has_word(line: Str, word: Str) -> Bool {
  claim result == spells_out(line.bytes, word.bytes)

  first_saying_in_line(line.bytes, word.bytes) is not none
}

fn with_word_in_capitals(line: Str, word: [u8]) -> Text {
  claim result.size == line.size
  claim every i in 0..line.size { result[i] == line[i] or result[i] == line[i].upper_ascii() }

  var bytes = copy line.bytes
  for start in 0..line.size {
    if not has_word_at(line.bytes, word, start) { continue }
    for i in start..start + word.size { bytes[i] = line[i].upper_ascii() }
  }

  bytes.into_text() else panic("only ASCII letters were changed")
}

// Listens to a player. The guest has said the word once already, so any saying is the second.
// Returns what's left of a fatal reply, or none for one that's safe.
pub fn cut_reply(reply: Str, word: Str) -> Text? {
  claim (result is not none) == spells_out(reply.bytes, word.bytes)
  claim if is_plain_word(word) and result is some(cut) {
    breaks_off_at_word(cut.bytes, reply.bytes, word.bytes)
  }

  start = try first_saying_in_line(reply.bytes, word.bytes)
  with_word_in_capitals(break_off_line(reply, start), word.bytes)
}
