// The keys that a reply ignores. A terminal sends an arrow or the like as a code with letters in
// it, which the player never typed.

const escape: u8 = 27

spec fn is_key_code(line: [u8], start: Int, end: Int) -> Bool {
  if start < 0 or end < start + 3 or end > line.size or line[start] != escape { return false }

  match line[start + 1] {
    '[' => (every i in start + 2..end - 1 { line[i] is '0'..='9' | ';' })
      and line[end - 1] is 'a'..='z' | 'A'..='Z' | '~'
    'O' => end == start + 3 and line[start + 2] is 'A'..='Z'
    else => false
  }
}

spec fn is_in_key_code(line: [u8], at: Int) -> Bool {
  any start in 0..at + 1 {
    any end in at + 1..line.size + 1 { is_key_code(line, start, end) }
  }
}

// What's left of a line's first `size` bytes, without key codes, or control characters other than
// the blanks.
pub spec fn what_is_left(line: [u8], size: Int) -> [u8] {
  if size <= 0 or size > line.size { return [] }

  byte = line[size - 1]
  is_ignored = byte is 0..=8 | 11 | 14..=31 | 127 or is_in_key_code(line, size - 1)
  what_is_left(line, size - 1) + if is_ignored { [] } else { [byte] }
}

const parameters = ascii_set("0123456789;")

// Where the key code that begins at `start` ends, if one does.
fn end_of_key_code(line: [u8], start: Size) -> Size? {
  require start < line.size
  claim if result is some(end) { is_key_code(line, start, end) }
  claim every end in 0..line.size + 1 {
    if is_key_code(line, start, end) { result == end }
  }

  match line[start..] {
    [keys.escape, 'O', 'A'..='Z', ..] => start + 3
    [keys.escape, '[', ..] => {
      last = line.skip(start + 2, parameters)
      if line.get(last) is some('a'..='z' | 'A'..='Z' | '~') { last + 1 } else { none }
    }
    else => none
  }
}

fn is_control(byte: u8) -> Bool { (byte < 32 or byte == 127) and not byte.is_space() }

pub fn without_ignored(line: Str) -> Text {
  claim result.bytes == what_is_left(line.bytes, line.size)

  var kept = List<u8>(), code_end = 0
  for at, byte in line.bytes {
    // `code_end` is the end of the latest key code to have begun, and no earlier one runs past it.
    invariant code_end == 0 or any start in 0..at { is_key_code(line.bytes, start, code_end) }
    invariant every start in 0..at {
      every end in code_end + 1..line.size + 1 { not is_key_code(line.bytes, start, end) }
    }

    if end_of_key_code(line.bytes, at) is some(end) { code_end = end }
    if at >= code_end and not is_control(byte) { kept.push(byte) }
  }

  kept.into_text() else panic("only ASCII was dropped")
}
