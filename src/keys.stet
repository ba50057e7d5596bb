// The keys that a reply ignores. A terminal sends an arrow or the like as a code with letters in
// it, which the player never typed.

const escape: u8 = 27

spec fn is_key_code(line: [u8], start: Int, end: Int) -> Bool {
  if start < 0 or end < start + 3 or end > line.size or line[start] != escape { return false }

  match line[start + 1] {
    '[' => (every i in start + 2..end - 1 { line[i] is '0'..='9' | ';' })
      and line[end - 1] is 'a'..='z' | 'A'..='Z' | '~'
    'O' => end == start + 3 and line[start + 2] is 'A'..='Z'
    else => false
  }
}

spec fn is_in_key_code(line: [u8], at: Int) -> Bool {
  any start in 0..at + 1 {
    any end in at + 1..line.size + 1 { is_key_code(line, start, end) }
  }
}

// What's left of a line's first `size` bytes, without key codes, or control characters other than
// the blanks.
pub spec fn what_is_left(line: [u8], size: Int) -> [u8] {
  if size <= 0 or size > line.size { return [] }

  byte = line[size - 1]
  is_ignored = byte is 0..=8 | 11 | 14..=31 | 127 or is_in_key_code(line, size - 1)
  what_is_left(line, size - 1) + if is_ignored { [] } else { [byte] }
}
