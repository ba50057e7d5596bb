// How speech is laid out. The plant's starts at the margin. A guest's is set in, so that it's clear
// who is talking, and its later lines hang just inside the opening quotation mark.
import unicode/wrapping
import ./verse { Couplet }

const guest_indent = "    "
const hanging_indent = guest_indent + " "
const swerve_indent = guest_indent + "    "

const row_width = 48.0

// The parts of a guest's speech that can run on for several rows, and that a player can speak.
pub table Part | indent: Str {
  swerve       | swerve_indent
  goodbye      | hanging_indent
}

pub fn by_plant(words: Str) -> Text { "“{words}”" }

// A guest's speech that's all on one line.
pub fn by_guest(words: Str) -> Text { closed(opened(words)) }

// The first line of a guest's speech that has more to come.
pub fn opened(words: Str) -> Text { "{guest_indent}“{words}" }

pub fn closed(words: Str) -> Text { "{words}”" }

// One speech of a guest's, with a line for each line of verse.
pub fn couplets_by_guest(couplets: [Couplet]) -> List<Text> {
  var lines = List<Text>()
  for i, (first, second) in couplets {
    lines.push(if i == 0 { opened(first) } else { "{hanging_indent}{first}" })
    line = "{hanging_indent}{second}"
    lines.push(if i == couplets.size - 1 { closed(line) } else { line })
  }

  lines
}

// Lets the end of a speech tumble on down the page, with one space between words. It has to have
// its closing mark already, since that counts toward the width of a row.
pub fn wrap(part: Part, ending: Str) -> List<Text> {
  rows = wrapping.at_spaces(ending, row_width, piece => F64(piece.char_count()))
  rows.map(row => "{part.indent}{row}")
}
