// Performs a script with the user in the guest's part.
//
// The whole script is written before anything is read, so replies can't change the verse. They only
// fill its gaps, or end it early.
import io
import ./poem { Script }
import ./trap { Fate }
import ./verse

// The input ended, or the player quit, when a reply was due.
pub data Unfinished {}

// How a turn ends: with a reply that's long enough, or with what the trap left of a fatal one.
type Turn = accepted(Text) | fatal(Text)

const first_swerve_words = 2
const goodbye_words = 1

fn word_count(reply: Str) -> Int { reply.words().count() }

fn print_lines(lines: [Text]) {
  for line in lines { Console.print(line) }
}

fn prompt(needed: Int) uses Terminal, Log {
  if Terminal.is_terminal(:input) { Log.line("(Your turn: at least {words(needed)}.)") }
}

fn words(count: Int) -> LogLine {
  if count == 1 { "1 word" } else { "{count} words" }
}

fn read_reply(edit input: io.Reader) -> Text {
  line = input.read_line() else fail Unfinished {}
  reply = line.utf8_lossy()
  if reply.trim().equals_no_case_ascii("quit") { fail Unfinished {} }
  reply
}

fn take_turn(edit input: io.Reader, word: Str, needed: Int) -> Turn {
  prompt(needed)
  loop {
    reply = read_reply(edit input)
    if trap.interrupt(reply, word) is some(cut) { return :fatal(cut) }
    if word_count(reply) >= needed { return :accepted(reply) }
    Log.line("flytrap: Be more desperate: at least {words(needed)}.")
  }
}

pub fn perform(script: Script, word: Str, edit input: io.Reader) -> Fate {
  var shown = 0, swerve_words = first_swerve_words
  for gap in script.gaps {
    print_lines(script.lines[shown..gap.start])
    Console.print(gap.lead_in)
    shown = gap.end

    (needed, indent) = match gap.part {
      :swerve => (swerve_words, verse.swerve_indent)
      :goodbye => (goodbye_words, verse.goodbye_indent)
    }

    match take_turn(edit input, word, needed) {
      :accepted(reply) => {
        print_lines(verse.wrap(indent, "{reply.trim()}”"))
        if gap.part is :swerve { swerve_words = word_count(reply) + 1 }
      }
      :fatal(cut) => {
        print_lines(verse.wrap(indent, cut))
        Console.print(trap.last_word)
        return :eaten
      }
    }
  }

  print_lines(script.lines[shown..])
  :escaped
}
