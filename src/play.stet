// Performs a script with the user in the guest's part.
//
// The whole script is written before anything is read, so replies can't change the verse. They only
// fill its gaps, or end it early.
import io
import ./keys
import ./poem { Script }
import ./speech
import ./trap { Fate }

// The input ended, or the player quit, when a reply was due.
pub data Unfinished {}

// How a turn ends: with a reply that's long enough, or with what the trap left of a fatal one.
type Turn = accepted(Text) | fatal(Text)

const first_swerve_words = 2
const goodbye_words = 1

fn word_count(reply: Str) -> Int { reply.words().count() }

fn print_lines(lines: [Text]) {
  for line in lines { Console.print(line) }
}

fn prompt(needed: Int) uses Terminal, Log {
  if Terminal.is_terminal(:input) { Log.line("(Your turn: at least {count_with_noun(needed)}.)") }
}

fn count_with_noun(count: Int) -> LogLine {
  if count == 1 { "1 word" } else { "{count} words" }
}

fn read_reply(edit input: io.Reader) -> Text {
  claim if succeeds {
    io.Reader.read_line.calls.size == 1 and any io.Reader.read_line(_, _) returned some(line) {
      typed = line.utf8_lossy()
      result.bytes == keys.what_is_left(typed.bytes, typed.size)
    }
  }

  line = input.read_line() else fail Unfinished {}
  reply = keys.without_ignored(line.utf8_lossy())
  if reply.trim().equals_no_case_ascii("quit") { fail Unfinished {} }
  reply
}

spec fn has_typed(word: Str) -> Bool {
  any read_reply(_) returned reply { trap.spells_out(reply.bytes, word.bytes) }
}

fn take_turn(edit input: io.Reader, word: Str, needed: Int) -> Turn {
  claim if succeeds { (result is :fatal(_)) == has_typed(word) }
  claim if fails { not has_typed(word) }
  claim if succeeds and result is :fatal(cut) and trap.is_plain_word(word) {
    last read_reply(_) returned reply
      and trap.breaks_off_at_word(cut.bytes, reply.bytes, word.bytes)
  }

  // The first reply that's long enough is accepted, and no other.
  claim if succeeds and result is :accepted(accepted) {
    last read_reply(_) returned reply and reply == accepted and word_count(reply) >= needed
  }

  claim before read_reply(_) {
    not has_typed(word) and every read_reply(_) returned reply { word_count(reply) < needed }
  }

  prompt(needed)
  loop {
    reply = read_reply(edit input)
    if trap.cut_reply(reply, word) is some(cut) { return :fatal(cut) }
    if word_count(reply) >= needed { return :accepted(reply) }
    Log.line("flytrap: Be more desperate: at least {count_with_noun(needed)}.")
  }
}

pub fn perform(script: Script, word: Str, edit input: io.Reader) -> Fate
    uses Console.print, Stdin, files.read, Terminal, Log {
  claim never uses Stdin except [read_reply]

  // The player is eaten just when they've typed the word, and can't get out of it by quitting.
  claim if succeeds { (result is :eaten) == has_typed(word) } else { not has_typed(word) }
  claim before read_reply(_) { not has_typed(word) }
  claim if succeeds and result is :eaten {
    last Console.print(line) returned _ and line == "“Two.”"
  }

  // A survivor has had every turn.
  claim if succeeds and result is :escaped { take_turn.calls.size == script.gaps.size }

  var shown = 0, swerve_words = first_swerve_words
  for gap in script.gaps {
    print_lines(script.lines[shown..gap.start])
    Console.print(gap.opening_line)
    shown = gap.end

    needed = match gap.part {
      :swerve => swerve_words
      :goodbye => goodbye_words
    }

    match take_turn(edit input, word, needed) {
      :accepted(reply) => {
        print_lines(speech.wrap(gap.part, speech.closed(reply.trim())))
        if gap.part is :swerve { swerve_words = word_count(reply) + 1 }
      }
      :fatal(cut) => {
        print_lines(speech.wrap(gap.part, cut))
        Console.print(trap.closing_line)
        return :eaten
      }
    }
  }

  print_lines(script.lines[shown..])
  :escaped
}
