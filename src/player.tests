// A plain model of a played visit, which works from the printed lines of the unplayed one.
import ./guests
import ./manners
import ./reader { guest_who_arrived, word_let_drop }

pub data Played {
  lines: List<Text> = [],
  complaints: Text = "",
  is_eaten: Bool = false,
  is_unfinished: Bool = false,
}

const blanks = ascii_set(" \t\r\u{c}")

fn words_in(reply: Str) -> List<Text> {
  reply.split_in(blanks).filter(word => word != "").map(word => "{word}")
}

// Takes the rest of a key code, if there is one, off the text that follows an ESC.
fn after_key_code(text: Str) -> Str {
  if text.bytes is ['O', 'A'..='Z', ..] { return text[2..] }

  var rest = text.strip_prefix("[") else return text
  while rest.bytes is ['0'..='9' | ';', ..] { rest = rest[1..] }
  if rest.bytes is ['a'..='z' | 'A'..='Z' | '~', ..] { rest[1..] } else { text }
}

fn reply_in(line: Str) -> Text {
  var reply = ""
  for i, piece in line.split_text("\u{1b}").list() {
    for c in (if i == 0 { piece } else { after_key_code(piece) }).chars {
      if Int(c) >= 32 and Int(c) != 127 or "\t\n\r\u{c}".contains("{c}") { reply.push_char(c) }
    }
  }

  reply
}

fn Played.say(edit self, indent: Int, speech: Str, closing: Str) {
  var row = ""
  for word in words_in(words_in(speech).join(" ") + closing) {
    if row != "" and "{row} {word}".char_count() > 48 {
      @lines.push(" ".repeat(indent) + replace(edit row, ""))
    }

    row.add(if row == "" { word } else { " {word}" })
  }

  @lines.push(" ".repeat(indent) + row)
}

fn cut_short(reply: Str, word: Str) -> Text {
  var heard = ""
  for c in reply.chars {
    if heard.lower_ascii().contains(word) and c is not 'a'..='z' | 'A'..='Z' { break }
    heard.push_char(c)
    if heard.lower_ascii().ends_with(word) {
      heard = heard[..heard.size - word.size] + word.upper_ascii()
    }
  }

  heard
}

// Returns how many words were accepted, or none if the visit is over.
fn Played.turn(edit self, edit replies: List<Text>, word: Str, needed: Int, indent: Int) -> Int? {
  while not replies.is_empty() {
    reply = reply_in(replies.remove(0))
    if words_in(reply.lower_ascii()) == ["quit"] { break }
    if reply.lower_ascii().contains(word) {
      @say(indent, cut_short(reply, word), "—”")
      @lines.push("“Two.”")
      @is_eaten = true
      return none
    }

    count = words_in(reply).size
    if count >= needed {
      @say(indent, reply, "”")
      return count
    }

    plural = if needed == 1 { "" } else { "s" }
    @complaints.add("flytrap: Be more desperate: at least {needed} word{plural}.\n")
  }

  @is_unfinished = true
  none
}

// Where the unplayed guest slipped, their poem doesn't show how the plant would have lost count. So
// that's taken from `actual`, if it's a way in which the plant can.
fn getaway_in(actual: Str) -> List<Text> {
  guest = guest_who_arrived(actual)
  lapses = manners.all.flat_map(manner => manner.lapses)
  lapse = lapses.first_where(lapse => actual.contains(lapse[0])) else panic("it never lost count")
  ending: List<Str> = ["", lapse[0], lapse[1], lapse[2], lapse[3], guest.getaway.0, guest.getaway.1]
  ending.map(line => "{line}")
}

// Uses up as many of the replies as the visit reads.
pub fn model(unplayed: Str, edit replies: List<Text>, actual: Str) -> Played {
  word = word_let_drop(unplayed)
  baits = word.gentle_baits + word.pressing_baits

  var played = Played {}, last_count = 1, is_guest_speaking = false
  for line in unplayed.lines() {
    if is_guest_speaking and line.starts_with(" ") { continue }
    is_guest_speaking = false
    if line == "“Two.”" {
      played.lines.append(getaway_in(actual))
      break
    }

    played.lines.push(line)
    if baits.first_where(bait => line == "“{bait.0}”") is some((_, lead_in)) {
      played.lines.push("    “{lead_in}...")
      last_count = played.turn(edit replies, word.name, last_count + 1, 8) else break
      is_guest_speaking = true
    } else if guests.all.any(guest => line == "    “{guest.farewell}") {
      _ = played.turn(edit replies, word.name, 1, 5) else break
      is_guest_speaking = true
    }
  }

  played
}
