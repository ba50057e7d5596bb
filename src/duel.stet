// The heart of a poem: the plant sets up the word, and the guest swerves, worse each time.
import unicode/wrapping
import ./dealer { Dealer }
import ./verse { Word }

// The states that a guest goes through, in order.
pub table Desperation | hesitation: Str   | stop: Str {
  neat                | "..."             | "."
  wordy               | "... um..."       | "."
  frantic             | "... oh, help..." | "!"
  wrecked             | "..."             | ""
}

// The lines of one exchange: the plant's setup, and then the guest's reply.
pub data Round { desperation: Desperation, lines: List<Text> }

const overflow_indent = "       "
const reply_width = 66.0

// How many rounds the guest spends in each state.
fn rounds_spent(edit dealer: Dealer, desperation: Desperation) -> Int {
  match desperation {
    :neat => 2
    :wordy => dealer.roll(1, 2)
    :frantic => 1
    :wrecked => dealer.roll(0, 1)
  }
}

fn swerves(word: Word, desperation: Desperation) -> [Str] {
  match desperation {
    :neat => word.neat_swerves
    :wordy => word.wordy_swerves
    :frantic => word.frantic_swerves
    :wrecked => word.wrecked_swerves
  }
}

// A frantic reply is too long for a line, and tumbles on down the page.
fn lay_out(reply: Str) -> List<Text> {
  var rows = wrapping.at_spaces(reply, reply_width, piece => F64(piece.char_count()))
  for i, edit row in rows {
    row.insert(0, if i == 0 { verse.guest_indent } else { overflow_indent })
  }

  rows
}

fn round(edit dealer: Dealer, word: Word, desperation: Desperation) -> Round {
  baits = if desperation is :neat { word.gentle_baits } else { word.pressing_baits }
  (setup, lead_in) = dealer.deal(baits)
  swerve = dealer.deal(swerves(word, desperation))

  var lines: List<Text> = ["“{setup}”"]
  lines.append(lay_out("“{lead_in}{desperation.hesitation} {swerve}{desperation.stop}”"))
  Round { desperation, lines }
}

pub fn rounds(edit dealer: Dealer, word: Word) -> List<Round> {
  var fought = List<Round>()
  for desperation in Desperation.all {
    for _ in 0..rounds_spent(edit dealer, desperation) {
      fought.push(round(edit dealer, word, desperation))
    }
  }

  fought
}
