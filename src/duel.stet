// The heart of a poem: the plant sets up the word, and the guest swerves, worse each time.
import ./dealer { Dealer }
import ./speech
import ./verse { Word }

// The states that a guest goes through, in order.
pub type Desperation = neat | wordy | frantic | wrecked

// The lines of one exchange: the plant's setup, and then the guest's reply. `opening_line` is that
// reply as it's printed, as far as the swerve.
pub data Round { desperation: Desperation, lines: List<Text>, opening_line: Text }

const stammers: List<Str> = ["um,", "er,", "well,", "ah,", "hm,", "you know,"]
const gasps: List<Str> = ["oh, help,", "no, wait,", "oh, heavens,", "no no no,", "don't tell me,"]

// How many rounds the guest spends in each state.
fn rounds_spent(edit dealer: Dealer, desperation: Desperation) -> Int {
  match desperation {
    :neat => 2
    :wordy => dealer.roll(1, 2)
    :frantic => 1
    :wrecked => dealer.roll(0, 1)
  }
}

fn swerves(word: Word, desperation: Desperation) -> [Str] {
  match desperation {
    :neat => word.neat_swerves
    :wordy => word.wordy_swerves
    :frantic => word.frantic_swerves
    :wrecked => word.wrecked_swerves
  }
}

// Only a neat swerve fits in the line. For the others, it breaks off just where the word is due,
// and the swerve tumbles on down the page.
fn reply_lines(
  edit dealer: Dealer,
  opening_line: Str,
  swerve: Str,
  desperation: Desperation,
) -> List<Text> {
  overflow = match desperation {
    :neat => return [speech.closed("{opening_line} {swerve}.")]
    :wordy => "{dealer.deal(stammers)} {swerve}."
    :frantic => "{dealer.deal(gasps)} {swerve}!"
    :wrecked => "{swerve}"
  }

  var lines: List<Text> = [opening_line]
  lines.append(speech.wrap(:swerve, speech.closed(overflow)))
  lines
}

fn round(edit dealer: Dealer, word: Word, desperation: Desperation) -> Round {
  claim result.desperation == desperation

  baits = if desperation is :neat { word.gentle_baits } else { word.pressing_baits }
  (setup, lead_in) = dealer.deal(baits)
  swerve = dealer.deal(swerves(word, desperation))

  opening_line = speech.opened("{lead_in}...")
  var lines: List<Text> = [speech.by_plant(setup)]
  lines.append(reply_lines(edit dealer, opening_line, swerve, desperation))
  Round { desperation, lines, opening_line }
}

spec fn only_worsens(fought: [Round]) -> Bool {
  every i in 1..fought.size { Int(fought[i - 1].desperation) <= Int(fought[i].desperation) }
}

pub fn rounds(edit dealer: Dealer, word: Word) -> List<Round> {
  claim only_worsens(result)

  var fought = List<Round>()
  for stage, desperation in Desperation.all {
    invariant only_worsens(fought) and every done in fought { Int(done.desperation) <= stage }

    for _ in 0..rounds_spent(edit dealer, desperation) {
      invariant only_worsens(fought) and every done in fought { Int(done.desperation) <= stage }

      fought.push(round(edit dealer, word, desperation))
    }
  }

  fought
}
