// flytrap REQUEST
//
// Prints comic verse duels between a flytrap and its guests.
import io
import system
import ./dealer { Dealer }
import ./guests
import ./poem
import ./request { Request }
import ./verse { Word }
import ./words

// A seed that we choose is short enough to type again.
const fresh_seeds = 1_000_000

// Prints the seed, so that the user can ask for the same verse again.
fn new_dealer(chosen_seed: Int?) -> Dealer {
  seed = chosen_seed else Random.below(fresh_seeds)
  Console.print("[seed {seed}]")
  Dealer(seed)
}

fn print_poem(edit dealer: Dealer, chosen_word: Word?) {
  guest = dealer.deal(guests.all)

  // A word is dealt even if one was chosen, so that naming a poem's own word doesn't change it.
  dealt_word = dealer.deal(words.all)
  Console.print("\n{guest.name.upper_ascii()}\n{guest.description}\n")
  for line in poem.compose(edit dealer, guest, chosen_word else dealt_word, none).lines {
    Console.print(line)
  }
}

fn answer(asked: Request) {
  match asked {
    :poem(word, seed) => {
      var dealer = new_dealer(seed)
      print_poem(edit dealer, word)
    }
    :help => Console.print(request.help())
  }
}

fn main() -> u8 {
  line = Env.args().map(argument => "{argument}").join(" ")
  asked = request.parse(line) catch refusal {
    return io.report(2, "flytrap: {system.unquoted_line(refusal.text())}")
  }

  answer(asked)
  0
}
