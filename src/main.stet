// flytrap REQUEST
//
// Prints comic verse duels between a flytrap and its guests.
import io
import system
import ./book { Book }
import ./request { Request }

// A seed that we choose is short enough to type again.
const fresh_seeds = 1_000_000

// Prints the seed, so that the user can ask for the same verse again.
fn open_book(chosen_seed: Int?) -> Book {
  seed = chosen_seed else Random.below(fresh_seeds)
  Console.print("[seed {seed}]\n")
  Book(seed)
}

fn answer(asked: Request) {
  match asked {
    :poem(word, seed) => {
      var visitors = open_book(seed)
      Console.print(visitors.next_page(word).join("\n"))
    }
    :book(size, seed) => {
      var visitors = open_book(seed)
      for _ in 0..size {
        Console.print(visitors.next_page(none).join("\n"))
        Console.print("\n                * * *\n")
      }

      Console.print(visitors.register())
    }
    :help => Console.print(request.help())
  }
}

fn main() -> u8 {
  line = Env.args().map(argument => "{argument}").join(" ")
  asked = request.parse(line) catch refusal {
    return io.report(2, "flytrap: {system.unquoted_line(refusal.text())}")
  }

  answer(asked)
  0
}
