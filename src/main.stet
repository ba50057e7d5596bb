// flytrap [REQUEST]
//
// Prints comic verse duels between a flytrap and its guests. It answers the request on its command
// line, or if there's none, one on each line of standard input.
import io
import system
import ./book { Book }
import ./request { Refusal, Request }

// A seed that we choose is short enough to type again.
const fresh_seeds = 1_000_000

// Prints the seed, so that the user can ask for the same verse again.
fn open_book(chosen_seed: Int?) -> Book {
  seed = chosen_seed else Random.below(fresh_seeds)
  Console.print("[seed {seed}]\n")
  Book(seed)
}

fn answer(asked: Request) {
  match asked {
    :poem(word, seed) => {
      var visitors = open_book(seed)
      Console.print(visitors.next_page(word).join("\n"))
    }
    :book(size, seed) => {
      var visitors = open_book(seed)
      for _ in 0..size {
        Console.print(visitors.next_page(none).join("\n"))
        Console.print("\n                * * *\n")
      }

      Console.print(visitors.register())
    }
    :help => Console.print(request.help())
    :quit => {}
  }
}

fn complain(refusal: Refusal) { Log.line("flytrap: {system.unquoted_line(refusal.text())}") }

fn converse() {
  if Terminal.is_terminal(:input) { Console.print("DON'T SAY IT TWICE\n\n{request.help()}\n") }

  var input = io.stdin()
  while input.read_line() is some(line) {
    asked = request.parse(line.utf8_lossy()) catch refusal {
      complain(refusal)
      continue
    }

    if asked is :quit { return }
    answer(asked)
    Console.print("")
  }
}

fn main() -> u8 {
  arguments = Env.args().map(argument => "{argument}")
  if arguments.is_empty() {
    converse() catch e { return io.report(2, "flytrap: {e}") }
    return 0
  }

  asked = request.parse(arguments.join(" ")) catch refusal {
    complain(refusal)
    return 2
  }

  answer(asked)
  0
}
