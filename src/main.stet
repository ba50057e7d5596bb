// flytrap [REQUEST]
//
// Prints comic verse duels between a flytrap and its guests. It answers the request on its command
// line, or if there's none, one on each line of standard input.
import io
import system
import ./book { Book }
import ./poem
import ./request { Refusal, Request }
import ./verse { Word }

// A seed that we choose is short enough to type again.
const fresh_seeds = 1_000_000

// Every poem is printed by the one function that's proved to print it as the trap left it.
claim never uses Book.next_page except [print_visit]
claim never uses poem.compose except [Book.admit]
claim never uses Book.admit except [Book.next_page]
claim never uses Book.record except [Book.next_page]

// Prints the seed, so that the user can ask for the same verse again.
fn open_book(chosen_seed: Int?) -> Book {
  claim any Book.new(seed) returned opened {
    identical(result, opened)
      and io.printed() == "[seed {seed}]\n\n".bytes
      and (chosen_seed is none or chosen_seed == seed)
  }

  seed = chosen_seed else Random.below(fresh_seeds)
  Console.print("[seed {seed}]\n")
  Book(seed)
}

fn print_visit(edit visitors: Book, word: Word?) uses Console.print {
  claim any Book.next_page(_, _) returned page {
    visitors.shows_latest_visit(page) and io.printed() == page.join("\n").bytes + ['\n']
  }

  Console.print(visitors.next_page(word).join("\n"))
}

fn answer(asked: Request) uses Console.print, Random {
  // Besides its poems, an answer has only the seed, and in a book the dividers and the register.
  claim if asked is :poem(_, _) {
    print_visit.calls.size == 1 and Console.print.calls.size == 2
  }

  claim if asked is :book(size, _) {
    print_visit.calls.size == size and Console.print.calls.size == 2 * size + 2
  }

  claim before open_book(given) { asked is :poem(_, seed) | :book(_, seed) and given == seed }

  match asked {
    :poem(word, seed) => {
      var visitors = open_book(seed)
      print_visit(edit visitors, word)
    }
    :book(size, seed) => {
      var visitors = open_book(seed)
      for done in 0..size {
        invariant print_visit.calls.size == done and Console.print.calls.size == 2 * done + 1

        print_visit(edit visitors, none)
        Console.print("\n                * * *\n")
      }

      Console.print(visitors.register())
    }
    :help => Console.print(request.help())
    :quit => {}
  }
}

fn complain(refusal: Refusal) { Log.line("flytrap: {system.unquoted_line(refusal.text())}") }

fn converse() {
  if Terminal.is_terminal(:input) { Console.print("DON'T SAY IT TWICE\n\n{request.help()}\n") }

  var input = io.stdin()
  while input.read_line() is some(line) {
    asked = request.parse(line.utf8_lossy()) catch refusal {
      complain(refusal)
      continue
    }

    if asked is :quit { return }
    answer(asked)
    Console.print("")
  }
}

fn main() -> u8 {
  arguments = Env.args().map(argument => "{argument}")
  if arguments.is_empty() {
    converse() catch e { return io.report(2, "flytrap: {e}") }
    return 0
  }

  asked = request.parse(arguments.join(" ")) catch refusal {
    complain(refusal)
    return 2
  }

  answer(asked)
  0
}
