// flytrap [REQUEST]
//
// Prints comic verse duels between a flytrap and its guests. It answers the request on its command
// line, or if there's none, one on each line of standard input. A player's replies are read from
// standard input either way.
import io
import system
import ./book { Book }
import ./plant { Name }
import ./play
import ./poem
import ./request { Refusal, Request }
import ./verse { Word }

// A seed that we choose is short enough to type again.
const fresh_seeds = 1_000_000

const divider = "\n                * * *\n"

const lost_output: LogLine = "The program couldn't write its standard output."

// Every poem is printed, and its guest's fate recorded, by a function that's proved to go by the
// trap.
claim never uses Book.next_page except [print_visit]
claim never uses poem.compose except [Book.admit]
claim never uses Book.admit except [Book.next_page, play_visit]
claim never uses Book.record except [Book.next_page, play_visit]

// Prints the seed, so that the user can ask for the same verse again.
fn open_book(chosen_seed: Int?, plant_name: Name?) -> Book {
  claim any Book.new(seed, name) returned opened {
    identical(result, opened)
      and name == plant_name
      and io.printed() == "[seed {seed}]\n\n".bytes
      and (chosen_seed is none or chosen_seed == seed)
  }

  seed = chosen_seed else Random.below(fresh_seeds)
  Console.print("[seed {seed}]\n")
  Book(seed, plant_name)
}

fn print_visit(edit visitors: Book, word: Word?) uses Console.print {
  claim any Book.next_page(_, _) returned page {
    visitors.shows_latest_visit(page) and io.printed() == page.join("\n").bytes + ['\n']
  }

  Console.print(visitors.next_page(word).join("\n"))
}

fn play_visit(edit visitors: Book, word: Word?, edit input: io.Reader) {
  // The guest who was admitted is the one who's played, and is recorded with the fate that they
  // met.
  claim before play.perform(script, forbidden, _) {
    last Book.admit(_, _) returned arrival
      and script == arrival.script
      and forbidden == arrival.word
  }

  claim before Book.record(_, recorded, fate) {
    last Book.admit(_, _) returned arrival
      and recorded == arrival
      and last play.perform(_, _, _) returned met
      and fate == met
  }

  claim Book.admit.calls.size == 1 and play.perform.calls.size == 1
  claim Book.record.calls.size == if succeeds { 1 } else { 0 }

  arrival = visitors.admit(word)
  Console.print(arrival.heading().join("\n"))
  fate = play.perform(arrival.script, arrival.word, edit input)
  visitors.record(arrival, fate)
}

fn host_visit(edit visitors: Book, word: Word?, is_played: Bool, edit input: io.Reader) {
  if is_played {
    play_visit(edit visitors, word, edit input)
  } else {
    print_visit(edit visitors, word)
  }
}

fn answer(asked: Request, edit input: io.Reader)
    uses Console.print, Random, Stdin, files.read, Terminal, Log {
  // Besides its poems, an answer has only the seed, and in a book the dividers and the register.
  claim if asked is :verse(order) and not order.is_played {
    match order.form {
      :visit(_) => print_visit.calls.size == 1 and Console.print.calls.size == 2
      :book(size) => print_visit.calls.size == size and Console.print.calls.size == 2 * size + 2
    }
  }

  claim if succeeds and asked is :verse(order) and order.is_played {
    play_visit.calls.size == if order.form is :book(size) { size } else { 1 }
  }

  claim before open_book(seed, name) {
    asked is :verse(order) and seed == order.seed and name == order.name
  }

  order = match asked {
    :verse(wanted) => wanted
    :help => return Console.print(request.help())
    :quit => return
  }

  var visitors = open_book(order.seed, order.name)
  match order.form {
    :visit(word) => host_visit(edit visitors, word, order.is_played, edit input)
    :book(size) => {
      for done in 0..size {
        invariant if order.is_played {
          play_visit.calls.size == done
        } else {
          print_visit.calls.size == done and Console.print.calls.size == 2 * done + 1
        }

        host_visit(edit visitors, none, order.is_played, edit input)
        Console.print(divider)
      }

      Console.print(visitors.register())
    }
  }
}

fn complain(refusal: Refusal) { Log.line("flytrap: {system.unquoted_line(refusal.text())}") }

fn converse(edit input: io.Reader) {
  if Terminal.is_terminal(:input) { io.print_error("DON'T SAY IT TWICE\n\n{request.help()}\n") }

  while input.read_line() is some(line) {
    asked = request.parse(line.utf8_lossy()) catch refusal {
      complain(refusal)
      continue
    }

    if asked is :quit { return }
    answer(asked, edit input)
    Console.print("")
  }
}

fn run(edit input: io.Reader) -> u8 {
  arguments = Env.args().map(argument => "{argument}")
  if arguments.is_empty() {
    converse(edit input)
    return 0
  }

  asked = request.parse(arguments.join(" ")) catch refusal {
    complain(refusal)
    return 2
  }

  answer(asked, edit input)
  0
}

fn main() -> u8 {
  // However the run went, it asks whether any output was lost, and prints no more. It exits with
  // 101 just when some was, other than to a closed pipe, and says so.
  claim last Stdout.flush() returned outcome
    and (result == 101) == (outcome is :failed(reason) and reason is not :closed)
  claim before Console.print(_) { Stdout.flush never called }
  claim if result == 101 { last Log.line(message) returned _ and message == lost_output }

  var input = io.stdin()
  code = run(edit input) catch e {
    match e {
      play.Unfinished(_) => io.report(1, "flytrap: The visit is unfinished.")
      io.Error(reason) => io.report(2, "flytrap: {reason}")
    }
  }

  // The runtime ends a run whose pipe was closed, with 141. It reports any other lost output only
  // if main returns 0.
  match Stdout.flush() {
    :done | :failed(:closed) => code
    :failed(_) => io.report(101, lost_output)
  }
}
