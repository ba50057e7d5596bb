// What a user can ask for, in a line such as "poem tea called Audrey seed 7".
import ./plant { BadName, Name }
import ./verse { Word }
import ./words

pub type GuestCount = Int where it >= 1

pub type Form = visit(word: Word?) | book(size: GuestCount)

// The verse that's asked for. If it's played, the user takes the part of each guest.
pub data Order { form: Form, is_played: Bool, name: Name?, seed: Int? }

pub type Request = verse(Order) | help | quit

pub type Refusal =
  | unknown_request(Text)
  | unknown_word(Text)
  | bad_size(Text)
  | bad_seed(Text)
  | bad_name(BadName)

// The words of a line, sorted into "COMMAND called NAME seed SEED", and still as they were typed.
data Clauses { command: [Str], name: [Str]?, seed: Str? }

const usual_book_size = 6

pub Refusal is Shown {
  fn text(self) -> Text {
    match self {
      :unknown_request(line) => "I don't know how to “{line}”. Try “help”."
      :unknown_word(word) => "I have no rhymes for “{word}”. Try {word_list()}."
      :bad_size(size) => "A book has {up_from(1)} guests, and “{size}” won't do."
      :bad_seed(seed) => "A seed is a whole number {up_from(Int.min_value())}, and “{seed}” isn't."
      :bad_name(reason) => reason.text()
    }
  }
}

fn up_from(least: Int) -> Text { "from {least} to {Int.max_value()}" }

fn word_list() -> Text { words.all.map(word => word.name).join(", ") }

pub fn help() -> Text {
  """
    poem         one visit (an empty line does the same)
    poem WORD    one visit, about a word of your choice:
                 {word_list()}
    book         a visitors' book, with {usual_book_size} guests
    book N       a visitors' book, with N guests
    play         one visit, in which you type the guest's swerves
    play WORD    the same, about a word of your choice
    play book    a visitors' book, in which you play all {usual_book_size} guests
    play book N  the same, with N guests
    help         this list
    quit         leave while you can
    Add “called NAME” to a poem, a book or a play to name the plant.
    Add “seed N” at the very end to get the same verse each time.
    """
}

fn find_word(name: Str) -> Word {
  from constants

  words.all.first_where(word => word.name == name) else fail Refusal.unknown_word(name)
}

fn parse_size(digits: Str) -> GuestCount {
  number = digits.to_int() else fail Refusal.bad_size(digits)
  GuestCount.of(number) else fail Refusal.bad_size(digits)
}

fn starts_as_number(word: Str) -> Bool {
  word.bytes is ['0'..='9', ..] | ['+' | '-', '0'..='9', ..]
}

// A seed is the last word, and a name is all between the first "called" and any seed.
fn find_clauses(typed: [Str]) -> Clauses {
  called = typed.find_where(word => word.equals_no_case_ascii("called")) else typed.size

  var end = typed.size, seed: Str? = none
  if typed is [.., keyword, last] and keyword.equals_no_case_ascii("seed") {
    // A name may end as "The Seed Eater" does.
    is_in_name = called < typed.size - 2 and not starts_as_number(last)
    if not is_in_name { (end, seed) = (typed.size - 2, last) }
  }

  if called >= end { return Clauses { command: typed[..end], name: none, seed } }
  Clauses { command: typed[..called], name: typed[called + 1..end], seed }
}

fn parse_seed(typed: Str) -> Int {
  typed.to_int() else fail Refusal.bad_seed(typed.lower_ascii())
}

fn parse_name(typed: [Str]) -> Name {
  Name(typed) catch reason { fail Refusal.bad_name(reason) }
}

pub fn parse(line: Str) -> Request {
  from constants

  typed = line.words().list()
  clauses = find_clauses(typed)

  // A line with several faults is refused for its seed first, and then for its name.
  seed = clauses.seed.map(parse_seed)
  name = clauses.name.map(parse_name)

  // No command has four words, so the rest of a long line needn't be copied to refuse it.
  command = clauses.command.first_items(4).map(word => word.lower_ascii())
  form: Form = match command {
    ["help" | "--help" | "-h"] if name is none => return :help
    ["quit" | "exit"] if name is none => return :quit
    ["book"] | ["play", "book"] => :book(usual_book_size)
    ["book", size] | ["play", "book", size] => :book(parse_size(size))
    [] | ["poem" | "play"] => :visit(none)
    ["poem" | "play", word] => :visit(find_word(word))
    else => fail Refusal.unknown_request(line.trim())
  }

  :verse(Order { form, is_played: command is ["play", ..], name, seed })
}
