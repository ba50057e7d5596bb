// What a user can ask for, in a line such as "poem tea called Audrey seed 7".
import ./plant { BadName, Name }
import ./verse { Word }
import ./words

pub type GuestCount = Int where it >= 1

pub type Form = visit(word: Word?) | book(size: GuestCount)

// The verse that's asked for. If it's played, the user takes the part of each guest.
pub data Order { form: Form, is_played: Bool, name: Name?, seed: Int? }

pub type Request = verse(Order) | help | quit

pub type Refusal =
  | unknown_request(Text)
  | unknown_word(Text)
  | bad_size(Text)
  | bad_seed(Text)
  | bad_name(BadName)

const usual_book_size = 6

pub Refusal is Shown {
  fn text(self) -> Text {
    match self {
      :unknown_request(line) => "I don't know how to “{line}”. Try “help”."
      :unknown_word(word) => "I have no rhymes for “{word}”. Try {word_list()}."
      :bad_size(size) => "A book has {up_from(1)} guests, and “{size}” won't do."
      :bad_seed(seed) => "A seed is a whole number {up_from(Int.min_value())}, and “{seed}” isn't."
      :bad_name(reason) => reason.text()
    }
  }
}

fn up_from(least: Int) -> Text { "from {least} to {Int.max_value()}" }

fn word_list() -> Text { words.all.map(word => word.name).join(", ") }

pub fn help() -> Text {
  """
    poem         one visit (an empty line does the same)
    poem WORD    one visit, about a word of your choice:
                 {word_list()}
    book         a visitors' book, with {usual_book_size} guests
    book N       a visitors' book, with N guests
    play         one visit, in which you type the guest's swerves
    play WORD    the same, about a word of your choice
    play book    a visitors' book, in which you play all {usual_book_size} guests
    play book N  the same, with N guests
    help         this list
    quit         leave while you can
    Add “called NAME” to a poem, a book or a play to name the plant.
    Add “seed N” at the very end to get the same verse each time.
    """
}

fn find_word(name: Str) -> Word {
  from constants

  words.all.first_where(word => word.name == name) else fail Refusal.unknown_word(name)
}

fn parse_size(digits: Str) -> GuestCount {
  number = digits.to_int() else fail Refusal.bad_size(digits)
  GuestCount.of(number) else fail Refusal.bad_size(digits)
}

fn starts_as_number(word: Str) -> Bool {
  word.bytes is ['0'..='9', ..] | ['+' | '-', '0'..='9', ..]
}

// Takes a final "seed N" off a request.
fn take_seed(edit parts: List<Str>) -> Int? {
  ["seed", digits] = parts.last_items(2) else return none

  // A name may end as "The Seed Eater" does.
  if parts[..parts.size - 2].has("called") and not starts_as_number(digits) { return none }

  seed = digits.to_int() else fail Refusal.bad_seed(digits)
  parts.truncate(parts.size - 2)
  seed
}

// Takes "called NAME" off a request. The parts are in lower case, so the name comes from the line.
fn take_name(edit parts: List<Str>, line: Str) -> Name? {
  called = try parts.find("called")
  typed = line.words().list()[called + 1..parts.size]
  name = Name(typed) catch reason { fail Refusal.bad_name(reason) }
  parts.truncate(called)
  name
}

pub fn parse(line: Str) -> Request {
  from constants

  lowered = line.lower_ascii()
  var parts = lowered.words().list()
  seed = take_seed(edit parts)
  name = take_name(edit parts, line)
  form: Form = match parts {
    ["help" | "--help" | "-h"] if name is none => return :help
    ["quit" | "exit"] if name is none => return :quit
    ["book"] | ["play", "book"] => :book(usual_book_size)
    ["book", size] | ["play", "book", size] => :book(parse_size(size))
    [] | ["poem" | "play"] => :visit(none)
    ["poem" | "play", word] => :visit(find_word(word))
    else => fail Refusal.unknown_request(line.trim())
  }

  :verse(Order { form, is_played: parts is ["play", ..], name, seed })
}
