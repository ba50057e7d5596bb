// What a user can ask for, in a line such as "poem tea seed 7".
import ./verse { Word }
import ./words

pub type GuestCount = Int where it >= 1

pub type Request =
  | poem(word: Word?, seed: Int?)
  | book(size: GuestCount, seed: Int?)
  | play(word: Word?, seed: Int?)
  | play_book(size: GuestCount, seed: Int?)
  | help
  | quit

pub type Refusal = unknown_request(Text) | unknown_word(Text) | bad_size(Text) | bad_seed(Text)

const usual_book_size = 6

pub Refusal is Shown {
  fn text(self) -> Text {
    match self {
      :unknown_request(line) => "I don't know how to “{line}”. Try “help”."
      :unknown_word(word) => "I have no rhymes for “{word}”. Try {word_list()}."
      :bad_size(size) => "A book has {up_from(1)} guests, and “{size}” won't do."
      :bad_seed(seed) => "A seed is a whole number {up_from(Int.min_value())}, and “{seed}” isn't."
    }
  }
}

fn up_from(least: Int) -> Text { "from {least} to {Int.max_value()}" }

fn word_list() -> Text { words.all.map(word => word.name).join(", ") }

pub fn help() -> Text {
  """
    poem         one visit (an empty line does the same)
    poem WORD    one visit, about a word of your choice:
                 {word_list()}
    book         a visitors' book, with {usual_book_size} guests
    book N       a visitors' book, with N guests
    play         one visit, in which you type the guest's swerves
    play WORD    the same, about a word of your choice
    play book    a visitors' book, in which you play all {usual_book_size} guests
    play book N  the same, with N guests
    help         this list
    quit         leave while you can
    Add “seed N” to a request to get the same verse each time.
    """
}

fn find_word(name: Str) -> Word {
  from constants

  words.all.first_where(word => word.name == name) else fail Refusal.unknown_word(name)
}

fn parse_size(digits: Str) -> GuestCount {
  number = digits.to_int() else fail Refusal.bad_size(digits)
  GuestCount.of(number) else fail Refusal.bad_size(digits)
}

// Takes a final "seed N" off a request.
fn take_seed(edit parts: List<Str>) -> Int? {
  ["seed", digits] = parts.last_items(2) else return none
  seed = digits.to_int() else fail Refusal.bad_seed(digits)
  parts.truncate(parts.size - 2)
  seed
}

pub fn parse(line: Str) -> Request {
  from constants

  lowered = line.lower_ascii()
  var parts = lowered.words().list()
  seed = take_seed(edit parts)
  match parts {
    [] | ["poem"] => :poem(none, seed)
    ["poem", name] => :poem(find_word(name), seed)
    ["book"] => :book(usual_book_size, seed)
    ["book", size] => :book(parse_size(size), seed)
    ["play"] => :play(none, seed)
    ["play", "book"] => :play_book(usual_book_size, seed)
    ["play", "book", size] => :play_book(parse_size(size), seed)
    ["play", name] => :play(find_word(name), seed)
    ["help" | "--help" | "-h"] => :help
    ["quit" | "exit"] => :quit
    else => fail Refusal.unknown_request(line.trim())
  }
}
