fn order_in(line: Str) -> Order {
  :verse(order) = parse(line) else panic("it's not a request for verse")
  order
}

fn name_and_seed(line: Str) -> (Text?, Int?) {
  order = order_in(line)
  (order.name?.text, order.seed)
}

// An order with no name.
fn unplayed(form: Form, seed: Int? = none) -> Order {
  Order { form, is_played: false, name: none, seed }
}

fn played(form: Form, seed: Int? = none) -> Order {
  Order { form, is_played: true, name: none, seed }
}

const tea = words.all.first_where(word => word.name == "tea") else panic("there's no tea")

test "a poem may have a word and a seed, in any capitals" {
  expect order_in(each("poem", "", "  ")) == unplayed(:visit(none))
  expect order_in("poem seed -4") == unplayed(:visit(none), seed: -4)
  expect order_in("  Poem TEA  seed 7 ") == unplayed(:visit(tea), seed: 7)
}

test "a request that makes no sense is refused" {
  expect parse("sonnet") fails :unknown_request("sonnet")
  expect parse("poem tea cake") fails :unknown_request("poem tea cake")
  expect parse("poem orange") fails :unknown_word("orange")
  expect parse("poem seed x") fails :bad_seed("x")
  expect parse("poem seed 9223372036854775808") fails :bad_seed(_)
}

test "a book has any number of guests from 1 up" {
  expect order_in("book") == unplayed(:book(6))
  expect order_in("book 1 seed 2") == unplayed(:book(1), seed: 2)
  expect parse("book {each("0", "-1", "tea", "9223372036854775808")}") fails :bad_size(_)
}

test "a seed that's too large isn't told that it doesn't fit in 64 bits, when it does" {
  _ = parse("poem seed 10000000000000000000") catch refusal {
    expect not refusal.text().contains("fits in 64 bits")
    return
  }

  panic("the seed was accepted")
}

// The numbers in a refusal, apart from the one that it quotes.
fn limits_in(refusal: Refusal) -> List<Int> {
  refusal.text().split_in(ascii_set(" ,")).filter_map(word => word.to_int())
}

test "a number is taken just when it's within the limits that a refusal gives" (offset: i32) {
  request = each("poem seed", "book")
  number = each<i128>(0, Int.min_value(), Int.max_value(), u64.max_value()) + offset

  var limits = List<Int>(), is_taken = true
  _ = parse("{request} x") catch refusal { limits = limits_in(refusal) }
  _ = parse("{request} {number}") catch _ { is_taken = false }
  expect limits.size == 2
  expect is_taken == (limits[0] <= number <= limits[1])
}

test "play takes what poem does, and is refused in the same ways" {
  expect order_in("play") == played(:visit(none))
  expect order_in(" Play TEA seed 7") == played(:visit(tea), seed: 7)
  expect parse("play tea cake") fails :unknown_request("play tea cake")
  expect parse("play coffee") fails :unknown_word("coffee")
  expect parse("play seed x") fails :bad_seed("x")
}

test "play book takes what book does, and is refused in the same ways" {
  expect order_in("play book") == played(:book(6))
  expect order_in("play book seed 2") == played(:book(6), seed: 2)
  expect order_in("PLAY BOOK 1 seed 2") == played(:book(1), seed: 2)
  expect parse("play book {each("0", "-1", "tea", "9223372036854775808")}") fails :bad_size(_)
  expect parse("play book 2 3") fails :unknown_request("play book 2 3")
}

test "any poem, book or play may have a name, before any seed" {
  form =
    each("", "poem", "poem tea", "book", "book 3", "play", "play tea", "play book", "play book 3")
  expect name_and_seed("{form} called Audrey II") == ("Audrey II", none)
  expect name_and_seed("{form} CaLLed\tMcJaws  SEED -7 ") == ("McJaws", -7)
  expect parse("{form} called") fails :bad_name(:missing)
  expect parse("{form} called seed 5") fails :bad_name(:missing)
}

test "a name may have the words of a request in it" {
  name =
    each("Called", "called called", "Seed", "seed seed", "The Seed Eater", "book", "quit", "tea")
  expect name_and_seed("play called {name}") == (name, none)
  expect name_and_seed("play called {name} seed 1") == (name, 1)
}

test "the rest of a request with a name is refused as it is without" {
  expect parse("poem orange called Bob") fails :unknown_word("orange")
  expect parse("book 0 called Bob") fails :bad_size("0")
  expect parse("poem called Bob seed {each("1.5", "7x", "9223372036854775808")}") fails :bad_seed(_)
  expect parse("{each("sonnet", "help", "quit", "poem seed 1")} called Bob") fails :unknown_request(
    _
  )
}

test "a line with several faults is refused for its seed, then its name, and then the rest" {
  expect parse("poem orange called R2 seed 1X") fails :bad_seed("1x")
  expect parse("poem orange called R2 seed 1") fails :bad_name(_)
  expect parse("poem ORANGE called Bob seed 1") fails :unknown_word("orange")
}

test "a last “called” that follows “seed” is a bad seed, and doesn't begin a name" {
  expect parse("poem seed called") fails :bad_seed("called")
}

table Piece | text: Str | is_digit: Bool {
  zero      | "0"       | true
  seven     | "7"       | true
  nine      | "9"       | true
  plus      | "+"       | false
  minus     | "-"       | false
  letter    | "X"       | false
  accent    | "é"       | false
  point     | "."       | false
  colon     | ":"       | false
  arabic    | "٧"       | false
}

type LastWord = List<Piece> where 1 <= it.size <= 4

// What a request comes to: its name and seed, or the words of its refusal.
fn outcome(line: Str) -> Text {
  (name, seed) = name_and_seed(line) catch refusal { return refusal.text() }
  "{name else "no name"}, {seed.map(number => "{number}") else "no seed"}"
}

test "after a name's “seed”, a word is a seed if it starts as a number, and else is in the name" (
  pieces: LastWord,
) {
  start = each("called", "poem called The", "play book 2 called Sir Snaps")
  last = pieces.map(piece => piece.text).join("")
  unsigned = if pieces[0] is :plus | :minus { pieces[1..] } else { pieces[..] }

  expected = if unsigned is [first, ..] and first.is_digit {
    // It's read as it would be with no name, and then the name as it would be with no seed.
    alone = outcome("poem seed {last}")
    if last.to_int() is some(seed) { outcome(start).replace("no seed", "{seed}") } else { alone }
  } else {
    outcome("{start} Weed {last}").replace("Weed", "Seed")
  }

  expect outcome("{start} Seed {last}") == expected
}
