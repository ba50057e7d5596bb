import ./plant { name_from }
import ./reader { expect_fair_poem, expect_fitting_enquiry, word_let_drop }

// What a reader can tell from a page.
data Visit {
  name: Text,
  full_name: Text,
  remark: Text,
  word: Text,
  was_eaten: Bool,
  // How many visits back the guest who's asked after came.
  looks_back: Int?,
  was_asked_after: Bool = false,
}

// A name means the guest whom the headings and the register call by just that name, unless the poem
// says that it's the latest of their relatives.
fn find_visit_meant(visits: [Visit], name: Str, text: Str) -> Int? {
  if text.contains("not the first to bear the name") {
    visits.find_last_where(visit => visit.name == name and visit.full_name != name)
  } else {
    visits.find_where(visit => visit.full_name == name)
  }
}

// Expects every rule that holds of each book, and returns the visits for any that only hold of
// most.
fn read_book(seed: Int, size: Int) -> List<Visit> {
  var book = Book(seed, none), visits = List<Visit>(), headings = Set<Text>()
  for _ in 0..size {
    page = book.next_page(none)
    text = page.join("\n")
    word = word_let_drop(text).name
    was_eaten = expect_fair_poem(page, word)
    expect not headings.has(page[0])
    headings.add(page[0])

    guest = guests.all.first_where(guest => page[0].starts_with(guest.name.upper_ascii()))
      else panic("the heading names nobody")
    generation = 1 + visits.count(visit => visit.name == guest.name)
    full_name = guest.name + if generation > 1 { " No. {generation}" } else { "" }
    expect page[..3] == [full_name.upper_ascii(), guest.description, ""]

    named = guests.all.filter(other => text.contains(other.name))
    expect named.size <= 1 and (visits.size != 1 or named.size == 1)
    var looks_back: Int? = none
    for other in named {
      expect other.name != guest.name
      meant = find_visit_meant(visits, other.name, text)
        else panic("asked after someone who hasn't called")
      looks_back = visits.size - meant
      expect visits.size - meant <= 3

      edit earlier = visits[meant]
      expect text.contains(other.remains.0) == earlier.was_eaten and not earlier.was_asked_after
      expect_fitting_enquiry(page, other, earlier.full_name != other.name, earlier.was_eaten)
      earlier.was_asked_after = true
    }

    visits.push(Visit {
      name: guest.name,
      full_name,
      remark: guest.remark,
      word,
      was_eaten,
      looks_back,
    })
  }

  expect Set.of(visits.first_items(12).map(visit => visit.name)).size == min(size, 12)
  expect Set.of(visits.first_items(10).map(visit => visit.word)).size == min(size, 10)

  register = book.register()
  rows = register.lines()
  expect rows.size == size + 4
  for i, visit in visits {
    row = rows[i + 2]
    expect row.starts_with("{visit.full_name}  ") and row.contains("  {visit.word}  ")
    expect row.ends_with(
      if visit.was_eaten { "  (stayed for dinner)" } else { "  “{visit.remark}”" }
    )
  }

  stayed = visits.count(visit => visit.was_eaten)
  numbers = ["none", "one", "two", "plenty"]
  expect rows[size + 3]
    == "Left: {numbers[min(size - stayed, 3)]}. Stayed: {numbers[min(stayed, 3)]}."

  visits
}

// Long enough for a name to come round twice.
type BookSize = Int where 1 <= it <= 30

test "guests ask after those who came before, and the register agrees with the poems" (
  seed: Int,
  size: BookSize,
) {
  _ = read_book(seed, size)
}

test "a book stays straight when every name has come round many times" { _ = read_book(1, 150) }

// The seeds are fixed, and each bound is over three standard deviations from a fair result, so new
// verse is unlikely to upset this by chance.
test "about half of the guests are eaten, and most later ones ask after one of the last three" {
  books = List.filled_by(400, seed => read_book(seed, 12))
  visits = books.flat_map(book => book)
  expect 47 <= 100 * visits.count(visit => visit.was_eaten) / visits.size <= 53

  // A lone poem is a book's first.
  expect 165 <= books.count(book => book[0].was_eaten) <= 235

  later = books.flat_map(book => book[2..])
  distances = later.filter_map(visit => visit.looks_back)
  expect 2 * later.size / 3 <= distances.size < later.size
  expect Set.of(distances) == Set.of([1, 2, 3])
}

test "a question about a relative isn't taken for one about the first of that name" {
  var book = Book(10, none)
  pages = List.filled_by(14, _ => book.next_page(none).join("\n"))
  expect pages[3].starts_with("NANNY BUMBLE\n") and pages[3].ends_with("“Two.”")
  expect pages[12].starts_with("NANNY BUMBLE NO. 2\n") and not pages[12].ends_with("“Two.”")
  expect pages[13].contains("Did Nanny Bumble lunch with you?")
  expect pages[13].contains("not the first to bear the name")
}

test "a name adds a greeting to each page, heads the register, and changes nothing else" (
  seed: Int,
  size: BookSize,
) {
  typed = each("Audrey II", "jaws", "Oscar O'Steam-Train")
  var named = Book(seed, name_from(typed)), unnamed = Book(seed, none)
  for _ in 0..size {
    var expected = unnamed.next_page(none)
    word = word_let_drop(expected.join("\n")).name
    greeting = if typed.lower_ascii().contains(word) { "Hello." } else { "Hello, {typed}." }
    expected.insert(7, "    “{greeting}”")
    expect named.next_page(none) == expected
    _ = expect_fair_poem(expected, word)
  }

  expect named.register() == "{typed.upper_ascii()}'S" + unnamed.register().trim_prefix("THE")
}
