import ./reader { expect_fair_poem, expect_fitting_enquiry }

// What a reader can tell from a page.
data Visit { name: Text, word: Text, was_eaten: Bool, was_asked_after: Bool = false }

fn word_on(page: [Text]) -> Text {
  murmur = page.find_where(line => line.ends_with("“One.”")) else panic("the plant never counted")
  last = page[murmur - 2].cut_last(' ').1 else panic("a guest's line is indented")
  last.trim_suffix(".”").lower_ascii()
}

fn check_book(seed: Int, size: Int) {
  var book = Book(seed), visits = List<Visit>(), headings = Set<Text>()
  for _ in 0..size {
    page = book.next_page(none)
    word = word_on(page)
    was_eaten = expect_fair_poem(page, word)
    expect not headings.has(page[0])
    headings.add(page[0])

    guest = guests.all.first_where(guest => page[0].starts_with(guest.name.upper_ascii()))
      else panic("the heading names nobody")
    text = page.join("\n")
    named = guests.all.filter(other => text.contains(other.name))
    expect named.size <= 1 and (visits.size != 1 or named.size == 1)
    for other in named {
      expect other.name != guest.name
      latest = visits.find_last_where(visit => visit.name == other.name)
        else panic("asked after someone who hasn't called")
      edit earlier = visits[latest]
      expect text.contains(other.remains.0) == earlier.was_eaten and not earlier.was_asked_after
      expect_fitting_enquiry(page, other, earlier.was_eaten)
      earlier.was_asked_after = true
    }

    visits.push(Visit { name: guest.name, word, was_eaten })
  }

  expect Set.of(visits.first_items(12).map(visit => visit.name)).size == min(size, 12)
  expect Set.of(visits.first_items(10).map(visit => visit.word)).size == min(size, 10)

  register = book.register()
  rows = register.lines()
  expect rows.size == size + 4
  for i, visit in visits {
    row = rows[i + 2]
    expect row.starts_with(visit.name) and row.contains("  {visit.word}  ")
    expect row.ends_with("(stayed for dinner)") == visit.was_eaten
  }

  stayed = visits.count(visit => visit.was_eaten)
  numbers = ["none", "one", "two", "plenty"]
  expect rows[size + 3]
    == "Left: {numbers[min(size - stayed, 3)]}. Stayed: {numbers[min(stayed, 3)]}."
}

type BookSize = Int where 1 <= it <= 14

test "guests ask after those who came before, and the register agrees with the poems" (
  seed: Int,
  size: BookSize,
) {
  check_book(seed, size)
}

test "a book stays straight when every name has come round many times" { check_book(1, 150) }
