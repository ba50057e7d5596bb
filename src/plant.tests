pub fn name_from(typed: Str) -> Name { Name(typed.words().list()) }

fn named(typed: Str) -> Text { name_from(typed).text }

test "a name keeps its capitals, and has one space between its words" {
  expect named("jaws") == "jaws"
  expect named(" Audrey \t II ") == "Audrey II"
  expect named("Sir   Snaps-a-Lot   O'Gulpin") == "Sir Snaps-a-Lot O'Gulpin"
}

test "a name has one to three words, and at most 24 characters" {
  expect named("") fails :missing
  expect named("a b c d") fails :too_many_words(4)
  expect named("a".repeat(24)).size == 24
  expect named("a".repeat(25)) fails :too_long(25)
  expect named("Sir Snaps-a-Lot O'Gulping") fails :too_long(25)
}

test "a name has only plain letters, hyphens and apostrophes" {
  word = each("R2D2", "Zoë", "O’Gulpin", "Mr.", "$he", "a_b", "a\u{a0}b", "a\u{1b}")
  expect named("Sir {word}") fails :stray_character(stray) and stray == word
}

test "each complaint has the word name, and says what's wrong" {
  expect BadName.missing.text().contains("name is missing")
  expect BadName.stray_character("R2D2").text()
    == "A name has only the letters a to z, hyphens and apostrophes ('), so “R2D2” won't do."
  expect BadName.too_many_words(4).text() == "A name has at most 3 words, and that one has 4."
  expect BadName.too_long(25).text() == "A name has at most 24 characters, and that one has 25."
}
