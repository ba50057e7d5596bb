test without_ignored {
  "te\u{1b}[Ca"                   => "tea"
  "a\u{1b}[1;5Db\u{1b}[3~c"       => "abc"
  "\u{1b}[mud \u{1b}OPot"         => "ud ot"
  "a\u{0}\u{8}\u{b}\u{1f}\u{7f}b" => "ab"
  "a \t\r\u{c}b"                  => "a \t\r\u{c}b"
  "[C OP naïve\u{a0}\u{9b}C"      => "[C OP naïve\u{a0}\u{9b}C"
}

test "an ESC that begins no key code is dropped alone" {
  rest = each("", "t", "[", "[12;", "[1 A", "[?1h", "[é", "O", "Op", "O1P")
  expect without_ignored("\u{1b}{rest}") == rest
}

test "dropping one key doesn't make a code of what's around it" {
  expect without_ignored("\u{1b}\u{1}[A") == "[A"
  expect without_ignored("\u{1b}[\u{1b}[AC") == "[C"
  expect without_ignored("\u{1b}\u{1b}[AOP") == "OP"
}
