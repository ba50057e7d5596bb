fn heard(script: Str, word: Str) -> Text {
  cut_script(script.lines().map(line => "{line}"), word).lines.join("\n")
}

test heard {
  "", "tea"                                  => ""
  "Some tea?\nGoodbye.", "tea"               => "Some tea?\nGoodbye."
  "Some tea?\nYes, tea, please.\nBye", "tea" => "Some tea?\nYes, tea—”\n“Two.”"
  "Tea, TEA, tea!", "tea"                    => "Tea, TEA—”\n“Two.”"
  "rain\n“My tRAINers!”\nBye", "rain"        => "rain\n“My tRAINers—”\n“Two.”"
  "instead\nsteady on", "tea"                => "instead\nsteady—”\n“Two.”"
  "tea\nquite a te\na pretty tee", "tea"     => "tea\nquite a te\na pretty tee"
  "a banana split", "ana"                    => "a banana—”\n“Two.”"
}

// Few enough pieces that they often join up to spell the word.
table Piece | text: Str {
  t         | "t"
  te        | "Te"
  a         | "a"
  ea        | "EA"
  tea       | "tea"
  space     | " "
  quote     | "”"
  newline   | "\n"
}

// Reads the script a character at a time, as a listener would.
fn model(script: Str) -> Text {
  var so_far = ""
  for c in script.chars {
    if so_far.lower_ascii().count("tea") >= 2 and c is not 'a'..='z' | 'A'..='Z' { break }
    so_far.push_char(c)
  }

  if so_far.lower_ascii().count("tea") >= 2 { "{so_far}—”\n“Two.”" } else { so_far }
}

test "the trap agrees with a listener who takes a character at a time" (pieces: List<Piece>) {
  script = pieces.map(piece => piece.text).join("") + "."
  expect heard(script, "tea") == model(script)
}

test cut_reply {
  "", "tea"                   => none
  "quite a pretty tee", "tea" => none
  "te a, te-a, téa", "tea"    => none
  "tea", "tea"                => "TEA—”"
  "Instead, mud", "tea"       => "InsTEAd—”"
  "steam-pudding", "tea"      => "sTEAm—”"
  "Take cAre of you!", "car"  => "Take CARe—”"
  "a tea, then tea", "tea"    => "a TEA—”"
  "unteateable tea", "tea"    => "unTEATEAble—”"
  "éteamé", "tea"             => "éTEAm—”"
  "tea2", "tea"               => "TEA—”"
}

test "a reply is cut off just where a script's second saying is" (pieces: List<Piece>) {
  reply = pieces.map(piece => piece.text).join("")
  match cut_reply(reply, "tea") {
    none => expect not reply.lower_ascii().contains("tea")
    some(cut) => {
      expect "tea {cut}\n“Two.”".lower_ascii() == model("tea {reply}").lower_ascii()
      expect cut.count("TEA") == cut.lower_ascii().count("tea")
    }
  }
}
