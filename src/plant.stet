// The name that a keeper gives their plant.

// As it's printed, with one space between its words.
pub type Name { pub readonly text: Text }

pub type BadName = missing | stray_character(Text) | too_many_words(Int) | too_long(Int)

const max_words = 3
const max_characters = 24

pub BadName is Shown {
  fn text(self) -> Text {
    match self {
      :missing => "The plant's name is missing after “called”."
      :stray_character(word) =>
        "A name has only the letters a to z, hyphens and apostrophes ('), so “{word}” won't do."
      :too_many_words(count) => "A name has at most {max_words} words, and that one has {count}."
      :too_long(count) =>
        "A name has at most {max_characters} characters, and that one has {count}."
    }
  }
}

fn is_name_word(word: Str) -> Bool {
  word.bytes.all(byte => byte.is_letter() or byte is '-' | '\'')
}

spec fn is_fit_to_name(words: [Str]) -> Bool {
  1 <= words.size <= 3 and words.join(" ").size <= 24 and every word in words {
    every byte in word.bytes { byte is 'a'..='z' | 'A'..='Z' | '-' | '\'' }
  }
}

pub fn Name.new(words: [Str]) -> Name {
  from constants
  claim succeeds == is_fit_to_name(words)
  claim if succeeds { result.text == words.join(" ") }

  if words.is_empty() { fail BadName.missing }
  if words.first_where(word => not is_name_word(word)) is some(word) {
    fail BadName.stray_character(word)
  }

  if words.size > max_words { fail BadName.too_many_words(words.size) }

  // It's all ASCII by now, so a byte is a character.
  text = words.join(" ")
  if text.size > max_characters { fail BadName.too_long(text.size) }
  Name { text }
}
