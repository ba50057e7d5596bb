// Arrow keys and control characters in a reply. keys.tests has the finer points of a key code.
import server/scenarios { CommandResult, run_command }
import ../main { be_more_desperate, transcript, unfinished, with_tool }

const ignored_keys: List<Str> = [
  "\u{1b}[A",
  "\u{1b}[t",
  "\u{1b}[1;5C",
  "\u{1b}[200~",
  "\u{1b}OT",
  "\u{0}",
  "\u{8}",
  "\u{b}",
  "\u{1f}",
  "\u{7f}",
]

test "an arrow key isn't heard as a letter or printed, and doesn't spoil a quit" with scenarios {
  with_tool(() => {
    input = "hot mud \u{1b}[Cat home\n\u{1b}[Aa very small\tstriped \u{1b}[1;5Catlas\u{1b}[3~\n"
      + "a\u{1} lion, but \u{1b}OHon a budget\u{1b}\nqu\u{1b}[Dit\n"
    expect run_command("play cat seed 5", input)
      == CommandResult { exit_code: 1, stdout: transcript("play_keys_safe"), stderr: unfinished }
  })
}

test "an arrow key doesn't count as a word, or hide the forbidden one" with scenarios {
  with_tool(() => {
    input = "mud \u{1b}[D \u{1b}OP\nhot mud\nins\u{2}te\u{1b}[Dad, some mud\n"
    expect run_command("play tea seed 5", input) == CommandResult {
      stdout: transcript("play_keys_fatal"),
      stderr: be_more_desperate(["2 words"]),
    }
  })
}

test "ignored keys change nothing in a play, wherever they're pressed" (
  seed: Int,
  presses: List<(u8, u8)>,
) with scenarios {
  input = "mud\nhot  mud\nte a, naïve\n" + each("a pot instead\n", "quit\nmore of that\n")
  var typed = ""
  for at, c in input.char_list() {
    for (place, key) in presses {
      if Int(place) % input.char_count() == at { typed.add(ignored_keys[key % 10]) }
    }

    typed.push_char(c)
  }

  with_tool(() => {
    request = "play tea seed {seed}"
    expect run_command(request, typed) == run_command(request, input)
  })
}
