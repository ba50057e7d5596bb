// These tests run the real main on a simulated machine.
import server/scenarios { CommandResult, run_command }

const transcripts = embed "../test/golden/"

pub const unfinished = "flytrap: The visit is unfinished.\n"

pub fn with_tool(scene: fn()) { scenarios.run(main, autostart: false, scene) }

pub fn printed(arguments: Str) -> Text {
  run = run_command(arguments)
  expect run.exit_code == 0 and run.stderr == ""
  run.stdout
}

pub fn lines_of(text: Str) -> List<Text> { text.lines().map(line => "{line}") }

pub fn transcript(name: Str) -> Text {
  (_, bytes) = transcripts.first_where(file => file.0 == "{name}.txt") else panic("no such file")
  bytes.utf8_lossy()
}

pub fn as_input(lines: [Text]) -> Text { lines.map(line => "{line}\n").join("") }

// Ever longer replies, with no forbidden word in them.
pub fn safe_replies(count: Int, shortest: Int) -> List<Text> {
  List.filled_by(count, i => "um ".repeat(shortest + i))
}

pub fn be_more_desperate(counts: [Str]) -> Text {
  counts.map(count => "flytrap: Be more desperate: at least {count}.\n").join("")
}

test "an arrow key isn't heard as a letter or printed, and doesn't spoil a quit" with scenarios {
  with_tool(() => {
    input = "hot mud \u{1b}[Cat home\n\u{1b}[Aa very small\tstriped \u{1b}[1;5Catlas\u{1b}[3~\n"
      + "a\u{1} lion, but \u{1b}OHon a budget\u{1b}\nqu\u{1b}[Dit\n"
    expect run_command("play cat seed 5", input)
      == CommandResult { exit_code: 1, stdout: transcript("keys_safe"), stderr: unfinished }
  })
}

test "an arrow key doesn't count as a word, or hide the forbidden one" with scenarios {
  with_tool(() => {
    input = "mud \u{1b}[D \u{1b}OP\nhot mud\nins\u{2}te\u{1b}[Dad, some mud\n"
    expect run_command("play tea seed 5", input)
      == CommandResult { stdout: transcript("keys_fatal"), stderr: be_more_desperate(["2 words"]) }
  })
}

const ignored_keys: List<Str> = [
  "\u{1b}[A",
  "\u{1b}[t",
  "\u{1b}[1;5C",
  "\u{1b}[200~",
  "\u{1b}OT",
  "\u{0}",
  "\u{8}",
  "\u{b}",
  "\u{1f}",
  "\u{7f}",
]

test "ignored keys change nothing in a play, wherever they're pressed" (
  seed: Int,
  presses: List<(u8, u8)>,
) with scenarios {
  input = "mud\nhot  mud\nte a, naïve\n" + each("a pot instead\n", "quit\nmore of that\n")
  var typed = ""
  for at, c in input.char_list() {
    for (place, key) in presses {
      if Int(place) % input.char_count() == at { typed.add(ignored_keys[key % 10]) }
    }

    typed.push_char(c)
  }

  with_tool(() => {
    request = "play tea seed {seed}"
    expect run_command(request, typed) == run_command(request, input)
  })
}

test "guests greet a named plant, and a book's register is its own" with scenarios {
  with_tool(() => {
    expect printed("poem tea called Audrey seed 27") == transcript("named_poem")
    expect printed("book 2 called Audrey II seed 12") == transcript("named_book")
    expect printed("help").contains("“called NAME”")
  })
}

test "a played guest greets the plant without a reply" with scenarios {
  with_tool(() => {
    input = "hot mud\nboiled old leaves\nwater that has seen things\n"
      + "that stuff in a bag on a string\nToodle-oo!\n"
    expect run_command("play tea called McJaws seed 5", input)
      == CommandResult { stdout: transcript("named_play") }
    expect run_command("play book 2 called jaws seed 12", "a crumb\nhumble pie\n")
      == CommandResult { stdout: transcript("named_play_book") }
  })
}

test "on standard input, a name lasts for one request" with scenarios {
  with_tool(() => {
    input = "poem CALLED  Sir   Snaps-a-Lot O'Gulpin seed 3\n"
      + "poem called Sir Snaps-a-Lot O'Gulping seed 3\npoem seed 3\n"
    expect run_command("", input) == CommandResult {
      stdout: transcript("named_on_stdin"),
      stderr: "flytrap: A name has at most 24 characters, and that one has 25.\n",
    }
  })
}

test "a name that hides the word doesn't count against a player, or let them off" with scenarios {
  with_tool(() => {
    replies = safe_replies(each(0, 2, 7), 2) + ["a cart"]
    run = run_command("play car called Oscar seed 8", as_input(replies))
    expect run.exit_code == 0 and run.stdout.ends_with("“Two.”\n") == (replies.size < 7)

    var expected = lines_of(run_command("play car seed 8", as_input(replies)).stdout)
    expected.insert(9, "    “Hello.”")
    expect lines_of(run.stdout) == expected
  })
}

test "a guest only says “Hello.” to a plant whose name hides the word" with scenarios {
  with_tool(() => {
    expect printed("poem car called Oscar seed 1") == transcript("named_hides_word")
  })
}

test "a name may end in “seed seven”, and still be followed by a seed" with scenarios {
  with_tool(() => {
    expect printed("poem pie called Audrey seed seven seed +3") == transcript("named_seed_seven")
  })
}
