// These tests run the real main on a simulated machine.
import server/scenarios { CommandResult, becomes_true, run_command, start_command }
import ./guests
import ./player
import ./reader { expect_fitting_enquiry }
import ./words

const transcripts = embed "../test/golden/"

pub fn with_tool(scene: fn()) { scenarios.run(main, autostart: false, scene) }

pub fn printed(arguments: Str) -> Text {
  run = run_command(arguments)
  expect run.exit_code == 0 and run.stderr == ""
  run.stdout
}

pub fn lines_of(text: Str) -> List<Text> { text.lines().map(line => "{line}") }

pub fn transcript(name: Str) -> Text {
  (_, bytes) = transcripts.first_where(file => file.0 == "{name}.txt") else panic("no such file")
  bytes.utf8_lossy()
}

const unfinished = "flytrap: The visit is unfinished.\n"

fn be_more_desperate(counts: [Str]) -> Text {
  counts.map(count => "flytrap: Be more desperate: at least {count}.\n").join("")
}

test "a player who never says the word gets away" with scenarios {
  with_tool(() => {
    input = "hot mud\nboiled bay leaves\nquite a strong brew\nwhat you pour on knees\nToodle-oo\n"
    expect run_command("play tea seed 5", input) == CommandResult { stdout: transcript("escape") }
  })
}

test "a swerve or a goodbye that hides the word is fatal, even if it's too short" with scenarios {
  with_tool(() => {
    expect run_command("play tea seed 3", "hot brown puddle\nInstead, mud\n")
      == CommandResult { stdout: transcript("swerve_fatal") }

    input = "tin jaguar\nbox on wheels\na bus, but small\na horse with no horse\n"
      + "the thing that goes brum brum\nTake cAre of you!\n"
    expect run_command("play car seed 8", input)
      == CommandResult { stdout: transcript("goodbye_fatal") }
  })
}

test "a reply that's too short is asked for again, and others are printed as typed" with scenarios {
  with_tool(() => {
    input = "help\n  ripe   nectarine \ninky stick\n\n$he has \{ink}\na thing that writes\n"
      + "a quill, or a quill\n"
    expect run_command("play pen seed 2", input) == CommandResult {
      stdout: transcript("too_short"),
      stderr: be_more_desperate(["2 words", "3 words", "3 words"]),
    }
  })
}

test "quit, or the end of the input, leaves the visit unfinished" with scenarios {
  with_tool(() => {
    input = "hot mud\n" + each("QUIT\nboiled bay leaves\n", " quit\t\r\npoem\n", "")
    stopped = CommandResult { exit_code: 1, stdout: transcript("quit"), stderr: unfinished }
    expect run_command("play tea seed 2", input) == stopped
    expect run_command("", "play tea seed 2\n{input}") == stopped
  })
}

test "an arrow key isn't heard as a letter or printed, and doesn't spoil a quit" with scenarios {
  with_tool(() => {
    input = "hot mud \u{1b}[Cat home\n\u{1b}[Aa very small\tstriped \u{1b}[1;5Catlas\u{1b}[3~\n"
      + "a\u{1} lion, but \u{1b}OHon a budget\u{1b}\nqu\u{1b}[Dit\n"
    expect run_command("play cat seed 5", input)
      == CommandResult { exit_code: 1, stdout: transcript("keys_safe"), stderr: unfinished }
  })
}

test "an arrow key doesn't count as a word, or hide the forbidden one" with scenarios {
  with_tool(() => {
    input = "mud \u{1b}[D \u{1b}OP\nhot mud\nins\u{2}te\u{1b}[Dad, some mud\n"
    expect run_command("play tea seed 5", input)
      == CommandResult { stdout: transcript("keys_fatal"), stderr: be_more_desperate(["2 words"]) }
  })
}

test "after a play on standard input, the next line is a request again" with scenarios {
  with_tool(() => {
    run = run_command("", "play tea seed 7\nsteam-pudding\nplay coffee\n")
    expect run.exit_code == 0 and run.stdout == transcript("on_stdin")
    expect run.stderr.starts_with("flytrap: I have no rhymes for “coffee”.")
  })
}

test "at a terminal, a player sees the lead-in and then how many words to type" with scenarios {
  with_tool(() => {
    session = start_command("play tea seed 2", has_terminal: true)
    shows = "cup of...\n(Your turn: at least 2 words.)\n"
    expect becomes_true(1s, () => session.terminal_output().replace("\r", "").ends_with(shows))
    session.type_text("very hot mud\n")
    expect becomes_true(1s, () => session.terminal_output().contains("at least 4 words"))
    session.type_text("quit\n")
    expect session.wait_for_exit(1s) == 1

    piped = start_command("play tea seed 2", has_piped_output: true, has_terminal: true)
    piped.type_text("hot mud\nquit\n")
    expect piped.wait_for_exit(1s) == 1 and piped.stdout() == transcript("quit")
  })
}

test "in a played book, the next guest and the register go by what happened in play"
    with scenarios {
  with_tool(() => {
    input = "old sea water\na drumstick, please\nbaked goods\na piece of cake\n"
    expect run_command("play book 2 seed 12", input) == CommandResult { stdout: transcript("book") }
  })
}

test "a played book that's unfinished has no register" with scenarios {
  with_tool(() => {
    run = run_command("play book 2 seed 12", "old sea water\na drumstick, please\n")
    expect run.exit_code == 1 and run.stderr == unfinished
    expect run.stdout.ends_with("“They'd make a lovely...\n")
    expect transcript("book").starts_with(run.stdout)
  })
}

fn as_input(lines: [Text]) -> Text { lines.map(line => "{line}\n").join("") }

// Ever longer replies, with no forbidden word in them.
fn safe_replies(count: Int, shortest: Int) -> List<Text> {
  List.filled_by(count, i => "um ".repeat(shortest + i))
}

// Returns whether the guest got away.
fn expect_play_as_modelled(seed: Int, replies: [Text]) -> Bool {
  run = run_command("play tea seed {seed}", as_input(replies))
  var unread = copy replies
  played = player.model(printed("poem tea seed {seed}"), edit unread, run.stdout)
  expect run == CommandResult {
    exit_code: if played.is_unfinished { 1 } else { 0 },
    stdout: as_input(played.lines),
    stderr: played.complaints + if played.is_unfinished { unfinished } else { "" },
  }

  not played.is_eaten and not played.is_unfinished
}

table Keys | text: Str {
  te       | "tE"
  a        | "a"
  word     | " mud "
  words    | " naïve “brown”  water, $he said "
  long     | "hhhhhhhhhhhhhhhhhhhhhhhhh"
  space    | " "
  tab      | "\t"
  no_break | "\u{a0}"
  help     | "help"
  quit     | "Quit"
  up       | "\u{1b}[A"
  delete   | "\u{1b}[3~"
  f1       | "\u{1b}OP"
  escape   | "\u{1b}"
  opening  | "\u{1b}[1;5"
  bell     | "\u{7}"
}

test "a played visit agrees with a plain model" (
  seed: Int,
  typed: List<List<Keys>>,
  holds_out: Bool,
) with scenarios {
  var replies = typed.map(keys => keys.map(key => key.text).join(""))
  if holds_out { replies.append(safe_replies(7, 30)) }
  with_tool(() => { _ = expect_play_as_modelled(seed, replies) })
}

const ignored_keys: List<Str> = [
  "\u{1b}[A",
  "\u{1b}[t",
  "\u{1b}[1;5C",
  "\u{1b}[200~",
  "\u{1b}OT",
  "\u{0}",
  "\u{8}",
  "\u{b}",
  "\u{1f}",
  "\u{7f}",
]

test "ignored keys change nothing in a play, wherever they're pressed" (
  seed: Int,
  presses: List<(u8, u8)>,
) with scenarios {
  input = "mud\nhot  mud\nte a, naïve\n" + each("a pot instead\n", "quit\nmore of that\n")
  var typed = ""
  for at, c in input.char_list() {
    for (place, key) in presses {
      if Int(place) % input.char_count() == at { typed.add(ignored_keys[key % 10]) }
    }

    typed.push_char(c)
  }

  with_tool(() => {
    request = "play tea seed {seed}"
    expect run_command(request, typed) == run_command(request, input)
  })
}

test "a careful player gets away, even where the unplayed guest slipped" with scenarios {
  with_tool(() => {
    var slipped = 0
    for seed in 1..=12 {
      expect expect_play_as_modelled(seed, safe_replies(7, 2))
      if printed("poem tea seed {seed}").ends_with("“Two.”\n") { slipped += 1 }
    }

    expect 0 < slipped < 12
  })
}

test "a reply of any length is wrapped, at any turn, whether or not it's fatal" with scenarios {
  with_tool(() => {
    // This visit has four swerves and a goodbye.
    for turn in [0, 3, 4] {
      for length in 31..=42 {
        for ending in ["mud  ", "steam-pudding"] {
          reply = "a a a a {"é".repeat(length)} {ending}"
          replies = safe_replies(turn, 2) + [reply] + safe_replies(5, 9)
          expect expect_play_as_modelled(5, replies) == (ending == "mud  ")
        }
      }
    }
  })
}

test "a goodbye needs one word" with scenarios {
  with_tool(() => {
    expect run_command("play tea seed 5", as_input(safe_replies(4, 2) + [" ", "exit"])).stderr
      == be_more_desperate(["1 word"])
  })
}

test "a large count of words is written as the program's other numbers are" with scenarios {
  with_tool(() => {
    expect run_command("play tea seed 5", as_input(safe_replies(1, 1000) + [""])).stderr
      == be_more_desperate(["1001 words"]) + unfinished
  })
}

// For each guest, the turn at which the player says every forbidden word, if they last that long.
type Slips = List<u8> where 1 <= it.size <= 15

test "a played book tells what became of each guest, in the unplayed verse while it can" (
  seed: Int,
  slips: Slips,
) with scenarios {
  // The scripts are only looked at to know how many replies to type.
  var rehearsal = Book(seed), replies = List<Text>(), is_eaten = List<Bool>()
  for slip in slips {
    arrival = rehearsal.admit(none)
    (turns, fatal_turn) = (arrival.script.gaps.size, Int(slip % 10))
    replies.append(safe_replies(min(turns, fatal_turn), 2))
    if fatal_turn < turns { replies.push(words.all.map(word => word.name).join(" ")) }
    is_eaten.push(fatal_turn < turns)
    rehearsal.record(arrival, if fatal_turn < turns { :eaten } else { :escaped })
  }

  with_tool(() => {
    request = "book {slips.size} seed {seed}"
    run = run_command("play {request}", as_input(replies))
    expect run.exit_code == 0 and run.stderr == ""
    expect run == run_command("play {request}", as_input(replies))

    pages = run.stdout.split_text("\n{divider}\n").list()
    expect pages.size == slips.size + 1
    callers = pages[..slips.size].map(
      page => guests.all.first_where(guest => page.contains(guest.arrival[0]))
        else panic("nobody came")
    )

    register = pages[slips.size].lines()
    for i, guest in callers {
      expect pages[i].ends_with("“Two.”") == is_eaten[i]
      expect register[i + 2].starts_with(guest.name)
      expect register[i + 2].ends_with(if is_eaten[i] { "dinner)" } else { "“{guest.remark}”" })
      for j in max(i - 3, 0)..i {
        if not pages[i].contains(callers[j].name) { continue }
        is_relative = callers[..j].has(callers[j])
        expect_fitting_enquiry(lines_of(pages[i]), callers[j], is_relative, is_eaten[j])
      }
    }

    unplayed = printed(request)
    for i, page in unplayed.split_text("\n{divider}\n").list()[..slips.size] {
      expect pages[i] == player.model(page, edit replies, pages[i]).lines.join("\n")
      if page.ends_with("“Two.”") != is_eaten[i] { break }
    }
  })
}

test "guests greet a named plant, and a book's register is its own" with scenarios {
  with_tool(() => {
    expect printed("poem tea called Audrey seed 27") == transcript("named_poem")
    expect printed("book 2 called Audrey II seed 12") == transcript("named_book")
    expect printed("help").contains("“called NAME”")
  })
}

test "a played guest greets the plant without a reply" with scenarios {
  with_tool(() => {
    input = "hot mud\nboiled old leaves\nwater that has seen things\n"
      + "that stuff in a bag on a string\nToodle-oo!\n"
    expect run_command("play tea called McJaws seed 5", input)
      == CommandResult { stdout: transcript("named_play") }
    expect run_command("play book 2 called jaws seed 12", "a crumb\nhumble pie\n")
      == CommandResult { stdout: transcript("named_play_book") }
  })
}

test "on standard input, a name lasts for one request" with scenarios {
  with_tool(() => {
    input = "poem CALLED  Sir   Snaps-a-Lot O'Gulpin seed 3\n"
      + "poem called Sir Snaps-a-Lot O'Gulping seed 3\npoem seed 3\n"
    expect run_command("", input) == CommandResult {
      stdout: transcript("named_on_stdin"),
      stderr: "flytrap: A name has at most 24 characters, and that one has 25.\n",
    }
  })
}

test "a name that hides the word doesn't count against a player, or let them off" with scenarios {
  with_tool(() => {
    replies = safe_replies(each(0, 2, 7), 2) + ["a cart"]
    run = run_command("play car called Oscar seed 8", as_input(replies))
    expect run.exit_code == 0 and run.stdout.ends_with("“Two.”\n") == (replies.size < 7)

    var expected = lines_of(run_command("play car seed 8", as_input(replies)).stdout)
    expected.insert(9, "    “Hello.”")
    expect lines_of(run.stdout) == expected
  })
}

test "a guest only says “Hello.” to a plant whose name hides the word" with scenarios {
  with_tool(() => {
    expect printed("poem car called Oscar seed 1") == transcript("named_hides_word")
  })
}

test "a name may end in “seed seven”, and still be followed by a seed" with scenarios {
  with_tool(() => {
    expect printed("poem pie called Audrey seed seven seed +3") == transcript("named_seed_seven")
  })
}

test "long swerves and a long, fatal goodbye are each wrapped at their own indent" with scenarios {
  with_tool(() => {
    input = "hot mud\nte a, naïve brown water that has been standing about in a pot since Tuesday\n"
      + "a b c d e f g h i j k l m n o p\n{"um ".repeat(17)}\n \n"
      + "Well, I must be off now, and many thanks for the unteateable cake\n"
    expect run_command("play tea seed 5", input)
      == CommandResult { stdout: transcript("play_wrapped"), stderr: be_more_desperate(["1 word"]) }
  })
}
