// These tests run the real main on a simulated machine.
import server/scenarios { CommandResult, becomes_true, run_command, start_command }
import ./reader { expect_fair_poem }
import ./words

fn with_tool(scene: fn()) { scenarios.run(main, autostart: false, scene) }

fn printed(arguments: Str) -> Text {
  run = run_command(arguments)
  expect run.exit_code == 0 and run.stderr == ""
  run.stdout
}

fn lines_of(text: Str) -> List<Text> { text.lines().map(line => "{line}") }

test "a poem about a chosen word is fair, heading and all" with scenarios {
  with_tool(() => {
    for word in words.all {
      for seed in 1..=4 {
        _ = expect_fair_poem(lines_of(printed("poem {word} seed {seed}")), word.name)
      }
    }
  })
}

test "the seed that's printed brings the same poem back" with scenarios {
  with_tool(() => {
    first = printed("poem")
    seed = first.lines()[0].trim_chars(ascii_set("[]"))
    expect printed("poem {seed}") == first
    expect words.all.count(word => printed("poem {word} {seed}") == first) == 1
    expect printed("poem").lines()[1..] != first.lines()[1..]
  })
}

test "a book has as many poems as were asked for, and then the register" with scenarios {
  with_tool(() => {
    text = printed("book 4 seed 9")
    expect text == printed("book 4 seed 9") and text.starts_with(printed("poem seed 9"))

    parts = text.split_text("* * *").list()
    expect parts.map(part => part.count("“One.”")) == [1, 1, 1, 1, 0]
    expect parts[4].trim().starts_with("THE VISITORS' BOOK")
  })
}

test "each line of input is answered, a refusal isn't the end, and quit is" with scenarios {
  with_tool(() => {
    input = "poem seed 1\npoem orange\nbook 2 seed 3\r\nquit\npoem\n"
    run = run_command("", input: input)
    expect run.exit_code == 0
    expect run.stdout == "{printed("poem seed 1")}\n{printed("book 2 seed 3")}\n"
    expect run.stderr.starts_with("flytrap: I have no rhymes for “orange”.")
    expect run_command("", input: "") == CommandResult {}
  })
}

test "at a terminal, it says what to ask for, and answers each line as it comes" with scenarios {
  with_tool(() => {
    session = start_command("", has_terminal: true)
    expect becomes_true(1s, () => session.terminal_output().contains("book N"))
    session.type_text("\n")
    expect becomes_true(1s, () => session.terminal_output().contains("“One.”"))
    session.type_text("quit\n")
    expect session.wait_for_exit(1s) == 0
  })
}

test "help, and a refusal" with scenarios {
  with_tool(() => {
    expect printed("--help").contains("poem WORD")
    expect run_command("sonnet") == CommandResult {
      exit_code: 2,
      stderr: "flytrap: I don't know how to “sonnet”. Try “help”.\n",
    }
  })
}

test "a refusal is one line, whatever was typed" with scenarios {
  with_tool(() => {
    request = each("'a\nb'", "poem 'a\u{1b}[2J'", "book 0", "poem seed x")
    run = run_command(request)
    expect run.exit_code == 2 and run.stdout == "" and run.stderr.ends_with("\n")
    expect run.stderr.bytes.count(byte => byte < 32) == 1
  })
}

test "a reader that goes away ends the tool with 141" with scenarios {
  with_tool(() => {
    process = start_command("poem")
    process.close_output()
    expect process.wait_for_exit(1m) == 141
  })
}

const transcripts = embed "../test/golden/"

fn transcript(name: Str) -> Text {
  (_, bytes) = transcripts.first_where(file => file.0 == "{name}.txt") else panic("no such file")
  bytes.utf8_lossy()
}

const unfinished = "flytrap: The visit is unfinished.\n"

fn be_more_desperate(counts: [Str]) -> Text {
  counts.map(count => "flytrap: Be more desperate: at least {count}.\n").join("")
}

test "a player who never says the word gets away" with scenarios {
  with_tool(() => {
    input = "hot mud\nboiled bay leaves\nquite a strong brew\nwhat you pour on knees\nToodle-oo\n"
    expect run_command("play tea seed 5", input) == CommandResult { stdout: transcript("escape") }
  })
}

test "a swerve or a goodbye that hides the word is fatal, even if it's too short" with scenarios {
  with_tool(() => {
    expect run_command("play tea seed 3", "hot brown puddle\nInstead, mud\n")
      == CommandResult { stdout: transcript("swerve_fatal") }

    input = "tin jaguar\nbox on wheels\na bus, but small\na horse with no horse\n"
      + "the thing that goes brum brum\nTake cAre of you!\n"
    expect run_command("play car seed 8", input)
      == CommandResult { stdout: transcript("goodbye_fatal") }
  })
}

test "a reply that's too short is asked for again, and others are printed as typed" with scenarios {
  with_tool(() => {
    input = "help\n  ripe   nectarine \ninky stick\n\n$he has \{ink}\na thing that writes\n"
      + "a quill, or a quill\n"
    expect run_command("play pen seed 2", input) == CommandResult {
      stdout: transcript("too_short"),
      stderr: be_more_desperate(["2 words", "3 words", "3 words"]),
    }
  })
}

test "quit, or the end of the input, leaves the visit unfinished" with scenarios {
  with_tool(() => {
    input = "hot mud\n" + each("QUIT\nboiled bay leaves\n", " quit\t\r\npoem\n", "")
    stopped = CommandResult { exit_code: 1, stdout: transcript("quit"), stderr: unfinished }
    expect run_command("play tea seed 2", input) == stopped
    expect run_command("", "play tea seed 2\n{input}") == stopped
  })
}

test "after a play on standard input, the next line is a request again" with scenarios {
  with_tool(() => {
    run = run_command("", "play tea seed 7\nsteam-pudding\nplay coffee\n")
    expect run.exit_code == 0 and run.stdout == transcript("on_stdin")
    expect run.stderr.starts_with("flytrap: I have no rhymes for “coffee”.")
  })
}

test "at a terminal, a player sees the lead-in and then how many words to type" with scenarios {
  with_tool(() => {
    session = start_command("play tea seed 2", has_terminal: true)
    shows = "cup of...\n(Your turn: at least 2 words.)\n"
    expect becomes_true(1s, () => session.terminal_output().replace("\r", "").ends_with(shows))
    session.type_text("very hot mud\n")
    expect becomes_true(1s, () => session.terminal_output().contains("at least 4 words"))
    session.type_text("quit\n")
    expect session.wait_for_exit(1s) == 1

    piped = start_command("play tea seed 2", has_piped_output: true, has_terminal: true)
    piped.type_text("hot mud\nquit\n")
    expect piped.wait_for_exit(1s) == 1 and piped.stdout() == transcript("quit")
  })
}

test "in a played book, the next guest and the register go by what happened in play"
    with scenarios {
  with_tool(() => {
    input = "old sea water\na drumstick, please\nbaked goods\na piece of cake\n"
    expect run_command("play book 2 seed 12", input) == CommandResult { stdout: transcript("book") }
  })
}

test "a played book that's unfinished has no register" with scenarios {
  with_tool(() => {
    run = run_command("play book 2 seed 12", "old sea water\na drumstick, please\n")
    expect run.exit_code == 1 and run.stderr == unfinished
    expect run.stdout.ends_with("“They'd make a lovely...\n")
    expect transcript("book").starts_with(run.stdout)
  })
}

test "help lists the played requests, and a bad one is refused" with scenarios {
  with_tool(() => {
    help = printed("help")
    expect ["play", "play WORD", "play book", "play book N"].all(
      form => help.contains("\n{form}  ")
    )
    expect run_command("play book 0") == run_command("book 0")
    expect run_command("play coffee") == run_command("poem coffee")
  })
}
