// These tests run the real main on a simulated machine.
import server/scenarios { CommandResult, becomes_true, run_command, start_command }
import ./reader { expect_fair_poem }
import ./words

fn with_tool(scene: fn()) { scenarios.run(main, autostart: false, scene) }

fn printed(arguments: Str) -> Text {
  run = run_command(arguments)
  expect run.exit_code == 0 and run.stderr == ""
  run.stdout
}

fn lines_of(text: Str) -> List<Text> { text.lines().map(line => "{line}") }

test "a poem about a chosen word is fair, heading and all" with scenarios {
  with_tool(() => {
    for word in words.all {
      for seed in 1..=4 {
        _ = expect_fair_poem(lines_of(printed("poem {word} seed {seed}")), word.name)
      }
    }
  })
}

test "the seed that's printed brings the same poem back" with scenarios {
  with_tool(() => {
    first = printed("poem")
    seed = first.lines()[0].trim_chars(ascii_set("[]"))
    expect printed("poem {seed}") == first
    expect words.all.count(word => printed("poem {word} {seed}") == first) == 1
    expect printed("poem").lines()[1..] != first.lines()[1..]
  })
}

test "a book has as many poems as were asked for, and then the register" with scenarios {
  with_tool(() => {
    text = printed("book 4 seed 9")
    expect text == printed("book 4 seed 9") and text.starts_with(printed("poem seed 9"))

    parts = text.split_text("* * *").list()
    expect parts.map(part => part.count("“One.”")) == [1, 1, 1, 1, 0]
    expect parts[4].trim().starts_with("THE VISITORS' BOOK")
  })
}

test "each line of input is answered, a refusal isn't the end, and quit is" with scenarios {
  with_tool(() => {
    input = "poem seed 1\npoem orange\nbook 2 seed 3\r\nquit\npoem\n"
    run = run_command("", input: input)
    expect run.exit_code == 0
    expect run.stdout == "{printed("poem seed 1")}\n{printed("book 2 seed 3")}\n"
    expect run.stderr.starts_with("flytrap: I have no rhymes for “orange”.")
    expect run_command("", input: "") == CommandResult {}
  })
}

test "at a terminal, it says what to ask for, and answers each line as it comes" with scenarios {
  with_tool(() => {
    session = start_command("", has_terminal: true)
    expect becomes_true(1s, () => session.terminal_output().contains("book N"))
    session.type_text("\n")
    expect becomes_true(1s, () => session.terminal_output().contains("“One.”"))
    session.type_text("quit\n")
    expect session.wait_for_exit(1s) == 0
  })
}

test "help, and a refusal" with scenarios {
  with_tool(() => {
    expect printed("--help").contains("poem WORD")
    expect run_command("sonnet") == CommandResult {
      exit_code: 2,
      stderr: "flytrap: I don't know how to “sonnet”. Try “help”.\n",
    }
  })
}

test "a refusal is one line, whatever was typed" with scenarios {
  with_tool(() => {
    request = each("'a\nb'", "poem 'a\u{1b}[2J'", "book 0", "poem seed x")
    run = run_command(request)
    expect run.exit_code == 2 and run.stdout == "" and run.stderr.ends_with("\n")
    expect run.stderr.bytes.count(byte => byte < 32) == 1
  })
}

test "a reader that goes away ends the tool with 141" with scenarios {
  with_tool(() => {
    process = start_command("poem")
    process.close_output()
    expect process.wait_for_exit(1m) == 141
  })
}
