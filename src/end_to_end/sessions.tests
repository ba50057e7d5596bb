// Requests on standard input, at a terminal or piped in, the help, and where the output goes.
import server/scenarios { CommandResult, becomes_true, run_command, start_command }
import ../main { printed, transcript, with_tool }

table Exchange | typed: Str {
  poem         | "poem seed 1\n"
  book         | "book 2 called Bob seed 2\n"
  play         | "play tea seed 5\nmud\nhot mud\ninstead\n"
  unfinished   | "play book seed 3\nquit\n"
  help         | "help\n"
  refused      | "sonnet\n"
}

type Session = List<Exchange> where it.size <= 6

test "each line of input is answered, a refusal isn't the end, and quit is" with scenarios {
  with_tool(() => {
    input = "poem seed 1\npoem orange\nbook 2 seed 3\r\nquit\npoem\n"
    run = run_command("", input: input)
    expect run.exit_code == 0
    expect run.stdout == "{printed("poem seed 1")}\n{printed("book 2 seed 3")}\n"
    expect run.stderr.starts_with("flytrap: I have no rhymes for “orange”.")
    expect run_command("", input: "") == CommandResult {}
  })
}

test "a seed by itself asks for a poem, and exit ends a session" with scenarios {
  with_tool(() => {
    expect run_command("", "sonnet\nseed -4\nexit\npoem\n") == CommandResult {
      stdout: transcript("poem_on_stdin"),
      stderr: "flytrap: I don't know how to “sonnet”. Try “help”.\n",
    }
  })
}

test "help lists every request" with scenarios {
  with_tool(() => {
    help = printed(each("help", "--help"))
    expect help == transcript("help")
    expect ["poem WORD", "play", "play WORD", "play book", "play book N"].all(
      form => help.contains("\n{form}  ")
    )
  })
}

test "at a terminal, it says what to ask for, and answers each line as it comes" with scenarios {
  with_tool(() => {
    session = start_command("", has_terminal: true)
    expect becomes_true(1s, () => session.terminal_output().contains("book N"))
    session.type_text("\n")
    expect becomes_true(1s, () => session.terminal_output().contains("“One.”"))
    session.type_text("quit\n")
    expect session.wait_for_exit(1s) == 0
  })
}

test "with the output going elsewhere, the title and help stay at the terminal" with scenarios {
  with_tool(() => {
    session = start_command("", has_piped_output: true, has_terminal: true)
    opening = "DON'T SAY IT TWICE\n\n{printed("help")}\n"
    expect becomes_true(1s, () => session.terminal_output().replace("\r", "") == opening)
    session.type_text("poem seed 1\nhelp\nquit\n")
    expect session.wait_for_exit(1s) == 0
    expect session.stdout() == "{printed("poem seed 1")}\n{printed("help")}\n"
  })
}

test "a session saves the same output, whether it's typed at a terminal or piped in" (
  exchanges: Session,
) with scenarios {
  input = exchanges.map(exchange => exchange.typed).join("") + "quit\n"
  with_tool(() => {
    piped = run_command("", input)
    typed = start_command("", has_piped_output: true, has_terminal: true)
    typed.type_text(input)
    expect typed.wait_for_exit(1s) == piped.exit_code and typed.stdout() == piped.stdout
  })
}

test "a reader that goes away ends the tool with 141" with scenarios {
  with_tool(() => {
    process = start_command(each("poem", "play"), piped_input: "quit\n".bytes)
    process.close_output()
    expect process.wait_for_exit(1m) == 141 and not process.stderr().contains("couldn't write")
  })
}
