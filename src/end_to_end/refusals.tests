// Requests that are refused. request.tests has the finer points of what's accepted.
import server/scenarios { CommandResult, run_command }
import ../main { with_tool }

test "a request that's unknown is refused, and the user is sent to the help" with scenarios {
  with_tool(() => {
    expect run_command("sonnet") == CommandResult {
      exit_code: 2,
      stderr: "flytrap: I don't know how to “sonnet”. Try “help”.\n",
    }
  })
}

test "a bad play is refused as a poem or a book is" with scenarios {
  with_tool(() => {
    expect run_command("play book 0") == run_command("book 0")
    expect run_command("play coffee") == run_command("poem coffee")
  })
}

test "a seed that's too large is refused" with scenarios {
  with_tool(() => {
    run = run_command("poem seed 9223372036854775808")
    expect run.exit_code == 2 and run.stdout == "" and run.stderr.contains("whole number")
  })
}

test "a name that's missing or won't do is refused" with scenarios {
  with_tool(() => {
    (request, complaint) = each(
      ("poem called R2D2 seed 1", "“R2D2” won't do"),
      ("book called Audrey the Very Hungry", "at most 3 words"),
      ("play called seed 5", "missing"),
      ("poem called The Seed Café", "“Café” won't do"),
    )

    run = run_command(request)
    expect run.exit_code == 2 and run.stdout == ""
    expect run.stderr.contains("name") and run.stderr.contains(complaint)
  })
}

test "a refusal is one line, whatever was typed" with scenarios {
  with_tool(() => {
    request =
      each("'a\nb'", "poem 'a\u{1b}[2J'", "book 0", "poem seed x", "poem called 'a\u{1b}[2J'")
    run = run_command(request)
    expect run.exit_code == 2 and run.stdout == "" and run.stderr.ends_with("\n")
    expect run.stderr.bytes.count(byte => byte < 32) == 1
  })
}
