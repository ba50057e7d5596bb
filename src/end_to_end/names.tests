// Naming the plant. A name that won't do is in refusals.tests.
import server/scenarios { CommandResult, run_command }
import ../main { as_input, lines_of, printed, safe_replies, transcript, with_tool }

test "guests greet a named plant, and a book's register is its own" with scenarios {
  with_tool(() => {
    expect printed("poem tea called Audrey seed 27") == transcript("named_poem")
    expect printed("book 2 called Audrey II seed 12") == transcript("named_book")
    expect printed("help").contains("“called NAME”")
  })
}

test "a played guest greets the plant without a reply" with scenarios {
  with_tool(() => {
    input = "hot mud\nboiled old leaves\nwater that has seen things\n"
      + "that stuff in a bag on a string\nToodle-oo!\n"
    expect run_command("play tea called McJaws seed 5", input)
      == CommandResult { stdout: transcript("named_play") }
    expect run_command("play book 2 called jaws seed 12", "a crumb\nhumble pie\n")
      == CommandResult { stdout: transcript("named_play_book") }
  })
}

test "on standard input, a name lasts for one request" with scenarios {
  with_tool(() => {
    input = "poem CALLED  Sir   Snaps-a-Lot O'Gulpin seed 3\n"
      + "poem called Sir Snaps-a-Lot O'Gulping seed 3\npoem seed 3\n"
    expect run_command("", input) == CommandResult {
      stdout: transcript("named_on_stdin"),
      stderr: "flytrap: A name has at most 24 characters, and that one has 25.\n",
    }
  })
}

test "a name may end in “seed seven”, and still be followed by a seed" with scenarios {
  with_tool(() => {
    expect printed("poem pie called Audrey seed seven seed +3") == transcript("named_seed_seven")
  })
}

test "a guest only says “Hello.” to a plant whose name hides the word" with scenarios {
  with_tool(() => {
    expect printed("poem car called Oscar seed 1") == transcript("named_hides_word")
  })
}

test "a name that hides the word doesn't count against a player, or let them off" with scenarios {
  with_tool(() => {
    replies = safe_replies(each(0, 2, 7), 2) + ["a cart"]
    run = run_command("play car called Oscar seed 8", as_input(replies))
    expect run.exit_code == 0 and run.stdout.ends_with("“Two.”\n") == (replies.size < 7)

    var expected = lines_of(run_command("play car seed 8", as_input(replies)).stdout)
    expected.insert(9, "    “Hello.”")
    expect lines_of(run.stdout) == expected
  })
}
