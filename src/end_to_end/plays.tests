// A played visit: who is eaten, how many words a reply needs, how it's laid out, and stopping.
import server/scenarios { CommandResult, becomes_true, run_command, start_command }
import ../main {
  as_input, be_more_desperate, printed, safe_replies, transcript, unfinished, with_tool,
}
import ../player

table Keys | text: Str {
  te       | "tE"
  a        | "a"
  word     | " mud "
  words    | " naïve “brown”  water, $he said "
  long     | "hhhhhhhhhhhhhhhhhhhhhhhhh"
  space    | " "
  tab      | "\t"
  no_break | "\u{a0}"
  help     | "help"
  quit     | "Quit"
  up       | "\u{1b}[A"
  delete   | "\u{1b}[3~"
  f1       | "\u{1b}OP"
  escape   | "\u{1b}"
  opening  | "\u{1b}[1;5"
  bell     | "\u{7}"
}

// Returns whether the guest got away.
fn expect_play_as_modelled(seed: Int, replies: [Text]) -> Bool {
  run = run_command("play tea seed {seed}", as_input(replies))
  var unread = copy replies
  played = player.model(printed("poem tea seed {seed}"), edit unread, run.stdout)
  expect run == CommandResult {
    exit_code: if played.is_unfinished { 1 } else { 0 },
    stdout: as_input(played.lines),
    stderr: played.complaints + if played.is_unfinished { unfinished } else { "" },
  }

  not played.is_eaten and not played.is_unfinished
}

test "a player who never says the word gets away" with scenarios {
  with_tool(() => {
    input = "hot mud\nboiled bay leaves\nquite a strong brew\nwhat you pour on knees\nToodle-oo\n"
    expect run_command("play tea seed 5", input)
      == CommandResult { stdout: transcript("play_escape") }
  })
}

test "a careful player gets away, even where the unplayed guest slipped" with scenarios {
  with_tool(() => {
    var slipped = 0
    for seed in 1..=12 {
      expect expect_play_as_modelled(seed, safe_replies(7, 2))
      if printed("poem tea seed {seed}").ends_with("“Two.”\n") { slipped += 1 }
    }

    expect 0 < slipped < 12
  })
}

test "a swerve or a goodbye that hides the word is fatal, even if it's too short" with scenarios {
  with_tool(() => {
    expect run_command("play tea seed 3", "hot brown puddle\nInstead, mud\n")
      == CommandResult { stdout: transcript("play_swerve_fatal") }

    input = "tin jaguar\nbox on wheels\na bus, but small\na horse with no horse\n"
      + "the thing that goes brum brum\nTake cAre of you!\n"
    expect run_command("play car seed 8", input)
      == CommandResult { stdout: transcript("play_goodbye_fatal") }
  })
}

test "a reply that's too short is asked for again, and others are printed as typed" with scenarios {
  with_tool(() => {
    input = "help\n  ripe   nectarine \ninky stick\n\n$he has \{ink}\na thing that writes\n"
      + "a quill, or a quill\n"
    expect run_command("play pen seed 2", input) == CommandResult {
      stdout: transcript("play_too_short"),
      stderr: be_more_desperate(["2 words", "3 words", "3 words"]),
    }
  })
}

test "a goodbye needs one word" with scenarios {
  with_tool(() => {
    expect run_command("play tea seed 5", as_input(safe_replies(4, 2) + [" ", "exit"])).stderr
      == be_more_desperate(["1 word"])
  })
}

test "a large count of words is written as the program's other numbers are" with scenarios {
  with_tool(() => {
    expect run_command("play tea seed 5", as_input(safe_replies(1, 1000) + [""])).stderr
      == be_more_desperate(["1001 words"]) + unfinished
  })
}

test "at a terminal, a player sees the lead-in and then how many words to type" with scenarios {
  with_tool(() => {
    session = start_command("play tea seed 2", has_terminal: true)
    shows = "cup of...\n(Your turn: at least 2 words.)\n"
    expect becomes_true(1s, () => session.terminal_output().replace("\r", "").ends_with(shows))
    session.type_text("very hot mud\n")
    expect becomes_true(1s, () => session.terminal_output().contains("at least 4 words"))
    session.type_text("quit\n")
    expect session.wait_for_exit(1s) == 1

    piped = start_command("play tea seed 2", has_piped_output: true, has_terminal: true)
    piped.type_text("hot mud\nquit\n")
    expect piped.wait_for_exit(1s) == 1 and piped.stdout() == transcript("play_quit")
  })
}

test "long swerves and a long, fatal goodbye are each wrapped at their own indent" with scenarios {
  with_tool(() => {
    input = "hot mud\nte a, naïve brown water that has been standing about in a pot since Tuesday\n"
      + "a b c d e f g h i j k l m n o p\n{"um ".repeat(17)}\n \n"
      + "Well, I must be off now, and many thanks for the unteateable cake\n"
    expect run_command("play tea seed 5", input)
      == CommandResult { stdout: transcript("play_wrapped"), stderr: be_more_desperate(["1 word"]) }
  })
}

test "a reply of any length is wrapped, at any turn, whether or not it's fatal" with scenarios {
  with_tool(() => {
    // This visit has four swerves and a goodbye.
    for turn in [0, 3, 4] {
      for length in 31..=42 {
        for ending in ["mud  ", "steam-pudding"] {
          reply = "a a a a {"é".repeat(length)} {ending}"
          replies = safe_replies(turn, 2) + [reply] + safe_replies(5, 9)
          expect expect_play_as_modelled(5, replies) == (ending == "mud  ")
        }
      }
    }
  })
}

test "quit, or the end of the input, leaves the visit unfinished" with scenarios {
  with_tool(() => {
    input = "hot mud\n" + each("QUIT\nboiled bay leaves\n", " quit\t\r\npoem\n", "")
    stopped = CommandResult { exit_code: 1, stdout: transcript("play_quit"), stderr: unfinished }
    expect run_command("play tea seed 2", input) == stopped
    expect run_command("", "play tea seed 2\n{input}") == stopped
  })
}

test "after a play on standard input, the next line is a request again" with scenarios {
  with_tool(() => {
    run = run_command("", "play tea seed 7\nsteam-pudding\nplay coffee\n")
    expect run.exit_code == 0 and run.stdout == transcript("play_on_stdin")
    expect run.stderr.starts_with("flytrap: I have no rhymes for “coffee”.")
  })
}

test "a played visit agrees with a plain model" (
  seed: Int,
  typed: List<List<Keys>>,
  holds_out: Bool,
) with scenarios {
  var replies = typed.map(keys => keys.map(key => key.text).join(""))
  if holds_out { replies.append(safe_replies(7, 30)) }
  with_tool(() => { _ = expect_play_as_modelled(seed, replies) })
}
