// A book in which the user plays each guest.
import server/scenarios { CommandResult, run_command }
import ../book { Book }
import ../main { as_input, lines_of, printed, safe_replies, transcript, unfinished, with_tool }
import ../player
import ../reader { expect_fitting_enquiry, guest_who_arrived }
import ../words

const between_pages = "\n\n                * * *\n\n"

// For each guest, the turn at which the player says every forbidden word, if they last that long.
type Slips = List<u8> where 1 <= it.size <= 15

test "in a played book, the next guest and the register go by what happened in play"
    with scenarios {
  with_tool(() => {
    input = "old sea water\na drumstick, please\nbaked goods\na piece of cake\n"
    expect run_command("play book 2 seed 12", input)
      == CommandResult { stdout: transcript("play_book") }
  })
}

test "a played book that's unfinished has no register" with scenarios {
  with_tool(() => {
    run = run_command("play book 2 seed 12", "old sea water\na drumstick, please\n")
    expect run.exit_code == 1 and run.stderr == unfinished
    expect run.stdout.ends_with("“They'd make a lovely...\n")
    expect transcript("play_book").starts_with(run.stdout)
  })
}

test "a played book tells what became of each guest, in the unplayed verse while it can" (
  seed: Int,
  slips: Slips,
) with scenarios {
  // The scripts are only looked at to know how many replies to type.
  var rehearsal = Book(seed, none), replies = List<Text>(), is_eaten = List<Bool>()
  for slip in slips {
    arrival = rehearsal.admit(none)
    (turns, fatal_turn) = (arrival.script.gaps.size, Int(slip % 10))
    replies.append(safe_replies(min(turns, fatal_turn), 2))
    if fatal_turn < turns { replies.push(words.all.map(word => word.name).join(" ")) }
    is_eaten.push(fatal_turn < turns)
    rehearsal.record(arrival, if fatal_turn < turns { :eaten } else { :escaped })
  }

  with_tool(() => {
    request = "book {slips.size} seed {seed}"
    run = run_command("play {request}", as_input(replies))
    expect run.exit_code == 0 and run.stderr == ""
    expect run == run_command("play {request}", as_input(replies))

    pages = run.stdout.split_text(between_pages).list()
    expect pages.size == slips.size + 1
    callers = pages[..slips.size].map(page => guest_who_arrived(page))
    register = pages[slips.size].lines()
    for i, guest in callers {
      expect pages[i].ends_with("“Two.”") == is_eaten[i]
      expect register[i + 2].starts_with(guest.name)
      expect register[i + 2].ends_with(if is_eaten[i] { "dinner)" } else { "“{guest.remark}”" })
      for j in max(i - 3, 0)..i {
        if not pages[i].contains(callers[j].name) { continue }
        is_relative = callers[..j].has(callers[j])
        expect_fitting_enquiry(lines_of(pages[i]), callers[j], is_relative, is_eaten[j])
      }
    }

    unplayed = printed(request)
    for i, page in unplayed.split_text(between_pages).list()[..slips.size] {
      expect pages[i] == player.model(page, edit replies, pages[i]).lines.join("\n")
      if page.ends_with("“Two.”") != is_eaten[i] { break }
    }
  })
}
