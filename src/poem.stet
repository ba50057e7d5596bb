// Writes the script of one visit.
import ./dealer { Dealer }
import ./duel
import ./guests { Guest }
import ./manners { Manner }
import ./narration
import ./plant { Name }
import ./speech
import ./trap
import ./verse { Couplet, Word }

// What the guest does when the duel is over. Only the trap can say what comes of it.
type Ending = keep_guard | nearly_slip | slip

// Someone who called before, and whom a guest asks after. A relative wasn't the first of that name.
pub data Predecessor { guest: Guest, is_relative: Bool, fate: trap.Fate }

// Where a player speaks. The script's lines in `start..end` give way to `opening_line` and the
// reply.
pub data Gap { part: speech.Part, start: Size, end: Size, opening_line: Text }

// A script has a blank line between its stanzas. "$he" in a line that's added is `guest`.
pub type Script {
  pub readonly guest: Guest,
  pub readonly lines: List<Text> = [],
  pub readonly gaps: List<Gap> = [],
}

fn Script.begin_stanza(edit self) { @lines.push("") }

fn Script.add_lines(edit self, lines: [Str]) {
  for line in lines { @lines.push(@guest.fill_in(line)) }
}

fn Script.add(edit self, couplet: Couplet) { @add_lines([couplet.0, couplet.1]) }

fn Script.add_speech(edit self, couplets: [Couplet]) {
  for line in speech.couplets_by_guest(couplets) { @lines.push(@guest.fill_in(line)) }
}

// A name may hide the word, as "Oscar" hides "car". The guest then leaves it out, or it would be a
// saying that the plant never counted.
fn greeting(plant_name: Name, word: Str) -> Text {
  spec in_full = "    “Hello, ".bytes + plant_name.text.bytes + ".”".bytes
  claim result.bytes
    == if trap.spells_out(in_full, word.bytes) { "    “Hello.”".bytes } else { in_full }

  // No name can make a guest say the word.
  claim if trap.spells_out(result.bytes, word.bytes) {
    trap.spells_out("    “Hello.”".bytes, word.bytes)
  }

  by_name = speech.by_guest("Hello, {plant_name.text}.")
  if trap.line_has_word(by_name, word) { speech.by_guest("Hello.") } else { by_name }
}

fn Script.add_enquiry(edit self, edit dealer: Dealer, manner: Manner, earlier: Predecessor) {
  (questions, answers) = match earlier.fate {
    :eaten => (narration.enquiries_after_missing[..], manner.alibis[..])
    :escaped => (narration.enquiries_after_shaken[..], manner.sulks[..])
  }

  var stanza = speech.couplets_by_guest([dealer.deal(questions)])
  if earlier.is_relative {
    stanza += [narration.which_relative.0, narration.which_relative.1]
  }

  answer = dealer.deal(answers)
  stanza += [answer.0, answer.1]
  if earlier.fate is :eaten {
    (sighting, excuse) = earlier.guest.remains
    stanza += [speech.by_guest(sighting), speech.by_plant(excuse)]
  }

  // In this stanza alone, "$Name" and "$he" are the earlier guest, and not the one who's asking.
  @begin_stanza()
  for line in stanza { @lines.push(earlier.guest.fill_in(line)) }
}

fn Script.add_duel(edit self, edit dealer: Dealer, word: Word, manner: Manner) {
  var previous = duel.Desperation.neat
  @begin_stanza()
  for round in take duel.rounds(edit dealer, word) {
    // The narrator looks in twice, as things get worse.
    if round.desperation != previous and round.desperation is :wordy | :frantic {
      @begin_stanza()
      @add(if round.desperation is :wordy { dealer.deal(manner.asides) } else { @guest.fluster })
      @begin_stanza()
    }

    after_setup = @lines.size + 1
    @lines.append(take round.lines)
    @gaps.push(Gap {
      part: :swerve,
      start: after_setup,
      end: @lines.size,
      opening_line: round.opening_line,
    })

    previous = round.desperation
  }
}

// The plant seems to give up, and the guest says goodbye with one of `last_lines`.
fn Script.add_goodbye(edit self, edit dealer: Dealer, manner: Manner, last_lines: [Str]) {
  @begin_stanza()
  @add(dealer.deal(manner.feints))

  start = @lines.size
  @add_speech([(@guest.farewell, dealer.deal(last_lines))])
  @gaps.push(Gap { part: :goodbye, start, end: @lines.size, opening_line: @lines[start] })
}

// Half of all guests slip.
fn choose_ending(edit dealer: Dealer) -> Ending {
  match dealer.roll(1, 4) {
    1 => :keep_guard
    2 => :nearly_slip
    else => :slip
  }
}

pub spec fn ends_with_getaway(lines: [Text], guest: Guest) -> Bool {
  lines.size >= 2
    and lines[lines.size - 2] == guest.fill_in(guest.getaway.0)
    and lines[lines.size - 1] == guest.fill_in(guest.getaway.1)
}

pub fn compose(
  edit dealer: Dealer,
  guest: Guest,
  word: Word,
  asks_after: Predecessor?,
  plant_name: Name?,
) -> Script {
  from guest
  claim result.guest == guest and ends_with_getaway(result.lines, guest)
  claim if plant_name is some(name) {
    result.lines.size > 4 and result.lines[4] == greeting(name, word.name)
  }

  manner = dealer.deal(manners.all)
  var script = Script { guest }
  script.add_lines(guest.arrival)
  if plant_name is some(name) { script.lines.push(greeting(name, word.name)) }
  script.add(dealer.deal(manner.welcomes))
  if asks_after is some(earlier) { script.add_enquiry(edit dealer, manner, earlier) }

  script.begin_stanza()
  script.add_speech([guest.pitch, dealer.deal(word.mentions)])
  script.add(dealer.deal(manner.ones))
  script.add(dealer.deal(narration.alarms))

  script.add_duel(edit dealer, word, manner)
  match choose_ending(edit dealer) {
    :keep_guard => {}
    :nearly_slip => script.add_goodbye(edit dealer, manner, word.close_shaves)
    :slip => script.add_goodbye(edit dealer, manner, word.slips)
  }

  script.begin_stanza()
  script.add_lines(dealer.deal(manner.lapses))
  script.add(guest.getaway)
  script
}
