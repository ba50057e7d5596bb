// A visitors' book: one visit after another, and then the register. A lone poem is a first page.
import unicode
import ./dealer { Dealer }
import ./guests { Guest }
import ./plant { Name }
import ./poem { Predecessor, Script }
import ./trap { Fate }
import ./verse { Word }
import ./words

// A guest only asks after one of this many before. The dealer doesn't bring a name back so soon, so
// whoever is meant is the latest to bear it.
const living_memory = 3

type Entry {
  guest: Guest,
  // In a long book, a name comes round again on a relative.
  generation: Int,
  word: Text,
  fate: Fate,
  was_asked_after: Bool = false,
}

// A guest who has been let in, and whose fate isn't known yet.
pub type Arrival { pub readonly script: Script, pub readonly word: Text, generation: Int }

pub type Book {
  plant_name: Name?,
  dealer: Dealer,
  entries: List<Entry> = [],
  generations: Map<Text, Int> = Map(),
}

// The claims have their own numbers, and don't share the code's, so one slip can't change both.
const heading_height = 3

spec fn start_of_last_three(entries: [Entry]) -> Int { max(entries.size - 3, 0) }

// Only the first guest has called, and nobody has asked after them.
spec fn awaits_second_guest(entries: [Entry]) -> Bool {
  entries is [first] and not first.was_asked_after
}

// Below its heading, the page is a fair poem, by the word and the fate that the register will give
// for the latest guest.
pub spec fn Book.shows_latest_visit(self, page: [Text]) -> Bool {
  @entries.last() is some(entry)
    and page.size >= heading_height
    and trap.is_fair(page[heading_height..], entry.word.bytes, entry.fate)
}

// Nobody's record has been rewritten, except to mark them as asked after.
spec fn Book.keeps_records(self, earlier: [Entry]) -> Bool {
  earlier.size <= @entries.size and every i, entry in earlier {
    @entries[i].guest == entry.guest
      and @entries[i].word == entry.word
      and @entries[i].fate == entry.fate
      and (@entries[i].was_asked_after or not entry.was_asked_after)
  }
}

// The guest is one of the last three, and is marked as asked after now, but wasn't earlier.
spec fn Book.has_newly_marked(self, guest: Guest, earlier: [Entry]) -> Bool {
  earlier.size == @entries.size and any i in start_of_last_three(@entries)..@entries.size {
    @entries[i].guest == guest and @entries[i].was_asked_after and not earlier[i].was_asked_after
  }
}

// A book uses no ports, so only its seed, the plant's name, the chosen words and recorded fates can
// change its verse.
pub fn Book.new(seed: Int, plant_name: Name?) -> Book uses nothing {
  from constants

  Book { plant_name, dealer: Dealer(seed) }
}

fn full_name(guest: Guest, generation: Int) -> Text {
  if generation == 1 { guest.name } else { "{guest.name} No. {generation}" }
}

// The second guest always asks after the first, and most of the rest ask after one of the last
// three. Nobody is asked after twice.
fn Book.choose_predecessor(edit self) -> Predecessor? {
  from self
  claim if result is none { @entries == old @entries }
  claim if result is some(asked) {
    any i in start_of_last_three(@entries)..@entries.size {
      entry = (old @entries)[i]
      asked.guest == entry.guest
        and asked.is_relative == (entry.generation != 1)
        and asked.fate == entry.fate
        and not entry.was_asked_after
        and @entries == (old @entries).with_item_at(i, Entry { ..entry, was_asked_after: true })
    }
  }

  claim if awaits_second_guest(old @entries) { result is not none }

  if @entries.size > 1 and @dealer.roll(1, 4) == 1 { return none }

  var candidates = List<Int>()
  for i in max(@entries.size - living_memory, 0)..@entries.size {
    invariant if @entries.size == 1 and i == 1 and not @entries[0].was_asked_after {
      candidates.size > 0
    }

    if not @entries[i].was_asked_after { candidates.push(i) }
  }

  edit entry = @entries[try @dealer.pick(candidates)]
  entry.was_asked_after = true
  Predecessor { guest: entry.guest, is_relative: entry.generation != 1, fate: entry.fate }
}

// Receives the next guest, and writes the script of their visit.
pub fn Book.admit(edit self, chosen_word: Word?) -> Arrival uses nothing {
  from constants
  claim @entries.size == (old @entries).size and @keeps_records(old @entries)
  claim if chosen_word is some(word) { result.word == word.name }

  // The arrival has the whole script, and the register shows whom it asks after.
  claim any poem.compose(_, _, word, asks_after, _) returned script {
    result.script == script
      and result.word == word.name
      and if asks_after is some(asked) { @has_newly_marked(asked.guest, old @entries) }
  }

  // The guest asks after whoever was chosen, and for the second guest that's always someone.
  claim before poem.compose(_, _, _, asks_after, _) {
    last Book.choose_predecessor(_) returned chosen
      and asks_after == chosen
      and if awaits_second_guest(old @entries) { chosen is not none }
  }

  guest = @dealer.deal(guests.all)

  // A word is dealt even if one was chosen, so that naming a poem's own word doesn't change it.
  dealt_word = @dealer.deal(words.all)
  word = chosen_word else dealt_word
  asks_after = @choose_predecessor()
  script = poem.compose(edit @dealer, guest, word, asks_after, @plant_name)

  edit generation = @generations.get_or_insert(guest.name, 0)
  generation += 1
  Arrival { script, word: word.name, generation }
}

pub fn Arrival.heading(self) -> List<Text> {
  [full_name(@script.guest, @generation).upper_ascii(), @script.guest.description, ""]
}

// Enters a visit that's over, for later guests and the register to go by.
pub fn Book.record(edit self, take arrival: Arrival, fate: Fate) uses nothing {
  from arrival

  claim @entries.size == (old @entries).size + 1 and @entries[..@entries.size - 1] == old @entries
  claim @entries.last() is some(entry)
    and entry.guest == arrival.script.guest
    and entry.word == arrival.word
    and entry.fate == fate
    and not entry.was_asked_after

  @entries.push(Entry {
    guest: arrival.script.guest,
    generation: arrival.generation,
    word: arrival.word,
    fate,
  })
}

// Lets the next guest speak for themselves, and returns the poem under its heading.
pub fn Book.next_page(edit self, chosen_word: Word?) -> List<Text> uses nothing {
  claim @entries.size == (old @entries).size + 1 and @keeps_records(old @entries)
  claim @shows_latest_visit(result) and not @entries[@entries.size - 1].was_asked_after
  claim if chosen_word is some(word) { @entries[@entries.size - 1].word == word.name }

  // The page has all that the trap left of the script, about the guest who goes in the register.
  claim any Book.admit(_, _) returned arrival {
    result[heading_height..] == trap.cut_script(arrival.script.lines, arrival.word).lines
      and @entries[@entries.size - 1].guest == arrival.script.guest
  }

  // A guest who holds out is never cut short.
  claim @entries.last() is some(entry)
    and if entry.fate is :escaped {
      poem.ends_with_getaway(result[heading_height..], entry.guest)
    }

  arrival = @admit(chosen_word)
  outcome = trap.cut_script(arrival.script.lines, arrival.word)
  heading = arrival.heading()
  @record(arrival, outcome.fate)
  heading + outcome.lines
}

table as_the_plant_counts(number: Int) -> Str {
  0    => "none"
  1    => "one"
  2    => "two"
  else => "plenty"
}

fn Entry.row(self) -> List<Text> {
  remark = match @fate {
    :escaped => "“{@guest.remark}”"
    :eaten => "(stayed for dinner)"
  }

  [full_name(@guest, @generation), @word, remark]
}

fn Book.tally(self, fate: Fate) -> Str {
  as_the_plant_counts(@entries.count(entry => entry.fate == fate))
}

pub fn Book.register(self) -> Text uses nothing {
  owner = if @plant_name is some(name) { "{name.text.upper_ascii()}'S" } else { "THE" }
  rows = unicode.format_table(@entries.map(entry => entry.row()), [])
  "{owner} VISITORS' BOOK\n\n{rows}\nLeft: {@tally(:escaped)}. Stayed: {@tally(:eaten)}."
}
