// A visitors' book: one visit after another, and then the register. A lone poem is a first page.
import unicode
import ./dealer { Dealer }
import ./guests { Guest }
import ./poem { Predecessor }
import ./trap { Fate }
import ./verse { Word }
import ./words

// A guest only asks after one of this many before. The dealer doesn't bring a name back so soon, so
// whoever is meant is the latest to bear it.
const living_memory = 3

type Entry {
  guest: Guest,
  // In a long book, a name comes round again on a relative.
  generation: Int,
  word: Text,
  fate: Fate,
  was_asked_after: Bool = false,
}

pub type Book { dealer: Dealer, entries: List<Entry> = [], generations: Map<Text, Int> = Map() }

// A book uses no ports, so nothing but its seed and the chosen words can change its verse.
pub fn Book.new(seed: Int) -> Book uses nothing { Book { dealer: Dealer(seed) } }

fn full_name(guest: Guest, generation: Int) -> Text {
  if generation == 1 { guest.name } else { "{guest.name} No. {generation}" }
}

// The second guest always asks after the first, and most of the rest ask after one of the last
// three. Nobody is asked after twice.
fn Book.choose_predecessor(edit self) -> Predecessor? {
  from self
  claim if result is none { @entries == old @entries }
  claim if result is some(asked) {
    any i in max(@entries.size - 3, 0)..@entries.size {
      entry = (old @entries)[i]
      asked.guest == entry.guest
        and asked.is_relative == (entry.generation != 1)
        and asked.fate == entry.fate
        and not entry.was_asked_after
        and @entries == (old @entries).with_item_at(i, Entry { ..entry, was_asked_after: true })
    }
  }

  claim if old @entries is [first] and not first.was_asked_after { result is not none }

  if @entries.size > 1 and @dealer.roll(1, 4) == 1 { return none }

  var candidates = List<Int>()
  for i in max(@entries.size - living_memory, 0)..@entries.size {
    invariant if @entries.size == 1 and i == 1 and not @entries[0].was_asked_after {
      candidates.size > 0
    }

    if not @entries[i].was_asked_after { candidates.push(i) }
  }

  edit entry = @entries[try @dealer.pick(candidates)]
  entry.was_asked_after = true
  Predecessor { guest: entry.guest, is_relative: entry.generation != 1, fate: entry.fate }
}

// Below its three lines of heading, the page is a fair poem, by the word and the fate that the
// register will give for the latest guest.
pub spec fn Book.shows_latest_visit(self, page: [Text]) -> Bool {
  @entries.last() is some(entry)
    and page.size >= 3
    and trap.is_fair(page[3..], entry.word.bytes, entry.fate)
}

// Receives the next guest, and returns the poem under its heading.
pub fn Book.next_page(edit self, chosen_word: Word?) -> List<Text> uses nothing {
  claim @entries.size == (old @entries).size + 1
  claim @shows_latest_visit(result) and not @entries[@entries.size - 1].was_asked_after
  claim if chosen_word is some(word) { @entries[@entries.size - 1].word == word.name }

  // The page has the whole poem, about the guest who goes in the register, and anyone whom it asks
  // after is newly marked there.
  claim any poem.compose(_, guest, _, asks_after) returned outcome {
    latest = @entries.size - 1
    result[3..] == outcome.lines
      and @entries[latest].guest == guest
      and if asks_after is some(asked) {
        any i in max(latest - 3, 0)..latest {
          @entries[i].guest == asked.guest
            and @entries[i].was_asked_after
            and not (old @entries)[i].was_asked_after
        }
      }
  }

  // The second guest's poem is always given someone to ask after.
  claim before poem.compose(_, _, _, asks_after) {
    if old @entries is [first] and not first.was_asked_after { asks_after is not none }
  }

  // The guest asks after whoever was chosen, and nobody's record is rewritten.
  claim before poem.compose(_, _, _, asks_after) {
    last Book.choose_predecessor(_) returned chosen and asks_after == chosen
  }

  claim every i, entry in old @entries {
    @entries[i].guest == entry.guest
      and @entries[i].word == entry.word
      and @entries[i].fate == entry.fate
      and (@entries[i].was_asked_after or not entry.was_asked_after)
  }

  guest = @dealer.deal(guests.all)

  // A word is dealt even if one was chosen, so that naming a poem's own word doesn't change it.
  dealt_word = @dealer.deal(words.all)
  word = chosen_word else dealt_word
  asks_after = @choose_predecessor()
  outcome = poem.compose(edit @dealer, guest, word, asks_after)

  edit generation = @generations.get_or_insert(guest.name, 0)
  generation += 1
  @entries.push(Entry { guest, generation, word: word.name, fate: outcome.fate })

  heading: List<Text> = [full_name(guest, generation).upper_ascii(), guest.description, ""]
  heading + outcome.lines
}

table as_the_plant_counts(number: Int) -> Str {
  0    => "none"
  1    => "one"
  2    => "two"
  else => "plenty"
}

fn Entry.row(self) -> List<Text> {
  remark = match @fate {
    :escaped => "“{@guest.remark}”"
    :eaten => "(stayed for dinner)"
  }

  [full_name(@guest, @generation), @word, remark]
}

fn Book.tally(self, fate: Fate) -> Str {
  as_the_plant_counts(@entries.count(entry => entry.fate == fate))
}

pub fn Book.register(self) -> Text uses nothing {
  rows = unicode.format_table(@entries.map(entry => entry.row()), [])
  "THE VISITORS' BOOK\n\n{rows}\nLeft: {@tally(:escaped)}. Stayed: {@tally(:eaten)}."
}
