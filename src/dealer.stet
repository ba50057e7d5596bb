// Makes every random choice, and remembers them, so that a joke isn't told twice while a fresh one
// is to hand.
import random

pub type Dealer { rng: random.Rng, turn: Int = 0, last_dealt: Map<Text, Int> = Map() }

pub fn Dealer.new(seed: Int) -> Dealer { Dealer { rng: random.new(seed) } }

// Returns a number from `low` to `high`, including both.
pub fn Dealer.roll(edit self, low: u8, high: u8) -> Int {
  require low <= high

  @rng.between(low, high)
}

// Picks any item, with no memory of it.
pub fn Dealer.pick<T: Copy>(edit self, items: [T]) -> T? { @rng.choice(items) }

// Deals the whole pool before it repeats anything. After that it passes over the more recent half.
// Items are told apart by their text.
pub fn Dealer.deal<T: Shown + Copy>(edit self, pool: [T]) -> T {
  require not pool.is_empty()

  turns = pool.map(item => @last_dealt.get("{item}"))
  longest_waiting = List.filled_by(pool.size, i => i).sorted_by(i => turns[i] else -1)
  unused = turns.count(turn => turn is none)
  choices = if unused > 0 { unused } else { pool.size.ceil_div(2) }
  item = pool[longest_waiting[@rng.below(choices)]]

  @last_dealt["{item}"] = @turn
  @turn += 1
  item
}
