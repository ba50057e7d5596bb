type PoolSize = Int where 1 <= it <= 12

test "a pool is dealt right through, and after that nothing comes back early" (
  seed: Int,
  size: PoolSize,
) {
  pool = List.filled_by(size, i => "card {i}")
  var dealer = Dealer(seed), dealt = List<Text>()
  for _ in 0..4 * size {
    card = dealer.deal(pool)
    expect not dealt.last_items(size / 2).has(card)
    dealt.push(card)
  }

  expect dealt[..size].sorted() == pool.sorted()
}

test "anything in a pool may come first" {
  pool = ["a", "b", "c"]
  firsts = List.filled_by(30, seed => {
    var dealer = Dealer(seed)
    dealer.deal(pool)
  })

  expect Set.of(firsts).size == 3
}
