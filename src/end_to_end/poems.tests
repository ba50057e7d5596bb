// Poems and books that aren't played.
import server/scenarios
import ../main { lines_of, printed, with_tool }
import ../reader { expect_fair_poem }
import ../words

test "a poem about a chosen word is fair, heading and all" with scenarios {
  with_tool(() => {
    for word in words.all {
      for seed in 1..=4 {
        _ = expect_fair_poem(lines_of(printed("poem {word} seed {seed}")), word.name)
      }
    }
  })
}

test "the seed that's printed brings the same poem back" with scenarios {
  with_tool(() => {
    first = printed("poem")
    seed = first.lines()[0].trim_chars(ascii_set("[]"))
    expect printed("poem {seed}") == first
    expect words.all.count(word => printed("poem {word} {seed}") == first) == 1
    expect printed("poem").lines()[1..] != first.lines()[1..]
  })
}

test "a book has as many poems as were asked for, and then the register" with scenarios {
  with_tool(() => {
    text = printed("book 4 seed 9")
    expect text == printed("book 4 seed 9") and text.starts_with(printed("poem seed 9"))

    parts = text.split_text("* * *").list()
    expect parts.map(part => part.count("“One.”")) == [1, 1, 1, 1, 0]
    expect parts[4].trim().starts_with("THE VISITORS' BOOK")
  })
}

test "a guest doesn't contradict the poem before" with scenarios {
  with_tool(() => {
    (seed, line) = each(
      (77, "    “Was Lady Mayhew here this week?"),
      (122, "     I'm told she planned to call today.”"),
      (43, "and bowed, from habit, all around."),
      (55, "and found the Book of Jonah tame."),
    )

    expect printed("book 2 seed {seed}").lines().has(line)
  })
}
