import ./expectations { expect_that }
import ./stanzas { expect_sound, expect_sound_quatrain }

test "all that the plant says scans, rhymes and is harmless" {
  for manner in all {
    for couplet in manner.welcomes + manner.ones + manner.asides + manner.feints {
      expect_sound(couplet)
    }

    for couplet in manner.alibis + manner.sulks { expect_sound(couplet) }
    for lapse in manner.lapses { expect_sound_quatrain(lapse) }
  }
}

test "in any mood, the plant murmurs “One”, and says so when it loses count" {
  for manner in all {
    expect manner.ones.all(couplet => couplet.1.ends_with("murmured, “One.”"))
    expect manner.lapses.all(
      lapse => lapse.any(line => line.contains("lost my count") or line.contains("lost its count"))
    )
  }
}

// The other tests trust each list to hold the right sort of answer, so this one reads them.
const signs_of_escape: List<Str> = [
  "$He left", "couldn't stay", "slipped away", "Ran off", "not out", "rounding error",
  "didn't count",
]

test "a sulk admits that the guest got away, and an alibi never does" {
  for manner in all {
    for answer in manner.sulks + manner.alibis {
      admits = signs_of_escape.any(sign => "{answer.0} {answer.1}".contains(sign))
      expect_that(admits == manner.sulks.has(answer), "misfiled: {answer.0}")
    }
  }
}
