import ./stanzas { expect_sound }

test "the narration scans, rhymes and is harmless" {
  for couplet in alarms { expect_sound(couplet) }
}
