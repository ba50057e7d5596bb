import ./stanzas { expect_sound }

test "the narration scans, rhymes and is harmless" {
  for couplet in alarms + enquiries_after_missing + enquiries_after_shaken { expect_sound(couplet) }
}
