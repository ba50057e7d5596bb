# Notes

## Open questions about the spec
- **Is a word "hidden inside a longer one" by its spelling or by its sound?** Here it's by spelling,
  in any mix of capitals, and never across a space. So "tea" is in "steal" and in "instead", but not
  in "pretty" or in "quite a". The slips that guests make are written to match by sound as well.
- **Does it count if the plant or the narrator says the word?** Here it does: the trap hears every
  line of the poem. The verse is written so that only the guest ever says it.

## Rules that must always hold
1. The trap shuts when the word is said a second time, even inside a longer word, and at no other
   time.
2. When the trap shuts, the poem ends at once with “Two.” A guest who holds out is never cut short,
   and leaves once the plant has lost count.
3. The guest is the first to say the word, and the plant answers with “One.”
4. Every setup really rhymes with the word and scans, so that I hear the word coming.
5. A guest's swerves never grow calmer, and no poem repeats a line.
6. A guest only asks after someone who came earlier, and the plant's answer fits what became of them.
7. The same request with the same seed gives me the same verse.
