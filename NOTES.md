# Notes

## Open questions about the spec
- **Is a word "hidden inside a longer one" by its spelling or by its sound?** Here it's by spelling,
  in any mix of capitals, and never across a space. So "tea" is in "steal" and in "instead", but not
  in "pretty" or in "quite a". Most of the slips that guests make match by sound as well, but a few,
  such as "BEDazzled", only match by spelling. Going by sound would mean rewording other lines too:
  “You can't have walked” has the sound of "car" (`poem car seed 2`), and "teeth" that of "tea"
  (`poem tea seed 1`).
- **Does it count if the plant or the narrator says the word?** Here it does: the trap hears every
  line of the poem. The verse is written so that only the guest ever says it.
- **May a setup rely on one of two ways to say a word?** Here it may. “Those clouds are building up
  again” sets up "rain", though many say "agen", and “The princess bruised and bled” needs
  "PRINcess". The alternative is to reword both.
- **May the mayfly be asked after like any other survivor?** Here she is. Her getaway says that she
  “lived till almost ten to nine”, and yet the next guest may report that she “only mimes”
  (`book 2 seed 88`), which only fits if it's the same day. The alternative is to give her questions
  of her own.

## Rules that must always hold
1. The trap shuts when the word is said a second time, even inside a longer word, and at no other
   time.
2. When the trap shuts, the poem ends at once with “Two.” A guest who holds out is never cut short,
   and leaves once the plant has lost count.
3. The guest is the first to say the word, and the plant answers with “One.”
4. Every setup really rhymes with the word and scans, so that I hear the word coming.
5. A guest's swerves never grow calmer, and no poem repeats a line.
6. A guest only asks after someone who came earlier, and both the question and the plant's answer fit
   what became of them.
7. The same request with the same seed gives me the same verse.

## Other rules that a user would notice
- The forbidden word is printed in capitals wherever it's said, as in "tRAIN". The guest gets to
  finish the longer word before the trap shuts.
- Setups are four iambs long, in a southern English accent. A guest's swerves lose the metre as they
  worsen, and at the very worst the rhyme, on purpose.
- About half of the guests are eaten.
- No guest comes twice in a book's first twelve poems, and no word in its first ten. After that a
  name returns on a relative, as "Mister Bagshaw No. 2". A question about a relative has only the
  name, and the narrator adds that it's the latest who is meant.
- A book's second guest always asks after the first. Most later ones ask after one of the last three,
  and nobody is asked after twice.
- A book ends with a register of its guests. The plant does the totals, so above two they're "plenty".
- A seed gives the same verse only until the verse itself is edited.
- A request that's refused gets one line on standard error. On the command line the exit code is then
  2. On standard input the program goes on to the next line, and still exits with 0.
- If the output can't be written, as on a full disk, the program only says so when it has finished,
  and exits with 101.
