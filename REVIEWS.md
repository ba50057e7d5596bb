# Reviews

## 2027-01-06, after "Let me name the plant"
**No bug found.**

Tried, on the built program:
- A book of 50,000, 400 short books with and without a name, and 400 books played with random
  replies, against a checker written apart from the tests. It looked at the trap, “One.”, repeated
  lines, who is asked after and in what words, relatives, greetings and the register.
- 200 books played to the unplayed fates, which kept the unplayed setups, narration and register.
- About 50 odd requests: names and seeds at their limits, names with "seed", "called" or a forbidden
  word in them, control characters, and bytes that aren't UTF-8.
- About 30 odd replies: accents, invisible characters, the word split up, twice over or at the end
  of a row, and "quit" with more after it.
- A play at a terminal, CR LF and a byte-order mark, closed input, a full disk, and the program
  piped into itself.
- Size: a named book of 400,000 took 15 s and 230 MB. Replies of 50 MB and of ten million words each
  took under a second.
- Every setup was read for rhyme and metre.

For the owner to decide. The first four follow from what NOTES.md says, and may be as you want them.
1. **A name that hides the word isn't greeted.** `poem car called Oscar seed 1` has only “Hello.”,
   so the name is nowhere in the poem, and nothing says why. The ticket asks for “Hello, Oscar.”
   Catherine and Penelope meet the same in about one visit in ten.
2. **A slip in the seed can become part of the name.** `poem called Audrey seed` greets "Audrey
   seed", and `poem called Audrey seed seven` greets "Audrey seed seven". Each takes a fresh seed,
   with no warning. Without a name, `poem seed` is refused.
3. **A bad name can be refused as a bad seed.** `poem called The Seed Café` gets "A seed is a whole
   number … and “café” isn't." The ticket wants the word "name" in the refusal of a name.
4. **A full disk isn't reported until the end.** `book 100000000 seed 1 > /dev/full` was still
   working, and had said nothing, when it was stopped after 20 s.
5. **Two questions don't fit a book that's one day long.** In `book 2 seed 77` the mayfly is "born
   at ten past eight", "with just the day in which to live", and the next guest asks “Was Lady
   Mayhew here last week?” In `book 2 seed 122` she "planned to" call "yesterday". You've settled
   that she may be asked after, but perhaps not in these words.
