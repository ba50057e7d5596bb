# Reviews

## 2027-01-06, after "Let me name the plant"
**No bug found.**

Tried, on the built program:
- A book of 50,000, 400 short books with and without a name, and 400 books played with random
  replies, against a checker written apart from the tests. It looked at the trap, “One.”, repeated
  lines, who is asked after and in what words, relatives, greetings and the register.
- 200 books played to the unplayed fates, which kept the unplayed setups, narration and register.
- About 50 odd requests: names and seeds at their limits, names with "seed", "called" or a forbidden
  word in them, control characters, and bytes that aren't UTF-8.
- About 30 odd replies: accents, invisible characters, the word split up, twice over or at the end
  of a row, and "quit" with more after it.
- A play at a terminal, CR LF and a byte-order mark, closed input, a full disk, and the program
  piped into itself.
- Size: a named book of 400,000 took 15 s and 230 MB. Replies of 50 MB and of ten million words each
  took under a second.
- Every setup was read for rhyme and metre.

For the owner to decide. The first four follow from what NOTES.md says, and may be as you want them.
1. **A name that hides the word isn't greeted.** `poem car called Oscar seed 1` has only “Hello.”,
   so the name is nowhere in the poem, and nothing says why. The ticket asks for “Hello, Oscar.”
   Catherine and Penelope meet the same in about one visit in ten.
2. **A slip in the seed can become part of the name.** `poem called Audrey seed` greets "Audrey
   seed", and `poem called Audrey seed seven` greets "Audrey seed seven". Each takes a fresh seed,
   with no warning. Without a name, `poem seed` is refused.
3. **A bad name can be refused as a bad seed.** `poem called The Seed Café` gets "A seed is a whole
   number … and “café” isn't." The ticket wants the word "name" in the refusal of a name.
4. **A full disk isn't reported until the end.** `book 100000000 seed 1 > /dev/full` was still
   working, and had said nothing, when it was stopped after 20 s.
5. **Two questions don't fit a book that's one day long.** In `book 2 seed 77` the mayfly is "born
   at ten past eight", "with just the day in which to live", and the next guest asks “Was Lady
   Mayhew here last week?” In `book 2 seed 122` she "planned to" call "yesterday". You've settled
   that she may be asked after, but perhaps not in these words.

## 2027-01-06, a second review, looking where the first didn't
**One small bug found.**

1. **Lost output isn't reported if a play is then left unfinished.**
   - Input: `printf 'book seed 1\nplay tea seed 5\nquit\n' | tmp/flytrap > /dev/full`
   - The right answer: say that the output couldn't be written, and exit with 101. NOTES.md promises
     that for a full disk, and a whole finished book has been lost.
   - What it did: it said only "flytrap: The visit is unfinished." and exited with 1, the same code
     as when the book is safely written. The same happens if the input ends in place of "quit", and
     for a play on the command line. With "tea" in place of "quit", the loss is reported, with 101.

Tried, on the built program:
- The 16 given cases, for their output and exit codes.
- The layout of replies, against a model written from the ticket on playing and NOTES.md: every
  Unicode character but the line feed, and 4,000 random replies with odd blanks, words around the
  width of a row, and "$he" and "$Name".
- 3,000 poems for each chosen word, half with negative seeds, for the trap, repeated lines, unpaired
  quotation marks and unfilled names.
- One session of 400 poems, books and plays, named and not, with refusals between them and replies
  that look like requests. It printed just what the 400 separate runs did.
- 180 fresh seeds given back, also after names such as "Bad Seed" and "called". And for 100 seeds,
  that a longer book begins with the shorter one.
- A play driven through pipes, blocking and not, a byte at a time. Ctrl-D and an interrupt at a
  terminal, a closed standard error, and a full disk together with each way of leaving a play.
- Size: 200,000 requests in one session took 5 s and 14 MB, no more memory than 2,000 did. 100,000
  bad requests each got their line.

For the owner to decide:
1. **A question can contradict the getaway before it.** In `book 2 seed 43` the cricket "for a week
   made not a sound", and the next guest, that same day, says that he "gave a shriek". In
   `book 2 seed 55` the Canon "preached on Jonah, to acclaim", and then "only mimes". Both fit a
   survivor, which may be all that rule 6 asks.
2. **An arrow key counts as letters in a reply.** The right arrow sends ESC `[C`. So in
   `play cat seed 5`, "hot mud ", that key and then "at home" get the player eaten for `[CAT`. Such
   codes are also printed into the poem as they came.
3. **The title and help go into a saved poem.** With requests typed at a terminal and the output
   redirected, they're at the top of that output, and the person typing sees neither.
