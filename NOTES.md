# Notes

## Rules that must always hold
1. The trap shuts when the word is said a second time, even inside a longer word, at that very place
   and at no other time. It goes by spelling, in any capitals and never across a space, and anyone's
   saying counts. So when I play, I'm eaten exactly when a reply in that visit spells out the word,
   even a reply that's too short.
2. When the trap shuts, the poem ends at once with “Two.” A guest who holds out is never cut short,
   and leaves once the plant has lost count.
3. The guest is the first to say the word, and the plant answers with “One.”
4. Every setup really rhymes with the word and scans, so that I hear the word coming. It may rely on
   either of two ways to say a word.
5. A guest's swerves never grow calmer, and no poem repeats a line. When I play, each swerve has
   more words than the last, and the rhyme, metre and repeats of my replies are my own affair.
6. A guest only asks after someone who came earlier, and both the question and the plant's answer
   fit what became of them. So does the register. For a guest that I played, that's what happened in
   play.
7. The same request with the same name and seed, and the same replies if I play, gives me the same
   verse, until the verse itself is edited.
8. A reply is what's left of my line without its key codes and control characters, for the trap, the
   count of words, "quit" and the poem alike.
9. Apart from my replies and where they lead, a played visit has the verse of the unplayed one with
   that seed. In a book that lasts while every earlier fate is as in the unplayed book.
10. Naming the plant only adds a greeting to each visit, and puts the name on the register.
11. Lost output never passes for saved output. If some can't be written, as on a full disk, the
    program says so on standard error when it finishes, and exits with 101. That comes after any
    message about an unfinished visit or unreadable input, and 101 takes the place of their codes. A
    closed pipe ends the program with 141, and no word of the loss.

## Other rules that a user would notice
### The verse
- The forbidden word is printed in capitals wherever it's said, as in "tRAIN". If a reply's fatal
  word has it twice, both are in capitals, so "teatea" becomes `TEATEA—”`.
- Setups are four iambs long, in a southern English accent. A guest's swerves lose the metre as they
  worsen, and at the very worst the rhyme, on purpose.
- The greeting comes between the guest's arrival and the plant's welcome, and needn't rhyme or scan.

### A book
- No guest comes twice in a book's first twelve poems, and no word in its first ten. After that a
  name returns on a relative, as "Mister Bagshaw No. 2". A question about a relative has only the
  name, and the narrator adds that it's the latest who is meant.
- A book is one day, so the mayfly may be asked after like any other survivor, and no getaway,
  question or answer speaks of another day. A getaway mustn't clash with a question that may follow.
- The plant does the register's totals, so above two they're "plenty". A named register is headed
  with the name in capitals and then 'S, even after an S.

### Requests
- The plant's name is all that follows the first `called`, up to any seed, and needn't have a
  letter. Its 24 characters are counted as it's printed. `called Audrey` by itself asks for a poem.
  `help` and `quit` take no name.
- A request that's refused gets one line on standard error. On the command line the exit code is
  then 2. On standard input the program goes on to the next line, and still exits with 0.
- If standard input can't be read, even in a play, the program says why and exits with 2.
- Only when standard input is a terminal does a session open with the title and help, and each
  swerve or goodbye with the number of words needed. These go to standard error, so they're never
  saved with the verse.

### Replies
- The blanks in a reply are spaces, tabs, carriage returns and form feeds. A no-break space isn't
  one. Bytes that aren't UTF-8 are printed as "�".
- A key code is ESC and `[`, any digits and semicolons, and one letter from a to z in either case or
  `~`; or ESC, `O` and one capital from A to Z. Any other character from 0 to 31, or 127, is dropped
  alone, unless it's a blank. Codes are found in the line as it was typed, so dropping one key never
  makes a code of what's around it.
- A reply is wrapped at 48 characters, counting its closing marks but not its indent. Every row of a
  goodbye is set in by five spaces. A fatal reply is cut off before it's wrapped.
- "quit" stops a play even with blanks around it. "exit" is an ordinary reply.
