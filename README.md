# Don't Say It Twice

Comic verse duels between a Venus flytrap and its guests. A visitor lets some ordinary word drop,
the plant murmurs “One,” and from then on its small talk is all angled at that rhyme.

    “Do stay, it's very nearly three.”
        “I'd love a cup of... warm brown sea.”

Some guests hold out until the plant loses count. Others relax.

        “No claims today! Well, that will do.
         And thank you for the lovely TEA—”
    “Two.”

There are twelve guests, ten words and four moods for the plant to be in.

## Running it
Build it with `stet build -o tmp/flytrap`. Then:

    tmp/flytrap                    # reads a request from each line, until "quit" or the end
    tmp/flytrap poem               # one visit
    tmp/flytrap poem tea seed 27   # about a chosen word, and the same each time
    tmp/flytrap book               # six visits, in which guests ask after earlier ones
    tmp/flytrap book 12            # as many as you like
    tmp/flytrap help               # lists the requests and the words

Each poem or book begins with its seed. Add that to the same request to see it again.

## What's proved, and what's tested
**Proved,** for any script and any word (src/trap.stet): the guest is eaten exactly when the word is
spelled out twice or more, in any capitals and even inside longer words. Then the line with the second
saying is followed by “Two.” and nothing else, and the lines before it are intact. Otherwise the
script is left whole.

**Only tested:**
- Where in its line the guest is cut off, and that what's printed is what the trap left.
- Rhyme and metre. Every setup, and every other line that's meant to, is checked in each pairing that
  it can appear in. The judge is three hand-written lists in test/, of stresses, weak words and
  rhymes, so it's as good as they are. It lets a weak word such as "of" take a beat, but not twice
  running, not between two stresses, and only once in a setup.
- That only the guest says the word, that “One.” follows, that the swerves get worse, and that a
  survivor leaves after the plant has lost count.
- That guests ask after the right people and get a fitting answer, and that a seed repeats.

## Adding verse
The words are in src/words/, and src/verse.stet says what each needs. The rest of the verse is in
src/guests.stet, src/manners.stet and src/narration.stet. The tests name any line that doesn't scan,
doesn't rhyme or has a forbidden word hidden in it, and any word that the lists lack.
