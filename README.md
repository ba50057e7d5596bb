# Don't Say It Twice

This is a terminal program that writes comic verse duels between a Venus flytrap and its insect
guests. A visitor lets some ordinary word drop, and the plant murmurs “One.” From then on, all of
its small talk is angled at that rhyme, and the guest swerves ever more desperately. Some guests
hold out until the plant loses count. Others say the word again, and are eaten.

You can ask for one poem or a whole visitors' book, or play the guest yourself. There are twelve
guests, ten words and four moods for the plant to be in.

## Running it
With Stet installed, build the program from this folder, and ask it for a poem:

```sh
stet build -o tmp/flytrap
tmp/flytrap poem tea seed 192
```

The second command prints this:

```text
[seed 192]

NANNY BUMBLE
a bee, who never gossips

A bumblebee, of ample size,
with pollen up to all six thighs,
reversed, with shopping, through the door
and dropped it all upon the floor.
“Come in,” the flytrap said. “You'll find
I have a calculating mind.”

    “I never gossip, as you know,
     but have you heard about the sloe?
     Now, please don't make a fuss for me.
     I've only just got up from TEA.”
The flytrap let the figures run,
and checked them through, and murmured, “One.”
The guest went cold. She'd heard it said:
say that word twice, and you are dead.

“Do stay, it's very nearly three.”
    “I'd love a cup of... warm brown sea.”
“You look quite parched, it seems to me.”
    “I am. I'd kill for... leafy glee.”

The flytrap went back through its sum.
It knew the best was yet to come.

“Now, where's that little caddy key?”
    “The caddy? Where you keep the...
        ah, gravy for the bourgeoisie.”

For once in all her life, she found
she didn't want to make a sound.

“I'll read your leaves. There is no fee.”
    “But first I'd have to drink the...
        oh, help, drink that sounds exactly like the
        letter that comes after S and a little before
        V!”

“My proof has failed,” the plant confessed.
“Sum up, and we shall let it rest.”
    “Just wait until I tell the queue!
     And thank you for the lovely TEA—”
“Two.”
```

Each poem or book begins with its seed. Leave `seed 192` out to get a new poem, and add the printed
seed to the same request to see it again. These are the other things that you can ask for:

| Request | What it does |
|-|-|
| `poem` | It prints one visit, about any word. About half of the guests are eaten. |
| `book` or `book 12` | It prints six visits, or as many as you ask for, and then a register. |
| `play` or `play tea` | It lets you take the guest's part. |
| `play book 3` | It lets you take each guest's part in turn. |
| `help` | It lists the requests and the words. |

In a book, the second guest asks after the first, and most later ones ask after one of the last
three. Nobody is asked after twice.

With no arguments, the program reads a request from each line of standard input, until "quit" or the
end. An empty line asks for a poem.

If the output can't be written, as on a full disk, the program says so on standard error when it
finishes, and exits with 101. A run that's killed by a signal, such as Ctrl-C, ends with that
signal's code, and may not report output that it had lost.

## Naming the plant
Add `called NAME` to any poem, book or play, before any seed, as in
`book 3 called Audrey II seed 7`. Each guest then says “Hello, Audrey II.” on arriving, and the
register is AUDREY II'S VISITORS' BOOK. The rest of the verse is the same, and the name lasts for
that request alone.

- A name has one to three words and at most 24 characters, of the letters a to z in either case,
  hyphens and apostrophes ('). It's printed as you typed it, with one space between its words.
- After `called`, a last word that follows `seed` is taken for a seed only if it starts with a digit
  from 0 to 9, or with + or - and such a digit. Any other is part of the name. So `seed 7x` is a bad
  seed, and `poem called Audrey seed seven` has a three-word name.
- If the name hides a visit's forbidden word, as Oscar hides "car", that guest only says “Hello.”

## Playing the guest
A played visit has the verse that `poem` or `book` gives with that seed, but you type each swerve,
and the second line of any goodbye. Each reply is one line of standard input. If you run
`tmp/flytrap play tea seed 7` and type "Instead", the visit ends like this:

```text
“Do stay, it's very nearly three.”
    “I'd love a cup of...
        InsTEAd—”
“Two.”
```

- Your first swerve needs two words, and each later one more than the last. A goodbye needs one. If
  a reply is too short, standard error says so, and you try again.
- The trap hears every reply, even one that's too short. Spell out the word, even inside a longer
  one, and you're eaten. If you never do, you get away.
- Arrow keys, Home, End, Delete, function keys and control characters other than blanks are ignored,
  and don't edit the line. So "te", an arrow and "a" is "tea".
- Rhyme, metre and repeated lines in your replies are your own affair. Nothing checks them.
- In a book, the count of words starts afresh for each guest. Later guests and the register go by
  what happened in play, so once a fate differs from the unplayed book's, the verse may too.
- "quit", or the end of the input, leaves the visit unfinished, and the program exits with 1.

## What's proved, and what's tested
Each visit is first written out in full, as far as the guest's getaway. The trap then listens to it,
or in a play to your replies, and may cut it short.

**Proved,** for every seed and whatever the verse says:
- **The trap** (src/trap.stet). An unplayed guest is eaten exactly when the visit spells the word
  out a second time, in any capitals and even inside a longer word. That line breaks off with a dash
  at the end of the word that it's in, and only “Two.” follows. The lines before it are intact.
- **An unplayed poem or book** (src/poem.stet, src/book.stet, src/main.stet). You get as many poems
  as you asked for, each printed just as the trap left it. A survivor's runs on to the getaway. The
  book remembers each guest's true word and fate.
- **A reply** (src/keys.stet, src/play.stet). It's the line that you typed, less every key code and
  every control character from 0 to 31 or 127 that isn't a blank. Nothing else is dropped.
- **A played visit** (src/play.stet, src/trap.stet). You're eaten exactly when a reply in that visit
  spells out the word, however short it is. The reply is cut off after the first run of letters that
  holds the word, nothing more is read for that visit, and the last line is “Two.” That the cut
  reply is printed, and with the right capitals, is only tested.
- **A played book** (src/main.stet, src/book.stet). If you finish it, you've played as many guests
  as you asked for. The book remembers the fate that each met in play, and never changes it.
- **Who is asked after** (src/book.stet). It's one of the last three guests, and never the same one
  twice. For the second guest it's the first. That the poem then asks, in words that fit their fate,
  is only tested.
- **The duel** (src/duel.stet). Its rounds are planned in order of desperation, and never go back to
  a calmer one. That the printed swerves follow this plan is only tested.
- **The plant's name** (src/plant.stet, src/poem.stet). A name is accepted exactly when it meets the
  limits above, and is kept as typed, with one space between its words. A visit that's given the
  name has the greeting as its fifth line: by name, or “Hello.” if the name would spell out the
  word. That every visit is given the name is only tested.
- **The seed** (src/main.stet, src/book.stet). The seed that's printed is the one that the poem or
  book starts from, and is yours if you gave one. The code that writes a visit can't use the clock,
  fresh random numbers or anything else outside. That the whole program repeats its verse for the
  same request, seed and replies, at a terminal or not, is only tested.
- **Lost output** (src/main.stet). Whenever the program finishes, it asks the system whether all of
  its output was written, and prints no more. If it wasn't, it says so and exits with 101. A closed
  pipe is the exception, and that it ends the program with 141 is only tested.

These proofs share three gaps:
- They begin once a request has been read. Finding its word, size, name and seed, passing its word
  on, and refusing a bad request are only tested.
- They cover what the book remembers, and not what its register and headings say. That's only
  tested, and so is that a heading never has its poem's word in it, since the trap doesn't hear it.
- They don't rule out a crash or a hang.

**Checked when a word is defined:** it's made of letters alone. The proof of where a line breaks off
relies on that.

**Only tested:**
- Rhyme and metre. Every setup, and every other line that's meant to, is checked in each pairing
  that it can appear in. The judge is three hand-written lists in test/, of stresses, weak words and
  rhymes, so it's as good as they are. It lets a weak word such as "of" take a beat, but not twice
  running, not between two stresses, and only once in a setup. It can't judge sense or emphasis.
- That the word is said at all, that only the guest says it, that “One.” follows, that a survivor
  leaves after the plant has lost count, and that no poem repeats a line.
- That the plant's answer about an earlier guest fits what became of them, and that it's clear when
  a relative is meant.
- That no getaway, question or answer speaks of another day, and that no getaway says whether the
  guest has kept their voice. The judge is two lists of phrases in src/narration.tests, so it misses
  a clash that's put in other words.
- That about half of the guests are eaten, and that most later ones ask after someone. Both are
  counted over 400 books.
- That a session saves the same output whether it's typed at a terminal or piped in.
- That names and words don't come round early.
- The rest of a play, mostly against a plain model (src/player.tests): that it has the unplayed
  verse, how many words each reply needs, how replies are laid out, telling "quit" from a reply, and
  stopping. In a play the trap only listens to you, so it relies on the tests above that the verse
  itself says the word just once.
- That a seed keeps its verse until the verse is edited, by a checksum of 2,000 poems.
- That a name changes nothing but the greetings and the register's heading, and that “Hello.” has
  none of the words in it.

## Adding verse
The words are in src/words/, and src/verse.stet says what each needs. The rest of the verse is in
src/guests.stet, src/manners.stet and src/narration.stet. The tests name any line that doesn't scan,
doesn't rhyme or has a forbidden word hidden in it, and any word that the lists lack. A new question
about a survivor, or a new sulk, also needs a telling phrase in src/narration.tests or
src/manners.tests. An edit to the verse changes what seeds give, so renew the transcripts in
test/golden/ and the checksums in test/run.sh.
