# Don't Say It Twice

This is a terminal program that writes comic verse duels between a Venus flytrap and its insect
guests. A visitor lets some ordinary word drop, and the plant murmurs “One.” From then on, all of
its small talk is angled at that rhyme, and the guest swerves ever more desperately. Some guests
hold out until the plant loses count. Others say the word again, and are eaten.

You can ask for one poem or a whole visitors' book, or play the guest yourself. There are twelve
guests, ten words and four moods for the plant to be in.

## Running it
With Stet installed, build the program from this folder, and ask it for a poem:

```sh
stet build -o tmp/flytrap
tmp/flytrap poem tea seed 192
```

The second command prints this:

```text
[seed 192]

NANNY BUMBLE
a bee, who never gossips

A bumblebee, of ample size,
with pollen up to all six thighs,
reversed, with shopping, through the door
and dropped it all upon the floor.
“Come in,” the flytrap said. “You'll find
I have a calculating mind.”

    “I never gossip, as you know,
     but have you heard about the sloe?
     Now, please don't make a fuss for me.
     I've only just got up from TEA.”
The flytrap let the figures run,
and checked them through, and murmured, “One.”
The guest went cold. She'd heard it said:
say that word twice, and you are dead.

“Do stay, it's very nearly three.”
    “I'd love a cup of... warm brown sea.”
“You look quite parched, it seems to me.”
    “I am. I'd kill for... leafy glee.”

The flytrap went back through its sum.
It knew the best was yet to come.

“Now, where's that little caddy key?”
    “The caddy? Where you keep the...
        ah, gravy for the bourgeoisie.”

For once in all her life, she found
she didn't want to make a sound.

“I'll read your leaves. There is no fee.”
    “But first I'd have to drink the...
        oh, help, drink that sounds exactly like the
        letter that comes after S and a little before
        V!”

“My proof has failed,” the plant confessed.
“Sum up, and we shall let it rest.”
    “Just wait until I tell the queue!
     And thank you for the lovely TEA—”
“Two.”
```

Each poem or book begins with its seed. Leave `seed 192` out to get a new poem, and add the printed
seed to the same request to see it again. These are the other things that you can ask for:

| Request | What it does |
|-|-|
| `poem` | It prints one visit, about any word. About half of the guests are eaten. |
| `book` or `book 12` | It prints six visits, or as many as you ask for, and then a register. |
| `play` or `play tea` | It lets you take the guest's part. |
| `play book 3` | It lets you take each guest's part in turn. |
| `help` | It lists the requests and the words. |

In a book, the second guest asks after the first, and most later ones ask after one of the last
three. Nobody is asked after twice.

With no arguments, the program reads a request from each line of standard input, until "quit" or the
end. An empty line asks for a poem.

If the output can't be written, as on a full disk, the program says so on standard error when it
finishes, and exits with 101. A run that's killed by a signal, such as Ctrl-C, ends with that
signal's code, and may not report output that it had lost.

## Naming the plant
Add `called NAME` to any poem, book or play, before any seed, as in
`book 3 called Audrey II seed 7`. Each guest then says “Hello, Audrey II.” on arriving, and the
register is AUDREY II'S VISITORS' BOOK. The rest of the verse is the same, and the name lasts for
that request alone.

- A name has one to three words and at most 24 characters, of the letters a to z in either case,
  hyphens and apostrophes ('). It's printed as you typed it, with one space between its words.
- After `called`, a last word that follows `seed` is taken for a seed only if it starts with a digit
  from 0 to 9, or with + or - and such a digit. Any other is part of the name. So `seed 7x` is a bad
  seed, and `poem called Audrey seed seven` has a three-word name.
- If the name hides a visit's forbidden word, as Oscar hides "car", that guest only says “Hello.”

## Playing the guest
A played visit has the verse that `poem` or `book` gives with that seed, but you type each swerve,
and the second line of any goodbye. Each reply is one line of standard input. If you run
`tmp/flytrap play tea seed 7` and type "Instead", the visit ends like this:

```text
“Do stay, it's very nearly three.”
    “I'd love a cup of...
        InsTEAd—”
“Two.”
```

- Your first swerve needs two words, and each later one more than the last. A goodbye needs one. If
  a reply is too short, standard error says so, and you try again.
- The trap hears every reply, even one that's too short. Spell out the word, even inside a longer
  one, and you're eaten. If you never do, you get away.
- Arrow keys, Home, End, Delete, function keys and control characters other than blanks are ignored,
  and don't edit the line. So "te", an arrow and "a" is "tea".
- Rhyme, metre and repeated lines in your replies are your own affair. Nothing checks them.
- In a book, the count of words starts afresh for each guest. Later guests and the register go by
  what happened in play, so once a fate differs from the unplayed book's, the verse may too.
- "quit", or the end of the input, leaves the visit unfinished, and the program exits with 1.

## What's proved, and what's tested
Stet's compiler proves these rules for every seed and every reply, whatever the verse says:
- **The trap is fair.** An unplayed guest is eaten exactly when the visit spells the word out a
  second time, in any capitals and even inside a longer word. That line breaks off with a dash at
  the end of the word that it's in, and only “Two.” follows. A survivor's poem runs on to the
  getaway.
- **So is a play.** You're eaten exactly when a reply in that visit spells out the word, once its
  key codes and control characters are dropped. No more replies are then read for that visit, and
  its last line is “Two.”
- **A book keeps true records.** A finished book has as many visits as you asked for, and remembers
  each guest's word and fate. Whoever is chosen to be asked after is one of the last three guests,
  and is never chosen twice. For the second guest, it's the first.
- **A name is accepted exactly when its words and characters are within the limits above.** A visit
  that's given the name has a greeting, which leaves the name out if it would spell the word.
- **The seed that's printed is the one that's used,** and it's yours if you gave one.
- **Lost output is reported** with 101 whenever the program finishes, unless a pipe was closed.

The proofs begin once a request has been understood, and they don't rule out a crash or a hang.
Where a line breaks off relies on each word being all letters, which is checked when it's defined.

These things are only tested:
- **Rhyme and metre** are judged by hand-written lists of stresses and rhymes in test/. The tests
  are only as good as those lists, and can't judge sense or emphasis.
- **The story** is tested by reading generated poems. The guest says the word first, “One.” follows,
  the swerves get worse, the plant loses count before a survivor leaves, and no line is repeated.
  The trap doesn't hear a poem's heading, so it's the tests that keep the word out of that.
- **A book's words** are tested against what it remembers, in its headings, questions, answers and
  register. Verse that clashes with a getaway, or speaks of another day, is only found by lists of
  phrases.
- **The rest of a play** is compared with a plain model: its verse, the words that each reply needs,
  how replies are printed, and quitting. The trap only listens to you, so it's the tests that show
  that the verse around your replies says the word just once.
- **Requests** are tested for how they're read and refused. The tests also show that a chosen word
  is used, that a seed repeats its verse, and that a name reaches every visit and changes only the
  greetings and the register's heading.

`stet prove` checks the proofs, and `stet prove --list-claims` lists exactly what they say. To run
the tests, use `stet test --scripts`. Each module's tests are beside it in src/, the whole program's
are in src/end_to_end/, and test/run.sh tries the built program on large inputs and a full disk.

## Adding verse
The words are in src/words/, and src/verse.stet says what each needs. The rest of the verse is in
src/guests.stet, src/manners.stet and src/narration.stet. The tests name any line that doesn't scan,
doesn't rhyme or has a forbidden word hidden in it, and any word that the lists lack. A new question
about a survivor, or a new sulk, also needs a telling phrase in src/narration.tests or
src/manners.tests. An edit to the verse changes what seeds give, so renew the transcripts in
test/golden/, the checksums in test/run.sh and the examples on this page.
