// The callers. Any of them may meet any forbidden word, so their verse has none of those in it.
import ./verse { Couplet, Quatrain }

pub table Pronouns | subject: Str | capitalized: Str | object: Str | possessive: Str {
  he               | "he"         | "He"             | "him"       | "his"
  she              | "she"        | "She"            | "her"       | "her"
}

pub data Guest {
  // It goes "DUM da DUM da", so that one name scans wherever another does.
  name: Str,
  description: Str,
  pronouns: Pronouns,
  // Narration: the guest lands, feels the strain of the duel, and gets away.
  arrival: Quatrain,
  fluster: Couplet,
  getaway: Couplet,
  // Speech: why the guest has called, and the first line of a goodbye, which rhymes with "two".
  pitch: Couplet,
  farewell: Str,
}

pub Guest is Shown {
  fn text(self) -> Text { @name }
}

// Makes a line that suits anyone into one about this guest.
pub fn Guest.fill_in(self, line: Str) -> Text {
  line
    .replace("$Name", @name)
    .replace("$He", @pronouns.capitalized)
    .replace("$he", @pronouns.subject)
    .replace("$him", @pronouns.object)
    .replace("$his", @pronouns.possessive)
}

pub const all: List<Guest> = [
  Guest {
    name: "Mister Bagshaw",
    description: "a bluebottle, in insurance",
    pronouns: :he,
    arrival: [
      "A bluebottle, in pinstripe blue,",
      "came down, as men of business do,",
      "and wiped his feet (all six) with pride",
      "upon a leaf, and stepped inside.",
    ],
    fluster: ("He checked his policy. Clause nine", "excluded “being asked to dine.”"),
    getaway: ("He flew straight home and, that same night,", "put up his premiums in fright."),
    pitch: ("Insurance, madam! Who can say", "what sudden end might come today?"),
    farewell: "No claims today! Well, that will do.",
  },
  Guest {
    name: "Mrs Pimlott",
    description: "a ladybird, collecting for charity",
    pronouns: :she,
    arrival: [
      "A ladybird, in red and black,",
      "with seven spots upon her back,",
      "came up the path, and shook a tin,",
      "and, as the leaf stood wide, walked in.",
    ],
    fluster: ("She'd gone so pale, by now, with dread", "that half her spots had upped and fled."),
    getaway: ("She flew away, as in the rhyme,", "and got back home in record time."),
    pitch: ("It's for the Fire Brigade. You know,", "my house burnt down not long ago."),
    farewell: "Well, I must fly away. Adieu!",
  },
  Guest {
    name: "Major Blister",
    description: "a wasp, retired",
    pronouns: :he,
    arrival: [
      "A wasp, in all the stripes of rank,",
      "arrived as subtly as a tank,",
      "inspected both the leaves for dust,",
      "and sat, with evident disgust.",
    ],
    fluster: ("He'd faced the rolled-up Sunday Times,", "but never had to deal with rhymes."),
    getaway: ("He made what he would later call", "a planned withdrawal up the wall."),
    pitch: ("I fought at Picnic Hill, you know.", "We took the trifle, blow by blow."),
    farewell: "Stand down! The enemy withdrew!",
  },
]
