// The callers. Any of them may meet any forbidden word, so their verse has none of those in it.
import ./verse { Couplet, Quatrain }

pub table Pronouns | subject: Str | capitalized: Str | object: Str | possessive: Str {
  he               | "he"         | "He"             | "him"       | "his"
  she              | "she"        | "She"            | "her"       | "her"
}

pub data Guest {
  // It goes "DUM da DUM da", so that one name scans wherever another does.
  name: Str,
  description: Str,
  pronouns: Pronouns,
  // Narration: the guest lands, feels the strain of the duel, and gets away.
  arrival: Quatrain,
  fluster: Couplet,
  getaway: Couplet,
  // Speech: why the guest has called, and the first line of a goodbye, which rhymes with "two".
  pitch: Couplet,
  farewell: Str,
  // If this guest is eaten, a later one spots something, and the plant explains it away.
  remains: Couplet,
  // What the guest writes in the register, given the chance.
  remark: Str,
}

pub Guest is Shown {
  fn text(self) -> Text { @name }
}

// Makes a line that suits anyone into one about this guest.
pub fn Guest.fill_in(self, line: Str) -> Text {
  line
    .replace("$Name", @name)
    .replace("$He", @pronouns.capitalized)
    .replace("$he", @pronouns.subject)
    .replace("$him", @pronouns.object)
    .replace("$his", @pronouns.possessive)
}

pub const all: List<Guest> = [
  Guest {
    name: "Mister Bagshaw",
    description: "a bluebottle, in insurance",
    pronouns: :he,
    arrival: [
      "A bluebottle, in pinstripe blue,",
      "came down, as men of business do,",
      "and wiped his feet (all six) with pride",
      "upon a leaf, and stepped inside.",
    ],
    fluster: ("He checked his policy. Clause nine", "excluded “being asked to dine.”"),
    getaway: ("He flew straight home and, that same night,", "put up his premiums in fright."),
    pitch: ("Insurance, madam! Who can say", "what sudden end might come today?"),
    farewell: "No claims today! Well, that will do.",
    remains: ("But that's his briefcase, by your stem!", "They're common. I have lots of them."),
    remark: "Would not insure.",
  },
  Guest {
    name: "Mrs Pimlott",
    description: "a ladybird, collecting for charity",
    pronouns: :she,
    arrival: [
      "A ladybird, in red and black,",
      "with seven spots upon her back,",
      "came up the path, and shook a tin,",
      "and, as the leaf stood wide, walked in.",
    ],
    fluster: ("She'd gone so pale, by now, with dread", "that half her spots had upped and fled."),
    getaway: ("She flew away, as in the rhyme,", "and got back home in record time."),
    pitch: ("It's for the Fire Brigade. You know,", "my house burnt down not long ago."),
    farewell: "Well, I must fly away. Adieu!",
    remains: ("Is that her tin, behind your pot?", "It does look like it. But it's not."),
    remark: "Gave nothing. Nearly took everything.",
  },
  Guest {
    name: "Major Blister",
    description: "a wasp, retired",
    pronouns: :he,
    arrival: [
      "A wasp, in all the stripes of rank,",
      "arrived as subtly as a tank,",
      "inspected both the leaves for dust,",
      "and sat, with evident disgust.",
    ],
    fluster: ("He'd faced the rolled-up Sunday Times,", "but never had to deal with rhymes."),
    getaway: ("He made what he would later call", "a planned withdrawal up the wall."),
    pitch: ("I fought at Picnic Hill, you know.", "We took the trifle, blow by blow."),
    farewell: "Stand down! The enemy withdrew!",
    remains: ("But that's his medal, on your tooth!", "I won it, dear, in early youth."),
    remark: "I did not run. I advanced elsewhere.",
  },
  Guest {
    name: "Doctor Dimmock",
    description: "a moth, and an authority on the moon",
    pronouns: :she,
    arrival: [
      "A moth, an expert on the moon,",
      "mistook the time (for it was noon),",
      "mistook the flytrap for a lamp,",
      "and landed, dignified but damp.",
    ],
    fluster: ("She gnawed, in scholarly distress,", "a largish hole in her own dress."),
    getaway: ("She left, a wiser moth by far,", "and hit the porch lamp. “Ah! A star!”"),
    pitch: ("I study moons. So far I've found", "some ninety, all quite near the ground."),
    farewell: "I'll write this up for peer review!",
    remains: ("Those are her glasses, I could swear.", "I need them, dear, to do my hair."),
    remark: "Not a moon.",
  },
  Guest {
    name: "Canon Longshanks",
    description: "a daddy-long-legs, in holy orders",
    pronouns: :he,
    arrival: [
      "A daddy-long-legs from the church",
      "came in by stages, with a lurch,",
      "and, leg by leg by leg by leg,",
      "sat down as gently as an egg.",
    ],
    fluster: ("He said a short and silent prayer,", "and lost a leg. (He had a spare.)"),
    getaway: ("He left by stages, as he came,", "and found the Book of Jonah tame."),
    pitch: ("I've come about the chapel roof.", "It's full of faith, but far from proof."),
    farewell: "Well, bless you! I must find my pew.",
    remains: ("Is that a leg of his I see?", "A garden stake, supporting me."),
    remark: "I was a stranger, and it nearly took me in.",
  },
  Guest {
    name: "Lady Mayhew",
    description: "a mayfly, here for the day",
    pronouns: :she,
    arrival: [
      "A mayfly, born at ten past eight,",
      "now middle-aged and running late,",
      "with just the day in which to live,",
      "dropped by with half an hour to give.",
    ],
    fluster: ("She felt the precious minutes flow.", "Her youth was half an hour ago."),
    getaway: ("She lived till almost ten to nine,", "the oldest of her noble line."),
    pitch: ("I can't stop long. I'm due to wed", "at four, and by tonight be dead."),
    farewell: "I've grown so old here, next to you!",
    remains: ("But that's her watch! I hear it tick!", "Just hiccups, dear. I ate too quick."),
    remark: "The best minutes of my life, wasted.",
  },
  Guest {
    name: "Maestro Tutti",
    description: "a cricket, on tour",
    pronouns: :he,
    arrival: [
      "A cricket, in a tailcoat, sprang",
      "from nowhere, landing with a twang,",
      "and bowed to left, and bowed to right,",
      "as though the house were full that night.",
    ],
    fluster: ("His knees were knocking, so they played", "a small, unwanted serenade."),
    getaway: ("He left in one tremendous bound,", "and bowed, from habit, all around."),
    pitch: ("You'll know my work. I play the wing.", "It's just the one note, but I swing."),
    farewell: "No encores, please! And that's my cue!",
    remains: ("I hear his fiddle, faint and low.", "The plumbing, dear. It gurgles so."),
    remark: "A hungry audience.",
  },
  Guest {
    name: "Sergeant Trundle",
    description: "a beetle, making enquiries",
    pronouns: :he,
    arrival: [
      "A beetle of the local Force",
      "proceeded, on a northward course,",
      "as far as one suspicious leaf,",
      "believed to have occasioned grief.",
    ],
    fluster: ("He got his notebook out, and wrote", "the one word “Help,” and cleared his throat."),
    getaway: ("He left, and put in his report:", "“A plant. The ordinary sort.”"),
    pitch: ("A few enquiries, nothing more.", "Some folk have vanished. Twenty-four."),
    farewell: "No case to answer. Not a clue!",
    remains: ("Is that his helmet, on your soil?", "A pan, my dear. It's on the boil."),
    remark: "Nothing to see here.",
  },
  Guest {
    name: "Nanny Bumble",
    description: "a bee, who never gossips",
    pronouns: :she,
    arrival: [
      "A bumblebee, of ample size,",
      "with pollen up to all six thighs,",
      "reversed, with shopping, through the door",
      "and dropped it all upon the floor.",
    ],
    fluster: ("For once in all her life, she found", "she didn't want to make a sound."),
    getaway: ("She left, and by the stroke of five", "had sworn to silence half the hive."),
    pitch: ("I never gossip, as you know,", "but have you heard about the sloe?"),
    farewell: "Just wait until I tell the queue!",
    remains: ("But that's her shopping, on the mat!", "I'm minding it, and that is that."),
    remark: "My lips are sealed. Ask me why.",
  },
  Guest {
    name: "Mister Cranny",
    description: "an earwig, and estate agent",
    pronouns: :he,
    arrival: [
      "An earwig, in a shiny suit,",
      "came sliding upward from the root,",
      "and paced the leaf from side to side,",
      "and tapped the walls, and called it wide.",
    ],
    fluster: ("The room, he couldn't help but feel,", "was losing some of its appeal."),
    getaway: ("He listed it, that very day,", "as “Snug. You'll never get away.”"),
    pitch: ("A bijou home! So green! So neat!", "With walls that rush to meet and greet!"),
    farewell: "I have another leaf to view!",
    remains: ("But that's his tape, between your jaws!", "It's dental floss. I had good cause."),
    remark: "Compact, and getting more so.",
  },
  Guest {
    name: "Sister Needle",
    description: "a mosquito, from the blood bank",
    pronouns: :she,
    arrival: [
      "A thin mosquito, dressed in white,",
      "who mostly did her rounds at night,",
      "came whining in on urgent wings",
      "with swabs, and jars, and pointed things.",
    ],
    fluster: ("She took her pulse, and took it twice,", "and gave herself some grave advice."),
    getaway: ("She left, and absolutely swore", "off biting folk (till half past four)."),
    pitch: ("I'm from the blood bank. Just a scratch.", "We're hoping that your sap's a match."),
    farewell: "All done! That didn't hurt. You'll do!",
    remains: ("But that's her needle, in your gum!", "A toothpick, dear. I do keep some."),
    remark: "Healthy appetite.",
  },
  Guest {
    name: "Comrade Emmet",
    description: "an ant, from the union",
    pronouns: :she,
    arrival: [
      "An ant, who'd somehow lost the line",
      "in which she marched as Number Nine,",
      "came up the stalk, and through the gate,",
      "in search of any Number Eight.",
    ],
    fluster: ("She longed to put it to the vote,", "but couldn't get it past her throat."),
    getaway: ("She marched away in single file,", "which, on your own, takes quite some style."),
    pitch: ("I'm from the union. Do your roots", "get weekends off, and proper boots?"),
    farewell: "The motion's passed! We've seen it through!",
    remains: ("But that's her banner, on your spike!", "A napkin, dear. They look alike."),
    remark: "Conditions unacceptable.",
  },
]
