// The units that the verse is written in.
//
// The metre is four iambs to a line: "Do STAY, it's VER-y NEAR-ly THREE". The tests hold each line
// to it, and each rhyme, by test/stresses.txt and test/rhymes.txt, so a new word goes there too.
import ./trap

pub type Couplet = (Str, Str)

// Two couplets.
pub type Quatrain = [Str; 4]

// The plant's setup, which rhymes with the forbidden word, and then the lead-in, which is the
// guest's reply as far as the gap where that word belongs.
pub type Bait = (Str, Str)

// A forbidden word, and all the verse that depends on it. Every line here is speech, and is written
// without its quotation marks. Where the word is said, it's in capitals, for the reader to spot.
pub data Word {
  name: Str,
  // The guest lets the word drop, at the very end.
  mentions: List<Couplet>,
  // These replies stop three syllables short, which leaves room for a neat swerve.
  gentle_baits: List<Bait>,
  // These stop one syllable short, so that nothing but the word would fit.
  pressing_baits: List<Bait>,
  // Each swerve stands for the word, and can follow any of its baits. Neat ones fill out the line
  // and rhyme. Wordy ones overrun it, frantic ones lose the beat, and wrecked ones the rhyme too.
  neat_swerves: List<Str>,
  wordy_swerves: List<Str>,
  frantic_swerves: List<Str>,
  wrecked_swerves: List<Str>,
  // The last line of a goodbye, with the word in it.
  slips: List<Str>,
  // The last line of a goodbye that swerves just in time. It rhymes with "two".
  close_shaves: List<Str>,
} where trap.is_plain_word(name)

pub Word is Shown {
  fn text(self) -> Text { @name }
}
