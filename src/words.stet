// The words that a guest may let drop.
import ./verse { Word }
import ./words/bed
import ./words/car
import ./words/cat
import ./words/jam
import ./words/light
import ./words/pen
import ./words/pie
import ./words/rain
import ./words/rum
import ./words/tea

pub const all: List<Word> = [
  bed.word,
  car.word,
  cat.word,
  jam.word,
  light.word,
  pen.word,
  pie.word,
  rain.word,
  rum.word,
  tea.word,
]
