// The words that a guest may let drop.
import ./verse { Word }
import ./words/car
import ./words/cat
import ./words/jam
import ./words/light
import ./words/pie
import ./words/rain
import ./words/rum
import ./words/tea

pub const all: List<Word> = [
  car.word,
  cat.word,
  jam.word,
  light.word,
  pie.word,
  rain.word,
  rum.word,
  tea.word,
]
