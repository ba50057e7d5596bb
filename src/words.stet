// The words that a guest may let drop.
import ./verse { Word }
import ./words/cat
import ./words/pie
import ./words/rain
import ./words/tea

pub const all: List<Word> = [cat.word, pie.word, rain.word, tea.word]
