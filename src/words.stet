// The words that a guest may let drop.
import ./verse { Word }
import ./words/tea

pub const all: List<Word> = [tea.word]
