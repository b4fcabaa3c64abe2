// Helpers that the tests of several modules share.
import ./alphabet { Mark }

pub fn marks(typed: Str) -> List<Mark> { typed.char_list().map(char => alphabet.mark_of(char)) }

pub fn text_of(characters: [Char]) -> Text { characters.map(char => "{char}").join("") }
