// Helpers that the tests of several modules share.
import ./alphabet { Token }

pub fn tokenize(typed: Str) -> List<Token> {
  typed.char_list().map(char => alphabet.token_of(char))
}

pub fn text_of(characters: [Char]) -> Text { characters.map(char => "{char}").join("") }
