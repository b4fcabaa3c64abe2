// The characters that a code is written in, and what each character that someone types stands for.
import ./sticker_format
import ./typed_text { are_alike, is_sign }

// There are 29, which is a prime, so the check characters need only arithmetic modulo 29.
const characters = "0123456789ACDEFGHJKMNPQRTVWXY"
pub const radix = 29

// A character of the alphabet, as its index.
pub type Symbol = Int where 0 <= it < radix

// What was typed in one place of a code. A stray is a character that no code has, such as `#`.
pub type Token = symbol(Symbol) | unreadable | stray

// Returns the character that's printed for a symbol.
pub fn printed(symbol: Symbol) -> u8 {
  claim sticker_format.digit_of(result) == some(symbol)

  characters[symbol]
}

// Returns what the character in one place of a code stands for.
pub fn token_of(typed: Char) -> Token {
  claim (result == :unreadable) == (typed == '?')
  claim if is_sign(typed) { result == :stray }
  claim every symbol in 0..radix {
    (result == :symbol(symbol)) == are_alike(typed, Char(printed(symbol)))
  }

  if typed == '?' { return :unreadable }

  meant = resolve_look_alike(typed.upper_ascii())
  for symbol in 0..radix {
    if Char(printed(symbol)) == meant { return :symbol(symbol) }
  }

  :stray
}

// The seven letters that the alphabet leaves out are read as the characters that they resemble.
table resolve_look_alike(upper_case: Char) -> Char {
  'O'        => '0'
  'I' or 'L' => '1'
  'Z'        => '2'
  'S'        => '5'
  'B'        => '8'
  'U'        => 'V'
  else       => upper_case
}
