// Turns a donated computer's details into a short code for copying by hand, and reads such a code
// back, repairing a slip.
import ./src/alphabet
import ./src/details { BadDetail, Details }
import ./src/reed_solomon { Word, word_size }

const group_size = 4

// The size of a code with its three spaces and its closing zero byte.
export const code_size = word_size + word_size / group_size

// A code as it's printed, such as "16X1 30J7 7MG2 3XRH". Its text is a C string.
pub data Code { text: [u8; code_size] }

// Returns the code for a computer's sticker, or fails with the first detail that doesn't fit.
export fn encode(computer: Details) -> Code fails BadDetail {
  print(reed_solomon.add_checks(details.pack(computer)))
}

fn print(word: Word) -> Code {
  var text: [u8; code_size] = [' '; code_size]
  for place in 0..word_size {
    text[place + place / group_size] = alphabet.printed(word[place])
  }

  text[code_size - 1] = 0
  Code { text }
}
