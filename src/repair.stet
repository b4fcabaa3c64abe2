// Finds the codeword that was meant by what someone typed.
import ./alphabet { Mark }
import ./reed_solomon { Place, Word, fill_in, is_codeword, word_size }

// The most places that are ever repaired in one code, whether unreadable or wrong. Codewords differ
// in seven places, so the three that are left over keep two wrong characters from passing for one.
pub const max_repairs = 4

// Returns the codeword that `marks` show with at most one wrong character, if there is one and it
// takes no more than `max_repairs`.
pub fn find_codeword(marks: [Mark]) -> Word? {
  require marks.size == word_size

  var word: Word = [0; word_size], unreadable = List<Place>()
  for place in 0..word_size {
    match marks[place] {
      :symbol(symbol) => word[place] = symbol
      :unreadable => unreadable.push(place)
      :stray => {}  // It's wrong whatever stands in for it.
    }
  }

  if unreadable.size > max_repairs { return none }

  // Each place is suspected in turn. If none is wrong, the first suspect comes back as it was.
  for suspect in 0..word_size {
    candidate = fill_in(word, [suspect] + copy unreadable)
    wrong = count_wrong(marks, candidate)
    if is_codeword(candidate) and wrong <= 1 and unreadable.size + wrong <= max_repairs {
      return candidate
    }
  }

  none
}

fn count_wrong(marks: [Mark], word: Word) -> Int {
  var count = 0
  for place in 0..word_size {
    if marks[place] != :unreadable and marks[place] != :symbol(word[place]) { count += 1 }
  }

  count
}
