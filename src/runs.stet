// Finds the code that was meant by one that's short or long, where one unbroken run of characters
// was left out or added.
import ./alphabet { Mark }
import ./details { Details }
import ./reed_solomon { Word, word_size }
import ./repair

const max_extras = 4
pub const max_size = word_size + max_extras

// The most places that are filled in, whether unreadable or left out.
const max_unknown = 3

// A code that fits, and how many of the typed characters come before the run.
pub data Fit { word: Word, details: Details, start: Size }

pub type Search = nothing_fits | one_fits(Fit) | several_fit

// Tries the run in every place. If one code fits in several, this returns the place that needs the
// fewest repairs, and then the earliest.
pub fn search(marks: [Mark]) -> Search {
  require marks.size != word_size

  if not is_within_limits(marks) { return :nothing_fits }

  var best: Fit? = none
  for start in 0..min(marks.size, word_size) + 1 {
    fit = fit_at(marks, start) else continue
    if best is some(earlier) {
      if earlier.word != fit.word { return :several_fit }
      if places_to_fill(marks, earlier.start) <= places_to_fill(marks, start) { continue }
    }

    best = fit
  }

  if best is some(fit) { :one_fits(fit) } else { :nothing_fits }
}

// Extra question marks count too. If the limit depended on where the run is, it could rule out the
// right code and leave another as the only one that fits.
fn is_within_limits(marks: [Mark]) -> Bool {
  marks.size <= max_size
    and marks.count(mark => mark is :unreadable) + max(word_size - marks.size, 0) <= max_unknown
}

fn fit_at(marks: [Mark], start: Size) -> Fit? {
  require is_within_limits(marks), start <= min(marks.size, word_size)

  word = try repair.fill_in_unreadable(line_up(marks, start))
  Fit { word, details: try details.unpack(reed_solomon.payload_of(word)), start }
}

fn places_to_fill(marks: [Mark], start: Size) -> Size {
  require start <= min(marks.size, word_size)

  line_up(marks, start).count(mark => mark is :unreadable)
}

// Returns a mark for each of the 16 places, by dropping the extras at `start` or by taking the
// characters that were left out there as unreadable.
fn line_up(marks: [Mark], start: Size) -> List<Mark> {
  require start <= min(marks.size, word_size)

  if marks.size > word_size {
    return marks[..start] + marks[start + marks.size - word_size..]
  }

  marks[..start] + List.filled(word_size - marks.size, Mark.unreadable) + marks[start..]
}
