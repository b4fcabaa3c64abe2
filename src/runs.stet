// Finds the code that was meant by one that's short or long, where one unbroken run of characters
// was left out or added.
import ./alphabet { Mark }
import ./details { Details }
import ./reed_solomon { Word, passes_checks, payload_of, word_size }
import ./repair

const max_extras = 4
pub const max_size = word_size + max_extras

// The most places that are filled in, whether unreadable or left out.
const max_unknown = 3

// A code that fits, and how many of the typed characters come before the run.
pub data Fit { word: Word, details: Details, start: Size }

pub type Search = nothing_fits | one_fits(Fit) | several_fit

// Whether the marks are `word` with a run left out or added at `start`, and nothing else wrong.
pub spec fn matches_at(marks: [Mark], word: Word, start: Int) -> Bool {
  shift = marks.size - word_size
  0 <= start <= min(marks.size, word_size) and every place in 0..word_size {
    start <= place < start - shift
      or marks.get(if place < start { place } else { place + shift }) is some(mark)
        and (mark == :unreadable or mark == :symbol(word[place]))
  }
}

pub spec fn is_fit(marks: [Mark], fit: Fit) -> Bool {
  passes_checks(fit.word)
    and details.unpack(payload_of(fit.word)) == some(fit.details)
    and matches_at(marks, fit.word, fit.start)
}

// Returns what fits, which is nothing if the marks are past the limits for repairing a run.
pub fn search(marks: [Mark]) -> Search {
  require marks.size != word_size

  if is_within_limits(marks) { try_every_start(marks) } else { :nothing_fits }
}

// Tries the run in every place. If one code fits in several, this returns the place that needs the
// fewest repairs, and then the earliest.
fn try_every_start(marks: [Mark]) -> Search {
  require marks.size != word_size, count_unknown(marks) <= max_unknown
  claim match result {
    :nothing_fits => every fit: Fit { not is_fit(marks, fit) }
    :one_fits(found) => is_fit(marks, found) and every fit: Fit {
      if is_fit(marks, fit) { fit.word == found.word }
    }
    :several_fit => any a: Fit {
      any b: Fit { is_fit(marks, a) and is_fit(marks, b) and a.word != b.word }
    }
  }

  var best: Fit? = none
  for start in 0..min(marks.size, word_size) + 1 {
    invariant if best is some(found) { is_fit(marks, found) }
    invariant every fit: Fit {
      if is_fit(marks, fit) and fit.start < start { best is some(found) and found.word == fit.word }
    }

    fit = fit_at(marks, start) else continue
    if best is some(earlier) {
      if earlier.word != fit.word { return :several_fit }
      if places_to_fill(marks, earlier.start) <= places_to_fill(marks, start) { continue }
    }

    best = fit
  }

  if best is some(fit) { :one_fits(fit) } else { :nothing_fits }
}

// Extra question marks count too. If the limit depended on where the run is, it could rule out the
// right code and leave another as the only one that fits.
fn is_within_limits(marks: [Mark]) -> Bool {
  marks.size <= max_size and count_unknown(marks) <= max_unknown
}

fn count_unknown(marks: [Mark]) -> Int {
  marks.count(mark => mark is :unreadable) + max(word_size - marks.size, 0)
}

fn fit_at(marks: [Mark], start: Size) -> Fit? {
  require count_unknown(marks) <= max_unknown, start <= min(marks.size, word_size)
  claim if result is some(found) { is_fit(marks, found) and found.start == start }
  claim every fit: Fit {
    if is_fit(marks, fit) and fit.start == start { result == some(fit) }
  }

  word = try repair.fill_in_unreadable(line_up(marks, start))
  Fit { word, details: try details.unpack(payload_of(word)), start }
}

fn places_to_fill(marks: [Mark], start: Size) -> Size {
  require start <= min(marks.size, word_size)

  line_up(marks, start).count(mark => mark is :unreadable)
}

// Returns a mark for each of the 16 places, by dropping the extras at `start` or by taking the
// characters that were left out there as unreadable.
fn line_up(marks: [Mark], start: Size) -> List<Mark> {
  require start <= min(marks.size, word_size)
  claim result.size == word_size
  claim repair.unreadable_count(result)
    <= repair.unreadable_count(marks) + max(word_size - marks.size, 0)
  claim every word: Word {
    repair.has_none_wrong(result, word) == matches_at(marks, word, start)
  }

  if marks.size > word_size {
    return marks[..start] + marks[start + marks.size - word_size..]
  }

  marks[..start] + List.filled(word_size - marks.size, Mark.unreadable) + marks[start..]
}
