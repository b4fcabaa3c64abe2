// Finds the code that was meant by one that's short or long, where one unbroken run of characters
// was left out or added.
import ./alphabet { Token }
import ./details { Details }
import ./reed_solomon { Word, passes_checks, payload_of, word_size }
import ./repair

const max_extras = 4
pub const max_size = word_size + max_extras

// The most places that are filled in, whether unreadable or left out.
const max_unknown = 3

// A code that fits, and how many of the typed characters come before the run.
pub data Fit { word: Word, details: Details, start: Size }

pub type Search = nothing_fits | one_fits(Fit) | several_fit

// Whether the tokens are `word` with a run left out or added at `start`, and nothing else wrong.
pub spec fn matches_at(tokens: [Token], word: Word, start: Int) -> Bool {
  shift = tokens.size - word_size
  0 <= start <= min(tokens.size, word_size) and every place in 0..word_size {
    start <= place < start - shift
      or tokens.get(if place < start { place } else { place + shift }) is some(token)
        and (token == :unreadable or token == :symbol(word[place]))
  }
}

pub spec fn is_fit(tokens: [Token], fit: Fit) -> Bool {
  passes_checks(fit.word)
    and details.unpack(payload_of(fit.word)) == some(fit.details)
    and matches_at(tokens, fit.word, fit.start)
}

// Returns what fits, which is nothing if the tokens are past the limits for repairing a run.
pub fn search(tokens: [Token]) -> Search {
  require tokens.size != word_size

  if is_within_limits(tokens) { try_every_start(tokens) } else { :nothing_fits }
}

// Tries the run in every place. If one code fits in several, this returns the place that needs the
// fewest repairs, and then the earliest.
fn try_every_start(tokens: [Token]) -> Search {
  require tokens.size != word_size, count_unknown(tokens) <= max_unknown
  claim match result {
    :nothing_fits => every fit: Fit { not is_fit(tokens, fit) }
    :one_fits(found) => is_fit(tokens, found) and every fit: Fit {
      if is_fit(tokens, fit) { fit.word == found.word }
    }
    :several_fit => any a: Fit {
      any b: Fit { is_fit(tokens, a) and is_fit(tokens, b) and a.word != b.word }
    }
  }

  var best: Fit? = none
  for start in 0..min(tokens.size, word_size) + 1 {
    invariant if best is some(found) { is_fit(tokens, found) }
    invariant every fit: Fit {
      if is_fit(tokens, fit) and fit.start < start {
        best is some(found) and found.word == fit.word
      }
    }

    fit = fit_at(tokens, start) else continue
    if best is some(earlier) {
      if earlier.word != fit.word { return :several_fit }
      if places_to_fill(tokens, earlier.start) <= places_to_fill(tokens, start) { continue }
    }

    best = fit
  }

  if best is some(fit) { :one_fits(fit) } else { :nothing_fits }
}

// Extra question marks count too. If the limit depended on where the run is, it could rule out the
// right code and leave another as the only one that fits.
fn is_within_limits(tokens: [Token]) -> Bool {
  tokens.size <= max_size and count_unknown(tokens) <= max_unknown
}

fn count_unknown(tokens: [Token]) -> Int {
  tokens.count(token => token is :unreadable) + max(word_size - tokens.size, 0)
}

fn fit_at(tokens: [Token], start: Size) -> Fit? {
  require count_unknown(tokens) <= max_unknown, start <= min(tokens.size, word_size)
  claim if result is some(found) { is_fit(tokens, found) and found.start == start }
  claim every fit: Fit {
    if is_fit(tokens, fit) and fit.start == start { result == some(fit) }
  }

  word = try repair.fill_in_unreadable(line_up(tokens, start))
  Fit { word, details: try details.unpack(payload_of(word)), start }
}

fn places_to_fill(tokens: [Token], start: Size) -> Size {
  require start <= min(tokens.size, word_size)

  line_up(tokens, start).count(token => token is :unreadable)
}

// Returns a token for each of the 16 places, by dropping the extras at `start` or by taking the
// characters that were left out there as unreadable.
fn line_up(tokens: [Token], start: Size) -> List<Token> {
  require start <= min(tokens.size, word_size)
  claim result.size == word_size
  claim repair.unreadable_count(result)
    <= repair.unreadable_count(tokens) + max(word_size - tokens.size, 0)
  claim every word: Word {
    repair.has_none_wrong(result, word) == matches_at(tokens, word, start)
  }

  if tokens.size > word_size {
    return tokens[..start] + tokens[start + tokens.size - word_size..]
  }

  tokens[..start] + List.filled(word_size - tokens.size, Token.unreadable) + tokens[start..]
}
