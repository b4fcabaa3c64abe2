// Tells the characters that take up a place in a code from the spaces and hyphens around them.
import ./reed_solomon { word_size }
import ./typed_text { places_among }

// Returns the characters that take up a place.
//
// A hyphen is a separator unless the code is one character short without it. Then it's taken for a
// slip, if it's the only hyphen or the only one besides those that join the four groups.
pub fn remove(typed: [Char]) -> List<Char> {
  claim result == places_among(typed)

  others = typed.filter(char => not char.is_space() and char != '-')
  if others.size != word_size - 1 { return others }

  with_slip = join_groups(typed.filter(char => not char.is_space()))
  if with_slip.size == word_size { with_slip } else { others }
}

// Whether the code would be complete if just two hyphens were taken for slips, as in
// "16X1 3--7 7MG2 3XRH" or "16X1-3--7-7MG2-3XRH". Those may be two wrong characters.
pub fn may_hide_two_slips(typed: [Char]) -> Bool {
  places = join_groups(typed.filter(char => not char.is_space()))
  places.size == word_size and places.count(char => char == '-') == 2
}

// Takes the three hyphens out of "16X1-30J7-7MG2-3XRH", and leaves any other layout as it is.
fn join_groups(written: [Char]) -> List<Char> {
  if written.size != 19 or [4, 9, 14].any(at => written[at] != '-') { return written }

  written[..4] + written[5..9] + written[10..14] + written[15..]
}
