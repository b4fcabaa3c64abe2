// What a sticker says, as README.md describes it, for the laws in proved.stet.
//
// This repeats the alphabet, the layout and the check equations on purpose. It must use none of the
// library's constants or functions, or one slip would change both. Stickers that are already on
// computers follow it, so if a proof against it fails, mend the code and leave this as it is.
import ./details { Details }

const digits = "0123456789ACDEFGHJKMNPQRTVWXY"

// Whether `text` is the sticker of this computer, such as "16X1 30J7 7MG2 3XRH".
pub spec fn is_sticker_for(text: [u8], computer: Details) -> Bool {
  is_in_groups(text) and holds_details(text, computer) and has_right_checks(text)
}

pub spec fn is_in_groups(text: [u8]) -> Bool {
  text.size == 19
    and text[4] == ' '
    and text[9] == ' '
    and text[14] == ' '
    and every place in 0..16 { digit_of(character_at(text, place)) is not none }
}

pub spec fn holds_details(text: [u8], computer: Details) -> Bool {
  computer.batch == digit(text, 0) * 841 + digit(text, 1) * 29 + digit(text, 2)
    and computer.memory_mb == (digit(text, 3) * 29 + digit(text, 4)) * 256
    and computer.disk_gb == digit(text, 5) * 841 + digit(text, 6) * 29 + digit(text, 7)
    and computer.warranty_year >= 2010
    and 1 <= computer.warranty_month <= 12
    and (computer.warranty_year - 2010) * 12 + computer.warranty_month
      == digit(text, 8) * 29 + digit(text, 9)
}

pub spec fn has_right_checks(text: [u8]) -> Bool {
  every k in 0..6 { check_sum(text, k, 16).floor_mod(29) == 0 }
}

// The sum of `digit * (position^3 modulo 29)^k` over the positions from 1 to `last`.
pub spec fn check_sum(text: [u8], k: Int, last: Int) -> Int {
  if last <= 0 or k < 0 { return 0 }
  check_sum(text, k, last - 1) + digit(text, last - 1) * (last * last * last % 29).power(k)
}

// The character in a place from 0 to 15. The spaces between the groups aren't places.
pub spec fn character_at(text: [u8], place: Int) -> u8 { text.get(place + place / 4) else 0 }

pub spec fn digit(text: [u8], place: Int) -> Int { digit_of(character_at(text, place)) else 0 }

pub spec fn digit_of(character: u8) -> Int? { digits.bytes.find(character) }
