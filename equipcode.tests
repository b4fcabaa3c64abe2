import ./src/helpers { text_of }

const laptop = Details {
  batch: 1042,
  memory_mb: 8192,
  disk_gb: 500,
  warranty_year: 2028,
  warranty_month: 6,
}

const laptop_code = "16X1 30J7 7MG2 3XRH"

const all_signs: List<Char> = ['-', ',', '.', '/', '–', '—']

type Batch = Int where 0 <= it <= 24_388
type MemorySteps = Int where 0 <= it <= 840
type Disk = Int where 0 <= it <= 24_388
type Year = Int where 2010 <= it <= 2079
type Month = Int where 1 <= it <= 12

type Gap = Int where 0 <= it <= 19
type SignIndex = Int where 0 <= it < 6

fn computer(batch: Int, memory_mb: Int, disk_gb: Int, year: Int, month: Int) -> Details {
  Details { batch, memory_mb, disk_gb, warranty_year: year, warranty_month: month }
}

fn Code.as_text(self) -> Text { @text[..code_size - 1].utf8_lossy() }

// The laptop's code with one character replaced, and with `gap` between its groups.
fn mistyped(place: Int, slip: Char, gap: Str) -> Text {
  code = laptop_code.replace(" ", "")
  var typed = ""
  for at in 0..16 {
    if at > 0 and at % 4 == 0 { typed.add(gap) }
    typed.push_char(if at == place { slip } else { Char(code[at]) })
  }

  typed
}

fn repaired_by(repairs: [Repair], to: Details = laptop) -> Reading {
  :repaired(Repaired { details: to, code: encode(to), repairs })
}

fn corrected(position: Position, character: u8) -> Repair {
  Repair { position, damage: :wrong, character }
}

fn filled(position: Position, character: u8) -> Repair {
  Repair { position, damage: :unreadable, character }
}

fn left_out(position: Position, character: u8) -> Repair {
  Repair { position, damage: :left_out, character }
}

fn extra(position: Position) -> Repair { Repair { position, damage: :extra, character: 0 } }

fn expect_as_modeled(typed: Str, model: fn(Str) -> Reading fails Refusal) {
  expected = model(typed) catch refusal {
    expect decode(typed) fails refusal
    return
  }

  expect decode(typed) == expected
}

// ---- Making a code ----

// These were worked out apart from the library, by solving the six check equations. If one changes,
// stickers that are already on computers stop working.
test "printed codes never change" {
  expect encode(laptop).as_text() == laptop_code
  expect encode(computer(7, 4096, 250, 2027, 12)).as_text() == "0070 H08K 7ECQ J72J"
  expect encode(computer(0, 0, 0, 2010, 1)).as_text() == "0000 0000 01H9 AEGR"
  expect encode(computer(24_388, 215_040, 24_388, 2079, 12)).as_text() == "YYYY YYYY YYNC FDHT"
}

// Between them, these have each character of the alphabet in each of the 16 places. They too were
// worked out apart from the library.
const stickers: List<(Text, Details)> = [
  ("0369 DGKP TXX8 6Y5R", computer(93, 69888, 13158, 2070, 3)),
  ("147A EHMQ VY7W PHKY", computer(964, 77568, 14029, 2072, 9)),
  ("258C FJNR W0HG 7424", computer(1835, 85248, 14900, 2072, 10)),
  ("369D GKPT X1V4 QPG9", computer(2706, 92928, 15771, 2075, 4)),
  ("47AE HMQV Y25Q 89YF", computer(3577, 100608, 16642, 2077, 10)),
  ("58CF JNRW 03FC RWDM", computer(4448, 108288, 17513, 2010, 3)),
  ("69DG KPTX 14R0 9FVT", computer(5319, 115968, 18384, 2012, 9)),
  ("7AEH MQVY 253K T290", computer(6190, 123648, 19255, 2015, 3)),
  ("8CFJ NRW0 36D7 AMQ5", computer(7061, 131328, 20097, 2017, 9)),
  ("9DGK PTX1 47PV V76A", computer(7932, 139008, 20968, 2020, 3)),
  ("AEHM QVY2 581F CTMG", computer(8803, 146688, 21839, 2022, 9)),
  ("CFJN RW03 69A3 WD3N", computer(9674, 154368, 21869, 2025, 3)),
  ("DGKP TX14 7AMP D0HV", computer(10545, 162048, 22740, 2027, 9)),
  ("EHMQ VY25 8CYA XJ01", computer(11416, 169728, 23611, 2030, 3)),
  ("FJNR W036 9D8Y E5E6", computer(12287, 177408, 93, 2032, 9)),
  ("GKPT X147 AEJJ YQWC", computer(13158, 185088, 964, 2035, 3)),
  ("HMQV Y258 CFW6 FAAH", computer(14029, 192768, 1835, 2037, 9)),
  ("JNRW 0369 DG6T 0XRP", computer(14900, 193024, 2706, 2040, 3)),
  ("KPTX 147A EHGE GG7W", computer(15771, 200704, 3577, 2042, 9)),
  ("MQVY 258C FJT2 13N2", computer(16642, 208384, 4448, 2045, 3)),
  ("NRW0 369D GK4N HN47", computer(17513, 768, 5319, 2047, 9)),
  ("PTX1 47AE HME9 28JD", computer(18384, 8448, 6190, 2050, 3)),
  ("QVY2 58CF JNQX JV1J", computer(19255, 16128, 7061, 2052, 9)),
  ("RW03 69DG KP2H 3EFQ", computer(20097, 23808, 7932, 2055, 3)),
  ("TX14 7AEH MQC5 K1XX", computer(20968, 31488, 8803, 2057, 9)),
  ("VY25 8CFJ NRNR 4KC3", computer(21839, 39168, 9674, 2060, 3)),
  ("W036 9DGK PT0D M6T8", computer(21869, 46848, 10545, 2062, 9)),
  ("X147 AEHM QV91 5R8E", computer(22740, 54528, 11416, 2065, 3)),
  ("Y258 CFJN RWKM NCPK", computer(23611, 62208, 12287, 2067, 9)),
]

test "a sticker with any character in any place keeps its meaning" {
  for (code, original) in stickers {
    expect encode(original).as_text() == code
    expect decode(code) == :exact(original)
  }
}

test "the fixed stickers have every character in every place" {
  codes = stickers.map(sticker => sticker.0.replace(" ", ""))
  for place in 0..16 {
    expect codes.map(code => code[place]).sorted() == "0123456789ACDEFGHJKMNPQRTVWXY".bytes
  }
}

test "a code ends with a zero byte, for C" { expect encode(laptop).text[19] == 0 }

test "details that don't fit get no code" {
  expect encode(Details { ..laptop, memory_mb: 8000 }) fails :memory
}

test "if several details don't fit, the first is named" {
  expect encode(computer(-1, each(8, -256), -1, 28, 0)) fails :batch
  expect encode(computer(1042, each(8, -256), -1, 28, 0)) fails :memory
  expect encode(computer(1042, 8192, -1, 28, 0)) fails :disk
  expect encode(computer(1042, 8192, 500, 28, 0)) fails :warranty_year
  expect encode(computer(1042, 8192, 500, 2028, 0)) fails :warranty_month
}

// ---- A code that's copied correctly ----

test "a code gives back its details" (
  batch: Batch,
  steps: MemorySteps,
  disk: Disk,
  year: Year,
  month: Month,
) {
  original = computer(batch, steps * 256, disk, year, month)
  expect decode(encode(original).as_text()) == :exact(original)
}

test "case, spaces, hyphens and look-alikes aren't repairs" {
  typed = each("16x130j77mg23xrh", " 1 6X1\t30J7-7MG2\u{a0}3XRH\r\n", "l6XI 3oJ7 7MGz 3XRH")
  expect decode(typed) == :exact(laptop)
}

test "signs between the groups aren't repairs" {
  gap = each(", ", ".", "/", " – ", "—")
  expect decode("16X1{gap}30J7{gap}7MG2{gap}3XRH") == :exact(laptop)
}

test "signs around a code or inside its groups aren't repairs" {
  expect decode("16X1 30J7 7MG2 3XRH.") == :exact(laptop)
  expect decode("...l6x1-3oj7/7m,g2 3xrh...") == :exact(laptop)
  expect decode("1,6,X,1,3,0,J,7,7,M,G,2,3,X,R,H") == :exact(laptop)
}

test "a right copy is exact with any signs anywhere" (batch: Batch, added: List<(Gap, SignIndex)>) {
  original = Details { ..laptop, batch }
  var typed = encode(original).as_text().char_list()
  for (gap, index) in added { typed.insert(gap, all_signs[index]) }
  expect decode(text_of(typed)) == :exact(original)
}

// ---- Wrong and unreadable characters ----

test "a wrong character is reported with its position, which doesn't count spaces" {
  expect decode("  16X1 30J7 7NG2 3XRH") == repaired_by([corrected(10, 'M')])
  expect decode("76X1 30J7 7MG2 3XRH") == repaired_by([corrected(1, '1')])
  expect decode("16X1 30J7 7MG2 3XRA") == repaired_by([corrected(16, 'H')])
}

test "a character that no code has is a wrong character" {
  stray = each("#", "é", "😀", "\u{0}")
  expect decode("16{stray}1 30J7 7MG2 3XRH") == repaired_by([corrected(3, 'X')])
  expect decode("16{stray}1 30J7 7MG2 3XR{stray}") fails :too_many_mistakes
  expect decode("16{stray}1 30J7 7NG2 3XRH") fails :too_many_mistakes
}

test "a byte that isn't UTF-8 is a wrong character" {
  expect decode(concat(["16", [u8(0xe9)], "1 30J7 7MG2 3XRH"])) == repaired_by([corrected(3, 'X')])
}

test "a UTF-8 character that's cut short takes one place, and swallows none" {
  cut_short: List<u8> = [0xe2, 0x82]
  expect decode(concat(["16", cut_short, "1 30J7 7MG2 3XRH"])) == repaired_by([corrected(3, 'X')])
  expect decode(concat(["16", cut_short, " 30J7 7MG2 3XRH"])) fails :wrong_length(15)
}

test "every key but a space gives the right computer, in any place, however the groups are joined" {
  gap = each("", " ", "-", " - ")
  for place in 0..16 {
    for key in 0..128 {
      slip = Char(u8(key))
      if slip.is_space() { continue }

      match decode(mistyped(place, slip, gap)) {
        :exact(found) => expect found == laptop
        :repaired(repaired) => {
          expect repaired.details == laptop
          expect repaired.repairs.map(listed => Int(listed.position)) == [place + 1]
        }
      }
    }
  }
}

test "a question mark is reported, even where a 0 belongs" {
  expect decode("16X1 3?J7 7MG2 3XRH") == repaired_by([filled(6, '0')])
}

test "a whole group can be unreadable" {
  repairs = [filled(5, '3'), filled(6, '0'), filled(7, 'J'), filled(8, '7')]
  expect decode("16X1 ???? 7MG2 3XRH") == repaired_by(repairs)
}

test "wrong and unreadable characters are listed from left to right" {
  repairs = [filled(1, '1'), corrected(10, 'M'), filled(15, 'R'), filled(16, 'H')]
  expect decode("?6X1 30J7 7NG2 3X??") == repaired_by(repairs)
}

test "a refusal says why" {
  expect decode("") fails :wrong_length(0)
  expect decode("16X1 30J7 7NG2 3XR") fails :wrong_length(15)
  expect decode("16X1 30J7 7NG2 3XRH?") fails :wrong_length(17)
  expect decode("16X1 ???? ?MG2 3XRH") fails :too_many_unreadable
  expect decode("61X1 30J7 7MG2 3XRH") fails :too_many_mistakes
  expect decode("16X1 ???? 7NG2 3XRH") fails :too_many_mistakes
  expect decode("0000 0000 0000 0000") fails :never_issued
  expect decode("16X1 30J7 007K CEFN") fails :never_issued
}

test "a slip in a code that's never issued doesn't make it a computer's" {
  expect decode(each("16X1 30J7 007K CEF?", "16X1 30J7 017K CEFN")) fails :never_issued
}

test "a slip that leaves zeros in the ninth and tenth places is repaired like any other" {
  oldest = computer(0, 0, 0, 2010, 1)
  expect decode("0000 0000 00H9 AEGR") == repaired_by([corrected(10, '1')], to: oldest)
}

// These change more than two places, so nothing promises to catch them. But with the locators
// 1, 2, 3…, the first two would pass the checks every time.
test "a code that's shifted, backward or has its groups out of order is refused" {
  code = encode(computer(each(0..40), 4096, 250, 2027, 12)).as_text().replace(" ", "")
  expect decode(code[1..] + each("0", "?")) fails :too_many_mistakes
  expect decode(code.bytes.reversed()) fails :too_many_mistakes
  expect decode(code[4..8] + code[..4] + code[8..]) fails :too_many_mistakes
}

// ---- A run that's left out or added ----

test "a character that's left out is put back at its earliest place, whatever the spacing" {
  typed = each("16X1 3J7 7MG2 3XRH", "16X1 3 J7 7MG2 3XRH", "16X1-3J7-7MG2-3XRH")
  expect decode(typed) == repaired_by([left_out(6, '0')])
  expect decode("16X1 30J7 MG2 3XRH") == repaired_by([left_out(8, '7')])
}

test "a run among repeated characters is put at the first of them" {
  expect decode("YYYY YYYY YNC FDHT")
    == repaired_by([left_out(1, 'Y')], to: computer(24_388, 215_040, 24_388, 2079, 12))
  expect decode("0000 0000 001H9 AEGR") == repaired_by([extra(1)], to: computer(0, 0, 0, 2010, 1))
}

test "a space in place of a character is a character left out" {
  expect decode("16 1 30J7 7MG2 3XRH") == repaired_by([left_out(3, 'X')])
}

test "a run of up to three that's left out is put back" {
  expect decode("16X1 30J7 7MG2 3XR") == repaired_by([left_out(16, 'H')])
  expect decode("16X1 37 7MG2 3XRH") == repaired_by([left_out(6, '0'), left_out(7, 'J')])
  expect decode("16X1 30 MG2 3XRH")
    == repaired_by([left_out(7, 'J'), left_out(8, '7'), left_out(9, '7')])
  expect decode("16X1 30J7 7MG2 3")
    == repaired_by([left_out(14, 'X'), left_out(15, 'R'), left_out(16, 'H')])
}

test "a run of up to four extras is reported by where it was typed" {
  expect decode("16X1 30J7 77MG2 3XRH") == repaired_by([extra(8)])
  expect decode("16X1 30J7 7MG2 7MG2 3XRH")
    == repaired_by([extra(9), extra(10), extra(11), extra(12)])
  expect decode("SN: 16X1 30J7 7MG2 3XRH") == repaired_by([extra(1), extra(2), extra(3)])
  expect decode("16X1 30J7 7MG2 3XRH 3XRé")
    == repaired_by([extra(17), extra(18), extra(19), extra(20)])
}

test "question marks are filled in beside a run that's left out, up to three places in all" {
  expect decode("l6?1 3j7 7mg2 3x?h")
    == repaired_by([filled(3, 'X'), left_out(6, '0'), filled(15, 'R')])
  expect decode("l6?1 3j7 7m?2 3x?h") fails :wrong_length(15)
}

test "question marks are filled in beside extras, and can be extra themselves" {
  expect decode("16?1 300J7 7MG2 3X?H") == repaired_by([filled(3, 'X'), extra(6), filled(15, 'R')])
  expect decode("16X1 30J7 7M??2 3XRH") == repaired_by([extra(11), filled(11, 'G')])
  expect decode("16X1 30J7 7MG2 3XRH?") == repaired_by([extra(17)])
  expect decode("16X1 30J7 7MG2 3XRH????") fails :wrong_length(20)
}

test "repairs are listed as they were typed, even if a position goes down" {
  expect decode("16X1 ### ?0J7 7MG2 3XRH")
    == repaired_by([extra(5), extra(6), extra(7), filled(5, '3')])
}

test "a short or long code that nothing fits is refused for its length" {
  expect decode("16X1 3J7 7NG2 3XRH") fails :wrong_length(15)
  expect decode("16X1 3J7 7MG2 3XH") fails :wrong_length(14)
  expect decode("16X1 30J7 3XRH") fails :wrong_length(12)
  expect decode("16X1 30J7 7MG2 7MG22 3XRH") fails :wrong_length(21)
  expect decode("0".repeat(15)) fails :wrong_length(15)
}

test "a code is refused if more than one fits, and one more character settles it" {
  expect decode("0D32 60J7 85A9 E") fails :several_fit
  expect decode("0D32 68YJ 0J78 5A9E") is :exact(_)

  desktop = computer(351, 16_384, 500, 2029, 9)
  repairs = [left_out(15, 'Q'), left_out(16, 'X')]
  expect encode(desktop).as_text() == "0D32 60J7 85A9 E4QX"
  expect decode("0D32 60J7 85A9 E4") == repaired_by(repairs, to: desktop)
}

// Each has a second reading with 00 in the ninth and tenth places, one earlier and one later.
test "a code that's never issued isn't a second code that fits" {
  (typed, code) =
    each(("WJ4R JP8V Q7WY 0", "WJ4R JP8V Q7W9 9MY0"), ("01CM 5GNM 00RA 1", "01CM 5GNM MKE0 0RA1"))

  expect decode(typed) is :repaired(repaired) and repaired.code.as_text() == code
}

// ---- Runs, compared with a slow model ----

// Makes each possible run good by hand, and reads the 16 characters that result. `typed` is ASCII,
// with no spaces or signs.
fn run_model(typed: Str) -> Reading fails Refusal {
  missing = max(16 - typed.size, 0)
  if not 13 <= typed.size <= 20 or typed.count("?") + missing > 3 { fail :wrong_length(typed.size) }

  fits = List
    .filled_by(min(typed.size, 16) + 1, start => start)
    .filter_map(start => modeled_fit(typed, start))
  best = fits.min_by(fit => fit.repairs.size) else fail :wrong_length(typed.size)
  if fits.any(fit => fit.code != best.code) { fail :several_fit }
  :repaired(best)
}

fn modeled_fit(typed: Str, start: Int) -> Repaired? {
  missing = max(16 - typed.size, 0)
  added = max(typed.size - 16, 0)
  whole = "{typed[..start]}{"?".repeat(missing)}{typed[start + added..]}"
  reading = decode(whole) catch _ { return none }
  found = match reading {
    :exact(details) => Repaired { details, code: encode(details) catch _ { never }, repairs: [] }
    :repaired(repaired) => repaired
  }

  if found.repairs.any(listed => listed.damage is :wrong) { return none }

  before = found.repairs.filter(listed => listed.position <= start)
  gap = found.repairs[before.size..before.size + missing]
  run = gap.map(listed => left_out(listed.position, listed.character))
    + List.filled_by(added, i => extra(start + i + 1))
  Repaired { ..found, repairs: before + run + found.repairs[before.size + missing..] }
}

// With so few keys, a run often fits in several places.
table Key       | text: Str {
  zero          | "0"
  seven         | "7"
  question_mark | "?"
  stray         | "#"
}

type Added = List<Key> where 1 <= it.size <= 5
type Overtyped = List<(reed_solomon.Place, Key)> where it.size <= 4

test "a short or long code gets the model's answer" (
  batch: Batch,
  disk: Disk,
  overtyped: Overtyped,
  added: Added,
) {
  var code = encode(computer(batch, 0, disk, 2028, 6)).as_text().replace(" ", "")
  for (place, key) in overtyped { code = "{code[..place]}{key.text}{code[place + 1..]}" }

  for start in 0..=16 {
    expect_as_modeled(
      "{code[..start]}{added.map(key => key.text).join("")}{code[start..]}",
      run_model,
    )
    for end in start + 1..=min(start + 4, 16) {
      expect_as_modeled("{code[..start]}{code[end..]}", run_model)
    }
  }
}

test "a short code that two codes fit gets the model's answer" {
  expect_as_modeled("0D3260J785A9E", run_model)
}

// ---- Step A: signs that are read as wrong characters ----

test "a sign in place of a character is located, even beside three question marks" {
  sign = each(all_signs)
  expect decode("16X1 30J7 {sign}MG2 3XRH") == repaired_by([corrected(9, '7')])
  expect decode("16X1-30J7-{sign}MG2-3XRH") == repaired_by([corrected(9, '7')])
  expect decode("16X1 3{sign}J7 7MG2 3XRH") == repaired_by([corrected(6, '0')])
  expect decode("16X1-3{sign}J7-7MG2-3XRH") == repaired_by([corrected(6, '0')])
  expect decode("16?1 3{sign}J7 7M?2 3X?H")
    == repaired_by([filled(3, 'X'), corrected(6, '0'), filled(11, 'G'), filled(15, 'R')])
}

test "a sign in place of a character is located among look-alikes in lower case" {
  expect decode("l6xi-3oj7-/mgz-3xrh") == repaired_by([corrected(9, '7')])
}

// Without its sign, each is also another computer's code with one character left out.
test "a sign in place of a character is corrected even where another code fits" {
  expect decode("08N0 H15F 821H H5P/")
    == repaired_by([corrected(16, 'D')], to: computer(252, 4096, 1000, 2029, 6))
  expect decode("HR99 R/3J DY6A 804X")
    == repaired_by([corrected(6, '8')], to: computer(14_132, 72_704, 6832, 2041, 4))
}

// Without its full stop, each is also another computer's code with one character left out.
test "a closing full stop that may be the one wrong character is read as a # would be" {
  repairs = [filled(9, 'X'), filled(12, '7'), corrected(16, 'M')]
  expect decode("TV4V TEGF ?01? Y7Y" + each(".", "#"))
    == repaired_by(repairs, to: computer(20_913, 191_744, 11_382, 2075, 3))
  expect decode("Y?EQ XEJ? C1?M VCT.") == decode("Y?EQ XEJ? C1?M VCT#")
}

test "a closing full stop that takes the last place changes which repairs are listed" {
  expect decode("16X1 30J7 7MG2 3X?.") == repaired_by([filled(15, 'R'), corrected(16, 'H')])
  expect decode("16X1 30J7 7MG2 3X?") == repaired_by([left_out(15, 'R'), filled(16, 'H')])
}

test "two wrong characters are refused even if they're signs" {
  gap = each("", "-")
  (sign, other) = (each(all_signs), each('/', '-', '#', 'A'))
  for first in 0..16 {
    for second in 0..16 {
      if first == second { continue }

      var typed = mistyped(first, sign, gap).char_list()
      typed[second + second / 4 * gap.size] = other
      expect decode(text_of(typed)) fails :too_many_mistakes
    }
  }
}

// The stickers are 0WQ3 VXG9 EGM7 ACX3 and EJVX N842 JAJT GRQJ.
test "a sign and a wrong character are refused even if a run would give another code" {
  typed = each("YWQ3 ?X.? EGM7 ACX3", "PJVX N84? J?JT GRQ.")
  expect decode(typed.replace(".", "")) is :repaired(_)
  expect decode(typed) fails :too_many_mistakes
}

test "signs that make two wrong characters aren't taken for a run left out of the same code" {
  expect decode(each("16X1 3--7 7MG2 3XRH", "16X1-3--7-7MG2-3XRH")) fails :too_many_mistakes
  expect decode(each("16X1 3..7 7MG2 3XRH", "16X1 30J7 7MG2 3XH.")) fails :too_many_mistakes
}

// ---- Step B, and codes that aren't short: signs that are ignored ----

test "slips and runs are repaired beside signs, which positions don't count" {
  expect decode("16?1, 30J7, 7NG2, 3XRH.") == repaired_by([filled(3, 'X'), corrected(10, 'M')])
  expect decode("16X1, 3#J7, 7MG2, 3XRH") == repaired_by([corrected(6, '0')])
  expect decode("16X1, 3J7, 7MG2, 3XRH") == repaired_by([left_out(6, '0')])
  expect decode("16X1 3J7 7MG2 3XRH.") == repaired_by([left_out(6, '0')])
  expect decode("16X1/30J7/77MG2/3XRH") == repaired_by([extra(8)])
  expect decode("S/N 16X1 30J7 7MG2 3XRH") == repaired_by([extra(1), extra(2)])
  expect decode("S/N: 16X1-30J7-7M?2-3XRH.")
    == repaired_by([extra(1), extra(2), extra(3), filled(11, 'G')])
}

test "signs don't count toward the length of a code that's refused" {
  expect decode("16X1, 30J7, 7NG2, 3XRA") fails :too_many_mistakes
  expect decode("16X1, 30J7, 3XRH.") fails :wrong_length(12)
  expect decode("...") fails :wrong_length(0)
  expect decode("16X1:30J7:7MG2:3XRH") fails :wrong_length(19)
}

test "added signs don't stop a run that's left out from being put back" {
  expect decode("16X1-30J7–7MG2–3RH") == repaired_by([left_out(14, 'X')])
  expect decode("- 16X1 30J7 7MG2 3XR") == repaired_by([left_out(16, 'H')])
  expect decode("16X1, 307, 7MG2, 3XRH") == repaired_by([left_out(7, 'J')])
  expect decode(each("16X1 3-7 7MG2 3XRH", "16X1-37-7MG2-3XRH", "16X1-37-7MG2 3XRH"))
    == repaired_by([left_out(6, '0'), left_out(7, 'J')])
}

test "among other signs, one in place of a character is a character left out" {
  typed = each("16X1 3-J7 7MG2 3XRH.", "16X1–3-J7–7MG2–3XRH", ".16X1-3-J7-7MG2-3XRH")
  expect decode(typed) == repaired_by([left_out(6, '0')])
  expect decode("16X1 30J7 7MG2 3X-?.") == repaired_by([left_out(15, 'R'), filled(16, 'H')])
  expect decode("16X130J7-7MG23.RH") == repaired_by([left_out(14, 'X')])
  expect decode("16X1 /0J7-7MG2 3XRH.") == repaired_by([left_out(5, '3')])
}

test "a second sign takes a text out of step A" {
  expect decode("16X1 30J7 7MG2 3XH/") fails :too_many_mistakes
  expect decode("16X1 30J7 7MG2 3XH/.") == repaired_by([left_out(15, 'R')])
}

test "three signs in place of characters are a run that's left out, but ### isn't" {
  expect decode("16X1 ---7 7MG2 3XRH")
    == repaired_by([left_out(5, '3'), left_out(6, '0'), left_out(7, 'J')])
  expect decode("16X1 ###7 7MG2 3XRH") fails :too_many_mistakes
}

test "signs don't choose between two codes that fit" {
  expect decode(each("0D32, 60J7, 85A9, E.", "0D32 60J7 85A9 E...")) fails :several_fit
}

test "a sign that's read as a character left out is refused if more than one code fits" {
  expect decode("0PV0-?044–7E5/–WA40") fails :several_fit
}

test "a sign that's read as a character left out is refused beside three or more question marks" {
  expect decode(each("16X1 /0J7-7MG? ??RH.", "16X1–/0J7-7MG?–??RH")) fails :wrong_length(15)
  expect decode(each("16?1 3.J7 7M?2 3X?H.", "16X1 0?7-7MG2 3??H.")) fails :wrong_length(15)
  expect decode("6X130J.77??23??H") fails :wrong_length(15)
}

test "a sign in a code that's never issued is a character left out" {
  expect decode(each("16X1 30J7 007K CEF-", "16X1 30J7 007K CEF.")) fails :wrong_length(15)
}

// ---- Step B: signs that cast doubt on a repair ----

test "a sign and a wrong character among other signs don't give another computer's details" {
  typed = each("16X1, 30J7, CMG?, 3XR/", "16X1 30J7 CMG? 3XR/.", "29AY H08K/70T0 .HAT")
  expect decode(typed) fails :wrong_length(15)
  expect decode(each("16X1 30J- 7MG? A?RH.", "26K0 H1-F 8NPY 2XD?.")) fails :wrong_length(15)
  expect decode(each("- 16X1 30J7 7M?2 H?R-", "1691--?0J?--7MG2--3-RH")) fails :wrong_length(15)
}

test "two signs in place of characters are refused among other signs" {
  typed = each("- 1JX0 -044 7H4Y -ET4", "- 16X1 3--7 7MG2 3XRH", "16X1-3--7 7MG2 3XRH")
  expect decode(typed) fails :wrong_length(14)
  expect decode(each("16X1, 3--7, 7MG2, 3XRH", "16X1-3--7-7MG2-3XRH.")) fails :wrong_length(14)
}

test "the hyphens that join the groups can cast doubt on a repair" {
  expect decode("16?1-3J7-7?G2-3XRH") fails :wrong_length(15)
  expect decode("16?1 3J7 7?G2 3XRH")
    == repaired_by([filled(3, 'X'), left_out(6, '0'), filled(10, 'M')])
}

// ---- Steps A and B, compared with a slow model ----

// Follows README.md's steps by hand, and gives `decode` only texts that have no signs.
fn sign_model(typed: Str) -> Reading fails Refusal {
  written = typed.char_list().filter(char => not char.is_space())
  others = written.filter(char => not all_signs.has(char))
  if others.size >= 16 { return decode(text_of(others)) }

  var standing = copy written
  if written.size == 19 and [4, 9, 14].all(at => written[at] == '-') {
    for at in [14, 9, 4] { _ = standing.remove(at) }
  }

  if standing.size == 16 and text_of(standing).count("?") <= 3 and codes_near(standing).size > 0 {
    return decode(text_of(with_hashes(standing)))
  }

  :repaired(repaired) = decode(text_of(others)) else panic("a short code was called exact")
  for way in ways_to_keep(written, 16 - others.size) {
    for code in codes_near(way) {
      if code != repaired.code or others.size == 14 { fail :wrong_length(others.size) }
    }
  }

  :repaired(repaired)
}

fn with_hashes(characters: [Char]) -> List<Char> {
  characters.map(char => if all_signs.has(char) { '#' } else { char })
}

// The codes that are within two wrong characters of these 16, of which at least one is a sign.
fn codes_near(characters: [Char]) -> List<Code> {
  sign = characters.find_where(char => all_signs.has(char)) else panic("no sign")
  var guess = with_hashes(characters), codes = List<Code>()
  for char in "0123456789ACDEFGHJKMNPQRTVWXY".chars {
    guess[sign] = char
    reading = decode(text_of(guess)) catch _ { continue }
    codes.push_unique(match reading {
      :exact(details) => encode(details) catch _ { never }
      :repaired(repaired) => repaired.code
    })
  }

  codes
}

// Every way to keep just `count` of the signs, and drop the rest.
fn ways_to_keep(written: [Char], count: Int) -> List<List<Char>> {
  last = written.last() else return if count == 0 { [[]] } else { [] }
  earlier = written[..written.size - 1]
  if not all_signs.has(last) { return ways_to_keep(earlier, count).map(way => way + [last]) }
  if count == 0 { return ways_to_keep(earlier, 0) }

  ways_to_keep(earlier, count) + ways_to_keep(earlier, count - 1).map(way => way + [last])
}

type Slip = sign(SignIndex) | other_character | skipped
type Slips = List<(reed_solomon.Place, Slip)> where 1 <= it.size <= 3
type Smudges = List<reed_solomon.Place> where it.size <= 4
type AddedSigns = List<(Gap, SignIndex)> where it.size <= 4

test "a code with slips and signs gets the model's answer" (
  batch: Batch,
  disk: Disk,
  smudges: Smudges,
  slips: Slips,
  added: AddedSigns,
) {
  var typed = encode(Details { ..laptop, batch, disk_gb: disk }).as_text().char_list()
  join = each(' ', '-', ',')
  for at in [4, 9, 14] { typed[at] = join }
  for place in smudges { typed[place + place / 4] = '?' }
  for (place, slip) in slips {
    typed[place + place / 4] = match slip {
      :sign(index) => all_signs[index]
      :other_character => 'A'
      :skipped => ' '
    }
  }

  expect_as_modeled(text_of(typed), sign_model)
  for (gap, index) in added {
    typed.insert(gap, all_signs[index])
    expect_as_modeled(text_of(typed), sign_model)
  }
}
