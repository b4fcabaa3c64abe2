const laptop = Details {
  batch: 1042,
  memory_mb: 8192,
  disk_gb: 500,
  warranty_year: 2028,
  warranty_month: 6,
}

const laptop_code = "16X1 30J7 7MG2 3XRH"

fn computer(batch: Int, memory_mb: Int, disk_gb: Int, year: Int, month: Int) -> Details {
  Details { batch, memory_mb, disk_gb, warranty_year: year, warranty_month: month }
}

fn Code.as_text(self) -> Text { @text[..code_size - 1].utf8_lossy() }

// These were worked out apart from the library, by solving the six check equations. If one changes,
// stickers that are already on computers stop working.
test "printed codes never change" {
  expect encode(laptop).as_text() == laptop_code
  expect encode(computer(7, 4096, 250, 2027, 12)).as_text() == "0070 H08K 7ECQ J72J"
  expect encode(computer(0, 0, 0, 2010, 1)).as_text() == "0000 0000 01H9 AEGR"
  expect encode(computer(24_388, 215_040, 24_388, 2079, 12)).as_text() == "YYYY YYYY YYNC FDHT"
}

test "a code ends with a zero byte, for C" { expect encode(laptop).text[19] == 0 }

test "details that don't fit get no code" {
  expect encode(Details { ..laptop, memory_mb: 8000 }) fails :memory
}

fn laptop_with(repairs: [Repair]) -> Reading {
  :repaired(Repaired { details: laptop, code: encode(laptop), repairs })
}

fn corrected(position: Position, character: u8) -> Repair {
  Repair { position, damage: :wrong, character }
}

fn filled(position: Position, character: u8) -> Repair {
  Repair { position, damage: :unreadable, character }
}

type Batch = Int where 0 <= it <= 24_388
type MemorySteps = Int where 0 <= it <= 840
type Disk = Int where 0 <= it <= 24_388
type Year = Int where 2010 <= it <= 2079
type Month = Int where 1 <= it <= 12

test "a code gives back its details" (
  batch: Batch,
  steps: MemorySteps,
  disk: Disk,
  year: Year,
  month: Month,
) {
  original = computer(batch, steps * 256, disk, year, month)
  expect decode(encode(original).as_text()) == :exact(original)
}

test "case, spaces, hyphens and look-alikes aren't repairs" {
  typed = each("16x130j77mg23xrh", " 1 6X1\t30J7-7MG2\u{a0}3XRH\r\n", "l6XI 3oJ7 7MGz 3XRH")
  expect decode(typed) == :exact(laptop)
}

test "a wrong character is reported with its position, which doesn't count spaces" {
  expect decode("  16X1 30J7 7NG2 3XRH") == laptop_with([corrected(10, 'M')])
  expect decode("76X1 30J7 7MG2 3XRH") == laptop_with([corrected(1, '1')])
  expect decode("16X1 30J7 7MG2 3XRA") == laptop_with([corrected(16, 'H')])
}

test "a character that no code has is a wrong character" {
  stray = each("#", "é", "😀", "\u{0}")
  expect decode("16{stray}1 30J7 7MG2 3XRH") == laptop_with([corrected(3, 'X')])
  expect decode("16{stray}1 30J7 7MG2 3XR{stray}") fails :too_many_mistakes
  expect decode("16{stray}1 30J7 7NG2 3XRH") fails :too_many_mistakes
}

test "a byte that isn't UTF-8 is a wrong character" {
  expect decode(concat(["16", [u8(0xe9)], "1 30J7 7MG2 3XRH"])) == laptop_with([corrected(3, 'X')])
}

test "a question mark is reported, even where a 0 belongs" {
  expect decode("16X1 3?J7 7MG2 3XRH") == laptop_with([filled(6, '0')])
}

test "a whole group can be unreadable" {
  repairs = [filled(5, '3'), filled(6, '0'), filled(7, 'J'), filled(8, '7')]
  expect decode("16X1 ???? 7MG2 3XRH") == laptop_with(repairs)
}

test "repairs of both kinds are listed from left to right" {
  repairs = [filled(1, '1'), corrected(10, 'M'), filled(15, 'R'), filled(16, 'H')]
  expect decode("?6X1 30J7 7NG2 3X??") == laptop_with(repairs)
}

test "a refusal says why" {
  expect decode("") fails :wrong_length(0)
  expect decode("16X1 30J7 7MG2 3XR") fails :wrong_length(15)
  expect decode("16X1 30J7 7MG2 3XRH?") fails :wrong_length(17)
  expect decode("16X1 ???? ?MG2 3XRH") fails :too_many_unreadable
  expect decode("61X1 30J7 7MG2 3XRH") fails :too_many_mistakes
  expect decode("16X1 ???? 7NG2 3XRH") fails :too_many_mistakes
  expect decode("0000 0000 0000 0000") fails :never_issued
  expect decode("16X1 30J7 007K CEFN") fails :never_issued
}

// These change more than two places, so nothing promises to catch them. But with the locators
// 1, 2, 3…, the first two would pass the checks every time.
test "a code that's shifted, backward or has its groups out of order is refused" {
  code = encode(computer(each(0..40), 4096, 250, 2027, 12)).as_text().replace(" ", "")
  expect decode(code[1..] + each("0", "?")) fails :too_many_mistakes
  expect decode(code.bytes.reversed()) fails :too_many_mistakes
  expect decode(code[4..8] + code[..4] + code[8..]) fails :too_many_mistakes
}
