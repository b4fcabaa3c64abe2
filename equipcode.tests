const laptop = Details {
  batch: 1042,
  memory_mb: 8192,
  disk_gb: 500,
  warranty_year: 2028,
  warranty_month: 6,
}

const laptop_code = "16X1 30J7 7MG2 3XRH"

fn computer(batch: Int, memory_mb: Int, disk_gb: Int, year: Int, month: Int) -> Details {
  Details { batch, memory_mb, disk_gb, warranty_year: year, warranty_month: month }
}

fn Code.as_text(self) -> Text { @text[..code_size - 1].utf8_lossy() }

// These were worked out apart from the library, by solving the six check equations. If one changes,
// stickers that are already on computers stop working.
test "printed codes never change" {
  expect encode(laptop).as_text() == laptop_code
  expect encode(computer(7, 4096, 250, 2027, 12)).as_text() == "0070 H08K 7ECQ J72J"
  expect encode(computer(0, 0, 0, 2010, 1)).as_text() == "0000 0000 01H9 AEGR"
  expect encode(computer(24_388, 215_040, 24_388, 2079, 12)).as_text() == "YYYY YYYY YYNC FDHT"
}

test "a code ends with a zero byte, for C" { expect encode(laptop).text[19] == 0 }

test "details that don't fit get no code" {
  expect encode(Details { ..laptop, memory_mb: 8000 }) fails :memory
}
