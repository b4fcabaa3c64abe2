const lowest = Details {
  batch: 0,
  memory_mb: 0,
  disk_gb: 0,
  warranty_year: 2010,
  warranty_month: 1,
}

const highest = Details {
  batch: 24_388,
  memory_mb: 215_040,
  disk_gb: 24_388,
  warranty_year: 2079,
  warranty_month: 12,
}

test "each detail has its own symbols" {
  laptop = Details {
    batch: 1042,
    memory_mb: 8192,
    disk_gb: 500,
    warranty_year: 2028,
    warranty_month: 6,
  }

  expect pack(laptop) == [1, 6, 27, 1, 3, 0, 17, 7, 7, 19]
  expect unpack(pack(laptop)) == some(laptop)
}

test "the ends of each range fit" {
  expect pack(lowest) == [0, 0, 0, 0, 0, 0, 0, 0, 0, 1]
  expect pack(highest) == [28; 10]
  expect unpack(pack(lowest)) == some(lowest) and unpack(pack(highest)) == some(highest)
}

test "a detail that doesn't fit is named" {
  expect pack(Details { ..lowest, batch: each(-1, 24_389) }) fails :batch
  expect pack(Details { ..lowest, memory_mb: each(-256, -1, 8, 8000, 215_296) }) fails :memory
  expect pack(Details { ..lowest, disk_gb: each(-1, 24_389) }) fails :disk
  expect pack(Details { ..lowest, warranty_year: each(28, 2009, 2080) }) fails :warranty_year
  expect pack(Details { ..lowest, warranty_month: each(0, 13) }) fails :warranty_month
}

test "a row of zeros isn't a computer" { expect unpack([0; 10]) is none }

test "no two payloads have the same details" (payload: Payload) {
  if unpack(payload) is some(details) { expect pack(details) == payload }
}
