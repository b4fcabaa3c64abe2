// Packs a computer's details into ten symbols, and unpacks them. Printed stickers depend on this
// layout, so it must never change.
import ./alphabet { Symbol, radix }

// What a sticker says about a computer. The fields are plain numbers, so that one that's out of
// range gives the C program a failure to report, and doesn't abort it.
pub data Details {
  // From 0 to 24,388.
  batch: Int,
  // From 0 to 215,040 (210 GB), in steps of 256.
  memory_mb: Int,
  // From 0 to 24,388.
  disk_gb: Int,
  // The year in which the warranty ends, from 2010 to 2079.
  warranty_year: Int,
  // The month in which it ends, from 1 to 12.
  warranty_month: Int,
}

// The detail that a code can't hold. Nothing is rounded to make it fit.
pub type BadDetail = batch | memory | disk | warranty_year | warranty_month

// The batch takes three symbols, the memory two, the disk three and the warranty two. Each is a
// number in base 29, with its highest digit first.
pub const payload_size = 10
pub type Payload = [Symbol; payload_size]

type TwoDigits = Int where 0 <= it < radix * radix
type ThreeDigits = Int where 0 <= it < radix * radix * radix

const memory_step_mb = 256
const first_year = 2010
const last_year = 2079

// The ranges that README.md promises, in its own numbers.
pub spec fn fits(details: Details) -> Bool {
  0 <= details.batch <= 24_388
    and 0 <= details.memory_mb <= 215_040
    and details.memory_mb % 256 == 0
    and 0 <= details.disk_gb <= 24_388
    and 2010 <= details.warranty_year <= 2079
    and 1 <= details.warranty_month <= 12
}

// The detail that's to be named, in the order that NOTES.md gives.
pub spec fn first_misfit(details: Details) -> BadDetail? {
  if not 0 <= details.batch <= 24_388 { return :batch }
  if not 0 <= details.memory_mb <= 215_040 or details.memory_mb % 256 != 0 { return :memory }
  if not 0 <= details.disk_gb <= 24_388 { return :disk }
  if not 2010 <= details.warranty_year <= 2079 { return :warranty_year }
  if not 1 <= details.warranty_month <= 12 { return :warranty_month }
  none
}

pub fn pack(details: Details) -> Payload fails BadDetail {
  claim succeeds == fits(details)
  claim if succeeds { unpack(result) == some(details) }

  batch = ThreeDigits.of(details.batch) else fail :batch
  if details.memory_mb % memory_step_mb != 0 { fail :memory }
  memory = TwoDigits.of(details.memory_mb / memory_step_mb) else fail :memory
  disk = ThreeDigits.of(details.disk_gb) else fail :disk
  if not first_year <= details.warranty_year <= last_year { fail :warranty_year }
  if not 1 <= details.warranty_month <= 12 { fail :warranty_month }

  // Months count from 1, so that a row of zeros, whose check characters are right, isn't a code.
  months = (details.warranty_year - first_year) * 12 + details.warranty_month

  [
    batch / (radix * radix),
    batch / radix % radix,
    batch % radix,
    memory / radix,
    memory % radix,
    disk / (radix * radix),
    disk / radix % radix,
    disk % radix,
    months / radix,
    months % radix,
  ]
}

// Returns none for a payload that `pack` never gives.
pub fn unpack(payload: Payload) -> Details? {
  claim if result is some(details) { fits(details) }

  months = payload[8] * radix + payload[9]
  if months == 0 { return none }

  Details {
    batch: (payload[0] * radix + payload[1]) * radix + payload[2],
    memory_mb: (payload[3] * radix + payload[4]) * memory_step_mb,
    disk_gb: (payload[5] * radix + payload[6]) * radix + payload[7],
    warranty_year: first_year + (months - 1) / 12,
    warranty_month: (months - 1) % 12 + 1,
  }
}

// No two payloads have the same details.
pub proof fn pack_undoes_unpack(payload: Payload) {
  claim if unpack(payload) is some(details) { pack(details) == payload }
}
