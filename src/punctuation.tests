// Unless a test says otherwise, the code is 16X130J77MG23XRH. The only punctuation is a full stop.
fn marks(typed: Str) -> List<Mark> { typed.char_list().map(char => alphabet.mark_of(char)) }

fn counting(typed: Str) -> Counted {
  Counted { marks: marks(typed), at: typed.find('.') else panic("no full stop") }
}

fn searched(typed: Str) -> Search { search(marks(typed.replace(".", "")), counting(typed)) }

fn start_of_run(typed: Str) -> Size? {
  :one_fits(fit) = searched(typed) else return none
  expect fit.word.map(symbol => Mark.symbol(symbol)) == marks("16X130J77MG23XRH")
  fit.start
}

test "punctuation that's far from the run is no hint of where it is" {
  expect start_of_run(each("16X130J7MG23XRH.", ".16X130JMG23XRH.")) == some(7)
  expect searched("16?13J77M?23X?H.") == :nothing_fits
}

test "a character is put back where the punctuation is, even beside three question marks" {
  expect start_of_run(each("16X130J7.MG23XRH", "16?130J7.M?23X?H")) == some(8)
  expect searched("1??130J7.M?23X?H") == :nothing_fits
}

test "it isn't if another computer's code fits too" {
  expect searched("TV4VTEGF?01?Y7Y.") == :several_fit
  expect searched("Y?EQXEJ?C1?MVCT.") == :nothing_fits
}

test "what may be two wrong characters isn't taken for a run, but three are" {
  expect searched(each("16X13..77MG23XRH", "16X130J77MG23XH.", "?6X1.3J77MG23XR?")) == :nothing_fits
  expect start_of_run("16X1...77MG23XRH") == some(4)
}

fn chosen(typed: Str) -> List<Mark>? {
  choose(marks(typed.replace(".", "")), counting(typed.replace("-", "")))
}

test "a hyphen fills the missing place unless the punctuation is the slip" {
  expect chosen("16X13-J77MG23XRH.") == some(marks("16X13-J77MG23XRH"))
  expect chosen("16X130J7-7MG23.RH") == some(marks("16X130J77MG23.RH"))
}

test "neither does if there may be two wrong characters, or they give different codes" {
  expect chosen(each("16X130J7-7NG23.RH", "???130J7-7NG23.RH", "Y-?EQXEJ?C1?MVCT.")) is none
}
