import ./groups { Groups }
import ./known_codes { bit_flip, code_of, five_qubit, shor, steane }

fn tally_of(checks: Str) -> Tally { Tally(corrections.for_low_noise(Groups(code_of(checks)))) }

expect tally_of(bit_flip).failed[..4] == [0, 6, 18, 24]
expect tally_of(steane).failed[..3] == [0, 0, 147]
expect tally_of(shor).failed[..2] == [0, 0]

test "the five-qubit code has its published counts" {
  five = tally_of(five_qubit)
  expect five.corrected[..6] == [1, 15, 0, 60, 135, 45]
  expect five.failed[..6] == [0, 0, 90, 210, 270, 198]
}

test "a code that stores nothing never fails" { expect tally_of("XX ZZ").failed == no_counts }

test "a code that checks nothing survives no error" {
  expect tally_of("II").corrected[..3] == [1, 0, 0]
  expect tally_of("II").failed[..3] == [0, 6, 9]
}
