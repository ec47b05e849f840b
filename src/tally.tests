import ./groups { Groups }
import ./known_codes { bit_flip, code_of, five_qubit, shor, steane }
import ./model { Letter, Width }

fn tally_of(checks: Str) -> Tally { Tally(corrections.for_low_noise(Groups(code_of(checks)))) }

expect tally_of(bit_flip).failed[..4] == [0, 6, 18, 24]
expect tally_of(steane).failed[..3] == [0, 0, 147]
expect tally_of(shor).failed[..2] == [0, 0]

test "the five-qubit code has its published counts" {
  five = tally_of(five_qubit)
  expect five.corrected[..6] == [1, 15, 0, 60, 135, 45]
  expect five.failed[..6] == [0, 0, 90, 210, 270, 198]
}

test "a code that stores nothing never fails" { expect tally_of("XX ZZ").failed == no_counts }

test "a code that checks nothing survives no error" {
  expect tally_of("II").corrected[..3] == [1, 0, 0]
  expect tally_of("II").failed[..3] == [0, 6, 9]
}

test "the table and its failures match the model's" (width: Width, rows: List<[Letter; 4]>) {
  checks = model.drawn_code(width, rows)
  table = corrections.for_low_noise(Groups(code_of(checks.join(" "))))
  expected = model.best_table(checks, counts => counts)
  expect table.by_signal.map(fix => (table.code.signal_text(fix), pauli.text(fix, width)))
    == expected
  expect Tally(table).failed[..=width] == model.by_size(model.failures(checks, expected), width)
}
