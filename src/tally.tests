import ./groups { Groups }
import ./known_codes { bias_of, bit_flip, code_of, five_qubit, shor, steane }
import ./model { DrawnShares, Letter, Width }
import ./model_output { Twentieths }
import ./chance

fn tally_of(checks: Str) -> Tally { Tally(corrections.best(Groups(code_of(checks)), :low_noise)) }

expect tally_of(bit_flip).failed[..4] == [0, 6, 18, 24]
expect tally_of(steane).failed[..3] == [0, 0, 147]
expect tally_of(shor).failed[..2] == [0, 0]

test "the five-qubit code has its published counts" {
  five = tally_of(five_qubit)
  expect five.corrected[..6] == [1, 15, 0, 60, 135, 45]
  expect five.failed[..6] == [0, 0, 90, 210, 270, 198]
}

test "a code that stores nothing never fails" { expect tally_of("XX ZZ").failed == no_counts }

test "a code that checks nothing survives no error" {
  expect tally_of("II").corrected[..3] == [1, 0, 0]
  expect tally_of("II").failed[..3] == [0, 6, 9]
}

fn expect_model(checks: [Text], goal: corrections.Goal, expected: [(Text, Text)]) {
  width = checks[0].size
  table = corrections.best(Groups(code_of(checks.join(" "))), goal)
  expect table.by_signal.map(fix => (table.code.signal_text(fix), pauli.text(fix, width)))
    == expected
  expect Tally(table).failed[..=width] == model.by_size(model.failures(checks, expected), width)
}

test "the table and its failures match the model's" (width: Width, rows: List<[Letter; 4]>) {
  checks = model.drawn_code(width, rows)
  expect_model(checks, :low_noise, model.best_table(checks, counts => counts))
}

test "so do those of codes that are wider than the generated ones" {
  checks = each(five_qubit, "XZZXII IXZZXI YYYYYY", "XXXXXX ZZIIII IIZZII IIIIYY")
    .words()
    .map(word => "{word}")
  expect_model(checks, :low_noise, model.best_table(checks, counts => counts))
}

test "a tuned table matches the model's" (width: Width, rows: List<[Letter; 4]>, rate: Twentieths) {
  checks = model.drawn_code(width, rows)
  expected = model.best_table(checks, counts => [model.odds(counts, rate, 20)] + counts)
  exact = chance.parse("{rate}/20") else panic("not a chance")
  expect_model(checks, :at_rate(exact), expected)
}

test "the odds of each outcome match the model's" (
  width: Width,
  rows: List<[Letter; 4]>,
  drawn: DrawnShares,
) {
  checks = model.drawn_code(width, rows)
  shares = model.shares_of(drawn)
  failed = model.failures(checks, model.best_table(checks, counts => counts))
  corrected = model.all_errors(width).filter(error => not failed.has(error))
  tally = tally_of(checks.join(" "))
  for (kinds, errors) in [(tally.failed_kinds, failed), (tally.corrected_kinds, corrected)] {
    expect kinds.weigh(bias_of(shares))[..=width].map(odds => odds.decimal())
      == model.weighed(errors, width, shares).map(odds => "{odds}")
  }
}
