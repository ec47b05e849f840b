import ./bias { even }
import ./contenders { Contenders }
import ./helpers { bias_of, goal_of }
import ./known_codes { bit_flip, checks_of, code_of, five_qubit, shor, steane }
import ./model { DrawnShares, Letter, Shares, Width, equal_shares }
import ./model_output { Twentieths }

fn tally_of(checks: Str) -> Tally {
  Tally(corrections.best(Contenders(code_of(checks)), :low_noise, even()))
}

expect tally_of(bit_flip).failed[..4] == [0, 6, 18, 24]
expect tally_of(steane).failed[..3] == [0, 0, 147]
expect tally_of(shor).failed[..2] == [0, 0]

test "the five-qubit code has its published counts" {
  five = tally_of(five_qubit)
  expect five.corrected[..6] == [1, 15, 0, 60, 135, 45]
  expect five.failed[..6] == [0, 0, 90, 210, 270, 198]
}

test "a code that stores nothing never fails" { expect tally_of("XX ZZ").failed == no_counts }

test "a code that checks nothing survives no error" {
  expect tally_of("II").corrected[..3] == [1, 0, 0]
  expect tally_of("II").failed[..3] == [0, 6, 9]
}

fn expect_model(checks: [Text], shares: Shares, tune: Twentieths?) {
  width = checks[0].size
  expected = model.best_table(checks, shares, tune)
  table = corrections.best(Contenders(code_of(checks.join(" "))), goal_of(tune), bias_of(shares))
  expect table.by_signal.map(fix => (table.code.signal_text(fix), pauli.text(fix, width)))
    == expected
  expect Tally(table).failed[..=width] == model.by_size(model.failures(checks, expected), width)
}

test "the table and its failures match the model's" (width: Width, rows: List<[Letter; 4]>) {
  expect_model(model.drawn_code(width, rows), equal_shares, none)
}

test "the table and its failures match the model's on five and six positions" {
  checks = checks_of(each(five_qubit, "XZZXII IXZZXI YYYYYY", "XXXXXX ZZIIII IIZZII IIIIYY"))
  expect_model(checks, each(equal_shares, [0, 0, 1], [3, 0, 1], [1, 2, 9]), none)
}

test "a tuned table matches the model's" (width: Width, rows: List<[Letter; 4]>, rate: Twentieths) {
  expect_model(model.drawn_code(width, rows), equal_shares, rate)
}

test "a table for a bias matches the model's" (
  width: Width,
  rows: List<[Letter; 4]>,
  drawn: DrawnShares,
  tune: Twentieths?,
) {
  expect_model(model.drawn_code(width, rows), model.shares_of(drawn), tune)
}

test "a table for a bias matches the model's where most groups tie, since they never occur" {
  checks = checks_of(each(five_qubit, "XXXX ZZZZ", "ZZI XXX", "XYZI"))
  expect_model(checks, each([0, 0, 1], [0, 1, 0], [1, 1, 0]), each(0, 10, 20))
}

test "the odds of each outcome match the model's" (
  width: Width,
  rows: List<[Letter; 4]>,
  drawn: DrawnShares,
) {
  checks = model.drawn_code(width, rows)
  shares = model.shares_of(drawn)
  failed = model.failures(checks, model.best_table(checks, equal_shares, none))
  corrected = model.all_errors(width).filter(error => not failed.has(error))
  table = corrections.best(Contenders(code_of(checks.join(" "))), :low_noise, even())
  weighed = Tally(table).weigh(table, bias_of(shares))
  for (totals, errors) in [(weighed.failed, failed), (weighed.corrected, corrected)] {
    expect totals[..=width].map(odds => odds.decimal())
      == model.weighed(errors, width, shares).map(odds => "{odds}")
  }
}
