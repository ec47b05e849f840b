import ./judge { Goal }
import ./helpers { bias_of, every_twentieth, exactly, read_bias }
import ./known_codes { code_of, steane }
import ./model { DrawnShares, Letter, Width }
import ./noise { Noise }
import ./tally { Tally }

// The plain way builds the best table for each rate, and tries it on every error.
fn expect_plain(checks: Str, shares: Bias, rates: [Chance]) {
  contenders = Contenders(code_of(checks))
  plain = rates.map(rate => {
    table = corrections.best(contenders, Goal.at_rate(rate), shares)
    Noise(rate, shares, table.code.positions).mass(Tally(table).weigh(table, shares).corrected)
  })

  expect most_corrected(contenders, shares, rates) == plain
}

test "a sweep finds exactly what each rate's own table corrects" (
  width: Width,
  rows: List<[Letter; 4]>,
  drawn: DrawnShares?,
) {
  shares = model.shares_or_equal(drawn)
  expect_plain(model.drawn_code(width, rows).join(" "), bias_of(shares), every_twentieth())
}

test "a sweep agrees with each rate's own table on wider codes, long numbers and near ties" {
  checks = each(steane, "XZZXII IXZZXI YYYYYY", "XYZZYX", "IIIII")
  mix = each("1:1:1", "0:1:1", "1:1:100", "1e-40:1:1e40", "1:1.000000000001:1.000000000002")
  rates = ["0.9", "0", "1", "3/4", "0.7500000000001", "0.7499999999999", "1/2", "1e-40", "0.9"]
  expect_plain(checks, read_bias(mix), rates.map(rate => exactly(rate)))
}
