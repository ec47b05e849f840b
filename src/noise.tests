import ./bias { even }
import ./helpers { bias_of, exactly, odds_of }
import ./model { DrawnShares }
import ./odds { even_odds }

test "the five-qubit code's counts give the value of its polynomial" {
  // 10/10^2 - 200/9/10^3 + 160/9/10^4 - 128/27/10^5
  failure =
    Noise(exactly("0.1"), even(), 5).chance_of(even_odds([0, 0, 90, 210, 270, 198, 0, 0, 0, 0, 0]))
  expect failure.compare(exactly("214672/2700000")) == 0
}

test "all errors together are certain under equal shares" {
  rate = exactly(each("0", "1e-999", "1/3", "0.75", "1"))
  expect Noise(rate, even(), 2)
      .chance_of(even_odds([1, 6, 9, 0, 0, 0, 0, 0, 0, 0, 0]))
      .compare(exactly("1"))
    == 0
}

test "all errors together are certain under every bias" (drawn: DrawnShares) {
  shares = bias_of(model.shares_of(drawn))
  all = odds_of(List.filled_by(64, error => error), shares)
  for rate in ["0", "1e-99", "1/3", "0.75", "1"] {
    expect Noise(exactly(rate), shares, 3).chance_of(all).compare(exactly("1")) == 0
  }
}

test "an error's chance is the product of its letters' chances" {
  shares = bias_of([1, 2, 7])
  one = odds_of([pauli.parse("XIZZY")], shares)

  // 0.01 * 0.9 * 0.07 * 0.07 * 0.02
  expect Noise(exactly("0.1"), shares, 5).chance_of(one).compare(exactly("8.82e-7")) == 0
}

expect unprotected(exactly("0.1"), 0).scientific() == "0"
expect unprotected(exactly("1"), 0).scientific() == "0"
expect unprotected(exactly("0.1"), 2).scientific() == "1.90000e-01"
expect unprotected(exactly("1e-30"), 10).scientific() == "1.00000e-29"
