import ./helpers { bias_of, odds_of }

fn weighed(errors: Str, shares: [Int; 3]) -> Text {
  totals = odds_of(errors.words().map(error => pauli.parse(error)), bias_of(shares))
  totals.map(odds => odds.decimal()).join(" ")
}

expect weighed("III XII IYI IIZ ZII XYZ ZZY", [2, 3, 5]) == "1 15 0 105 0 0 0 0 0 0 0"
expect weighed("XXXXXXXXXX ZZZZZZZZZZ", [2, 1, 100]) == "0 0 0 0 0 0 0 0 0 0 100000000000000001024"

test "a share of zero only rules out the errors that have its letter" {
  expect weighed("II XI IZ ZZ YZ", [0, 0, 1]) == "1 1 1 0 0 0 0 0 0 0 0"
}
