fn exactly(text: Str) -> Chance { chance.parse(text) else panic("not a chance") }

test "the five-qubit code's counts give the value of its polynomial" {
  // 10/10^2 - 200/9/10^3 + 160/9/10^4 - 128/27/10^5
  failure = Noise(exactly("0.1"), 5).chance_of([0, 0, 90, 210, 270, 198, 0, 0, 0, 0, 0])
  expect failure.compare(exactly("214672/2700000")) == 0
}

test "all errors together are certain" {
  rate = exactly(each("0", "1e-999", "1/3", "0.75", "1"))
  expect Noise(rate, 2).chance_of([1, 6, 9, 0, 0, 0, 0, 0, 0, 0, 0]).compare(exactly("1")) == 0
}

expect unprotected(exactly("0.1"), 0).scientific() == "0"
expect unprotected(exactly("1"), 0).scientific() == "0"
expect unprotected(exactly("0.1"), 2).scientific() == "1.90000e-01"
expect unprotected(exactly("1e-30"), 10).scientific() == "1.00000e-29"
