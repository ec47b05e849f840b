part of polynomial

spec fn values(numbers: [Integer]) -> [Int] { numbers.map(number => number.value()) }

spec fn odds_values(odds: Odds) -> [Int] { odds.map(number => number.value()) }

// Horner's form of the sum of factors[k] * x^k * y^(degree - k). Both the odds and the
// coefficients give such a sum.
spec fn horner(factors: [Int], x: Int, y: Int) -> Int {
  last = factors.last() else return 0
  horner(factors[..factors.size - 1], x, y) * y + last * x.power(factors.size - 1)
}

proof fn horner_is_sum(factors: [Int], x: Int, y: Int, degree: Int, end: Int) {
  require 0 <= end <= degree + 1 <= factors.size
  claim range_list(0, end).sum(k => x.power(k) * y.power(degree - k) * factors[k])
    == horner(factors[..end], x, y) * y.power(degree + 1 - end)
  decreases end

  if end > 0 { horner_is_sum(factors, x, y, degree, end - 1) }
}

// Each coefficient of `after` is that of `before`, less `total` times the one below it.
spec fn is_multiplied(before: [Int], after: [Int], total: Int) -> Bool {
  after.size == before.size and every k in 0..after.size {
    after[k] == before[k] - if k == 0 { 0 } else { total * before[k - 1] }
  }
}

proof fn multiplying(before: [Int], after: [Int], total: Int, x: Int, y: Int) {
  require before.size > 0, is_multiplied(before, after, total)
  claim horner(after, x, y)
    == horner(before, x, y) - total * x * horner(before[..before.size - 1], x, y)
  decreases before.size

  degree = before.size - 1
  if degree > 0 {
    multiplying(before[..degree], after[..degree], total, x, y)
    prove x.power(degree) == x * x.power(degree - 1)
  }
}

// The coefficients are right for the lightest errors, of as many sizes as there are coefficients.
spec fn agrees(coefficients: [Int], failed: Odds, bias: Bias, rate: Chance) -> Bool {
  hit = rate.numerator.value()
  whole = rate.denominator.value() * bias.whole()
  coefficients.size <= failed.size
    and horner(coefficients, hit, whole)
      == horner(odds_values(failed)[..coefficients.size], hit, whole - bias.whole() * hit)
}

proof fn one_more_weight(before: [Int], after: [Int], failed: Odds, bias: Bias, rate: Chance) {
  require before.size < failed.size, agrees(before, failed, bias, rate)
  require is_multiplied(before + [failed[before.size].value()], after, bias.whole())
  claim agrees(after, failed, bias, rate)

  hit = rate.numerator.value()
  whole = rate.denominator.value() * bias.whole()
  multiplying(before + [failed[before.size].value()], after, bias.whole(), hit, whole)
}

proof fn all_weights(
  coefficients: [Integer],
  failed: Odds,
  bias: Bias,
  positions: Positions,
  rate: Chance,
) {
  require coefficients.size == positions + 1, agrees(values(coefficients), failed, bias, rate)
  claim mass_at(coefficients, rate, bias) == exact_mass(rate, bias, positions, failed)

  hit = rate.numerator.value()
  whole = rate.denominator.value() * bias.whole()
  horner_is_sum(values(coefficients), hit, whole, positions, positions + 1)
  horner_is_sum(odds_values(failed), hit, whole - bias.whole() * hit, positions, positions + 1)
  sum_same(
    range_list(0, positions + 1),
    k => hit.power(k) * whole.power(positions - k) * coefficients[k].value(),
    k => hit.power(k) * whole.power(positions - k) * values(coefficients)[k],
  )
  missed = whole - bias.whole() * hit
  sum_same(
    range_list(0, positions + 1),
    k => size_mass(rate, bias, positions, k) * failed[k].value(),
    k => hit.power(k) * missed.power(positions - k) * odds_values(failed)[k],
  )
}
