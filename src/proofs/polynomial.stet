part of polynomial

// Horner's form of the sum of factors[k] * x^k * y^(degree - k). Both the counts and the
// coefficients give such a sum.
spec fn horner(factors: [Int], x: Int, y: Int) -> Int {
  last = factors.last() else return 0
  horner(factors[..factors.size - 1], x, y) * y + last * x.power(factors.size - 1)
}

proof fn horner_is_sum(factors: [Int], x: Int, y: Int, degree: Int, end: Int) {
  require 0 <= end <= degree + 1 <= factors.size
  claim range_list(0, end).sum(k => x.power(k) * y.power(degree - k) * factors[k])
    == horner(factors[..end], x, y) * y.power(degree + 1 - end)
  decreases end

  if end > 0 { horner_is_sum(factors, x, y, degree, end - 1) }
}

// Each coefficient of `after` is that of `before`, less three times the one below it.
spec fn is_multiplied(before: [Int], after: [Int]) -> Bool {
  after.size == before.size and every k in 0..after.size {
    after[k] == before[k] - if k == 0 { 0 } else { 3 * before[k - 1] }
  }
}

proof fn multiplying(before: [Int], after: [Int], x: Int, y: Int) {
  require before.size > 0, is_multiplied(before, after)
  claim horner(after, x, y)
    == horner(before, x, y) - 3 * x * horner(before[..before.size - 1], x, y)
  decreases before.size

  degree = before.size - 1
  if degree > 0 {
    multiplying(before[..degree], after[..degree], x, y)
    prove x.power(degree) == x * x.power(degree - 1)
  }
}

// The coefficients are right for the lightest counts, as many as there are coefficients.
spec fn agrees(coefficients: [Int], failed: [Int], rate: Chance) -> Bool {
  hit = rate.numerator.value()
  whole = rate.denominator.value() * 3
  coefficients.size <= failed.size
    and horner(coefficients, hit, whole)
      == horner(failed[..coefficients.size], hit, whole - 3 * hit)
}

proof fn one_more_weight(before: [Int], after: [Int], failed: [Int], rate: Chance) {
  require before.size < failed.size, agrees(before, failed, rate)
  require is_multiplied(before + [failed[before.size]], after)
  claim agrees(after, failed, rate)

  hit = rate.numerator.value()
  whole = rate.denominator.value() * 3
  multiplying(before + [failed[before.size]], after, hit, whole)
}

proof fn all_weights(coefficients: [Int], failed: Counts, positions: Positions, rate: Chance) {
  require coefficients.size == positions + 1, agrees(coefficients, failed, rate)
  claim share_at(coefficients, rate) == exact_share(rate, positions, failed)

  hit = rate.numerator.value()
  horner_is_sum(coefficients, hit, rate.denominator.value() * 3, positions, positions + 1)
  horner_is_sum(failed, hit, (rate.denominator.value() - hit) * 3, positions, positions + 1)
}
