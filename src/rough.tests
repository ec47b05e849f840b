fn within(factors: [Nat], terms: [Nat], limit: Nat) -> Bool {
  is_surely_within(factors.map(it => Rough(it)), terms.map(it => Rough(it)), Rough(limit))
}

test "a sum of zeros is within any limit, however long its other factors are" {
  long = Nat.from_u64(10).pow(999)
  expect within([long, Nat.zero()], [Nat.zero(), long], Nat.zero())
  expect within([], [], Nat.zero())
}

test "a power of two isn't within the number before it" {
  one = Nat.from_u64(1)
  bits: Size = each(0, 1, 29, 30, 31, 60, 64, 1000)
  below = one.shl(2 * bits).checked_sub(one) else panic("a power isn't zero")
  expect not within([one.shl(bits)], [one.shl(bits)], below)
}

type Pairs = List<(u64, u8, u64, u8)> where 1 <= it.size <= 11

test "a sum is never within a smaller limit, and is seen to be within a clearly larger one" (
  pairs: Pairs,
) {
  factors = pairs.map(pair => Nat.from_u64(pair.0).shl(pair.1))
  terms = pairs.map(pair => Nat.from_u64(pair.2).shl(pair.3))
  var sum = Nat.zero()
  for at, factor in factors { sum = sum.add(factor.mul(terms[at])) }

  if sum.checked_sub(Nat.from_u64(1)) is some(smaller) {
    expect not within(factors, terms, smaller)
  }

  // This adds a millionth, and one for each product that's rounded up.
  expect within(factors, terms, sum.add(sum.shr(20)).add(Nat.from_u64(11)))
}
