part of sweep

proof fn one_more_part(
  before: Curve,
  after: Curve,
  bias: Bias,
  positions: Positions,
  factors: [Pauli],
  leader: Pauli,
  factor: Pauli,
) {
  spec error = product(leader, factor)
  spec added = bias.whole().power(positions - weight(error)) * bias.odds(error)

  require is_curve_of(before, bias, positions, group_of(factors, leader))
  require every size in 0..=positions {
    after[size].value() == before[size].value() + if size == weight(error) { added } else { 0 }
  }

  claim is_curve_of(after, bias, positions, group_of(factors + [factor], leader))
}

proof fn mass_splits(rate: Chance, bias: Bias, positions: Positions, errors: [Pauli], size: Int) {
  require 0 <= size <= positions
  claim rate_part(rate, positions, size) * bias_part(bias, positions, errors, size)
    == size_mass(rate, bias, positions, size) * bias.odds_of_size(errors, size)

  missed = rate.denominator.value() - rate.numerator.value()
  power_of_product(missed, bias.whole(), positions - size)
}

proof fn reading_is_the_mass(gauge: Gauge, curve: Curve, bias: Bias, errors: [Pauli]) {
  spec rate = gauge.rate
  spec positions = gauge.positions

  require is_curve_of(curve, bias, positions, errors)
  require every error in errors { weight(error) <= positions }

  claim gauge.reading(curve) == joint_mass(rate, bias, positions, errors)

  mass_by_size(rate, bias, positions, errors)
  prove every size in 0..positions + 1 {
    rate_part(rate, positions, size) * curve[size].value()
      == size_mass(rate, bias, positions, size) * bias.odds_of_size(errors, size)
  } by {
    mass_splits(rate, bias, positions, errors, size)
  }
}

proof fn bounds_cover_the_mass(gauge: Gauge, curve: Curve, rough_curve: [Rough]) {
  spec factors = gauge.rough_parts

  require rough_curve.size == curve.size
  require every size, rough in rough_curve { rough.bounds(curve[size].value()) }

  claim gauge.reading(curve)
    <= range_list(0, factors.size).sum(at => factors[at].most() * rough_curve[at].most())

  sum_le(
    range_list(0, factors.size),
    size => rate_part(gauge.rate, gauge.positions, size) * curve[size].value(),
    at => factors[at].most() * rough_curve[at].most(),
  )
}
