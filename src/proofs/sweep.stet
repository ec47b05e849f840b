part of sweep

proof fn counts_are_a_curve(sweep: Sweep, curve: Odds, leader: Pauli) {
  spec group = group_of(sweep.products, leader)

  require sweep.bias.is_even(), every error in group { weight(error) <= sweep.code.positions }
  require every size in 0..=max_positions {
    curve[size].value() == count_group(sweep.products, leader)[size]
  }

  claim sweep.is_curve_of(curve, leader)

  counts_are_even_odds(sweep.products, leader, sweep.bias)
  prove every gauge in sweep.gauges {
    exact_mass(gauge.noise.rate, gauge.noise.bias, sweep.code.positions, curve)
      == group_mass(sweep.code, gauge.noise.rate, sweep.bias, leader)
  } by {
    odds_give_the_mass(gauge.noise.rate, sweep.bias, sweep.code.positions, curve, group)
  }
}

// The curve has the total mass of these errors for each size.
spec fn are_masses_of(curve: Odds, noise: Noise, errors: [Pauli]) -> Bool {
  every size in 0..=max_positions {
    curve[size].value()
      == size_mass(noise.rate, noise.bias, noise.positions, size)
        * noise.bias.odds_of_size(errors, size)
  }
}

proof fn one_more_mass(
  before: Odds,
  after: Odds,
  noise: Noise,
  factors: [Pauli],
  leader: Pauli,
  factor: Pauli,
) {
  spec error = product(leader, factor)
  spec added =
    size_mass(noise.rate, noise.bias, noise.positions, weight(error)) * noise.bias.odds(error)

  require are_masses_of(before, noise, group_of(factors, leader))
  require every size in 0..=max_positions {
    after[size].value() == before[size].value() + if size == weight(error) { added } else { 0 }
  }

  claim are_masses_of(after, noise, group_of(factors + [factor], leader))

  prove group_of(factors + [factor], leader) == group_of(factors, leader) + [error]
}

// A size's mass is the rate's factors times the bias's.
proof fn mass_splits(rate: Chance, unit: Bias, halfway: Noise, size: Int, odds: Int) {
  spec positions = halfway.positions

  require unit.whole() == 1, 0 <= size <= positions
  require halfway.rate.numerator.value() == 1, halfway.rate.denominator.value() == 2

  claim size_mass(rate, unit, positions, size)
      * (size_mass(halfway.rate, halfway.bias, positions, size) * odds)
    == size_mass(rate, halfway.bias, positions, size) * odds

  missed = rate.denominator.value() - rate.numerator.value()
  prove Int(1).power(size) == 1
  power_of_product(missed, halfway.bias.whole(), positions - size)
}

proof fn halfway_gives_the_mass(
  rate: Chance,
  unit: Bias,
  halfway: Noise,
  curve: Odds,
  errors: [Pauli],
) {
  spec positions = halfway.positions
  spec bias = halfway.bias

  require unit.whole() == 1, are_masses_of(curve, halfway, errors)
  require halfway.rate.numerator.value() == 1, halfway.rate.denominator.value() == 2
  require every error in errors { weight(error) <= positions }

  claim exact_mass(rate, unit, positions, curve) == joint_mass(rate, bias, positions, errors)

  mass_by_size(rate, bias, positions, errors)
  prove every size in 0..positions + 1 {
    size_mass(rate, unit, positions, size) * curve[size].value()
      == size_mass(rate, bias, positions, size) * bias.odds_of_size(errors, size)
  } by {
    mass_splits(rate, unit, halfway, size, bias.odds_of_size(errors, size))
  }
}

proof fn halfway_is_a_curve(sweep: Sweep, curve: Odds, leader: Pauli) {
  spec group = group_of(sweep.products, leader)

  require not sweep.bias.is_even(), are_masses_of(curve, sweep.halfway, group)
  require every error in group { weight(error) <= sweep.code.positions }

  claim sweep.is_curve_of(curve, leader)

  prove every gauge in sweep.gauges {
    exact_mass(gauge.noise.rate, gauge.noise.bias, sweep.code.positions, curve)
      == group_mass(sweep.code, gauge.noise.rate, sweep.bias, leader)
  } by {
    halfway_gives_the_mass(gauge.noise.rate, gauge.noise.bias, sweep.halfway, curve, group)
  }
}

proof fn bounds_cover_the_mass(gauge: Gauge, curve: Odds, rough_curve: [Rough]) {
  spec noise = gauge.noise
  spec factors = gauge.rough_masses

  require rough_curve.size == curve.size
  require every size, rough in rough_curve { rough.bounds(curve[size].value()) }

  claim exact_mass(noise.rate, noise.bias, noise.positions, curve)
    <= range_list(0, factors.size).sum(at => factors[at].most() * rough_curve[at].most())

  sum_le(
    range_list(0, factors.size),
    size => size_mass(noise.rate, noise.bias, noise.positions, size) * curve[size].value(),
    at => factors[at].most() * rough_curve[at].most(),
  )
}
