part of scaling

proof fn one_error(scaled: Bias, bias: Bias, factor: Int, error: Pauli) {
  require is_scaled(scaled, bias, factor)
  claim scaled.odds(error) == factor.power(weight(error)) * bias.odds(error)

  xs = letter_count(error, 1)
  ys = letter_count(error, 2)
  zs = letter_count(error, 3)
  pauli.letters_add_up(error)
  three_powers(factor, bias.x.value(), bias.y.value(), bias.z.value(), xs, ys, zs)
}

proof fn three_powers(factor: Int, x: Int, y: Int, z: Int, xs: Int, ys: Int, zs: Int) {
  require xs >= 0, ys >= 0, zs >= 0
  claim (factor * x).power(xs) * (factor * y).power(ys) * (factor * z).power(zs)
    == factor.power(xs + ys + zs) * (x.power(xs) * y.power(ys) * z.power(zs))

  power_of_product(factor, x, xs)
  power_of_product(factor, y, ys)
  power_of_product(factor, z, zs)
  power_of_sum(factor, xs, ys)
  power_of_sum(factor, xs + ys, zs)
}

proof fn one_mass(
  scaled: Bias,
  bias: Bias,
  factor: Int,
  rate: Chance,
  positions: Positions,
  error: Pauli,
) {
  require is_scaled(scaled, bias, factor), weight(error) <= positions
  claim error_mass(rate, scaled, positions, error)
    == factor.power(positions) * error_mass(rate, bias, positions, error)

  size = weight(error)
  spared = rate.denominator.value() - rate.numerator.value()
  one_error(scaled, bias, factor, error)
  power_of_product(factor, spared * bias.whole(), positions - size)
  power_of_sum(factor, size, positions - size)
}

proof fn masses_are_scaled(
  scaled: Bias,
  bias: Bias,
  factor: Int,
  rate: Chance,
  positions: Positions,
  errors: [Pauli],
) {
  require is_scaled(scaled, bias, factor), every error in errors { weight(error) <= positions }
  claim joint_mass(rate, scaled, positions, errors)
    == factor.power(positions) * joint_mass(rate, bias, positions, errors)

  prove every error in errors {
    error_mass(rate, scaled, positions, error)
      == factor.power(positions) * error_mass(rate, bias, positions, error)
  } by {
    one_mass(scaled, bias, factor, rate, positions, error)
  }

  sum_scaled(
    errors,
    factor.power(positions),
    error => error_mass(rate, bias, positions, error),
    error => error_mass(rate, scaled, positions, error),
  )
}

proof fn order_is_kept(factor: Int, exponent: Int, a: Int, b: Int) {
  spec times = factor.power(exponent)

  require factor > 0, exponent >= 0

  claim (times * a - times * b).sign() == (a - b).sign()
}

proof fn margin_keeps_its_sign(
  scaled: Bias,
  bias: Bias,
  factor: Int,
  a: [Pauli],
  b: [Pauli],
  from: Int,
) {
  require is_scaled(scaled, bias, factor), from >= 0
  claim low_noise_margin(scaled, a, b, from).sign() == low_noise_margin(bias, a, b, from).sign()
  decreases max_positions + 1 - from

  if from <= max_positions {
    margin_keeps_its_sign(scaled, bias, factor, a, b, from + 1)

    // At this size, both sides gain the same factor.
    odds_are_scaled(scaled, bias, factor, a, from)
    odds_are_scaled(scaled, bias, factor, b, from)
    order_is_kept(factor, from, bias.odds_of_size(a, from), bias.odds_of_size(b, from))
  }
}
