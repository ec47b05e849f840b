part of judge

pub proof fn counts_are_even_odds(products: [Pauli], error: Pauli, bias: Bias) {
  require bias.is_even()
  claim every size in 0..=max_positions {
    bias.odds_of_size(group_of(products, error), size) == count_group(products, error)[size]
  }

  prove every size in 0..=max_positions {
    bias.odds_of_size(group_of(products, error), size) == count_group(products, error)[size]
  } by {
    bias.even_odds_count(group_of(products, error), size)
  }
}

proof fn even_margin_is_by_counts(products: [Pauli], a: Pauli, b: Pauli, bias: Bias) {
  spec margin = low_noise_margin(bias, group_of(products, a), group_of(products, b), 0)

  require bias.is_even()

  claim (margin > 0) == (count_group(products, a) > count_group(products, b))

  counts_are_even_odds(products, a, bias)
  counts_are_even_odds(products, b, bias)
}

proof fn equal_odds_give_equal_margins(
  bias: Bias,
  a: [Pauli],
  b: [Pauli],
  other: [Pauli],
  from: Int,
) {
  require 0 <= from,
    every size in 0..=max_positions { bias.odds_of_size(a, size) == bias.odds_of_size(b, size) }
  claim low_noise_margin(bias, a, other, from) == low_noise_margin(bias, b, other, from)
  claim low_noise_margin(bias, other, a, from) == low_noise_margin(bias, other, b, from)
  decreases max_positions + 1 - from

  if from <= max_positions { equal_odds_give_equal_margins(bias, a, b, other, from + 1) }
}

proof fn margins_are_transitive(bias: Bias, a: [Pauli], b: [Pauli], c: [Pauli], from: Int) {
  spec first = low_noise_margin(bias, a, b, from)
  spec second = low_noise_margin(bias, b, c, from)
  spec both = low_noise_margin(bias, a, c, from)

  claim if first >= 0 and second >= 0 { both >= 0 and (both == 0) == (first == 0 and second == 0) }
  claim low_noise_margin(bias, a, a, from) == 0

  decreases max_positions + 1 - from

  if from <= max_positions { margins_are_transitive(bias, a, b, c, from + 1) }
}

proof fn better_is_transitive(goal: Goal, bias: Bias, code: Code, a: Pauli, b: Pauli, c: Pauli) {
  claim if goal.is_better(bias, code, a, b) and goal.is_better(bias, code, b, c) {
    goal.is_better(bias, code, a, c)
  }

  claim not goal.is_better(bias, code, a, a)

  products = code.products.keys()
  margins_are_transitive(
    bias,
    group_of(products, a),
    group_of(products, b),
    group_of(products, c),
    0,
  )
}

proof fn masses_give_the_group(noise: Noise, masses: [Nat], errors: [Pauli]) {
  require noise.lists_masses(masses),
    every error in errors { error < pattern_count(noise.positions) }
  claim errors.sum(error => value_within(masses, error, 0, max_positions))
    == joint_mass(noise.rate, noise.bias, noise.positions, errors)
}

proof fn no_margin_is_a_tie(bias: Bias, a: [Pauli], b: [Pauli], from: Int) {
  claim (low_noise_margin(bias, a, b, from) == 0) == every size in from..=max_positions {
    bias.odds_of_size(a, size) == bias.odds_of_size(b, size)
  }

  decreases max_positions + 1 - from

  if from <= max_positions { no_margin_is_a_tie(bias, a, b, from + 1) }
}

proof fn never_behind(bias: Bias, a: [Pauli], b: [Pauli], from: Int) {
  require every size in from..=max_positions {
    bias.odds_of_size(a, size) >= bias.odds_of_size(b, size)
  }

  claim low_noise_margin(bias, a, b, from) >= 0
  decreases max_positions + 1 - from

  if from <= max_positions { never_behind(bias, a, b, from + 1) }
}

proof fn only_made_errors_count(
  goal: Goal,
  bias: Bias,
  positions: Positions,
  errors: [Pauli],
  size: Int,
) {
  claim bias.odds_of_size(errors, size) >= 0 and goal.mass(bias, positions, errors) >= 0
  claim (bias.odds_of_size(errors, size) > 0)
    == any error in errors { bias.makes(error) and weight(error) == size }
  claim goal.mass(bias, positions, errors) == 0 or any error in errors { bias.makes(error) }
  decreases errors.size

  if errors.last() is some(last) {
    only_made_errors_count(goal, bias, positions, errors[..errors.size - 1], size)
    bias.makes_what_has_odds(last)
    if goal is :at_rate(rate) {
      prove noise.size_mass(rate, bias, positions, weight(last)) >= 0
    }
  }
}
