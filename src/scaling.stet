// Why only a bias's proportions matter: scaling its shares scales both sides of every comparison,
// and both parts of every chance, alike. So it does no harm to put a mix in lowest terms.
part proofs/scaling

import ./bias { Bias }
import ./chance { Chance }
import ./code { Code }
import ./corrections { Table }
import ./groups { group_of, groups_fit }
import ./judge { Goal, low_noise_margin }
import ./noise { error_mass, joint_mass }
import ./outcomes { failure_mass, failures }
import ./pauli { Pauli, Positions, letter_count, max_positions, pattern_count, weight }

pub spec fn is_scaled(scaled: Bias, bias: Bias, factor: Int) -> Bool {
  factor > 0
    and scaled.x.value() == factor * bias.x.value()
    and scaled.y.value() == factor * bias.y.value()
    and scaled.z.value() == factor * bias.z.value()
}

// The same groups are the best guesses.
pub proof fn guesses_are_kept(
  scaled: Bias,
  bias: Bias,
  factor: Int,
  goal: Goal,
  code: Code,
  a: Pauli,
  b: Pauli,
) {
  require is_scaled(scaled, bias, factor)
  require a < pattern_count(code.positions), b < pattern_count(code.positions)
  claim goal.is_better(scaled, code, a, b) == goal.is_better(bias, code, a, b)

  ours = group_of(code.products.keys(), a)
  theirs = group_of(code.products.keys(), b)
  margin_keeps_its_sign(scaled, bias, factor, ours, theirs, 0)
  if goal is :at_rate(rate) {
    // Both groups' masses gain the same factor.
    groups_fit(code, a)
    groups_fit(code, b)
    masses_are_scaled(scaled, bias, factor, rate, code.positions, ours)
    masses_are_scaled(scaled, bias, factor, rate, code.positions, theirs)
    order_is_kept(
      factor,
      code.positions,
      joint_mass(rate, bias, code.positions, ours),
      joint_mass(rate, bias, code.positions, theirs),
    )
  }
}

// A table fails with the same chance, since its numerator and its denominator gain one factor.
pub proof fn failure_is_kept(scaled: Bias, bias: Bias, factor: Int, table: Table, rate: Chance) {
  spec positions = table.code.positions
  spec trials = rate.denominator.value()

  require is_scaled(scaled, bias, factor)

  claim failure_mass(table, rate, scaled)
    == factor.power(positions) * failure_mass(table, rate, bias)
  claim (trials * scaled.whole()).power(positions)
    == factor.power(positions) * (trials * bias.whole()).power(positions)

  prove every error in failures(table) { weight(error) <= positions } by {
    pauli.width_laws(error, error, positions)
  }

  masses_are_scaled(scaled, bias, factor, rate, positions, failures(table))
  power_of_product(factor, trials * bias.whole(), positions)
}

// The same goes for its chance of failure at one size.
pub proof fn odds_are_scaled(scaled: Bias, bias: Bias, factor: Int, errors: [Pauli], size: Int) {
  require is_scaled(scaled, bias, factor)
  claim scaled.odds_of_size(errors, size) == factor.power(size) * bias.odds_of_size(errors, size)

  prove every error in errors {
    scaled.odds(error) == factor.power(weight(error)) * bias.odds(error)
  } by {
    one_error(scaled, bias, factor, error)
  }

  sum_scaled(
    errors,
    factor.power(size),
    error => if weight(error) == size { bias.odds(error) } else { 0 },
    error => if weight(error) == size { scaled.odds(error) } else { 0 },
  )
}
