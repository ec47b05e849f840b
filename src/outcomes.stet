// Says which errors a table corrects and which defeat it, in the terms that other modules' claims
// use. None of it runs.
part proofs/outcomes

import ./bias { Bias }
import ./chance { Chance }
import ./code { is_product, products_are_closed, signal_of }
import ./corrections { Table }
import ./noise { exact_mass, joint_mass, odds_give_the_mass }
import ./odds { Odds, are_odds_of }
import ./pauli { Pauli, pattern_count, product, weight }

// Whether this error differs from its correction only by a product of checks.
pub spec fn is_undone(table: Table, error: Pauli) -> Bool {
  table.by_signal.get(signal_of(table.code.independent, error)) is some(correction)
    and is_product(table.code.checks, product(error, correction))
}

// The errors below `end` that have this outcome.
pub spec fn errors_below(table: Table, end: Int, outcome: Bool) -> [Pauli] {
  range_list(0, end).filter(error => is_undone(table, error) == outcome)
}

pub spec fn successes(table: Table) -> [Pauli] {
  errors_below(table, pattern_count(table.code.positions), true)
}

pub spec fn failures(table: Table) -> [Pauli] {
  errors_below(table, pattern_count(table.code.positions), false)
}

// The chance that the table fails, as a mass (see noise.stet).
pub spec fn failure_mass(table: Table, rate: Chance, bias: Bias) -> Int {
  joint_mass(rate, bias, table.code.positions, failures(table))
}

// The same for the chance that it doesn't.
pub spec fn success_mass(table: Table, rate: Chance, bias: Bias) -> Int {
  joint_mass(rate, bias, table.code.positions, successes(table))
}

// The odds of the errors that are corrected, or of those that aren't, give that outcome's mass.
pub proof fn odds_give_the_outcome(
  odds: Odds,
  table: Table,
  outcome: Bool,
  rate: Chance,
  bias: Bias,
) {
  spec positions = table.code.positions
  spec errors = errors_below(table, pattern_count(positions), outcome)

  require are_odds_of(odds, errors, bias)

  claim exact_mass(rate, bias, positions, odds) == joint_mass(rate, bias, positions, errors)

  prove every error in errors { weight(error) <= positions } by {
    pauli.width_laws(error, error, positions)
  }

  odds_give_the_mass(rate, bias, positions, odds, errors)
}

// The two tables correct exactly the same errors.
pub spec fn correct_alike(table: Table, other: Table) -> Bool {
  identical(table.code, other.code) and every error in 0..pattern_count(table.code.positions) {
    is_undone(table, error) == is_undone(other, error)
  }
}

// Putting the likeliest errors in a table changes the outcome of no error. So it changes none of
// the counts, and no chance under any mix, since those follow from the lists of outcomes.
pub proof fn stand_ins_correct_alike(table: Table, usual: Table, bias: Bias) {
  require table.stands_in_for(usual, bias)
  claim correct_alike(table, usual)
  claim successes(table) == successes(usual) and failures(table) == failures(usual)

  prove every error in 0..pattern_count(table.code.positions) {
    is_undone(table, error) == is_undone(usual, error)
  } by {
    signal = signal_of(table.code.independent, error)
    shift = product(usual.by_signal[signal], table.by_signal[signal])
    prove product(product(error, usual.by_signal[signal]), shift)
      == product(error, table.by_signal[signal])
    products_are_closed(table.code.checks, product(error, usual.by_signal[signal]), shift)
  }

  // So each outcome has the same list.
  listed_alike(table, usual, pattern_count(table.code.positions), true)
  listed_alike(table, usual, pattern_count(table.code.positions), false)
}
