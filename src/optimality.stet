// Why the best guess for each signal makes the table that fails least. A table undoes the groups of
// its corrections and nothing else, so two tables can be compared one signal at a time. This module
// has only theorems, and none of it runs.
part proofs/optimality

import ./bias { Bias }
import ./chance { Chance }
import ./code { products_are_silent, signal_of }
import ./corrections { Table }
import ./groups { group_of }
import ./judge { Goal, low_noise_margin }
import ./noise { error_mass, joint_mass }
import ./outcomes { errors_below, failure_mass, failures, is_undone, one_more_listed, success_mass }
import ./pauli { Pauli, Positions, identity, max_positions, pattern_count, product, weight }

// A table corrects the groups of its corrections, and nothing else.
pub proof fn groups_give_the_success(table: Table, rate: Chance, bias: Bias) {
  spec positions = table.code.positions
  spec products = table.code.products.keys()

  claim success_mass(table, rate, bias) == table.by_signal.sum(
    correction => joint_mass(rate, bias, positions, group_of(products, correction))
  )

  mass_is_the_rest(table, rate, bias)
  outcomes_add_up(
    table,
    pattern_count(positions),
    error => error_mass(rate, bias, positions, error),
  )
  listed_by_signal(table, table.by_signal.size, rate, bias)
}

// Whatever one table corrects more than another, it fails on less.
pub proof fn outcomes_trade_off(table: Table, other: Table, rate: Chance, bias: Bias) {
  spec positions = table.code.positions

  require identical(table.code, other.code)

  claim success_mass(table, rate, bias) + failure_mass(table, rate, bias)
    == success_mass(other, rate, bias) + failure_mass(other, rate, bias)

  outcomes_add_up(
    table,
    pattern_count(positions),
    error => error_mass(rate, bias, positions, error),
  )
  outcomes_add_up(
    other,
    pattern_count(positions),
    error => error_mass(rate, bias, positions, error),
  )
}

// No other table for the code fails less often than one that's tuned to the rate and the bias.
pub proof fn tuned_fails_least(table: Table, other: Table, rate: Chance, bias: Bias) {
  require identical(table.code, other.code), table.is_best_for(:at_rate(rate), bias)
  claim failure_mass(table, rate, bias) <= failure_mass(other, rate, bias)

  positions = table.code.positions
  mass_is_the_rest(table, rate, bias)
  mass_is_the_rest(other, rate, bias)
  prove every signal in 0..table.by_signal.size {
    joint_mass(rate, bias, positions, undone_by(other, signal))
      <= joint_mass(rate, bias, positions, undone_by(table, signal))
  } by {
    no_group_is_better(table, other, :at_rate(rate), bias, signal)
  }

  sum_le(
    range_list(0, table.by_signal.size),
    signal => joint_mass(rate, bias, positions, undone_by(other, signal)),
    signal => joint_mass(rate, bias, positions, undone_by(table, signal)),
  )
}

// No other table fails less often than the one for low noise, as the rate nears zero: at the
// smallest size where the odds of their failures differ, its are lower.
pub proof fn low_noise_fails_least(table: Table, other: Table, bias: Bias, size: Int) {
  require identical(table.code, other.code),
    table.is_best_for(:low_noise, bias),
    0 <= size <= max_positions
  require every smaller in 0..size {
    bias.odds_of_size(failures(table), smaller) == bias.odds_of_size(failures(other), smaller)
  }

  claim bias.odds_of_size(failures(table), size) <= bias.odds_of_size(failures(other), size)

  ahead_after_ties(table, other, bias, size)
  margins_add_up(table, other, bias, size)
  none_is_behind(table, other, bias, size)
}
