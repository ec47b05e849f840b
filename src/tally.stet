// Tries a table of corrections on every error.
part proofs/tally

import ./bias { Bias }
import ./chance { Chance }
import ./code { is_product, products_are_closed, products_are_silent, signal_of }
import ./corrections { Table }
import ./groups { group_of }
import ./judge { Goal, low_noise_margin }
import ./noise { error_mass, exact_mass, joint_mass, odds_give_the_mass }
import ./odds { Odds, are_odds_of, even_odds, kind_of, odds_by_kind }
import ./pauli {
  Counts, Pauli, Positions, identity, max_positions, no_counts, pattern_count, product, weight,
}

pub data Tally { corrected: Counts, failed: Counts }

// Whether this error differs from its correction only by a product of checks.
spec fn is_undone(table: Table, error: Pauli) -> Bool {
  table.by_signal.get(signal_of(table.code.independent, error)) is some(correction)
    and is_product(table.code.checks, product(error, correction))
}

// The two tables correct exactly the same errors.
pub spec fn correct_alike(table: Table, other: Table) -> Bool {
  identical(table.code, other.code) and every error in 0..pattern_count(table.code.positions) {
    is_undone(table, error) == is_undone(other, error)
  }
}

// Counts the errors below `end` that have this weight and this outcome.
spec fn count_below(table: Table, end: Int, size: Int, outcome: Bool) -> Int {
  range_list(0, end).count(error => weight(error) == size and is_undone(table, error) == outcome)
}

// The errors below `end` that have this outcome.
spec fn errors_below(table: Table, end: Int, outcome: Bool) -> [Pauli] {
  range_list(0, end).filter(error => is_undone(table, error) == outcome)
}

pub spec fn successes(table: Table) -> [Pauli] {
  errors_below(table, pattern_count(table.code.positions), true)
}

pub spec fn failures(table: Table) -> [Pauli] {
  errors_below(table, pattern_count(table.code.positions), false)
}

pub spec fn Tally.is_count_of(self, table: Table) -> Bool {
  all = pattern_count(table.code.positions)
  every size in 0..=max_positions {
    @corrected[size] == count_below(table, all, size, true)
      and @failed[size] == count_below(table, all, size, false)
  }
}

// Most of the time goes to counting bits, which `simd` lets the processor do in one instruction.
pub simd fn Tally.new(table: Table) -> Tally {
  claim result.corrected.sum() + result.failed.sum() == 4.power(table.code.positions)
  claim result.is_count_of(table)

  var corrected = no_counts, failed = no_counts
  for error in 0..pattern_count(table.code.positions) {
    invariant corrected.sum() + failed.sum() == error
    invariant every size in 0..=max_positions {
      corrected[size] == count_below(table, error, size, true)
        and failed[size] == count_below(table, error, size, false)
    }

    if table.code.is_corrected(error, table.correction_for(error)) {
      corrected[weight(error)] += 1
    } else {
      failed[weight(error)] += 1
    }
  }

  Tally { corrected, failed }
}

// A tally in which each error counts for its odds under a bias.
pub data Weighed { corrected: Odds, failed: Odds }

pub fn Tally.weigh(self, table: Table, bias: Bias) -> Weighed {
  proved require @is_count_of(table)
  claim are_odds_of(result.corrected, successes(table), bias)
  claim are_odds_of(result.failed, failures(table), bias)

  if bias.is_even() {
    prove every size in 0..=max_positions {
      bias.odds_of_size(successes(table), size) == @corrected[size]
        and bias.odds_of_size(failures(table), size) == @failed[size]
    } by {
      even_odds_are_counts(self, table, bias, size)
    }

    return Weighed { corrected: even_odds(@corrected), failed: even_odds(@failed) }
  }

  by_kind = odds_by_kind(bias, table.code.positions)
  var corrected = even_odds(no_counts), failed = even_odds(no_counts)
  for error in 0..pattern_count(table.code.positions) {
    invariant are_odds_of(corrected, errors_below(table, error, true), bias)
    invariant are_odds_of(failed, errors_below(table, error, false), bias)

    proof one_more_error(table, bias, error, true)
    proof one_more_error(table, bias, error, false)
    prove by_kind[kind_of(error)].value() == bias.odds(error)
    size = weight(error)
    if table.code.is_corrected(error, table.correction_for(error)) {
      corrected[size] = corrected[size].add(by_kind[kind_of(error)])
    } else {
      failed[size] = failed[size].add(by_kind[kind_of(error)])
    }
  }

  Weighed { corrected, failed }
}

// The chance that the table fails, as a mass (see noise.stet).
pub spec fn failure_mass(table: Table, rate: Chance, bias: Bias) -> Int {
  joint_mass(rate, bias, table.code.positions, failures(table))
}

// The same for the chance that it doesn't.
pub spec fn success_mass(table: Table, rate: Chance, bias: Bias) -> Int {
  joint_mass(rate, bias, table.code.positions, successes(table))
}

// A table corrects the groups of its corrections, and nothing else.
pub proof fn groups_give_the_success(table: Table, rate: Chance, bias: Bias) {
  spec positions = table.code.positions
  spec products = table.code.products.keys()

  claim success_mass(table, rate, bias) == table.by_signal.sum(
    correction => joint_mass(rate, bias, positions, group_of(products, correction))
  )

  mass_is_the_rest(table, rate, bias)
  outcomes_add_up(
    table,
    pattern_count(positions),
    error => error_mass(rate, bias, positions, error),
  )
  listed_by_signal(table, table.by_signal.size, rate, bias)
}

pub proof fn odds_give_the_failure(failed: Odds, table: Table, rate: Chance, bias: Bias) {
  require are_odds_of(failed, failures(table), bias)
  claim exact_mass(rate, bias, table.code.positions, failed) == failure_mass(table, rate, bias)

  prove every error in failures(table) { weight(error) <= table.code.positions } by {
    pauli.width_laws(error, error, table.code.positions)
  }

  odds_give_the_mass(rate, bias, table.code.positions, failed, failures(table))
}

pub proof fn odds_give_the_success(corrected: Odds, table: Table, rate: Chance, bias: Bias) {
  require are_odds_of(corrected, successes(table), bias)
  claim exact_mass(rate, bias, table.code.positions, corrected) == success_mass(table, rate, bias)

  prove every error in successes(table) { weight(error) <= table.code.positions } by {
    pauli.width_laws(error, error, table.code.positions)
  }

  odds_give_the_mass(rate, bias, table.code.positions, corrected, successes(table))
}

// Whatever one table corrects more than another, it fails on less.
pub proof fn outcomes_trade_off(table: Table, other: Table, rate: Chance, bias: Bias) {
  spec positions = table.code.positions

  require identical(table.code, other.code)

  claim success_mass(table, rate, bias) + failure_mass(table, rate, bias)
    == success_mass(other, rate, bias) + failure_mass(other, rate, bias)

  outcomes_add_up(
    table,
    pattern_count(positions),
    error => error_mass(rate, bias, positions, error),
  )
  outcomes_add_up(
    other,
    pattern_count(positions),
    error => error_mass(rate, bias, positions, error),
  )
}

// No other table for the code fails less often than one that's tuned to the rate and the bias.
pub proof fn tuned_fails_least(table: Table, other: Table, rate: Chance, bias: Bias) {
  require identical(table.code, other.code), table.is_best_for(:at_rate(rate), bias)
  claim failure_mass(table, rate, bias) <= failure_mass(other, rate, bias)

  positions = table.code.positions
  mass_is_the_rest(table, rate, bias)
  mass_is_the_rest(other, rate, bias)
  prove every signal in 0..table.by_signal.size {
    joint_mass(rate, bias, positions, undone_by(other, signal))
      <= joint_mass(rate, bias, positions, undone_by(table, signal))
  } by {
    no_group_is_better(table, other, :at_rate(rate), bias, signal)
  }

  sum_le(
    range_list(0, table.by_signal.size),
    signal => joint_mass(rate, bias, positions, undone_by(other, signal)),
    signal => joint_mass(rate, bias, positions, undone_by(table, signal)),
  )
}

// No other table fails less often than the one for low noise, as the rate nears zero: at the
// smallest size where the odds of their failures differ, its are lower.
pub proof fn low_noise_fails_least(table: Table, other: Table, bias: Bias, size: Int) {
  require identical(table.code, other.code),
    table.is_best_for(:low_noise, bias),
    0 <= size <= max_positions
  require every smaller in 0..size {
    bias.odds_of_size(failures(table), smaller) == bias.odds_of_size(failures(other), smaller)
  }

  claim bias.odds_of_size(failures(table), size) <= bias.odds_of_size(failures(other), size)

  ahead_after_ties(table, other, bias, size)
  margins_add_up(table, other, bias, size)
  none_is_behind(table, other, bias, size)
}

// With even shares, the odds in that claim are the counts that the report gives.
pub proof fn even_odds_are_counts(tally: Tally, table: Table, bias: Bias, size: Int) {
  require bias.is_even(), tally.is_count_of(table), 0 <= size <= max_positions
  claim bias.odds_of_size(successes(table), size) == tally.corrected[size]
  claim bias.odds_of_size(failures(table), size) == tally.failed[size]

  // For each outcome, the odds count its list of errors, and so does the tally.
  bias.even_odds_count(successes(table), size)
  bias.even_odds_count(failures(table), size)
  listed_as_counted(table, pattern_count(table.code.positions), size, true)
  listed_as_counted(table, pattern_count(table.code.positions), size, false)
}

// Putting the likeliest errors in a table changes the outcome of no error. So it changes none of
// the counts, and no chance under any mix, since those follow from the lists of outcomes.
pub proof fn stand_ins_correct_alike(table: Table, usual: Table, bias: Bias) {
  require table.stands_in_for(usual, bias)
  claim correct_alike(table, usual)
  claim successes(table) == successes(usual) and failures(table) == failures(usual)

  prove every error in 0..pattern_count(table.code.positions) {
    is_undone(table, error) == is_undone(usual, error)
  } by {
    signal = signal_of(table.code.independent, error)
    shift = product(usual.by_signal[signal], table.by_signal[signal])
    prove product(product(error, usual.by_signal[signal]), shift)
      == product(error, table.by_signal[signal])
    products_are_closed(table.code.checks, product(error, usual.by_signal[signal]), shift)
  }

  // So each outcome has the same list.
  listed_alike(table, usual, pattern_count(table.code.positions), true)
  listed_alike(table, usual, pattern_count(table.code.positions), false)
}
