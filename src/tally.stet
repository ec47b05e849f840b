// Tries a table of corrections on every error.
part proofs/tally

import ./bias { even }
import ./census { Census, even_odds }
import ./chance { Chance }
import ./code { is_product, products_are_silent, signal_of }
import ./corrections { Goal, Table }
import ./groups { count_group }
import ./noise { exact_share, size_share }
import ./pauli {
  Counts, Pauli, Positions, identity, max_positions, no_counts, pattern_count, product, weight,
}

pub data Tally { corrected: Counts, failed: Counts, corrected_kinds: Census, failed_kinds: Census }

// Whether this error differs from its correction only by a product of checks.
spec fn is_undone(table: Table, error: Pauli) -> Bool {
  table.by_signal.get(signal_of(table.code.independent, error)) is some(correction)
    and is_product(table.code.checks, product(error, correction))
}

// Counts the errors below `end` that have this weight and this outcome.
spec fn count_below(table: Table, end: Int, size: Int, outcome: Bool) -> Int {
  range_list(0, end).count(error => weight(error) == size and is_undone(table, error) == outcome)
}

// The errors below `end` that have this outcome.
spec fn errors_below(table: Table, end: Int, outcome: Bool) -> [Pauli] {
  range_list(0, end).filter(error => is_undone(table, error) == outcome)
}

pub spec fn successes(table: Table) -> [Pauli] {
  errors_below(table, pattern_count(table.code.positions), true)
}

pub spec fn failures(table: Table) -> [Pauli] {
  errors_below(table, pattern_count(table.code.positions), false)
}

pub spec fn Tally.is_count_of(self, table: Table) -> Bool {
  all = pattern_count(table.code.positions)
  @corrected_kinds.is_of(successes(table))
    and @failed_kinds.is_of(failures(table))
    and every size in 0..=max_positions {
      @corrected[size] == count_below(table, all, size, true)
        and @failed[size] == count_below(table, all, size, false)
    }
}

pub fn Tally.new(table: Table) -> Tally {
  claim result.corrected.sum() + result.failed.sum() == 4.power(table.code.positions)
  claim result.is_count_of(table)

  var corrected = no_counts, failed = no_counts
  var corrected_kinds = Census(), failed_kinds = Census()
  for error in 0..pattern_count(table.code.positions) {
    invariant corrected.sum() + failed.sum() == error
    invariant corrected_kinds.is_of(errors_below(table, error, true))
    invariant failed_kinds.is_of(errors_below(table, error, false))
    invariant every size in 0..=max_positions {
      corrected[size] == count_below(table, error, size, true)
        and failed[size] == count_below(table, error, size, false)
    }

    if table.code.is_corrected(error, table.correction_for(error)) {
      corrected[weight(error)] += 1
      corrected_kinds.add(error)
    } else {
      failed[weight(error)] += 1
      failed_kinds.add(error)
    }
  }

  Tally { corrected, failed, corrected_kinds, failed_kinds }
}

spec fn failing_share(table: Table, rate: Chance, error: Pauli) -> Int {
  if is_undone(table, error) {
    0
  } else {
    size_share(rate, even(), table.code.positions, weight(error))
  }
}

// The chance that the table fails at the rate a/b, times 3b for each position.
pub spec fn failure_share(table: Table, rate: Chance) -> Int {
  range_list(0, pattern_count(table.code.positions)).sum(error => failing_share(table, rate, error))
}

pub proof fn counts_give_the_failure(tally: Tally, table: Table, rate: Chance) {
  require tally.is_count_of(table)
  claim exact_share(rate, even(), table.code.positions, even_odds(tally.failed))
    == failure_share(table, rate)

  share_of_counts(tally, table, rate, table.code.positions + 1)
  share_by_size(table, rate, pattern_count(table.code.positions))
}

// No other table for the code fails less often than one that's tuned to the rate.
pub proof fn tuned_fails_least(table: Table, other: Table, rate: Chance) {
  require identical(table.code, other.code), table.is_best_for(:at_rate(rate))
  claim failure_share(table, rate) <= failure_share(other, rate)

  share_by_size(table, rate, pattern_count(table.code.positions))
  share_by_size(other, rate, pattern_count(table.code.positions))
  tuned_leads(table, other, rate, table.by_signal.size)
  lead_is_the_gap(table, other, rate, table.code.positions + 1)
}

// No other table fails less often than the one for low noise, as the rate nears zero: at the
// smallest size where their failures differ, it has fewer.
pub proof fn low_noise_fails_least(table: Table, other: Table, size: Int) {
  spec all = pattern_count(table.code.positions)

  require identical(table.code, other.code),
    table.is_best_for(:low_noise),
    0 <= size <= max_positions
  require every smaller in 0..size {
    count_below(table, all, smaller, false) == count_below(other, all, smaller, false)
  }

  claim count_below(table, all, size, false) <= count_below(other, all, size, false)

  low_noise_leads(table, other, table.by_signal.size)
  ahead_after_ties(table, other, size)
  failures_are_the_rest(table, other, size)
}
