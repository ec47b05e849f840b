// Tries a table of corrections on every error, and counts the outcomes by size.
part proofs/tally

import ./bias { Bias }
import ./corrections { Table }
import ./odds { Odds, are_odds_of, even_odds, kind_of, odds_by_kind }
import ./outcomes { errors_below, failures, is_undone, one_more_listed, successes }
import ./pauli { Counts, Pauli, max_positions, no_counts, pattern_count, weight }

pub data Tally { corrected: Counts, failed: Counts }

// Counts the errors below `end` that have this weight and this outcome.
spec fn count_below(table: Table, end: Int, size: Int, outcome: Bool) -> Int {
  range_list(0, end).count(error => weight(error) == size and is_undone(table, error) == outcome)
}

pub spec fn Tally.is_count_of(self, table: Table) -> Bool {
  all = pattern_count(table.code.positions)
  every size in 0..=max_positions {
    @corrected[size] == count_below(table, all, size, true)
      and @failed[size] == count_below(table, all, size, false)
  }
}

// Most of the time goes to counting bits, which `simd` lets the processor do in one instruction.
pub simd fn Tally.new(table: Table) -> Tally {
  claim result.corrected.sum() + result.failed.sum() == 4.power(table.code.positions)
  claim result.is_count_of(table)

  var corrected = no_counts, failed = no_counts
  for error in 0..pattern_count(table.code.positions) {
    invariant corrected.sum() + failed.sum() == error
    invariant every size in 0..=max_positions {
      corrected[size] == count_below(table, error, size, true)
        and failed[size] == count_below(table, error, size, false)
    }

    if table.code.is_corrected(error, table.correction_for(error)) {
      corrected[weight(error)] += 1
    } else {
      failed[weight(error)] += 1
    }
  }

  Tally { corrected, failed }
}

// A tally in which each error counts for its odds under a bias.
pub data Weighed { corrected: Odds, failed: Odds }

pub fn Tally.weigh(self, table: Table, bias: Bias) -> Weighed {
  proved require @is_count_of(table)
  claim are_odds_of(result.corrected, successes(table), bias)
  claim are_odds_of(result.failed, failures(table), bias)

  // This is the shortcut for equal shares, whose odds are the counts.
  if bias.is_even() {
    prove every size in 0..=max_positions {
      bias.odds_of_size(successes(table), size) == @corrected[size]
        and bias.odds_of_size(failures(table), size) == @failed[size]
    } by {
      even_odds_are_counts(self, table, bias, size)
    }

    return Weighed { corrected: even_odds(@corrected), failed: even_odds(@failed) }
  }

  by_kind = odds_by_kind(bias, table.code.positions)
  var corrected = even_odds(no_counts), failed = even_odds(no_counts)
  for error in 0..pattern_count(table.code.positions) {
    invariant are_odds_of(corrected, errors_below(table, error, true), bias)
    invariant are_odds_of(failed, errors_below(table, error, false), bias)

    proof one_more_error(table, bias, error, true)
    proof one_more_error(table, bias, error, false)
    prove by_kind[kind_of(error)].value() == bias.odds(error)
    size = weight(error)
    if table.code.is_corrected(error, table.correction_for(error)) {
      corrected[size] = corrected[size].add(by_kind[kind_of(error)])
    } else {
      failed[size] = failed[size].add(by_kind[kind_of(error)])
    }
  }

  Weighed { corrected, failed }
}

// With even shares, the odds of each outcome are the counts that the report gives.
pub proof fn even_odds_are_counts(tally: Tally, table: Table, bias: Bias, size: Int) {
  require bias.is_even(), tally.is_count_of(table), 0 <= size <= max_positions
  claim bias.odds_of_size(successes(table), size) == tally.corrected[size]
  claim bias.odds_of_size(failures(table), size) == tally.failed[size]

  // For each outcome, the odds count its list of errors, and so does the tally.
  bias.even_odds_count(successes(table), size)
  bias.even_odds_count(failures(table), size)
  listed_as_counted(table, pattern_count(table.code.positions), size, true)
  listed_as_counted(table, pattern_count(table.code.positions), size, false)
}
