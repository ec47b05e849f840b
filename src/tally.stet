// Tries a table of corrections on every error.
import ./code { is_product, signal_of }
import ./corrections { Table }
import ./pauli { Counts, Pauli, max_positions, no_counts, pattern_count, product, weight }

pub data Tally { corrected: Counts, failed: Counts }

// Whether this error differs from its correction only by a product of checks.
spec fn is_undone(table: Table, error: Pauli) -> Bool {
  table.by_signal.get(signal_of(table.code.independent, error)) is some(correction)
    and is_product(table.code.checks, product(error, correction))
}

// Counts the errors below `end` that have this weight and this outcome.
spec fn count_below(table: Table, end: Int, size: Int, outcome: Bool) -> Int {
  range_list(0, end).count(error => weight(error) == size and is_undone(table, error) == outcome)
}

pub spec fn Tally.is_count_of(self, table: Table) -> Bool {
  all = pattern_count(table.code.positions)
  every size in 0..=max_positions {
    @corrected[size] == count_below(table, all, size, true)
      and @failed[size] == count_below(table, all, size, false)
  }
}

pub fn Tally.new(table: Table) -> Tally {
  claim result.corrected.sum() + result.failed.sum() == 4.power(table.code.positions)
  claim result.is_count_of(table)

  var corrected = no_counts, failed = no_counts
  for error in 0..pattern_count(table.code.positions) {
    invariant corrected.sum() + failed.sum() == error
    invariant every size in 0..=max_positions {
      corrected[size] == count_below(table, error, size, true)
        and failed[size] == count_below(table, error, size, false)
    }

    if table.code.is_corrected(error, table.correction_for(error)) {
      corrected[weight(error)] += 1
    } else {
      failed[weight(error)] += 1
    }
  }

  Tally { corrected, failed }
}
