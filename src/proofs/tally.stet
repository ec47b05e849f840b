// Why the best guess for each signal makes the table that fails least. A table undoes the groups of
// its corrections and nothing else, so two tables can be compared one signal at a time.
part of tally

// The group that a signal's correction undoes.
spec fn undone_by(table: Table, signal: Int) -> [Pauli] {
  group_of(table.code.products.keys(), table.by_signal.get(signal) else identity)
}

// Whatever each error is worth, a table fails on the worth of all, less that of its groups.
proof fn failures_are_the_rest(table: Table, worth: fn(Pauli) -> Int) {
  claim failures(table).sum(worth)
    == range_list(0, pattern_count(table.code.positions)).sum(error => worth(error))
      - range_list(0, table.by_signal.size).sum(signal => undone_by(table, signal).sum(worth))
}

// Another table's correction is itself an error with that signal, so it's no better a guess.
proof fn no_group_is_better(table: Table, other: Table, goal: Goal, bias: Bias, signal: Int) {
  require identical(table.code, other.code), table.is_best_for(goal, bias)
  require 0 <= signal < table.by_signal.size
  claim not goal.is_better(bias, table.code, other.by_signal[signal], table.by_signal[signal])
}

// How much more of the errors of this size `table` undoes than `other` does, for one signal.
spec fn lead(table: Table, other: Table, bias: Bias, signal: Int, size: Int) -> Int {
  bias.odds_of_size(undone_by(table, signal), size)
    - bias.odds_of_size(undone_by(other, signal), size)
}

proof fn leads_add_up(table: Table, other: Table, bias: Bias, size: Int) {
  require identical(table.code, other.code)
  claim bias.odds_of_size(failures(other), size) - bias.odds_of_size(failures(table), size)
    == range_list(0, table.by_signal.size).sum(signal => lead(table, other, bias, signal, size))

  failures_are_the_rest(table, error => if weight(error) == size { bias.odds(error) } else { 0 })
  failures_are_the_rest(other, error => if weight(error) == size { bias.odds(error) } else { 0 })
}

// No signal is behind at the first size, so if the tables tie there, every signal does. And so on.
proof fn ahead_after_ties(table: Table, other: Table, bias: Bias, size: Int) {
  require identical(table.code, other.code), table.is_best_for(:low_noise, bias)
  require 0 <= size <= max_positions
  require every smaller in 0..size {
    bias.odds_of_size(failures(table), smaller) == bias.odds_of_size(failures(other), smaller)
  }

  claim every signal in 0..table.by_signal.size {
    low_noise_lead(bias, undone_by(other, signal), undone_by(table, signal), size) <= 0
  }

  decreases size

  if size > 0 {
    ahead_after_ties(table, other, bias, size - 1)
    leads_add_up(table, other, bias, size - 1)
  } else {
    prove every signal in 0..table.by_signal.size {
      low_noise_lead(bias, undone_by(other, signal), undone_by(table, signal), 0) <= 0
    } by {
      no_group_is_better(table, other, :low_noise, bias, signal)
    }
  }
}
