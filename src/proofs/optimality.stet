part of optimality

// The group that a signal's correction undoes.
spec fn undone_by(table: Table, signal: Int) -> [Pauli] {
  group_of(table.code.products.keys(), table.by_signal.get(signal) else identity)
}

// The worth of the errors below `end` that differ from `correction` by a factor.
spec fn worth_near(factors: [Pauli], correction: Pauli, end: Int, worth: fn(Pauli) -> Int) -> Int {
  range_list(0, end)
    .sum(error => if factors.has(product(error, correction)) { worth(error) } else { 0 })
}

proof fn near_is_group(
  factors: [Pauli],
  correction: Pauli,
  positions: Positions,
  worth: fn(Pauli) -> Int,
) {
  require factors.all_distinct(factor => factor), correction < pattern_count(positions)
  require every factor in factors { factor < pattern_count(positions) }
  claim worth_near(factors, correction, pattern_count(positions), worth)
    == group_of(factors, correction).sum(worth)
  decreases factors.size

  if factors.last() is some(last) {
    rest = factors[..factors.size - 1]
    near_is_group(rest, correction, positions, worth)
    prove every error: Pauli {
      (product(error, correction) == last) == (error == product(correction, last))
    }

    sum_differs_at(
      range_list(0, pattern_count(positions)),
      product(correction, last),
      error => if factors.has(product(error, correction)) { worth(error) } else { 0 },
      error => if rest.has(product(error, correction)) { worth(error) } else { 0 },
    )
  }
}

// The worth of the errors below `end` that have one of the first signals, and are undone.
spec fn worth_early(table: Table, signals: Int, end: Int, worth: fn(Pauli) -> Int) -> Int {
  range_list(0, end)
    .sum(
      error => if signal_of(table.code.independent, error) < signals and is_undone(table, error) {
        worth(error)
      } else {
        0
      }
    )
}

proof fn one_more_early(table: Table, signals: Int, error: Pauli, worth: fn(Pauli) -> Int) {
  claim worth_early(table, signals, error + 1, worth)
    == worth_early(table, signals, error, worth)
      + if signal_of(table.code.independent, error) < signals and is_undone(table, error) {
        worth(error)
      } else {
        0
      }
}

proof fn one_more_near(factors: [Pauli], correction: Pauli, error: Pauli, worth: fn(Pauli) -> Int) {
  claim worth_near(factors, correction, error + 1, worth)
    == worth_near(factors, correction, error, worth)
      + if factors.has(product(error, correction)) { worth(error) } else { 0 }
}

proof fn one_more_signal(table: Table, signal: Int, end: Int, worth: fn(Pauli) -> Int) {
  require 0 <= signal < table.by_signal.size, 0 <= end <= pattern_count(table.code.positions)
  claim worth_early(table, signal + 1, end, worth)
    == worth_early(table, signal, end, worth)
      + worth_near(table.code.products.keys(), table.by_signal[signal], end, worth)
  decreases end

  if end > 0 {
    one_more_signal(table, signal, end - 1, worth)
    correction = table.by_signal[signal]
    one_more_early(table, signal, end - 1, worth)
    one_more_early(table, signal + 1, end - 1, worth)
    one_more_near(table.code.products.keys(), correction, end - 1, worth)
    if table.code.products.has(product(end - 1, correction)) {
      products_are_silent(table.code, correction, product(end - 1, correction))
      prove product(correction, product(end - 1, correction)) == end - 1
      prove signal_of(table.code.independent, end - 1) == signal and is_undone(table, end - 1)
    } else {
      prove signal_of(table.code.independent, end - 1) != signal or not is_undone(table, end - 1)
    }
  }
}

proof fn undone_signal_by_signal(table: Table, signals: Int, worth: fn(Pauli) -> Int) {
  spec all = pattern_count(table.code.positions)

  require 0 <= signals <= table.by_signal.size

  claim worth_early(table, signals, all, worth)
    == range_list(0, signals).sum(signal => undone_by(table, signal).sum(worth))

  decreases signals

  if signals > 0 {
    undone_signal_by_signal(table, signals - 1, worth)
    one_more_signal(table, signals - 1, all, worth)
    near_is_group(
      table.code.products.keys(),
      table.by_signal[signals - 1],
      table.code.positions,
      worth,
    )
  }
}

proof fn each_is_undone_or_not(table: Table, end: Int, worth: fn(Pauli) -> Int) {
  require 0 <= end <= pattern_count(table.code.positions)
  claim errors_below(table, end, false).sum(worth)
      + worth_early(table, table.by_signal.size, end, worth)
    == range_list(0, end).sum(error => worth(error))
  decreases end

  if end > 0 {
    each_is_undone_or_not(table, end - 1, worth)
    one_more_listed(table, end - 1, false)
    prove signal_of(table.code.independent, end - 1) < table.by_signal.size
  }
}

// Whatever each error is worth, a table fails on the worth of all, less that of its groups.
proof fn failures_are_the_rest(table: Table, worth: fn(Pauli) -> Int) {
  claim failures(table).sum(worth)
    == range_list(0, pattern_count(table.code.positions)).sum(error => worth(error))
      - range_list(0, table.by_signal.size).sum(signal => undone_by(table, signal).sum(worth))

  undone_signal_by_signal(table, table.by_signal.size, worth)
  each_is_undone_or_not(table, pattern_count(table.code.positions), worth)
}

proof fn mass_is_the_rest(table: Table, rate: Chance, bias: Bias) {
  spec positions = table.code.positions

  claim failure_mass(table, rate, bias)
    == range_list(0, pattern_count(positions))
        .sum(error => error_mass(rate, bias, positions, error))
      - range_list(0, table.by_signal.size)
        .sum(signal => joint_mass(rate, bias, positions, undone_by(table, signal)))

  failures_are_the_rest(table, error => error_mass(rate, bias, positions, error))
}

// Another table's correction is itself an error with that signal, so it's no better a guess.
proof fn no_group_is_better(table: Table, other: Table, goal: Goal, bias: Bias, signal: Int) {
  require identical(table.code, other.code), table.is_best_for(goal, bias)
  require 0 <= signal < table.by_signal.size
  claim not goal.is_better(bias, table.code, other.by_signal[signal], table.by_signal[signal])
}

// How much more of the errors of this size `table` undoes than `other` does, for one signal.
spec fn margin(table: Table, other: Table, bias: Bias, signal: Int, size: Int) -> Int {
  bias.odds_of_size(undone_by(table, signal), size)
    - bias.odds_of_size(undone_by(other, signal), size)
}

proof fn margins_add_up(table: Table, other: Table, bias: Bias, size: Int) {
  require identical(table.code, other.code)
  claim bias.odds_of_size(failures(other), size) - bias.odds_of_size(failures(table), size)
    == range_list(0, table.by_signal.size).sum(signal => margin(table, other, bias, signal, size))

  failures_are_the_rest(table, error => if weight(error) == size { bias.odds(error) } else { 0 })
  failures_are_the_rest(other, error => if weight(error) == size { bias.odds(error) } else { 0 })
}

// Each signal's correction is at least as good as the other table's, from this size on.
spec fn is_ahead(table: Table, other: Table, bias: Bias, size: Int) -> Bool {
  every signal in 0..table.by_signal.size {
    low_noise_margin(bias, undone_by(other, signal), undone_by(table, signal), size) <= 0
  }
}

proof fn none_is_behind(table: Table, other: Table, bias: Bias, size: Int) {
  spec total =
    range_list(0, table.by_signal.size).sum(signal => margin(table, other, bias, signal, size))

  require is_ahead(table, other, bias, size), size <= max_positions

  claim total >= 0
  claim if total == 0 { is_ahead(table, other, bias, size + 1) }

  nothing_cancels(table.by_signal.size, signal => margin(table, other, bias, signal, size))
  if total == 0 {
    prove every signal in 0..table.by_signal.size {
      low_noise_margin(bias, undone_by(other, signal), undone_by(table, signal), size + 1) <= 0
    }
  }
}

proof fn nothing_cancels(end: Int, term: fn(Int) -> Int) {
  require every at in 0..end { term(at) >= 0 }
  claim range_list(0, end).sum(term) >= 0
  claim every at in 0..end { term(at) <= range_list(0, end).sum(term) }
  decreases end

  if end > 0 { nothing_cancels(end - 1, term) }
}

// No signal is behind at the first size, so if the tables tie there, every signal does. And so on.
proof fn ahead_after_ties(table: Table, other: Table, bias: Bias, size: Int) {
  require identical(table.code, other.code), table.is_best_for(:low_noise, bias)
  require 0 <= size <= max_positions
  require every smaller in 0..size {
    bias.odds_of_size(failures(table), smaller) == bias.odds_of_size(failures(other), smaller)
  }

  claim is_ahead(table, other, bias, size)

  decreases size

  if size > 0 {
    ahead_after_ties(table, other, bias, size - 1)
    margins_add_up(table, other, bias, size - 1)
    none_is_behind(table, other, bias, size - 1)
  } else {
    // From the first size on, that's what makes a table the best for low noise.
    prove every signal in 0..table.by_signal.size {
      low_noise_margin(bias, undone_by(other, signal), undone_by(table, signal), 0) <= 0
    } by {
      no_group_is_better(table, other, :low_noise, bias, signal)
    }
  }
}

proof fn one_more_worth(table: Table, error: Pauli, outcome: Bool, worth: fn(Pauli) -> Int) {
  claim errors_below(table, error + 1, outcome).sum(worth)
    == errors_below(table, error, outcome).sum(worth)
      + if is_undone(table, error) == outcome { worth(error) } else { 0 }

  one_more_listed(table, error, outcome)
}

proof fn outcomes_add_up(table: Table, end: Int, worth: fn(Pauli) -> Int) {
  require 0 <= end <= pattern_count(table.code.positions)
  claim errors_below(table, end, true).sum(worth) + errors_below(table, end, false).sum(worth)
    == range_list(0, end).sum(error => worth(error))
  decreases end

  if end > 0 {
    outcomes_add_up(table, end - 1, worth)
    one_more_worth(table, end - 1, true, worth)
    one_more_worth(table, end - 1, false, worth)
  }
}

proof fn listed_by_signal(table: Table, signals: Int, rate: Chance, bias: Bias) {
  spec positions = table.code.positions
  spec products = table.code.products.keys()

  require 0 <= signals <= table.by_signal.size

  claim range_list(0, signals)
      .sum(signal => joint_mass(rate, bias, positions, undone_by(table, signal)))
    == table.by_signal[..signals].sum(
      correction => joint_mass(rate, bias, positions, group_of(products, correction))
    )

  decreases signals

  if signals > 0 { listed_by_signal(table, signals - 1, rate, bias) }
}
