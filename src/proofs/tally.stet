// Why the best guess for each signal makes the table that fails least. A table undoes the groups of
// its corrections and nothing else, so two tables can be compared one signal at a time.
part of tally

// The share of the failures below `end` whose weight is below `sizes`, added up size by size.
spec fn failed_share(table: Table, rate: Chance, end: Int, sizes: Int) -> Int {
  require 0 <= end <= pattern_count(table.code.positions)

  if sizes <= 0 { return 0 }
  failed_share(table, rate, end, sizes - 1)
    + size_share(rate, even(), table.code.positions, sizes - 1) * count_below(
      table,
      end,
      sizes - 1,
      false,
    )
}

proof fn one_more_error(table: Table, rate: Chance, error: Pauli, sizes: Int) {
  require error < pattern_count(table.code.positions)
  claim failed_share(table, rate, error + 1, sizes)
    == failed_share(table, rate, error, sizes)
      + if weight(error) < sizes { failing_share(table, rate, error) } else { 0 }
  decreases sizes

  if sizes > 0 {
    one_more_error(table, rate, error, sizes - 1)
    prove count_below(table, error + 1, sizes - 1, false)
      == count_below(table, error, sizes - 1, false)
        + if weight(error) == sizes - 1 and not is_undone(table, error) { 1 } else { 0 }
  }
}

proof fn no_errors(table: Table, rate: Chance, sizes: Int) {
  claim failed_share(table, rate, 0, sizes) == 0
}

// Adding up the shares size by size is the same as adding them up error by error.
proof fn share_by_size(table: Table, rate: Chance, end: Int) {
  spec positions = table.code.positions

  require 0 <= end <= pattern_count(positions)

  claim failed_share(table, rate, end, positions + 1)
    == range_list(0, end).sum(error => failing_share(table, rate, error))

  decreases end

  if end > 0 {
    share_by_size(table, rate, end - 1)
    pauli.width_laws(end - 1, end - 1, positions)
    one_more_error(table, rate, end - 1, positions + 1)
  } else {
    no_errors(table, rate, positions + 1)
  }
}

proof fn share_of_counts(tally: Tally, table: Table, rate: Chance, sizes: Int) {
  require tally.is_count_of(table), 0 <= sizes <= table.code.positions + 1
  claim failed_share(table, rate, pattern_count(table.code.positions), sizes)
    == range_list(0, sizes)
      .sum(size => size_share(rate, even(), table.code.positions, size) * tally.failed[size])
  decreases sizes

  if sizes > 0 { share_of_counts(tally, table, rate, sizes - 1) }
}

// Counts the errors below `end` that have this weight, and differ from `correction` by a factor.
spec fn count_near(factors: [Pauli], correction: Pauli, end: Int, size: Int) -> Int {
  range_list(0, end)
    .count(error => weight(error) == size and factors.has(product(error, correction)))
}

proof fn near_is_group(factors: [Pauli], correction: Pauli, positions: Positions, size: Int) {
  require factors.all_distinct(factor => factor), correction < pattern_count(positions)
  require every factor in factors { factor < pattern_count(positions) }
  claim count_near(factors, correction, pattern_count(positions), size)
    == factors.count(factor => weight(product(correction, factor)) == size)
  decreases factors.size

  if factors.last() is some(last) {
    rest = factors[..factors.size - 1]
    near_is_group(rest, correction, positions, size)
    prove every error: Pauli {
      (product(error, correction) == last) == (error == product(correction, last))
    }

    count_differs_at(
      range_list(0, pattern_count(positions)),
      product(correction, last),
      error => weight(error) == size and factors.has(product(error, correction)),
      error => weight(error) == size and rest.has(product(error, correction)),
    )
  }
}

// The counts of the group that a signal's correction undoes.
spec fn group_of(table: Table, signal: Int) -> Counts {
  count_group(table.code.products.keys(), table.by_signal.get(signal) else identity)
}

// Counts the errors of this weight in the groups of the first signals' corrections.
spec fn undone_by(table: Table, signals: Int, size: Int) -> Int {
  require 0 <= size <= max_positions

  if signals <= 0 {
    0
  } else {
    undone_by(table, signals - 1, size) + group_of(table, signals - 1)[size]
  }
}

// Counts the errors below `end` that have this weight and one of the first signals, and are undone.
spec fn count_early(table: Table, signals: Int, end: Int, size: Int) -> Int {
  range_list(0, end).count(
    error => weight(error) == size
      and signal_of(table.code.independent, error) < signals
      and is_undone(table, error)
  )
}

proof fn count_one_more_signal(table: Table, signal: Int, end: Int, size: Int) {
  require 0 <= signal < table.by_signal.size, 0 <= end <= pattern_count(table.code.positions)
  claim count_early(table, signal + 1, end, size)
    == count_early(table, signal, end, size)
      + count_near(table.code.products.keys(), table.by_signal[signal], end, size)
  decreases end

  if end > 0 {
    count_one_more_signal(table, signal, end - 1, size)
    correction = table.by_signal[signal]
    if table.code.products.has(product(end - 1, correction)) {
      products_are_silent(table.code, correction, product(end - 1, correction))
      prove product(correction, product(end - 1, correction)) == end - 1
      prove signal_of(table.code.independent, end - 1) == signal and is_undone(table, end - 1)
    } else {
      prove signal_of(table.code.independent, end - 1) != signal or not is_undone(table, end - 1)
    }
  }
}

proof fn undone_signal_by_signal(table: Table, signals: Int, size: Int) {
  spec all = pattern_count(table.code.positions)

  require 0 <= signals <= table.by_signal.size, 0 <= size <= max_positions

  claim undone_by(table, signals, size) == count_early(table, signals, all, size)

  decreases signals

  if signals > 0 {
    undone_signal_by_signal(table, signals - 1, size)
    count_one_more_signal(table, signals - 1, all, size)
    near_is_group(
      table.code.products.keys(),
      table.by_signal[signals - 1],
      table.code.positions,
      size,
    )
  }
}

// One table fails on as many more errors of a size as the other's groups have more.
proof fn failures_are_the_rest(table: Table, other: Table, size: Int) {
  spec all = pattern_count(table.code.positions)
  spec signals = table.by_signal.size

  require identical(table.code, other.code), 0 <= size <= max_positions

  claim count_below(other, all, size, false) - count_below(table, all, size, false)
    == lead(table, other, signals, size)

  undone_signal_by_signal(table, signals, size)
  undone_signal_by_signal(other, signals, size)
}

// How many more errors of this weight `table` undoes than `other` does, over the first signals.
spec fn lead(table: Table, other: Table, signals: Int, size: Int) -> Int {
  require 0 <= size <= max_positions

  undone_by(table, signals, size) - undone_by(other, signals, size)
}

spec fn lead_share(table: Table, other: Table, rate: Chance, signals: Int, sizes: Int) -> Int {
  require sizes <= table.code.positions + 1

  if sizes <= 0 { return 0 }
  lead_share(table, other, rate, signals, sizes - 1)
    + size_share(rate, even(), table.code.positions, sizes - 1) * lead(
      table,
      other,
      signals,
      sizes - 1,
    )
}

proof fn no_lead(table: Table, other: Table, rate: Chance, sizes: Int) {
  require sizes <= table.code.positions + 1
  claim lead_share(table, other, rate, 0, sizes) == 0
}

proof fn lead_one_more_signal(
  table: Table,
  other: Table,
  rate: Chance,
  signal: Int,
  ours: Counts,
  theirs: Counts,
  sizes: Int,
) {
  spec positions = table.code.positions

  require 0 <= signal, 0 <= sizes <= positions + 1
  require ours == group_of(table, signal), theirs == group_of(other, signal)

  claim lead_share(table, other, rate, signal + 1, sizes)
      - lead_share(table, other, rate, signal, sizes)
    == range_list(0, sizes).sum(size => size_share(rate, even(), positions, size) * ours[size])
      - range_list(0, sizes).sum(size => size_share(rate, even(), positions, size) * theirs[size])

  decreases sizes

  if sizes > 0 {
    lead_one_more_signal(table, other, rate, signal, ours, theirs, sizes - 1)
    prove lead(table, other, signal + 1, sizes - 1)
      == lead(table, other, signal, sizes - 1) + ours[sizes - 1] - theirs[sizes - 1]
  }
}

// Another table's correction is itself an error with that signal, so it's no better a guess.
proof fn no_group_is_better(table: Table, other: Table, goal: Goal, signal: Int) {
  require identical(table.code, other.code), table.is_best_for(goal)
  require 0 <= signal < table.by_signal.size
  claim not goal.is_better(table.code.positions, group_of(other, signal), group_of(table, signal))
}

proof fn tuned_leads(table: Table, other: Table, rate: Chance, signals: Int) {
  spec positions = table.code.positions

  require identical(table.code, other.code), table.is_best_for(:at_rate(rate))
  require 0 <= signals <= table.by_signal.size

  claim lead_share(table, other, rate, signals, positions + 1) >= 0

  decreases signals

  if signals > 0 {
    ours = group_of(table, signals - 1)
    theirs = group_of(other, signals - 1)
    tuned_leads(table, other, rate, signals - 1)
    lead_one_more_signal(table, other, rate, signals - 1, ours, theirs, positions + 1)
    no_group_is_better(table, other, :at_rate(rate), signals - 1)  // This signal adds to the lead.
  } else {
    no_lead(table, other, rate, positions + 1)
  }
}

proof fn lead_is_the_gap(table: Table, other: Table, rate: Chance, sizes: Int) {
  spec all = pattern_count(table.code.positions)

  require identical(table.code, other.code), 0 <= sizes <= table.code.positions + 1

  claim failed_share(other, rate, all, sizes) - failed_share(table, rate, all, sizes)
    == lead_share(table, other, rate, table.by_signal.size, sizes)

  decreases sizes

  if sizes > 0 {
    lead_is_the_gap(table, other, rate, sizes - 1)
    failures_are_the_rest(table, other, sizes - 1)
  }
}

// At the first size from `from` on where the tables differ, `table` undoes more.
spec fn is_ahead(table: Table, other: Table, signals: Int, from: Int) -> Bool {
  decreases max_positions + 1 - from

  if from < 0 or from > max_positions { return true }
  gap = lead(table, other, signals, from)
  gap > 0 or (gap == 0 and is_ahead(table, other, signals, from + 1))
}

proof fn stays_ahead(table: Table, other: Table, signal: Int, from: Int) {
  spec ours = group_of(table, signal)
  spec theirs = group_of(other, signal)

  require 0 <= signal, 0 <= from <= max_positions + 1, is_ahead(table, other, signal, from)
  require not (theirs > ours), every size in 0..from { ours[size] == theirs[size] }

  claim is_ahead(table, other, signal + 1, from)

  decreases max_positions + 1 - from

  if from <= max_positions {
    if lead(table, other, signal + 1, from) == 0 { stays_ahead(table, other, signal, from + 1) }
  }
}

proof fn low_noise_leads(table: Table, other: Table, signals: Int) {
  require identical(table.code, other.code), table.is_best_for(:low_noise)
  require 0 <= signals <= table.by_signal.size
  claim is_ahead(table, other, signals, 0)
  decreases signals

  if signals > 0 {
    low_noise_leads(table, other, signals - 1)
    no_group_is_better(table, other, :low_noise, signals - 1)  // This signal keeps it ahead.
    stays_ahead(table, other, signals - 1, 0)
  }
}

proof fn ahead_after_ties(table: Table, other: Table, size: Int) {
  spec all = pattern_count(table.code.positions)

  require identical(table.code, other.code), 0 <= size <= max_positions
  require is_ahead(table, other, table.by_signal.size, 0)
  require every smaller in 0..size {
    count_below(table, all, smaller, false) == count_below(other, all, smaller, false)
  }

  claim is_ahead(table, other, table.by_signal.size, size)

  decreases size

  if size > 0 {
    ahead_after_ties(table, other, size - 1)
    failures_are_the_rest(table, other, size - 1)
  }
}
