// Sorts all of a code's errors into groups. Two errors are in one group if they differ by a product
// of checks: they then give the same signal, and have the same effect on the stored information. A
// correction undoes its own group, and no other.
part proofs/groups

import ./bias { Bias }
import ./code {
  Code, is_product, products_are_closed, products_are_silent, signal_of, signals_are_faithful,
}
import ./pauli {
  Counts, Pauli, conflicts, identity, max_positions, no_counts, pattern_count, product, weight,
}

// The groups of one signal: how many errors of each weight a group has, and its lightest error.
// With even shares, groups with equal counts are equally likely, so only the first is kept.
pub type Candidates = Map<Counts, Pauli>

// Each candidate is filed under its own signal, with its own group's counts.
pub spec fn is_filed_right(code: Code, by_signal: [Candidates]) -> Bool {
  every signal, candidates in by_signal {
    every counts, error in candidates {
      error < pattern_count(code.positions)
        and signal_of(code.independent, error) == signal
        and counts == count_group(code.products.keys(), error)
    }
  }
}

// The group of `error`, or one with the same counts, is a candidate for its signal.
pub spec fn is_listed(code: Code, by_signal: [Candidates], error: Pauli) -> Bool {
  signal = signal_of(code.independent, error)
  0 <= signal < by_signal.size and by_signal[signal].has(count_group(code.products.keys(), error))
}

pub type Groups { pub readonly code: Code, pub readonly by_signal: List<Candidates> }
  claim @by_signal.size == 1 << @code.independent.size
  claim is_filed_right(@code, @by_signal)
  claim every error in 0..pattern_count(@code.positions) { is_listed(@code, @by_signal, error) }

// Lists every error, lightest first and then alphabetically, which is the order that breaks ties.
fn lightest_first(code: Code) -> List<Pauli> {
  claim every error in 0..pattern_count(code.positions) { result.has(error) }
  claim every error in result { error < pattern_count(code.positions) }

  var errors: List<Pauli> = List.filled_by(pattern_count(code.positions), error => error)
  errors.sort_by_int(error => weight(error))
  errors
}

// Counts the errors of each weight in the group of `error`.
pub fn count_group(products: [Pauli], error: Pauli) -> Counts {
  claim never panics
  claim every size in 0..=max_positions {
    result[size] == products.count(factor => weight(product(error, factor)) == size)
  }

  var counts = no_counts
  for factor in products { counts[weight(product(error, factor))] += 1 }

  counts
}

pub fn Groups.new(take code: Code) -> Groups {
  claim identical(result.code, old code)

  products = code.products.keys()
  var by_signal = List.filled(code.signal_count(), Candidates())
  var is_grouped = List.filled(pattern_count(code.positions), false)
  errors = lightest_first(code)
  for at, error in errors {
    invariant is_filed_right(code, by_signal)
    invariant every done in errors[..at] { is_listed(code, by_signal, done) }
    invariant every marked: Pauli {
      if marked < is_grouped.size and is_grouped[marked] { is_listed(code, by_signal, marked) }
    }

    if is_grouped[error] { continue }
    _ = by_signal[code.signal(error)].get_or_insert(count_group(products, error), error)
    for factor in products {
      proof members_are_alike(code, error, factor)
      is_grouped[product(error, factor)] = true
    }
  }

  Groups { code, by_signal }
}

// The errors that are in one group with `error`.
pub spec fn group_of(products: [Pauli], error: Pauli) -> [Pauli] {
  products.map(factor => product(error, factor))
}

pub proof fn groups_fit(code: Code, leader: Pauli) {
  require leader < pattern_count(code.positions)
  claim every error in group_of(code.products.keys(), leader) {
    error < pattern_count(code.positions) and weight(error) <= code.positions
  }
}

// Errors that differ by a product of checks have the same group.
pub proof fn one_group(code: Code, a: Pauli, b: Pauli, bias: Bias, size: Int) {
  spec products = code.products.keys()

  require code.products.has(product(a, b))

  claim bias.odds_of_size(group_of(products, a), size)
    == bias.odds_of_size(group_of(products, b), size)
  claim count_group(products, a) == count_group(products, b)

  members_are_alike(code, a, product(a, b))
  same_worth(code, b, product(a, b), error => if weight(error) == size {
    bias.odds(error)
  } else {
    0
  })
}

// Each leader is filed under its own signal.
pub spec fn are_filed_right(code: Code, leaders: [List<Pauli>]) -> Bool {
  leaders.size == 1 << code.independent.size and every signal, filed in leaders {
    every leader in filed {
      leader < pattern_count(code.positions) and signal_of(code.independent, leader) == signal
    }
  }
}

// The group of `error` has a leader among those of its signal.
pub spec fn is_led(code: Code, leaders: [List<Pauli>], error: Pauli) -> Bool {
  signal = signal_of(code.independent, error)
  0 <= signal < leaders.size
    and any leader in leaders[signal] { code.products.has(product(leader, error)) }
}

// Lists each signal's groups by their lightest errors, and leaves none out, since a bias can tell
// apart groups with equal counts. There may be a million, so a run with no bias doesn't list them.
pub fn all_leaders(code: Code) -> List<List<Pauli>> {
  claim are_filed_right(code, result)
  claim every error in 0..pattern_count(code.positions) { is_led(code, result, error) }

  products = code.products.keys()
  var leaders = List.filled(code.signal_count(), List<Pauli>())
  var is_grouped = List.filled(pattern_count(code.positions), false)
  errors = lightest_first(code)
  for at, error in errors {
    invariant are_filed_right(code, leaders)
    invariant every done in errors[..at] { is_led(code, leaders, done) }
    invariant every marked: Pauli {
      if marked < is_grouped.size and is_grouped[marked] { is_led(code, leaders, marked) }
    }

    if is_grouped[error] { continue }
    spec before = leaders
    leaders[code.signal(error)].push(error)
    prove every other: Pauli {
      if is_led(code, before, other) { is_led(code, leaders, other) }
    } by {
      one_more_leader(code, before, leaders, other)
    }

    prove every factor in products { is_led(code, leaders, product(error, factor)) } by {
      leads_its_group(code, leaders, error, factor)
    }

    prove is_led(code, leaders, error) by { leads_its_group(code, leaders, error, identity) }
    for factor in products { is_grouped[product(error, factor)] = true }
  }

  leaders
}

// Whether this error trips no check, and yet changes the stored information.
spec fn slips_through(code: Code, error: Pauli) -> Bool {
  not is_product(code.checks, error) and every check in code.checks { not conflicts(check, error) }
}

// The weight of a group's lightest error.
fn least_weight(counts: Counts) -> Int {
  claim 0 <= result <= max_positions and counts[result] > 0
  claim every size in 0..result { counts[size] <= 0 }

  counts.find_where(count => count > 0) else panic("a group isn't empty")
}

// The weight of the lightest error that slips through. A code that stores nothing has none.
pub fn Groups.distance(self) -> Int? {
  spec all = pattern_count(@code.positions)
  claim every error in 0..all {
    if slips_through(@code, error) { result is some(least) and least <= weight(error) }
  }

  claim if result is some(least) {
    any error in 0..all { slips_through(@code, error) and weight(error) == least }
  }

  // Only the group of the checks' products has an error of weight 0.
  harmful = @by_signal[0].keys().filter(counts => counts[0] == 0)
  weights = harmful.map(counts => least_weight(counts))
  prove every error in 0..all {
    if slips_through(@code, error) {
      any size in weights { size <= weight(error) }
    }
  } by {
    slipping(@code, error)
    prove is_listed(@code, @by_signal, error)
    prove harmful.has(count_group(@code.products.keys(), error))
  }

  prove every at, size in weights {
    any error in 0..all { slips_through(@code, error) and weight(error) == size }
  } by {
    prove @by_signal[0].has(harmful[at])
    has_member(@code, @by_signal[0][harmful[at]], size)
  }

  weights.min()
}
