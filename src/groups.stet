// Sorts all of a code's errors into groups. Two errors are in one group if they differ by a product
// of checks: they then give the same signal, and have the same effect on the stored information. A
// correction undoes its own group, and no other. A group is named by its *leader*, which is its
// lightest error, and of those the alphabetically first.
part proofs/groups

import ./bias { Bias }
import ./code { Code, products_are_closed, products_are_silent, signal_of }
import ./pauli { Counts, Pauli, identity, max_positions, no_counts, pattern_count, product, weight }

// Counts the errors of each weight in the group of `error`.
pub fn count_group(products: [Pauli], error: Pauli) -> Counts {
  claim never panics
  claim every size in 0..=max_positions {
    result[size] == products.count(factor => weight(product(error, factor)) == size)
  }

  var counts = no_counts
  for factor in products { counts[weight(product(error, factor))] += 1 }

  counts
}

// The errors that are in one group with `error`.
pub spec fn group_of(products: [Pauli], error: Pauli) -> [Pauli] {
  products.map(factor => product(error, factor))
}

pub proof fn groups_fit(code: Code, leader: Pauli) {
  require leader < pattern_count(code.positions)
  claim every error in group_of(code.products.keys(), leader) {
    error < pattern_count(code.positions) and weight(error) <= code.positions
  }
}

// The groups of `a` and `b` have the same odds and the same counts at every size. So they tie at
// every rate, and in every tie-break but the order of their leaders.
pub spec fn always_tie(products: [Pauli], bias: Bias, a: Pauli, b: Pauli) -> Bool {
  count_group(products, a) == count_group(products, b) and every size in 0..=max_positions {
    bias.odds_of_size(group_of(products, a), size) == bias.odds_of_size(group_of(products, b), size)
  }
}

// Errors that differ by a product of checks have the same group.
pub proof fn one_group(code: Code, a: Pauli, b: Pauli, bias: Bias) {
  spec products = code.products.keys()

  require code.products.has(product(a, b))

  claim always_tie(products, bias, a, b)

  members_are_alike(code, a, product(a, b))
  prove every size in 0..=max_positions {
    bias.odds_of_size(group_of(products, a), size) == bias.odds_of_size(group_of(products, b), size)
  } by {
    same_worth(code, b, product(a, b), error => if weight(error) == size {
      bias.odds(error)
    } else {
      0
    })
  }
}

// For each signal, the leaders of some of its groups.
pub type Leaders = List<List<Pauli>>

pub spec fn are_filed_right(code: Code, leaders: [List<Pauli>]) -> Bool {
  leaders.size == 1 << code.independent.size and every signal, filed in leaders {
    every leader in filed {
      leader < pattern_count(code.positions) and signal_of(code.independent, leader) == signal
    }
  }
}

// The group of `error` is listed under its signal, or else another group with the same key is.
pub spec fn is_listed<K: Exact>(
  code: Code,
  key: fn(Pauli) -> K?,
  leaders: [List<Pauli>],
  error: Pauli,
) -> Bool {
  leaders.get(signal_of(code.independent, error)) is some(filed)
    and any leader in 0..pattern_count(code.positions) {
      code.products.has(product(leader, error)) and any kept in filed {
        kept == leader or (key(leader) is not none and key(kept) == key(leader))
      }
    }
}

// Lists every error, lightest first and then alphabetically, which is the order that breaks ties.
fn lightest_first(code: Code) -> List<Pauli> {
  claim every error in 0..pattern_count(code.positions) { result.has(error) }
  claim every error in result { error < pattern_count(code.positions) }

  var errors: List<Pauli> = List.filled_by(pattern_count(code.positions), error => error)
  errors.sort_by_int(error => weight(error))
  errors
}

// Lists each signal's groups, in the order of their leaders. There may be a million, so of those
// whose leaders have the same key, only the first is listed. A leader with no key always is.
pub fn leaders_by<K: Key + Copy>(code: Code, key: fn(Pauli) -> K?) -> Leaders {
  claim are_filed_right(code, result)
  claim every error in 0..pattern_count(code.positions) { is_listed(code, key, result, error) }

  products = code.products.keys()
  var leaders = List.filled(code.signal_count(), List<Pauli>())
  var keys = List.filled(code.signal_count(), Set<K>())
  var is_grouped = List.filled(pattern_count(code.positions), false)
  errors = lightest_first(code)
  for at, error in errors {
    invariant are_filed_right(code, leaders)
    invariant every signal, seen in keys {
      every found in seen {
        any kept in leaders[signal] { key(kept) == some(found) }
      }
    }

    invariant every done in errors[..at] { is_listed(code, key, leaders, done) }
    invariant every marked: Pauli {
      if marked < is_grouped.size and is_grouped[marked] { is_listed(code, key, leaders, marked) }
    }

    if is_grouped[error] { continue }
    spec before = leaders
    signal = code.signal(error)
    if key(error) is not some(found) or keys[signal].add(found) { leaders[signal].push(error) }
    prove every other: Pauli {
      if is_listed(code, key, before, other) { is_listed(code, key, leaders, other) }
    } by {
      one_more_leader(code, key, before, leaders, other)
    }

    prove every factor in products { is_listed(code, key, leaders, product(error, factor)) } by {
      stands_for_its_group(code, key, leaders, error, factor)
    }

    prove is_listed(code, key, leaders, error) by {
      stands_for_its_group(code, key, leaders, error, identity)
    }

    for factor in products { is_grouped[product(error, factor)] = true }
  }

  leaders
}
