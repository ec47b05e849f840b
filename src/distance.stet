// A code's distance: the size of the lightest error that does harm without being noticed.
part proofs/distance

import ./bias { even }
import ./code { Code, is_product, signal_of, signals_are_faithful }
import ./contenders { Contenders }
import ./groups { count_group, members_are_alike }
import ./pauli { Counts, Pauli, conflicts, identity, max_positions, pattern_count, product, weight }

// Whether this error trips no check, and yet changes the stored information.
spec fn slips_through(code: Code, error: Pauli) -> Bool {
  not is_product(code.checks, error) and every check in code.checks { not conflicts(check, error) }
}

// The weight of a group's lightest error.
fn least_weight(counts: Counts) -> Int {
  claim 0 <= result <= max_positions and counts[result] > 0
  claim every size in 0..result { counts[size] <= 0 }

  counts.find_where(count => count > 0) else panic("a group isn't empty")
}

// The weight of the lightest error that slips through. A code that stores nothing has none.
pub fn distance_of(contenders: Contenders) -> Int? {
  spec code = contenders.code
  spec all = pattern_count(code.positions)
  claim every error in 0..all {
    if slips_through(code, error) { result is some(least) and least <= weight(error) }
  }

  claim if result is some(least) {
    any error in 0..all { slips_through(code, error) and weight(error) == least }
  }

  // The contenders under any bias would do, since they have all the counts that the groups have.
  products = contenders.code.products.keys()
  unnoticed = contenders.by_signal(even(), :one_rate)[0]

  // Only the group of the checks' products has an error of weight 0.
  harmful = unnoticed.filter(leader => count_group(products, leader)[0] == 0)
  weights = harmful.map(leader => least_weight(count_group(products, leader)))
  prove every error in 0..all {
    if slips_through(code, error) {
      any size in weights { size <= weight(error) }
    }
  } by {
    slipping(code, error)
    prove any leader in harmful {
      count_group(products, leader) == count_group(products, error)
    }
  }

  prove every at, size in weights {
    any error in 0..all { slips_through(code, error) and weight(error) == size }
  } by {
    has_member(code, harmful[at], size)
  }

  weights.min()
}
