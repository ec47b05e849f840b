// The groups that have to be weighed to find each signal's best, at any rate. Of groups that are
// sure to tie, only the first is a *contender*, which leaves few where there would be a million.
part proofs/contenders

import ./bias { Bias }
import ./code { Code, signal_of }
import ./groups {
  Leaders, always_tie, are_filed_right, count_group, group_of, is_listed, leaders_by, one_group,
}
import ./judge { counts_are_even_odds }
import ./odds { Kind, exact_odds, kind_gives_the_odds, kind_of, kind_size }
import ./pauli { Pauli, max_positions, pattern_count, product, weight }

// The signal of `error` has a contender that always ties with it.
pub spec fn has_contender(code: Code, bias: Bias, listed: [List<Pauli>], error: Pauli) -> Bool {
  listed.get(signal_of(code.independent, error)) is some(leaders)
    and any leader in leaders { always_tie(code.products.keys(), bias, leader, error) }
}

// A code's contenders. Those under equal shares are few, and every run needs them for the distance,
// so they're found once and kept. Any others are found when they're asked for.
pub type Contenders { pub readonly code: Code, under_equal_shares: Leaders }
  claim are_filed_right(@code, @under_equal_shares)
  claim every bias: Bias {
    every error in 0..pattern_count(@code.positions) {
      if bias.is_even() { has_contender(@code, bias, @under_equal_shares, error) }
    }
  }

// Under equal shares, groups are sure to tie if they have as many errors of each size.
pub fn Contenders.new(take code: Code) -> Contenders {
  claim identical(result.code, old code)

  products = code.products.keys()
  under_equal_shares = leaders_by(code, leader => some(count_group(products, leader)))
  prove every bias: Bias {
    every error in 0..pattern_count(code.positions) {
      if bias.is_even() { has_contender(code, bias, under_equal_shares, error) }
    }
  } by {
    if bias.is_even() {
      counts_leave_a_contender(code, bias, under_equal_shares, error)
    }
  }

  Contenders { code, under_equal_shares }
}

// How often the contenders will be weighed.
pub type Use = one_rate | many_rates

// Under any other bias, groups are sure to tie if they have as many errors of each kind. But
// sorting a group's kinds takes longer than weighing it once, so for one rate every group contends.
fn kinds_to_compare(products: [Pauli], leader: Pauli, use: Use) -> List<Kind>? {
  claim if result is some(kinds) {
    is_permutation(kinds, products.map(factor => kind_of(product(leader, factor))))
  }

  if use is :one_rate { return none }
  var kinds = products.map(factor => kind_of(product(leader, factor)))
  kinds.sort()
  kinds
}

// Lists each signal's contenders under this bias, in the order that breaks ties.
pub fn Contenders.by_signal(self, bias: Bias, use: Use) -> Leaders {
  claim are_filed_right(@code, result)
  claim every error in 0..pattern_count(@code.positions) {
    has_contender(@code, bias, result, error)
  }

  if bias.is_even() { return @under_equal_shares }
  products = @code.products.keys()
  listed = leaders_by(@code, leader => kinds_to_compare(products, leader, use))
  prove every error in 0..pattern_count(@code.positions) {
    has_contender(@code, bias, listed, error)
  } by {
    kinds_leave_a_contender(@code, bias, listed, error)
  }

  listed
}
