// The groups that have to be weighed to find each signal's likeliest, at any rate. Of groups that
// are sure to tie, one is enough, which leaves few where there would be a million.
part proofs/contenders

import ./bias { Bias }
import ./code { Code, signal_of }
import ./groups {
  Groups, all_leaders, are_filed_right, count_group, group_of, is_led, is_listed, one_group,
}
import ./judge { counts_are_even_odds }
import ./odds { Kind, exact_odds, kind_gives_the_odds, kind_of, kind_size }
import ./pauli { Pauli, max_positions, pattern_count, product, weight }

// The groups of `a` and `b` have the same odds at every size, and so tie at every rate.
pub spec fn always_tie(products: [Pauli], bias: Bias, a: Pauli, b: Pauli) -> Bool {
  every size in 0..=max_positions {
    bias.odds_of_size(group_of(products, a), size) == bias.odds_of_size(group_of(products, b), size)
  }
}

// The signal of `error` has a contender that always ties with it.
pub spec fn has_contender(code: Code, bias: Bias, listed: [List<Pauli>], error: Pauli) -> Bool {
  listed.get(signal_of(code.independent, error)) is some(leaders)
    and any leader in leaders { always_tie(code.products.keys(), bias, leader, error) }
}

spec fn are_kinds_of(kinds: [Kind], products: [Pauli], leader: Pauli) -> Bool {
  is_permutation(kinds, products.map(factor => kind_of(product(leader, factor))))
}

// Keeps the first of the groups that have as many errors of each kind.
fn one_of_each_makeup(products: [Pauli], leaders: [Pauli]) -> List<Pauli> {
  claim every kept in result { leaders.has(kept) }
  claim every leader in leaders {
    any kept in result { are_made_alike(products, kept, leader) }
  }

  var by_kinds = Map<List<Kind>, Pauli>()
  for at, leader in leaders {
    invariant every kinds, kept in by_kinds {
      leaders.has(kept) and are_kinds_of(kinds, products, kept)
    }

    invariant every seen in leaders[..at] {
      any kinds, _ in by_kinds { are_kinds_of(kinds, products, seen) }
    }

    var kinds = products.map(factor => kind_of(product(leader, factor)))
    kinds.sort()
    _ = by_kinds.get_or_insert(kinds, leader)
  }

  by_kinds.values()
}

// Lists each signal's contenders, by their lightest errors.
pub fn by_signal(groups: Groups, bias: Bias) -> List<List<Pauli>> {
  spec code = groups.code
  claim are_filed_right(code, result)
  claim every error in 0..pattern_count(code.positions) { has_contender(code, bias, result, error) }

  products = groups.code.products.keys()
  if bias.is_even() {
    listed = groups.by_signal.map(candidates => candidates.values())
    prove every error in 0..pattern_count(code.positions) {
      has_contender(code, bias, listed, error)
    } by {
      candidate_stands_for(groups, bias, error)
    }

    return listed
  }

  all = all_leaders(groups.code)
  listed = all.map(leaders => one_of_each_makeup(products, leaders))
  prove every error in 0..pattern_count(code.positions) {
    has_contender(code, bias, listed, error)
  } by {
    signal = signal_of(code.independent, error)
    leader_stands_for(code, bias, all[signal], listed[signal], error)
  }

  listed
}
