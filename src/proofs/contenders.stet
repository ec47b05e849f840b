part of contenders

spec fn are_made_alike(products: [Pauli], a: Pauli, b: Pauli) -> Bool {
  are_kinds_of(products.map(factor => kind_of(product(a, factor))), products, b)
}

spec fn odds_at(kind: Kind, bias: Bias, size: Int) -> Int {
  if kind_size(kind) == size { exact_odds(kind, bias) } else { 0 }
}

proof fn kinds_give_the_odds(products: [Pauli], leader: Pauli, bias: Bias, size: Int) {
  claim bias.odds_of_size(group_of(products, leader), size)
    == products
      .map(factor => kind_of(product(leader, factor)))
      .sum(kind => odds_at(kind, bias, size))
  decreases products.size

  if products.last() is some(last) {
    kinds_give_the_odds(products[..products.size - 1], leader, bias, size)
    kind_gives_the_odds(product(leader, last), bias)
  }
}

proof fn made_alike_always_tie(products: [Pauli], bias: Bias, a: Pauli, b: Pauli) {
  require are_made_alike(products, a, b)
  claim always_tie(products, bias, a, b)

  prove every size in 0..=max_positions {
    bias.odds_of_size(group_of(products, a), size) == bias.odds_of_size(group_of(products, b), size)
  } by {
    // Both groups' odds follow from their kinds.
    kinds_give_the_odds(products, a, bias, size)
    kinds_give_the_odds(products, b, bias, size)
    permutation_sum(
      products.map(factor => kind_of(product(a, factor))),
      products.map(factor => kind_of(product(b, factor))),
      kind => odds_at(kind, bias, size),
    )
  }
}

// A group's leader ties with its errors, and with the contender that's made like it.
proof fn leader_stands_for(code: Code, bias: Bias, leaders: [Pauli], kept: [Pauli], error: Pauli) {
  spec products = code.products.keys()

  require any leader in leaders { code.products.has(product(leader, error)) }
  require every leader in leaders {
    any alike in kept { are_made_alike(products, alike, leader) }
  }

  claim any alike in kept { always_tie(products, bias, alike, error) }

  leader = leaders.first_where(leader => code.products.has(product(leader, error))) else return
  alike = kept.first_where(alike => are_made_alike(products, alike, leader)) else return
  made_alike_always_tie(products, bias, alike, leader)
  prove every size in 0..=max_positions {
    bias.odds_of_size(group_of(products, leader), size)
      == bias.odds_of_size(group_of(products, error), size)
  } by {
    one_group(code, leader, error, bias, size)
  }
}

// With even shares, so does the candidate that has its group's counts.
proof fn candidate_stands_for(groups: Groups, bias: Bias, error: Pauli) {
  spec products = groups.code.products.keys()

  require bias.is_even(), error < pattern_count(groups.code.positions)

  claim groups.by_signal.get(signal_of(groups.code.independent, error)) is some(candidates)
    and any leader in candidates.values() { always_tie(products, bias, leader, error) }

  candidates = groups.by_signal[signal_of(groups.code.independent, error)]
  leader = candidates[count_group(products, error)]
  counts_are_even_odds(products, leader, bias)
  counts_are_even_odds(products, error, bias)
  prove candidates.values().has(leader) and always_tie(products, bias, leader, error)
}
