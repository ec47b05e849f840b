part of contenders

spec fn are_made_alike(products: [Pauli], a: Pauli, b: Pauli) -> Bool {
  is_permutation(
    products.map(factor => kind_of(product(a, factor))),
    products.map(factor => kind_of(product(b, factor))),
  )
}

spec fn odds_at(kind: Kind, bias: Bias, size: Int) -> Int {
  if kind_size(kind) == size { exact_odds(kind, bias) } else { 0 }
}

proof fn kinds_give_the_odds(products: [Pauli], leader: Pauli, bias: Bias, size: Int) {
  claim bias.odds_of_size(group_of(products, leader), size)
    == products
      .map(factor => kind_of(product(leader, factor)))
      .sum(kind => odds_at(kind, bias, size))
  decreases products.size

  if products.last() is some(last) {
    kinds_give_the_odds(products[..products.size - 1], leader, bias, size)
    kind_gives_the_odds(product(leader, last), bias)
  }
}

proof fn kinds_give_the_count(products: [Pauli], leader: Pauli, size: Int) {
  claim products.count(factor => weight(product(leader, factor)) == size)
    == products
      .map(factor => kind_of(product(leader, factor)))
      .sum(kind => if kind_size(kind) == size { 1 } else { 0 })
  decreases products.size

  if products.size > 0 {
    kinds_give_the_count(products[..products.size - 1], leader, size)
  }
}

proof fn made_alike_always_tie(products: [Pauli], bias: Bias, a: Pauli, b: Pauli) {
  require are_made_alike(products, a, b)
  claim always_tie(products, bias, a, b)

  prove every size in 0..=max_positions {
    bias.odds_of_size(group_of(products, a), size) == bias.odds_of_size(group_of(products, b), size)
  } by {
    // Both groups' odds follow from their kinds.
    kinds_give_the_odds(products, a, bias, size)
    kinds_give_the_odds(products, b, bias, size)
  }

  prove every size in 0..=max_positions {
    count_group(products, a)[size] == count_group(products, b)[size]
  } by {
    // So do their counts.
    kinds_give_the_count(products, a, size)
    kinds_give_the_count(products, b, size)
  }
}

// With equal shares, an error ties with its group's leader, and so with one that has its counts.
proof fn counts_leave_a_contender(code: Code, bias: Bias, listed: [List<Pauli>], error: Pauli) {
  spec products = code.products.keys()

  require bias.is_even(),
    is_listed(code, leader => some(count_group(products, leader)), listed, error)

  claim has_contender(code, bias, listed, error)

  prove every leader: Pauli {
    if code.products.has(product(leader, error)) {
      count_group(products, leader) == count_group(products, error)
    }
  } by {
    if code.products.has(product(leader, error)) { one_group(code, leader, error, bias) }
  }

  filed = listed[signal_of(code.independent, error)]
  kept = filed.first_where(kept => count_group(products, kept) == count_group(products, error))
    else return
  counts_are_even_odds(products, kept, bias)
  counts_are_even_odds(products, error, bias)
  prove always_tie(products, bias, kept, error)
}

// With any shares, it ties with a leader that's made like its own.
proof fn kinds_leave_a_contender(code: Code, bias: Bias, listed: [List<Pauli>], error: Pauli) {
  spec products = code.products.keys()
  spec signal = signal_of(code.independent, error)

  require signal < listed.size
  require any leader in 0..pattern_count(code.positions) {
    code.products.has(product(leader, error))
      and any kept in listed[signal] { are_made_alike(products, kept, leader) }
  }

  claim has_contender(code, bias, listed, error)

  prove every leader: Pauli {
    every kept in listed[signal] {
      if code.products.has(product(leader, error)) and are_made_alike(products, kept, leader) {
        always_tie(products, bias, kept, error)
      }
    }
  } by {
    if code.products.has(product(leader, error)) and are_made_alike(products, kept, leader) {
      one_group(code, leader, error, bias)
      made_alike_always_tie(products, bias, kept, leader)
    }
  }
}
