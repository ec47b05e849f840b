part of groups

// A group's signal and counts are the same, whichever of its errors they're worked out from.
pub proof fn members_are_alike(code: Code, error: Pauli, factor: Pauli) {
  require code.products.has(factor)
  claim signal_of(code.independent, product(error, factor)) == signal_of(code.independent, error)
  claim count_group(code.products.keys(), product(error, factor))
    == count_group(code.products.keys(), error)

  products_are_silent(code, error, factor)
  products = code.products.keys()
  prove every size in 0..=max_positions {
    products.count(other => weight(product(product(error, factor), other)) == size)
      == products.count(other => weight(product(error, other)) == size)
  } by {
    same_worth(code, error, factor, member => if weight(member) == size { 1 } else { 0 })
  }
}

// Whatever each error is worth, a group is worth the same, whichever of them it's listed from.
proof fn same_worth(code: Code, error: Pauli, factor: Pauli, worth: fn(Pauli) -> Int) {
  spec products = code.products.keys()

  require code.products.has(factor)

  claim group_of(products, product(error, factor)).sum(worth)
    == group_of(products, error).sum(worth)

  prove every other in products { products.has(product(factor, other)) } by {
    products_are_closed(code.checks, factor, other)
  }

  shifted_sum(products, products, error, factor, worth)
}

// If `factor` pairs off the items of two lists, they give the same sum.
proof fn shifted_sum(
  from: [Pauli],
  to: [Pauli],
  error: Pauli,
  factor: Pauli,
  worth: fn(Pauli) -> Int,
) {
  require from.all_distinct(item => item), to.all_distinct(item => item), from.size == to.size
  require every item in from { to.has(product(factor, item)) }
  claim group_of(from, product(error, factor)).sum(worth) == group_of(to, error).sum(worth)
  decreases from.size

  if from.last() is some(last) {
    rest = from[..from.size - 1]
    at = to.find(product(factor, last)) else return
    pauli.product_laws(error, factor, last)
    prove every item in rest { to.without(at).has(product(factor, item)) } by {
      pauli.product_laws(item, factor, last)
      pauli.product_laws(last, factor, item)
    }

    shifted_sum(rest, to.without(at), error, factor, worth)
  }
}

proof fn one_more_leader<K: Exact>(
  code: Code,
  key: fn(Pauli) -> K?,
  before: [List<Pauli>],
  after: [List<Pauli>],
  error: Pauli,
) {
  require before.size == after.size, is_listed(code, key, before, error)
  require every signal, filed in before { filed.is_prefix_of(after[signal]) }
  claim is_listed(code, key, after, error)
}

proof fn stands_for_its_group<K: Exact>(
  code: Code,
  key: fn(Pauli) -> K?,
  leaders: [List<Pauli>],
  leader: Pauli,
  factor: Pauli,
) {
  require code.products.has(factor), leader < pattern_count(code.positions)
  require leaders.get(signal_of(code.independent, leader)) is some(filed) and any kept in filed {
    kept == leader or (key(leader) is not none and key(kept) == key(leader))
  }

  claim is_listed(code, key, leaders, product(leader, factor))

  products_are_silent(code, leader, factor)
}
