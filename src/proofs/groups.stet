part of groups

// A group's signal and counts are the same, whichever of its errors they're worked out from.
proof fn members_are_alike(code: Code, error: Pauli, factor: Pauli) {
  require code.products.has(factor)
  claim signal_of(code.independent, product(error, factor)) == signal_of(code.independent, error)
  claim count_group(code.products.keys(), product(error, factor))
    == count_group(code.products.keys(), error)

  products_are_silent(code, error, factor)
  products = code.products.keys()
  prove every size in 0..=max_positions {
    products.count(other => weight(product(product(error, factor), other)) == size)
      == products.count(other => weight(product(error, other)) == size)
  } by {
    same_worth(code, error, factor, member => if weight(member) == size { 1 } else { 0 })
    counts_as_sums(products, error, size)
    counts_as_sums(products, product(error, factor), size)
  }
}

proof fn counts_as_sums(products: [Pauli], error: Pauli, size: Int) {
  claim products.count(factor => weight(product(error, factor)) == size)
    == group_of(products, error).sum(member => if weight(member) == size { 1 } else { 0 })
  decreases products.size

  if products.size > 0 { counts_as_sums(products[..products.size - 1], error, size) }
}

// Whatever each error is worth, a group is worth the same, whichever of them it's listed from.
proof fn same_worth(code: Code, error: Pauli, factor: Pauli, worth: fn(Pauli) -> Int) {
  spec products = code.products.keys()

  require code.products.has(factor)

  claim group_of(products, product(error, factor)).sum(worth)
    == group_of(products, error).sum(worth)

  prove every other in products { products.has(product(factor, other)) } by {
    products_are_closed(code.checks, factor, other)
  }

  shifted_sum(products, products, error, factor, worth)
}

// If `factor` pairs off the items of two lists, they give the same sum.
proof fn shifted_sum(
  from: [Pauli],
  to: [Pauli],
  error: Pauli,
  factor: Pauli,
  worth: fn(Pauli) -> Int,
) {
  require from.all_distinct(item => item), to.all_distinct(item => item), from.size == to.size
  require every item in from { to.has(product(factor, item)) }
  claim group_of(from, product(error, factor)).sum(worth) == group_of(to, error).sum(worth)
  decreases from.size

  if from.last() is some(last) {
    rest = from[..from.size - 1]
    at = to.find(product(factor, last)) else return
    pauli.product_laws(error, factor, last)
    prove every item in rest { to.without(at).has(product(factor, item)) } by {
      pauli.product_laws(item, factor, last)
      pauli.product_laws(last, factor, item)
    }

    shifted_sum(rest, to.without(at), error, factor, worth)
  }
}

proof fn one_more_leader(code: Code, before: [List<Pauli>], after: [List<Pauli>], error: Pauli) {
  require before.size == after.size, is_led(code, before, error)
  require every signal, filed in before { filed.is_prefix_of(after[signal]) }
  claim is_led(code, after, error)
}

proof fn leads_its_group(code: Code, leaders: [List<Pauli>], leader: Pauli, factor: Pauli) {
  require code.products.has(factor)
  require leaders.get(signal_of(code.independent, leader)) is some(filed) and filed.has(leader)
  claim is_led(code, leaders, product(leader, factor))

  products_are_silent(code, leader, factor)
  prove product(leader, product(leader, factor)) == factor
}

proof fn identity_is_silent(checks: [Pauli]) {
  claim signal_of(checks, identity) == 0

  if checks.last() is some(last) { identity_is_silent(checks[..checks.size - 1]) }
}

// The errors that slip through are those with no signal whose group has nothing of weight 0.
proof fn slipping(code: Code, error: Pauli) {
  spec counts = count_group(code.products.keys(), error)
  claim slips_through(code, error) == (signal_of(code.independent, error) == 0 and counts[0] == 0)
  claim counts[weight(error)] > 0

  signals_are_faithful(code, error, identity)
  identity_is_silent(code.independent)
  prove code.products.keys().has(identity)
  pauli.product_laws(error, error, error)
  prove every factor: Pauli { (weight(product(error, factor)) == 0) == (factor == error) } by {
    pauli.width_laws(error, factor, max_positions)
  }

  prove (counts[0] == 0) == not code.products.has(error)
  prove every check in code.checks { not conflicts(check, identity) }
}

proof fn has_member(code: Code, error: Pauli, size: Int) {
  spec counts = count_group(code.products.keys(), error)

  require error < pattern_count(code.positions), 0 <= size <= max_positions
  require signal_of(code.independent, error) == 0, counts[0] == 0, counts[size] > 0

  claim any member in 0..pattern_count(code.positions) {
    slips_through(code, member) and weight(member) == size
  }

  factor =
    code.products.keys().first_where(factor => weight(product(error, factor)) == size) else return
  pauli.width_laws(error, factor, code.positions)
  members_are_alike(code, error, factor)
  slipping(code, product(error, factor))
}
