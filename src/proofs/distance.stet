part of distance

proof fn identity_is_silent(checks: [Pauli]) {
  claim signal_of(checks, identity) == 0

  if checks.last() is some(last) { identity_is_silent(checks[..checks.size - 1]) }
}

// The errors that slip through are those with no signal whose group has nothing of weight 0.
proof fn slipping(code: Code, error: Pauli) {
  spec counts = count_group(code.products.keys(), error)
  claim slips_through(code, error) == (signal_of(code.independent, error) == 0 and counts[0] == 0)
  claim counts[weight(error)] > 0

  signals_are_faithful(code, error, identity)
  identity_is_silent(code.independent)
  prove code.products.keys().has(identity)
  pauli.product_laws(error, error, error)
  prove every factor: Pauli { (weight(product(error, factor)) == 0) == (factor == error) } by {
    pauli.width_laws(error, factor, max_positions)
  }

  prove (counts[0] == 0) == not code.products.has(error)
  prove every check in code.checks { not conflicts(check, identity) }
}

proof fn has_member(code: Code, error: Pauli, size: Int) {
  spec counts = count_group(code.products.keys(), error)

  require error < pattern_count(code.positions), 0 <= size <= max_positions
  require signal_of(code.independent, error) == 0, counts[0] == 0, counts[size] > 0

  claim any member in 0..pattern_count(code.positions) {
    slips_through(code, member) and weight(member) == size
  }

  factor =
    code.products.keys().first_where(factor => weight(product(error, factor)) == size) else return
  pauli.width_laws(error, factor, code.positions)
  members_are_alike(code, error, factor)
  slipping(code, product(error, factor))
}
