part of code

// A pattern that conflicts with none of the checks conflicts with none of their products.
proof fn products_agree(checks: [Pauli], other: Pauli, pattern: Pauli) {
  require every check in checks { not conflicts(other, check) }
  require is_product(checks, pattern)
  claim not conflicts(other, pattern)

  if checks.last() is some(last) {
    earlier = checks[..checks.size - 1]
    pauli.conflict_laws(other, pattern, last)
    products_agree(
      earlier,
      other,
      if is_product(earlier, pattern) { pattern } else { product(pattern, last) },
    )
  }
}

proof fn one_more_check(checks: [Pauli], check: Pauli) {
  claim every pattern: Pauli {
    is_product(checks + [check], pattern)
      == (is_product(checks, pattern) or is_product(checks, product(pattern, check)))
  }
}

pub proof fn identity_is_a_product(checks: [Pauli]) {
  claim is_product(checks, identity)

  if not checks.is_empty() { identity_is_a_product(checks[..checks.size - 1]) }
}

// Multiplying by a product of checks doesn't change whether a pattern is one.
pub proof fn products_are_closed(checks: [Pauli], pattern: Pauli, factor: Pauli) {
  require is_product(checks, factor)
  claim is_product(checks, product(pattern, factor)) == is_product(checks, pattern)

  if checks.last() is some(last) {
    earlier = checks[..checks.size - 1]
    pauli.product_laws(pattern, last, factor)
    pauli.product_laws(product(pattern, last), factor, last)
    rest = if is_product(earlier, factor) { factor } else { product(factor, last) }
    products_are_closed(earlier, pattern, rest)
    products_are_closed(earlier, product(pattern, last), rest)
  }
}

proof fn digits_are_faithful(checks: [Pauli], a: Pauli, b: Pauli) {
  claim (signal_of(checks, a) == signal_of(checks, b)) == trip_alike(checks, a, b)

  if not checks.is_empty() { digits_are_faithful(checks[..checks.size - 1], a, b) }
}

// Errors that trip the same checks also agree on every product of them.
proof fn products_trip_alike(checks: [Pauli], a: Pauli, b: Pauli, pattern: Pauli) {
  require trip_alike(checks, a, b), is_product(checks, pattern)
  claim conflicts(pattern, a) == conflicts(pattern, b)

  prove every check in checks { not conflicts(product(a, b), check) } by {
    pauli.conflict_laws(check, a, b)
  }

  products_agree(checks, product(a, b), pattern)
  pauli.conflict_laws(pattern, product(a, b), b)
}
