// A stabilizer code: a list of checks, no two of which conflict.
part proofs/code

import ./pauli { Pauli, Positions, conflicts, identity, pattern_count, product }

// Whether `pattern` is the product of some of the checks. The product of none is the identity.
pub spec fn is_product(checks: [Pauli], pattern: Pauli) -> Bool {
  last = checks.last() else return pattern == identity
  earlier = checks[..checks.size - 1]
  is_product(earlier, pattern) or is_product(earlier, product(pattern, last))
}

// Reads which of the checks an error trips as a binary number.
pub spec fn signal_of(checks: [Pauli], error: Pauli) -> Int {
  claim 0 <= result < 1 << checks.size

  last = checks.last() else return 0
  signal_of(checks[..checks.size - 1], error) * 2 + if conflicts(last, error) { 1 } else { 0 }
}

pub spec fn trip_alike(checks: [Pauli], a: Pauli, b: Pauli) -> Bool {
  every check in checks { conflicts(check, a) == conflicts(check, b) }
}

pub type Code {
  pub readonly positions: Positions,
  pub readonly checks: List<Pauli>,

  // The checks that aren't a product of earlier ones.
  pub readonly independent: List<Pauli>,
  pub readonly products: Set<Pauli>,
}
  claim every a in @checks {
    every b in @checks { not conflicts(a, b) }
  }
  claim every pattern: Pauli { @products.has(pattern) == is_product(@checks, pattern) }
  claim every pattern: Pauli { @products.has(pattern) == is_product(@independent, pattern) }
  claim every check in @checks { @products.has(check) }
  claim every check in @independent { @checks.has(check) }
  claim every pattern in @products { pattern < pattern_count(@positions) }

  // Each independent check doubles the products, so none of them follows from the others.
  claim @products.size == 1 << @independent.size

// A new check conflicts with the one at this index.
pub data Conflict { earlier: Size }

// Returns a code that has no checks yet.
pub fn Code.new(positions: Positions) -> Code {
  claim result.positions == positions and result.checks.is_empty()

  Code { positions, checks: [], independent: [], products: Set.of([identity]) }
}

pub fn Code.add(edit self, check: Pauli) {
  require check < pattern_count(@positions)
  claim fails == (old @checks).any(earlier => conflicts(earlier, check))
  claim if fails Conflict(named) { conflicts(@checks[named.earlier], check) }
  claim if fails Conflict(named) {
    every earlier in @checks[..named.earlier] { not conflicts(earlier, check) }
  }

  claim @positions == old @positions
  claim @checks == if succeeds { old @checks + [check] } else { old @checks }

  // A product of the checks conflicts with none of them, so a long list isn't searched for each.
  if not @products.has(check) {
    if @checks.find_where(earlier => conflicts(earlier, check)) is some(earlier) {
      fail Conflict { earlier }
    }

    @independent.push(check)
    known = @products.keys()
    for at, member in known {
      invariant every pattern: Pauli {
        @products.has(pattern) == (known.has(pattern) or known[..at].has(product(pattern, check)))
      }

      invariant @products.size == known.size + at
      invariant every pattern in @products { pattern < pattern_count(@positions) }

      proof pauli.width_laws(member, check, @positions)
      proof products_are_closed(@checks, check, member)
      proof pauli.product_laws(member, check, check)
      prove not known.has(product(member, check))
      prove not known[..at].has(member)
      @products.add(product(member, check))
    }

    // The new products are the old ones, with and without the new check.
    prove every pattern: Pauli {
      @products.has(pattern)
        == (old @products.has(pattern) or old @products.has(product(pattern, check)))
    }

    // The new check is one of them.
    prove @products.has(check) by { pauli.product_laws(check, check, check) }
    proof one_more_check(old @independent, check)
  } else {
    prove every earlier in @checks { not conflicts(earlier, check) } by {
      products_agree(@checks, earlier, check)
    }

    prove every pattern: Pauli {
      is_product(@checks, product(pattern, check)) == is_product(@checks, pattern)
    } by {
      products_are_closed(@checks, pattern, check)
    }
  }

  @checks.push(check)
}

// Each doubling of the checks' products uses up one position, and the rest store a qubit each.
pub spec fn Code.stores(self, qubits: Int) -> Bool {
  qubits <= @positions and @products.size == 1 << (@positions - qubits)
}

// The number of qubits that the code stores.
pub fn Code.stored(self) -> Int {
  claim @stores(result)

  @positions - @independent.size
}

// Whether `correction` undoes `error`, which it does if they differ only by a product of checks.
pub fn Code.is_corrected(self, error: Pauli, correction: Pauli) -> Bool {
  claim result == is_product(@checks, product(error, correction))

  @products.has(product(error, correction))
}

// The number of signals that can occur.
pub fn Code.signal_count(self) -> Int { 1 << @independent.size }

// Numbers an error's signal, with a bit for each independent check, the first one highest. The
// other checks follow from those.
pub fn Code.signal(self, error: Pauli) -> Int {
  claim result == signal_of(@independent, error)

  var bits = 0
  for check in @independent {
    bits = bits * 2 + if conflicts(check, error) { 1 } else { 0 }
  }

  bits
}

// Writes an error's signal with a digit for every check, which is 1 if the error trips it.
pub fn Code.signal_text(self, error: Pauli) -> Text {
  claim result.size == @checks.size
  claim every at, check in @checks {
    result[at] == if conflicts(check, error) { '1' } else { '0' }
  }

  var digits = ""
  for check in @checks {
    digits.push(if conflicts(check, error) { '1' } else { '0' })
  }

  digits
}

// Two errors get one number exactly when they trip the same checks, redundant ones included.
pub proof fn signals_are_faithful(code: Code, a: Pauli, b: Pauli) {
  claim (signal_of(code.independent, a) == signal_of(code.independent, b))
    == trip_alike(code.checks, a, b)

  digits_are_faithful(code.independent, a, b)
  if trip_alike(code.independent, a, b) {
    prove every check in code.checks { conflicts(check, a) == conflicts(check, b) } by {
      products_trip_alike(code.independent, a, b, check)
    }
  }
}

// A product of checks trips none of them, so all the errors of a group give one signal.
pub proof fn products_are_silent(code: Code, error: Pauli, factor: Pauli) {
  require code.products.has(factor)
  claim signal_of(code.independent, product(error, factor)) == signal_of(code.independent, error)

  prove every check in code.checks {
    conflicts(check, product(error, factor)) == conflicts(check, error)
  } by {
    products_agree(code.checks, check, factor)
    pauli.conflict_laws(check, error, factor)
  }

  signals_are_faithful(code, product(error, factor), error)
}
