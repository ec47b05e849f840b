part of groups

// A group's signal and counts are the same, whichever of its errors they're worked out from.
proof fn members_are_alike(code: Code, error: Pauli, factor: Pauli) {
  require code.products.has(factor)
  claim signal_of(code.independent, product(error, factor)) == signal_of(code.independent, error)
  claim count_group(code.products.keys(), product(error, factor))
    == count_group(code.products.keys(), error)

  products_are_silent(code, error, factor)
  products = code.products.keys()
  prove every other in products { products.has(product(factor, other)) } by {
    products_are_closed(code.checks, factor, other)
  }

  prove every size in 0..=max_positions {
    products.count(other => weight(product(product(error, factor), other)) == size)
      == products.count(other => weight(product(error, other)) == size)
  } by {
    shifted_count(products, products, error, factor, size)
  }
}

// If `factor` pairs off the items of two lists, they give the same counts.
proof fn shifted_count(from: [Pauli], to: [Pauli], error: Pauli, factor: Pauli, size: Int) {
  require from.all_distinct(item => item), to.all_distinct(item => item), from.size == to.size
  require every item in from { to.has(product(factor, item)) }
  claim from.count(item => weight(product(product(error, factor), item)) == size)
    == to.count(item => weight(product(error, item)) == size)
  decreases from.size

  if from.last() is some(last) {
    rest = from[..from.size - 1]
    at = to.find(product(factor, last)) else return
    pauli.product_laws(error, factor, last)
    prove every item in rest { to.without(at).has(product(factor, item)) } by {
      pauli.product_laws(item, factor, last)
      pauli.product_laws(last, factor, item)
    }

    shifted_count(rest, to.without(at), error, factor, size)
  }
}
