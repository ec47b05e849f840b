part of corrections

proof fn is_a_member(code: Code, usual: Pauli, shown: Pauli) {
  require shown == usual or code.products.has(product(usual, shown))
  claim code.products.has(product(usual, shown))
  claim signal_of(code.independent, shown) == signal_of(code.independent, usual)

  identity_is_a_product(code.checks)
  pauli.product_laws(usual, usual, usual)
  products_are_silent(code, usual, product(usual, shown))
}

// A group has the same errors, whichever of them it's listed from.
proof fn none_is_likelier(code: Code, likelihood: Likelihood, usual: Pauli, shown: Pauli) {
  spec products = code.products.keys()

  require code.products.has(product(usual, shown))
  require every factor in products { not likelihood.ranks_above(product(usual, factor), shown) }

  claim every factor in products {
    not is_likelier(
      likelihood.goal,
      likelihood.bias,
      likelihood.positions,
      product(shown, factor),
      shown,
    )
  } by {
    products_are_closed(code.checks, product(usual, shown), factor)
    prove products.has(product(product(usual, shown), factor))
    prove product(usual, product(product(usual, shown), factor)) == product(shown, factor)
  }
}

proof fn stand_ins_are_as_good(table: Table, usual: Table, goal: Goal, bias: Bias) {
  require table.stands_in_for(usual, bias), usual.is_best_for(goal, bias)
  claim table.is_best_for(goal, bias)

  prove every error in 0..pattern_count(table.code.positions) {
    table.by_signal.get(signal_of(table.code.independent, error)) is some(correction)
      and not goal.is_better(bias, table.code, error, correction)
  } by {
    signal = signal_of(table.code.independent, error)
    one_group(table.code, usual.by_signal[signal], table.by_signal[signal], bias)
    alike_are_as_good(
      goal,
      bias,
      table.code,
      usual.by_signal[signal],
      table.by_signal[signal],
      error,
    )
  }
}

// If the mix makes an error, it makes one in the best group for that signal. That one would be
// likelier than the correction, unless the mix makes the correction too.
proof fn likeliest_are_made(table: Table, goal: Goal, bias: Bias) {
  require table.shows_likeliest(goal, bias), table.is_best_for(goal, bias)
  claim table.shows_what_is_made(bias)

  prove every error in 0..pattern_count(table.code.positions) {
    table.by_signal.get(signal_of(table.code.independent, error)) is some(correction)
      and (bias.makes(correction) or not bias.makes(error))
  } by {
    correction = table.by_signal[signal_of(table.code.independent, error)]
    if bias.makes(error) and not bias.makes(correction) {
      made_beats_unmade(goal, bias, table.code, error, correction)
    }
  }
}
