part of tuning

proof fn one_more_signal(
  before: Tuned,
  after: Tuned,
  listed: [List<Pauli>],
  signal: Int,
  sweep: Sweep,
  rate: Chance,
  best: Best,
) {
  require 0 <= signal < listed.size, sweep.is_best(best, rate, listed[signal])
  require before.is_best_of(listed[..signal], sweep.code, rate, sweep.bias)
  require after.by_signal == before.by_signal + [best.leader]
  require after.corrected.value() == before.corrected.value() + best.mass.value()
  claim after.is_best_of(listed[..signal + 1], sweep.code, rate, sweep.bias)
}

// An error's group is as likely as its contender's, and so is no likelier than the one chosen.
proof fn no_group_is_likelier(
  tuned: Tuned,
  listed: [List<Pauli>],
  code: Code,
  rate: Chance,
  bias: Bias,
  error: Pauli,
) {
  spec signal = signal_of(code.independent, error)
  spec products = code.products.keys()

  require are_filed_right(code, listed), tuned.is_best_of(listed, code, rate, bias)
  require error < pattern_count(code.positions), has_contender(code, bias, listed, error)

  claim group_mass(code, rate, bias, error) <= group_mass(code, rate, bias, tuned.by_signal[signal])

  leader =
    listed[signal].first_where(leader => always_tie(products, bias, leader, error)) else return

  // Both groups' masses follow from their odds.
  groups_fit(code, leader)
  groups_fit(code, error)
  mass_by_size(rate, bias, code.positions, group_of(products, leader))
  mass_by_size(rate, bias, code.positions, group_of(products, error))
  sum_same(
    range_list(0, code.positions + 1),
    size => size_mass(rate, bias, code.positions, size)
      * bias.odds_of_size(group_of(products, leader), size),
    size => size_mass(rate, bias, code.positions, size)
      * bias.odds_of_size(group_of(products, error), size),
  )
}

proof fn sums_grow(a: [Pauli], b: [Pauli], worth: fn(Pauli) -> Int) {
  require a.size == b.size, every at, item in a { worth(item) <= worth(b[at]) }
  claim a.sum(worth) <= b.sum(worth)
  decreases a.size

  if a.size > 0 { sums_grow(a[..a.size - 1], b[..b.size - 1], worth) }
}

proof fn best_groups_correct_most(
  tuned: Tuned,
  listed: [List<Pauli>],
  code: Code,
  rate: Chance,
  bias: Bias,
) {
  require are_filed_right(code, listed), tuned.is_best_of(listed, code, rate, bias)
  require every error in 0..pattern_count(code.positions) {
    has_contender(code, bias, listed, error)
  }

  claim is_most_corrected(tuned.corrected.value(), code, rate, bias)

  is_a_table(code, tuned.by_signal)
  prove every table: Table {
    if identical(table.code, code) {
      success_mass(table, rate, bias) <= tuned.corrected.value()
        and (table.by_signal != tuned.by_signal
          or success_mass(table, rate, bias) == tuned.corrected.value())
    }
  } by {
    groups_give_the_success(table, rate, bias)
    prove every signal, correction in table.by_signal {
      group_mass(code, rate, bias, correction)
        <= group_mass(code, rate, bias, tuned.by_signal[signal])
    } by {
      no_group_is_likelier(tuned, listed, code, rate, bias, correction)
    }

    sums_grow(table.by_signal, tuned.by_signal, leader => group_mass(code, rate, bias, leader))
  }
}
