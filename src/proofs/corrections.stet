part of corrections

// A group's errors have one signal, and can stand in for the same corrections, such as each other.
proof fn is_like_its_leader(
  code: Code,
  judges: [Judge],
  leader: Pauli,
  error: Pauli,
  correction: Pauli,
) {
  require every judge in judges { identical(judge.code, code) }
  require error == leader or code.products.has(product(leader, error))
  claim signal_of(code.independent, error) == signal_of(code.independent, leader)
  claim all_weigh_alike(judges, error, correction) == all_weigh_alike(judges, leader, correction)
  claim if code.products.has(product(error, correction)) {
    all_weigh_alike(judges, error, correction)
  }

  if error != leader {
    products_are_silent(code, leader, product(leader, error))
    prove every judge in judges {
      weigh_alike(judge.code, judge.bias, error, correction)
        == weigh_alike(judge.code, judge.bias, leader, correction)
    } by {
      members_weigh_alike(code, judge.bias, leader, error)
    }
  }
}

proof fn judges_are_the_mixes(code: Code, judges: [Judge], mixes: [Mix], a: Pauli, b: Pauli) {
  require judges.size == mixes.size
  require every at, judge in judges { identical(judge.code, code) and judge.bias == mixes[at].bias }
  claim all_weigh_alike(judges, a, b) == can_stand_in(code, mixes, a, b)
}

proof fn none_is_likelier(
  code: Code,
  likelihood: Likelihood,
  judges: [Judge],
  leaders: [Pauli],
  correction: Pauli,
  shown: Pauli,
  error: Pauli,
) {
  require every judge in judges { identical(judge.code, code) }
  require any leader in leaders { code.products.has(product(leader, error)) }
  require every leader in leaders {
    is_no_rival(code, likelihood, judges, leader, correction, shown)
  }

  require all_weigh_alike(judges, shown, correction)
  claim not (all_weigh_alike(judges, error, shown)
    and is_likelier(likelihood.goal, likelihood.bias, likelihood.positions, error, shown))

  leader = leaders.first_where(leader => code.products.has(product(leader, error))) else return
  if not all_weigh_alike(judges, error, shown) { return }
  prove all_weigh_alike(judges, error, correction)
  is_like_its_leader(code, judges, leader, error, correction)
  prove product(leader, product(leader, error)) == error
  prove code.products.keys().has(product(leader, error))
  prove not likelihood.ranks_above(error, shown)
}

proof fn stand_ins_are_as_good(table: Table, usual: Table, goal: Goal, mixes: [Mix]) {
  require table.stands_in_for(usual, mixes), usual.is_best_for(goal, mixes[0].bias)
  claim table.is_best_for(goal, mixes[0].bias)

  prove every error in 0..pattern_count(table.code.positions) {
    table.by_signal.get(signal_of(table.code.independent, error)) is some(correction)
      and not goal.is_better(mixes[0].bias, table.code, error, correction)
  } by {
    signal = signal_of(table.code.independent, error)
    alike_are_as_hard_to_beat(
      goal,
      mixes[0].bias,
      table.code,
      table.by_signal[signal],
      usual.by_signal[signal],
      error,
    )
  }
}

// If the mix makes an error, it makes one in the best group for that signal. That one can stand in
// for the correction, and would be likelier than it, unless the mix makes the correction too.
proof fn likeliest_are_made(table: Table, goal: Goal, mixes: [Mix]) {
  require table.shows_likeliest(goal, mixes), table.is_best_for(goal, mixes[0].bias)
  claim table.shows_what_is_made(mixes[0].bias)

  bias = mixes[0].bias
  prove every error in 0..pattern_count(table.code.positions) {
    table.by_signal.get(signal_of(table.code.independent, error)) is some(correction)
      and (bias.makes(correction) or not bias.makes(error))
  } by {
    correction = table.by_signal[signal_of(table.code.independent, error)]
    if bias.makes(error) and not bias.makes(correction) {
      prove every factor in table.code.products.keys() {
        not bias.makes(product(correction, factor))
      } by {
        member_is_no_likelier(table, goal, mixes, signal_of(table.code.independent, error), factor)
      }

      made_beats_unmade(goal, bias, table.code, error, correction)
    }
  }
}

proof fn member_is_no_likelier(table: Table, goal: Goal, mixes: [Mix], signal: Int, factor: Pauli) {
  require table.shows_likeliest(goal, mixes), table.code.products.has(factor)
  require 0 <= signal < table.by_signal.size
  claim mixes[0].bias.makes(table.by_signal[signal])
    or not mixes[0].bias.makes(product(table.by_signal[signal], factor))

  correction = table.by_signal[signal]
  member = product(correction, factor)
  products_are_silent(table.code, correction, factor)
  pauli.width_laws(correction, factor, table.code.positions)
  prove product(member, correction) == factor
  prove every mix in mixes { weigh_alike(table.code, mix.bias, member, correction) } by {
    members_weigh_alike(table.code, mix.bias, member, correction)
  }
}
