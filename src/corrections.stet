// Chooses a correction for each signal.
part proofs/corrections

import ./bias { Bias, Mix }
import ./code { Code, products_are_silent, signal_of, signals_are_faithful, trip_alike }
import ./groups { Groups, all_leaders, are_filed_right, count_group, group_of, is_led }
import ./judge {
  Goal, Judge, alike_are_as_good, alike_are_as_hard_to_beat, made_beats_unmade, members_weigh_alike,
  weigh_alike,
}
import ./likelihood { Likelihood, is_likelier }
import ./pauli { Pauli, pattern_count, product }

pub type Table { pub readonly code: Code, pub readonly by_signal: List<Pauli> }
  claim @by_signal.size == 1 << @code.independent.size
  claim every signal, correction in @by_signal {
    correction < pattern_count(@code.positions)
      and signal_of(@code.independent, correction) == signal
  }

// Every error has a correction, and is never itself a better one.
pub spec fn Table.is_best_for(self, goal: Goal, bias: Bias) -> Bool {
  every error in 0..pattern_count(@code.positions) {
    @by_signal.get(signal_of(@code.independent, error)) is some(correction)
      and not goal.is_better(bias, @code, error, correction)
  }
}

// Returns the table that fails least under this bias, at the goal's rate.
pub fn best(groups: Groups, goal: Goal, bias: Bias) -> Table {
  claim identical(result.code, groups.code)
  claim result.is_best_for(goal, bias)

  judge = Judge(goal, bias, groups.code)
  rivals = if bias.is_even() {
    groups.by_signal.map(candidates => candidates.values())
  } else {
    all_leaders(groups.code)
  }

  prove are_filed_right(groups.code, rivals)
  by_signal = rivals.map(leaders => judge.likeliest(leaders))

  // Each error is just as good a guess as one of the rivals.
  prove every error in 0..pattern_count(groups.code.positions) {
    by_signal.get(signal_of(groups.code.independent, error)) is some(correction)
      and not goal.is_better(bias, groups.code, error, correction)
  } by {
    signal = signal_of(groups.code.independent, error)
    if bias.is_even() {
      leader = groups.by_signal[signal][count_group(groups.code.products.keys(), error)]
      prove rivals[signal].has(leader)
      alike_are_as_good(goal, bias, groups.code, leader, error, by_signal[signal])
    } else {
      if rivals[signal].first_where(leader => groups.code.products.has(product(leader, error)))
          is some(leader) {
        alike_are_as_good(goal, bias, groups.code, leader, error, by_signal[signal])
      }
    }
  }

  Table { code: groups.code, by_signal }
}

// Whether `error` would do as much as `correction` does for every count, and under every mix.
spec fn can_stand_in(code: Code, mixes: [Mix], error: Pauli, correction: Pauli) -> Bool {
  every mix in mixes { weigh_alike(code, mix.bias, error, correction) }
}

// Each correction is `usual`'s, or an error that the first mix makes and that can stand in for it.
pub spec fn Table.stands_in_for(self, usual: Table, mixes: [Mix]) -> Bool {
  identical(@code, usual.code) and mixes.size > 0 and every signal, correction in @by_signal {
    can_stand_in(@code, mixes, correction, usual.by_signal[signal])
      and (correction == usual.by_signal[signal] or mixes[0].bias.makes(correction))
  }
}

// No error that could stand in for its correction is likelier under the first mix.
pub spec fn Table.shows_likeliest(self, goal: Goal, mixes: [Mix]) -> Bool {
  mixes.size > 0 and every error in 0..pattern_count(@code.positions) {
    @by_signal.get(signal_of(@code.independent, error)) is some(correction)
      and not (can_stand_in(@code, mixes, error, correction)
        and is_likelier(goal, mixes[0].bias, @code.positions, error, correction))
  }
}

// If the bias makes any error that gives a signal, it makes that signal's correction.
pub spec fn Table.shows_what_is_made(self, bias: Bias) -> Bool {
  every error in 0..pattern_count(@code.positions) {
    @by_signal.get(signal_of(@code.independent, error)) is some(correction)
      and (bias.makes(correction) or not bias.makes(error))
  }
}

spec fn all_weigh_alike(judges: [Judge], a: Pauli, b: Pauli) -> Bool {
  every judge in judges { weigh_alike(judge.code, judge.bias, a, b) }
}

// The group of `leader` can't stand in for `correction`, or has no error that's likelier than
// `shown`.
spec fn is_no_rival(
  code: Code,
  likelihood: Likelihood,
  judges: [Judge],
  leader: Pauli,
  correction: Pauli,
  shown: Pauli,
) -> Bool {
  not all_weigh_alike(judges, leader, correction) or every factor in code.products.keys() {
    not likelihood.ranks_above(product(leader, factor), shown)
  }
}

// Returns the likeliest error in these groups that can stand in for `correction`. The likeliest of
// all may not: its group can be a worse guess, or fare differently under a further mix.
fn likeliest_stand_in(
  code: Code,
  likelihood: Likelihood,
  judges: [Judge],
  leaders: [Pauli],
  correction: Pauli,
) -> Pauli {
  spec all = pattern_count(code.positions)
  spec signal = signal_of(code.independent, correction)
  proved require likelihood.positions == code.positions, correction < all
  proved require every judge in judges { identical(judge.code, code) }
  proved require every leader in leaders {
    leader < all and signal_of(code.independent, leader) == signal
  }

  claim result < all and signal_of(code.independent, result) == signal
  claim all_weigh_alike(judges, result, correction)
  claim result == correction or likelihood.bias.makes(result)
  claim every leader in leaders {
    is_no_rival(code, likelihood, judges, leader, correction, result)
  }

  products = code.products.keys()
  var shown = correction
  for at, leader in leaders {
    invariant all_weigh_alike(judges, shown, correction)
    invariant every seen in leaders[..at] {
      is_no_rival(code, likelihood, judges, seen, correction, shown)
    }

    error = likelihood.likeliest_in_group(products, leader)
    proof likelihood.order_laws(error, shown)
    proof is_like_its_leader(code, judges, leader, error, correction)
    if not likelihood.prefers(error, shown) { continue }
    if code.is_corrected(error, correction)
        or judges.all(judge => judge.weighs_alike(error, correction)) {
      shown = error
    }
  }

  shown
}

// Swaps each correction for the likeliest error, under the first mix, that leaves the table's
// counts and its chances under every mix as they are.
pub fn Table.with_likeliest(self, goal: Goal, mixes: [Mix]) -> Table {
  require mixes.size > 0
  proved require @is_best_for(goal, mixes[0].bias)
  claim result.stands_in_for(self, mixes) and result.is_best_for(goal, mixes[0].bias)
  claim result.shows_likeliest(goal, mixes)
  claim result.shows_what_is_made(mixes[0].bias)

  likelihood = Likelihood(goal, mixes[0].bias, @code.positions)
  judges = mixes.map(mix => Judge(:low_noise, mix.bias, @code))
  leaders = all_leaders(@code)
  by_signal = List.filled_by(
    @by_signal.size,
    signal => likeliest_stand_in(@code, likelihood, judges, leaders[signal], @by_signal[signal]),
  )

  table = Table { code: @code, by_signal }
  prove every a: Pauli {
    every b: Pauli {
      all_weigh_alike(judges, a, b) == can_stand_in(@code, mixes, a, b)
    }
  } by {
    judges_are_the_mixes(@code, judges, mixes, a, b)
  }

  prove table.stands_in_for(self, mixes)
  prove every error in 0..pattern_count(@code.positions) {
    table.by_signal.get(signal_of(@code.independent, error)) is some(correction)
      and not (can_stand_in(@code, mixes, error, correction)
        and is_likelier(goal, mixes[0].bias, @code.positions, error, correction))
  } by {
    signal = signal_of(@code.independent, error)
    prove is_led(@code, leaders, error)
    none_is_likelier(
      @code,
      likelihood,
      judges,
      leaders[signal],
      @by_signal[signal],
      table.by_signal[signal],
      error,
    )
  }

  proof stand_ins_are_as_good(table, self, goal, mixes)
  proof likeliest_are_made(table, goal, mixes)
  table
}

pub fn Table.correction_for(self, error: Pauli) -> Pauli {
  claim result == @by_signal[signal_of(@code.independent, error)]
  claim trip_alike(@code.checks, result, error)

  correction = @by_signal[@code.signal(error)]
  proof signals_are_faithful(@code, correction, error)
  correction
}
