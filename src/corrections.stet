// Chooses a correction for each signal.
import ./bias { Bias, Mix }
import ./code { Code, signal_of, signals_are_faithful, trip_alike }
import ./groups { Groups, all_leaders, are_filed_right, count_group }
import ./judge { Goal, Judge, alike_are_as_good }
import ./likelihood { Likelihood }
import ./pauli { Pauli, pattern_count, product }

pub type Table { pub readonly code: Code, pub readonly by_signal: List<Pauli> }
  claim @by_signal.size == 1 << @code.independent.size
  claim every signal, correction in @by_signal {
    correction < pattern_count(@code.positions)
      and signal_of(@code.independent, correction) == signal
  }

// Every error has a correction, and is never itself a better one.
pub spec fn Table.is_best_for(self, goal: Goal, bias: Bias) -> Bool {
  every error in 0..pattern_count(@code.positions) {
    @by_signal.get(signal_of(@code.independent, error)) is some(correction)
      and not goal.is_better(bias, @code, error, correction)
  }
}

// Returns the table that fails least under this bias, at the goal's rate.
pub fn best(groups: Groups, goal: Goal, bias: Bias) -> Table {
  claim identical(result.code, groups.code)
  claim result.is_best_for(goal, bias)

  judge = Judge(goal, bias, groups.code)
  rivals = if bias.is_even() {
    groups.by_signal.map(candidates => candidates.values())
  } else {
    all_leaders(groups.code)
  }

  prove are_filed_right(groups.code, rivals)
  by_signal = rivals.map(leaders => judge.likeliest(leaders))

  // Each error is just as good a guess as one of the rivals.
  prove every error in 0..pattern_count(groups.code.positions) {
    by_signal.get(signal_of(groups.code.independent, error)) is some(correction)
      and not goal.is_better(bias, groups.code, error, correction)
  } by {
    signal = signal_of(groups.code.independent, error)
    if bias.is_even() {
      leader = groups.by_signal[signal][count_group(groups.code.products.keys(), error)]
      prove rivals[signal].has(leader)
      alike_are_as_good(goal, bias, groups.code, leader, error, by_signal[signal])
    } else {
      if rivals[signal].first_where(leader => groups.code.products.has(product(leader, error)))
          is some(leader) {
        alike_are_as_good(goal, bias, groups.code, leader, error, by_signal[signal])
      }
    }
  }

  Table { code: groups.code, by_signal }
}

// Returns the likeliest error in these groups that can stand in for `correction`. The likeliest of
// all may not: its group can be a worse guess, or fare differently under a further mix.
fn likeliest_stand_in(
  code: Code,
  likelihood: Likelihood,
  judges: [Judge],
  leaders: [Pauli],
  correction: Pauli,
) -> Pauli {
  products = code.products.keys()
  var shown = correction
  for leader in leaders {
    error = likelihood.likeliest_in_group(products, leader)
    if not likelihood.prefers(error, shown) { continue }
    if code.is_corrected(error, correction)
        or judges.all(judge => judge.weighs_alike(error, correction)) {
      shown = error
    }
  }

  shown
}

// Swaps each correction for the likeliest error, under the first mix, that leaves the table's
// counts and its chances under every mix as they are.
pub fn Table.with_likeliest(self, goal: Goal, mixes: [Mix]) -> Table {
  require mixes.size > 0

  likelihood = Likelihood(goal, mixes[0].bias, @code.positions)
  judges = mixes.map(mix => Judge(:low_noise, mix.bias, @code))
  leaders = all_leaders(@code)
  by_signal = List.filled_by(
    @by_signal.size,
    signal => likeliest_stand_in(@code, likelihood, judges, leaders[signal], @by_signal[signal]),
  )

  Table { code: @code, by_signal }
}

pub fn Table.correction_for(self, error: Pauli) -> Pauli {
  claim result == @by_signal[signal_of(@code.independent, error)]
  claim trip_alike(@code.checks, result, error)

  correction = @by_signal[@code.signal(error)]
  proof signals_are_faithful(@code, correction, error)
  correction
}
