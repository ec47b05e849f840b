// Chooses a correction for each signal.
part proofs/corrections

import ./bias { Bias }
import ./code {
  Code, identity_is_a_product, products_are_closed, products_are_silent, signal_of,
  signals_are_faithful, trip_alike,
}
import ./contenders { Contenders }
import ./groups { always_tie, one_group }
import ./judge { Goal, Judge, alike_are_as_good, made_beats_unmade }
import ./likelihood { Likelihood, is_likelier }
import ./pauli { Pauli, pattern_count, product }

pub type Table { pub readonly code: Code, pub readonly by_signal: List<Pauli> }
  claim @by_signal.size == 1 << @code.independent.size
  claim every signal, correction in @by_signal {
    correction < pattern_count(@code.positions)
      and signal_of(@code.independent, correction) == signal
  }

// Any list that has an error for each signal makes a table.
pub proof fn is_a_table(code: Code, by_signal: List<Pauli>) {
  require by_signal.size == 1 << code.independent.size
  require every signal, correction in by_signal {
    correction < pattern_count(code.positions) and signal_of(code.independent, correction) == signal
  }

  claim any table: Table { identical(table.code, code) and table.by_signal == by_signal }

  table = Table { code, by_signal }
  prove identical(table.code, code) and table.by_signal == by_signal
}

// Every error has a correction, and is never itself a better one.
pub spec fn Table.is_best_for(self, goal: Goal, bias: Bias) -> Bool {
  every error in 0..pattern_count(@code.positions) {
    @by_signal.get(signal_of(@code.independent, error)) is some(correction)
      and not goal.is_better(bias, @code, error, correction)
  }
}

// Returns the table that fails least under this bias, at the goal's rate.
pub fn best(contenders: Contenders, goal: Goal, bias: Bias) -> Table {
  spec code = contenders.code
  claim identical(result.code, code)
  claim result.is_best_for(goal, bias)

  judge = Judge(goal, bias, contenders.code)
  listed = contenders.by_signal(bias, :one_rate)
  by_signal = listed.map(leaders => judge.best_guess(leaders))

  // Each error is just as good a guess as one of the contenders.
  prove every error in 0..pattern_count(code.positions) {
    by_signal.get(signal_of(code.independent, error)) is some(correction)
      and not goal.is_better(bias, code, error, correction)
  } by {
    signal = signal_of(code.independent, error)
    if listed[signal].first_where(leader => always_tie(code.products.keys(), bias, leader, error))
        is some(leader) {
      alike_are_as_good(goal, bias, code, leader, error, by_signal[signal])
    }
  }

  Table { code: contenders.code, by_signal }
}

// Each correction is `usual`'s, or an error that the bias makes and that differs from it by a
// product of checks.
pub spec fn Table.stands_in_for(self, usual: Table, bias: Bias) -> Bool {
  identical(@code, usual.code) and every signal, correction in @by_signal {
    @code.products.has(product(usual.by_signal[signal], correction))
      and (correction == usual.by_signal[signal] or bias.makes(correction))
  }
}

// No error that differs from a correction by a product of checks is likelier than it.
pub spec fn Table.shows_likeliest(self, goal: Goal, bias: Bias) -> Bool {
  every correction in @by_signal {
    every factor in @code.products.keys() {
      not is_likelier(goal, bias, @code.positions, product(correction, factor), correction)
    }
  }
}

// If the bias makes any error that gives a signal, it makes that signal's correction.
pub spec fn Table.shows_what_is_made(self, bias: Bias) -> Bool {
  every error in 0..pattern_count(@code.positions) {
    @by_signal.get(signal_of(@code.independent, error)) is some(correction)
      and (bias.makes(correction) or not bias.makes(error))
  }
}

// Swaps each correction for the likeliest error of its own group, which corrects the same errors.
pub fn Table.with_likeliest(self, goal: Goal, bias: Bias) -> Table {
  proved require @is_best_for(goal, bias)
  claim result.stands_in_for(self, bias) and result.is_best_for(goal, bias)
  claim result.shows_likeliest(goal, bias)
  claim result.shows_what_is_made(bias)

  likelihood = Likelihood(goal, bias, @code.positions)
  products = @code.products.keys()
  by_signal = @by_signal.map(usual => likelihood.likeliest_in_group(products, usual))
  prove every signal, shown in by_signal {
    @code.products.has(product(@by_signal[signal], shown))
      and signal_of(@code.independent, shown) == signal
  } by {
    is_a_member(@code, @by_signal[signal], shown)
  }

  prove every signal, shown in by_signal {
    every factor in products {
      not is_likelier(goal, bias, @code.positions, product(shown, factor), shown)
    }
  } by {
    none_is_likelier(@code, likelihood, @by_signal[signal], shown)
  }

  table = Table { code: @code, by_signal }
  proof stand_ins_are_as_good(table, self, goal, bias)
  proof likeliest_are_made(table, goal, bias)
  table
}

pub fn Table.correction_for(self, error: Pauli) -> Pauli {
  claim result == @by_signal[signal_of(@code.independent, error)]
  claim trip_alike(@code.checks, result, error)

  correction = @by_signal[@code.signal(error)]
  proof signals_are_faithful(@code, correction, error)
  correction
}
