// Chooses a correction for each signal.
import ./bias { even }
import ./census { even_odds }
import ./chance { Chance }
import ./code { Code, signal_of, signals_are_faithful, trip_alike }
import ./groups { Candidates, Groups, count_group }
import ./noise { Noise, exact_share }
import ./pauli { Counts, Pauli, Positions, pattern_count }

pub type Table { pub readonly code: Code, pub readonly by_signal: List<Pauli> }
  claim @by_signal.size == 1 << @code.independent.size
  claim every signal, correction in @by_signal {
    correction < pattern_count(@code.positions)
      and signal_of(@code.independent, correction) == signal
  }

// The noise that a table is meant for.
pub type Goal = low_noise | at_rate(Chance)

// Whether a group with the counts `a` is a better guess than one with the counts `b`. As the rate
// nears zero, one error outweighs any number of heavier ones, so the counts compare as lists do.
// That also settles a tie at a given rate.
pub spec fn Goal.is_better(self, positions: Positions, a: Counts, b: Counts) -> Bool {
  if self is :at_rate(rate)
      and exact_share(rate, even(), positions, even_odds(a))
        != exact_share(rate, even(), positions, even_odds(b)) {
    exact_share(rate, even(), positions, even_odds(a))
      > exact_share(rate, even(), positions, even_odds(b))
  } else {
    a > b
  }
}

// Every error has a correction, and is never itself a better one.
pub spec fn Table.is_best_for(self, goal: Goal) -> Bool {
  products = @code.products.keys()
  every error in 0..pattern_count(@code.positions) {
    @by_signal.get(signal_of(@code.independent, error)) is some(correction)
      and not goal.is_better(
        @code.positions,
        count_group(products, error),
        count_group(products, correction),
      )
  }
}

// A goal, with its noise worked out for the positions of one code.
type Judge { goal: Goal, positions: Positions, noise: Noise? }
  claim match @goal {
    :low_noise => @noise is none
    :at_rate(rate) => @noise is some(noise) and noise.rate == rate and noise.positions == @positions
  }

fn Judge.new(goal: Goal, positions: Positions) -> Judge {
  Judge {
    goal,
    positions,
    noise: if goal is :at_rate(rate) { Noise(rate, even(), positions) } else { none },
  }
}

spec fn Judge.is_better(self, a: Counts, b: Counts) -> Bool { @goal.is_better(@positions, a, b) }

fn Judge.prefers(self, a: Counts, b: Counts) -> Bool {
  claim result == @is_better(a, b)

  order = if @noise is some(noise) {
    noise.share(even_odds(a)).compare(noise.share(even_odds(b)))
  } else {
    0
  }

  if order == 0 { a > b } else { order > 0 }
}

fn likeliest(candidates: Candidates, judge: Judge) -> Counts {
  claim candidates.has(result)
  claim every counts, _ in candidates { not judge.is_better(counts, result) }

  rivals = candidates.keys()
  var leader = rivals.first() else panic("independent checks can give every signal")
  for at, counts in rivals {
    invariant every seen in rivals[..at] { not judge.is_better(seen, leader) }

    if judge.prefers(counts, leader) { leader = counts }
  }

  leader
}

// Returns the table that fails least under the goal's noise.
pub fn best(groups: Groups, goal: Goal) -> Table {
  claim identical(result.code, groups.code)
  claim result.is_best_for(goal)

  judge = Judge(goal, groups.code.positions)
  by_signal = groups.by_signal.map(candidates => candidates[likeliest(candidates, judge)])
  Table { code: groups.code, by_signal }
}

pub fn Table.correction_for(self, error: Pauli) -> Pauli {
  claim result == @by_signal[signal_of(@code.independent, error)]
  claim trip_alike(@code.checks, result, error)

  correction = @by_signal[@code.signal(error)]
  proof signals_are_faithful(@code, correction, error)
  correction
}
