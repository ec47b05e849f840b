// Chooses a correction for each signal.
import ./code { Code, signal_of, signals_are_faithful, trip_alike }
import ./groups { Candidates, Groups, count_group }
import ./noise { Noise }
import ./pauli { Counts, Pauli, pattern_count }

pub type Table { pub readonly code: Code, pub readonly by_signal: List<Pauli> }
  claim every signal, correction in @by_signal {
    signal_of(@code.independent, correction) == signal
  }

// The noise that a table is meant for.
pub type Goal = low_noise | at_rate(Noise)

// Whether a group with the counts `a` is a better guess than one with the counts `b`. As the rate
// nears zero, one error outweighs any number of heavier ones, so the counts compare as lists do.
// That also settles a tie at a given rate.
pub spec fn Goal.is_better(self, a: Counts, b: Counts) -> Bool {
  if self is :at_rate(noise) and noise.exact_share(a) != noise.exact_share(b) {
    noise.exact_share(a) > noise.exact_share(b)
  } else {
    a > b
  }
}

fn Goal.prefers(self, a: Counts, b: Counts) -> Bool {
  claim result == @is_better(a, b)

  order = match self {
    :low_noise => 0
    :at_rate(noise) => noise.share(a).compare(noise.share(b))
  }

  if order == 0 { a > b } else { order > 0 }
}

fn likeliest(candidates: Candidates, goal: Goal) -> Counts {
  claim candidates.has(result)
  claim every counts, _ in candidates { not goal.is_better(counts, result) }

  rivals = candidates.keys()
  var leader = rivals.first() else panic("independent checks can give every signal")
  for at, counts in rivals {
    invariant every seen in rivals[..at] { not goal.is_better(seen, leader) }

    if goal.prefers(counts, leader) { leader = counts }
  }

  leader
}

// Returns the table that fails least under the goal's noise.
pub fn best(groups: Groups, goal: Goal) -> Table {
  spec products = groups.code.products.keys()
  claim identical(result.code, groups.code)

  // Every error has a correction, and is never itself a better one.
  claim every error in 0..pattern_count(groups.code.positions) {
    result.by_signal.get(signal_of(groups.code.independent, error)) is some(correction)
      and not goal.is_better(count_group(products, error), count_group(products, correction))
  }

  by_signal = groups.by_signal.map(candidates => candidates[likeliest(candidates, goal)])
  Table { code: groups.code, by_signal }
}

pub fn Table.correction_for(self, error: Pauli) -> Pauli {
  claim result == @by_signal[signal_of(@code.independent, error)]
  claim trip_alike(@code.checks, result, error)

  correction = @by_signal[@code.signal(error)]
  proof signals_are_faithful(@code, correction, error)
  correction
}
