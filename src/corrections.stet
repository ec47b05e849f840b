// Chooses a correction for each signal.
import ./code { Code }
import ./groups { Candidates, Groups }
import ./noise { Noise }
import ./pauli { Counts, Pauli }

pub type Table { pub readonly code: Code, pub readonly by_signal: List<Pauli> }

// The noise that a table is meant for.
pub type Goal = low_noise | at_rate(Noise)

// Whether a group with the counts `a` is a better guess than one with the counts `b`. As the rate
// nears zero, one error outweighs any number of heavier ones, so the counts compare as lists do.
// That also settles a tie at a given rate.
fn Goal.prefers(self, a: Counts, b: Counts) -> Bool {
  order = match self {
    :low_noise => 0
    :at_rate(noise) => noise.share(a).compare(noise.share(b))
  }

  if order == 0 { a > b } else { order > 0 }
}

fn likeliest(candidates: Candidates, goal: Goal) -> Pauli {
  rivals = candidates.keys()
  var leader = rivals.first() else panic("independent checks can give every signal")
  for counts in rivals[1..] {
    if goal.prefers(counts, leader) { leader = counts }
  }

  candidates[leader]
}

// Returns the table that fails least under the goal's noise.
pub fn best(groups: Groups, goal: Goal) -> Table {
  by_signal = groups.by_signal.map(candidates => likeliest(candidates, goal))
  Table { code: groups.code, by_signal }
}

pub fn Table.correction_for(self, error: Pauli) -> Pauli { @by_signal[@code.signal(error)] }
