// Decides which of two single errors is the likelier.
import big { Nat }
import ./bias { Bias }
import ./judge { Goal }
import ./noise { Noise, error_share }
import ./odds { kind_count, kind_of, lists_odds, odds_by_kind }
import ./pauli { Pauli, Positions, pattern_count, product, weight }

// A goal, with the chances of single errors worked out for one bias and one width.
pub type Likelihood {
  pub readonly goal: Goal,
  pub readonly bias: Bias,
  pub readonly positions: Positions,

  // These are for one error of each kind. At low noise, every share is zero.
  odds: List<Nat>,
  shares: List<Nat>,
}

pub fn Likelihood.new(goal: Goal, bias: Bias, positions: Positions) -> Likelihood {
  shares = match goal {
    :at_rate(rate) => Noise(rate, bias, positions).shares_by_kind()
    :low_noise => List.filled(kind_count, Nat.zero())
  }

  Likelihood { goal, bias, positions, odds: odds_by_kind(bias, positions), shares }
}

// Whether `a` comes before `b`. An error that the bias never makes comes before none.
pub fn Likelihood.prefers(self, a: Pauli, b: Pauli) -> Bool {
  ours = kind_of(a)
  theirs = kind_of(b)
  if @odds[ours].is_zero() { return false }
  if @odds[theirs].is_zero() { return true }

  at_rate = @shares[ours].compare(@shares[theirs])
  if at_rate != 0 { return at_rate > 0 }
  if weight(a) != weight(b) { return weight(a) < weight(b) }
  by_letters = @odds[ours].compare(@odds[theirs])
  if by_letters != 0 { by_letters > 0 } else { a < b }
}

// Returns the likeliest error in the group of `leader`, or `leader` if the bias makes none of them.
pub fn Likelihood.likeliest_in_group(self, products: [Pauli], leader: Pauli) -> Pauli {
  var best = leader
  for factor in products {
    error = product(leader, factor)
    if @prefers(error, best) { best = error }
  }

  best
}
