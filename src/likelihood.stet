// Decides which of two single errors is the likelier.
import big { Nat }
import ./bias { Bias }
import ./judge { Goal }
import ./noise { Noise, error_mass }
import ./odds { kind_count, kind_of, lists_odds, odds_by_kind }
import ./pauli { Pauli, Positions, pattern_count, product, weight }

// Whether `a` is likelier than `b`: at the goal's rate, then as the rate nears zero, and then by
// the alphabet. An error that the bias makes is likelier than any that it never makes, and two that
// it never makes tie.
pub spec fn is_likelier(goal: Goal, bias: Bias, positions: Positions, a: Pauli, b: Pauli) -> Bool {
  if not bias.makes(a) { return false }
  if not bias.makes(b) { return true }
  margin = mass_of(goal, bias, positions, a) - mass_of(goal, bias, positions, b)
  if margin != 0 { return margin > 0 }
  if weight(a) != weight(b) { return weight(a) < weight(b) }
  if bias.odds(a) != bias.odds(b) { return bias.odds(a) > bias.odds(b) }
  a < b
}

spec fn mass_of(goal: Goal, bias: Bias, positions: Positions, error: Pauli) -> Int {
  if goal is :at_rate(rate) { error_mass(rate, bias, positions, error) } else { 0 }
}

// A goal, with the chances of single errors worked out for one bias and one width.
pub type Likelihood {
  pub readonly goal: Goal,
  pub readonly bias: Bias,
  pub readonly positions: Positions,

  // These are for one error of each kind. At low noise, every mass is zero.
  odds: List<Nat>,
  masses: List<Nat>,
}
  claim lists_odds(@odds, @bias, @positions)
  claim @masses.size == kind_count and every error in 0..pattern_count(@positions) {
    @masses[kind_of(error)].value() == mass_of(@goal, @bias, @positions, error)
  }

pub fn Likelihood.new(goal: Goal, bias: Bias, positions: Positions) -> Likelihood {
  claim result.goal == goal and result.bias == bias and result.positions == positions

  masses = match goal {
    :at_rate(rate) => Noise(rate, bias, positions).masses_by_kind()
    :low_noise => List.filled(kind_count, Nat.zero())
  }

  Likelihood { goal, bias, positions, odds: odds_by_kind(bias, positions), masses }
}

pub spec fn Likelihood.ranks_above(self, a: Pauli, b: Pauli) -> Bool {
  opaque
  is_likelier(@goal, @bias, @positions, a, b)
}

pub fn Likelihood.prefers(self, a: Pauli, b: Pauli) -> Bool {
  proved require a < pattern_count(@positions), b < pattern_count(@positions)
  claim result == @ranks_above(a, b)

  proof @bias.makes_what_has_odds(a)
  proof @bias.makes_what_has_odds(b)
  ours = kind_of(a)
  theirs = kind_of(b)
  if @odds[ours].is_zero() { return false }
  if @odds[theirs].is_zero() { return true }

  at_rate = @masses[ours].compare(@masses[theirs])
  if at_rate != 0 { return at_rate > 0 }
  if weight(a) != weight(b) { return weight(a) < weight(b) }
  by_letters = @odds[ours].compare(@odds[theirs])
  if by_letters != 0 { by_letters > 0 } else { a < b }
}

// Returns the likeliest error in the group of `leader`, or `leader` if the bias makes none of them.
pub fn Likelihood.likeliest_in_group(self, products: [Pauli], leader: Pauli) -> Pauli {
  proved require leader < pattern_count(@positions),
    every factor in products { factor < pattern_count(@positions) }
  claim result < pattern_count(@positions)
  claim result == leader or products.has(product(leader, result))
  claim result == leader or @bias.makes(result)
  claim every factor in products { not @ranks_above(product(leader, factor), result) }

  var best = leader
  for factor in products {
    error = product(leader, factor)
    proof @order_laws(error, best)
    if @prefers(error, best) { best = error }
  }

  best
}

// What doesn't beat an error doesn't beat one that's at least as likely.
pub proof fn Likelihood.order_laws(self, a: Pauli, b: Pauli) {
  claim not @ranks_above(a, a)
  claim if @ranks_above(a, b) { @bias.makes(a) }
  claim every other: Pauli {
    if @ranks_above(a, b) {
      @ranks_above(other, b) or not @ranks_above(other, a)
    } else {
      @ranks_above(other, a) or not @ranks_above(other, b)
    }
  }
}
