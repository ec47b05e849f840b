// Decides which of a signal's groups is the best guess.
part proofs/judge

import big { Nat }
import ./bias { Bias }
import ./chance { Chance, Rate }
import ./code { Code, identity_is_a_product }
import ./groups { always_tie, count_group, group_of, groups_fit }
import ./noise { Noise, joint_mass, odds_give_the_mass, mass_by_size }
import ./odds { even_odds, kind_of, lists_odds, odds_by_kind }
import ./pauli { Counts, Pauli, Positions, max_positions, pattern_count, product, weight }

// The noise rate that a table is meant for.
pub type Goal = low_noise | at_rate(Chance)

pub spec fn Goal.is_for(self, tuned_to: Rate?) -> Bool {
  match self {
    :low_noise => tuned_to is none
    :at_rate(rate) => tuned_to is some(given) and given.value == rate
  }
}

// A table is meant for the rate that --tune gives, or without one, for low noise.
pub fn goal_for(tuned_to: Rate?) -> Goal {
  claim result.is_for(tuned_to)

  if tuned_to is some(rate) { :at_rate(rate.value) } else { :low_noise }
}

// How much likelier the errors `a` are than `b` at the smallest size, from `from` on, where they
// differ. As the rate nears zero, that size outweighs all the larger ones.
pub spec fn low_noise_margin(bias: Bias, a: [Pauli], b: [Pauli], from: Int) -> Int {
  decreases max_positions + 1 - from

  if from > max_positions { return 0 }
  margin = bias.odds_of_size(a, from) - bias.odds_of_size(b, from)
  if margin != 0 { margin } else { low_noise_margin(bias, a, b, from + 1) }
}

pub spec fn Goal.mass(self, bias: Bias, positions: Positions, errors: [Pauli]) -> Int {
  if self is :at_rate(rate) { joint_mass(rate, bias, positions, errors) } else { 0 }
}

// Whether the group of `a` is a better guess than that of `b`. A tie at the goal's rate is settled
// at low noise, and a tie there at low noise with even shares, where the counts compare as lists
// do.
pub spec fn Goal.is_better(self, bias: Bias, code: Code, a: Pauli, b: Pauli) -> Bool {
  products = code.products.keys()
  ours = group_of(products, a)
  theirs = group_of(products, b)
  margin = @mass(bias, code.positions, ours) - @mass(bias, code.positions, theirs)
  if margin != 0 { return margin > 0 }
  rare_margin = low_noise_margin(bias, ours, theirs, 0)
  if rare_margin != 0 { return rare_margin > 0 }
  count_group(products, a) > count_group(products, b)
}

// How a judge weighs a group. `equal_shares` is a shortcut for speed: errors of one size are then
// equally likely, so a group's counts are its odds. Any other bias needs the odds and the mass of
// one error of each kind, which are added up error by error. At low noise no masses are listed.
type Weighing = equal_shares | by_kind(odds: List<Nat>, masses: List<Nat>)

// A goal, with its noise worked out for one code.
pub type Judge {
  pub readonly goal: Goal,
  pub readonly bias: Bias,
  pub readonly code: Code,
  products: List<Pauli>,
  noise: Noise?,  // at the goal's rate, if it has one
  weighing: Weighing,
}
  claim @products == @code.products.keys()
  claim match @goal {
    :low_noise => @noise is none
    :at_rate(rate) => @noise is some(noise)
      and noise.rate == rate
      and noise.bias == @bias
      and noise.positions == @code.positions
  }
  claim match @weighing {
    :equal_shares => @bias.is_even()
    :by_kind(odds, masses) => not @bias.is_even()
      and lists_odds(odds, @bias, @code.positions)
      and if @noise is some(noise) { noise.lists_masses(masses) }
  }

pub fn Judge.new(goal: Goal, bias: Bias, code: Code) -> Judge {
  claim result.goal == goal and result.bias == bias and identical(result.code, code)

  noise: Noise? = if goal is :at_rate(rate) { Noise(rate, bias, code.positions) } else { none }
  weighing: Weighing = if bias.is_even() {
    :equal_shares
  } else {
    :by_kind(odds_by_kind(bias, code.positions), noise?.masses_by_kind() else [])
  }

  Judge { goal, bias, code, products: code.products.keys(), noise, weighing }
}

spec fn value_within(values: [Nat], error: Pauli, least: Int, most: Int) -> Int {
  if least <= weight(error) <= most and values.get(kind_of(error)) is some(value) {
    value.value()
  } else {
    0
  }
}

// Adds up the values of those errors in a group whose size is from `least` to `most`.
fn group_total(values: [Nat], products: [Pauli], leader: Pauli, least: Int, most: Int) -> Nat {
  claim result.value()
    == group_of(products, leader).sum(error => value_within(values, error, least, most))

  var total = Nat.zero()
  for at, factor in products {
    invariant total.value()
      == group_of(products[..at], leader).sum(error => value_within(values, error, least, most))

    error = product(leader, factor)
    if least <= weight(error) <= most { total = total.add(values[kind_of(error)]) }
  }

  total
}

// What a group is judged by. Its mass is for the goal's rate, and is zero at low noise.
data Score { leader: Pauli, counts: Counts, mass: Nat }

spec fn Judge.has_scored(self, score: Score) -> Bool {
  score.leader < pattern_count(@code.positions)
    and score.counts == count_group(@products, score.leader)
    and score.mass.value() == @goal.mass(@bias, @code.positions, group_of(@products, score.leader))
}

fn Judge.score(self, leader: Pauli) -> Score {
  proved require leader < pattern_count(@code.positions)
  claim result.leader == leader and @has_scored(result)

  counts = count_group(@products, leader)
  noise = @noise else return Score { leader, counts, mass: Nat.zero() }
  proof groups_fit(@code, leader)
  spec group = group_of(@products, leader)
  mass = match @weighing {
    :equal_shares => {
      odds = even_odds(counts)
      proof counts_are_even_odds(@products, leader, @bias)
      proof odds_give_the_mass(noise.rate, @bias, @code.positions, odds, group)
      noise.mass(odds)
    }
    :by_kind(_, masses) => {
      proof masses_give_the_group(noise, masses, group)
      group_total(masses, @products, leader, 0, max_positions)
    }
  }

  Score { leader, counts, mass }
}

fn Judge.odds_of_size(self, odds: [Nat], leader: Pauli, size: Int) -> Nat {
  proved require leader < pattern_count(@code.positions), lists_odds(odds, @bias, @code.positions)
  claim result.value() == @bias.odds_of_size(group_of(@products, leader), size)

  proof groups_fit(@code, leader)
  group_total(odds, @products, leader, size, size)
}

fn Judge.compare_at_low_noise(self, odds: [Nat], a: Pauli, b: Pauli) -> Int {
  spec ours = group_of(@products, a)
  spec theirs = group_of(@products, b)
  spec margin = low_noise_margin(@bias, ours, theirs, 0)
  proved require a < pattern_count(@code.positions),
    b < pattern_count(@code.positions),
    lists_odds(odds, @bias, @code.positions)
  claim (result > 0) == (margin > 0) and (result == 0) == (margin == 0)

  for size in 0..max_positions + 1 {
    invariant margin == low_noise_margin(@bias, ours, theirs, size)

    order = @odds_of_size(odds, a, size).compare(@odds_of_size(odds, b, size))
    if order != 0 { return order }
  }

  0
}

spec fn Judge.is_better(self, a: Pauli, b: Pauli) -> Bool { @goal.is_better(@bias, @code, a, b) }

fn Judge.prefers(self, a: Score, b: Score) -> Bool {
  proved require @has_scored(a), @has_scored(b)
  claim result == @is_better(a.leader, b.leader)

  var order = a.mass.compare(b.mass)
  match @weighing {
    // The counts, below, already give the order at low noise.
    :equal_shares => {
      proof even_margin_is_by_counts(@products, a.leader, b.leader, @bias)
    }
    :by_kind(odds, _) => if order == 0 { order = @compare_at_low_noise(odds, a.leader, b.leader) }
  }

  if order == 0 { a.counts > b.counts } else { order > 0 }
}

// Returns the first of these errors whose group is the best guess.
pub fn Judge.best_guess(self, leaders: [Pauli]) -> Pauli {
  proved require every leader in leaders { leader < pattern_count(@code.positions) }
  claim leaders.has(result)
  claim every leader in leaders { not @goal.is_better(@bias, @code, leader, result) }

  var best = @score(leaders.first() else panic("independent checks can give every signal"))
  for at in 1..leaders.size {
    invariant leaders.has(best.leader) and @has_scored(best)
    invariant every seen in leaders[..at] { not @is_better(seen, best.leader) }

    next = @score(leaders[at])
    prove every seen in leaders[..at + 1] {
      if @is_better(next.leader, best.leader) { not @is_better(seen, next.leader) }
    } by {
      better_is_transitive(@goal, @bias, @code, seen, next.leader, best.leader)
    }

    if @prefers(next, best) { best = next }
  }

  best.leader
}

// Two errors are as good as each other if their groups always tie.
pub proof fn alike_are_as_good(
  goal: Goal,
  bias: Bias,
  code: Code,
  a: Pauli,
  b: Pauli,
  other: Pauli,
) {
  spec products = code.products.keys()

  require a < pattern_count(code.positions), b < pattern_count(code.positions)
  require always_tie(products, bias, a, b)

  claim goal.is_better(bias, code, a, other) == goal.is_better(bias, code, b, other)
  claim goal.is_better(bias, code, other, a) == goal.is_better(bias, code, other, b)

  equal_odds_give_equal_margins(
    bias,
    group_of(products, a),
    group_of(products, b),
    group_of(products, other),
    0,
  )
  if goal is :at_rate(rate) {
    // Both groups' masses follow from their odds.
    groups_fit(code, a)
    groups_fit(code, b)
    mass_by_size(rate, bias, code.positions, group_of(products, a))
    mass_by_size(rate, bias, code.positions, group_of(products, b))
  }
}

// A group with an error that the bias makes is a better guess than a group with none.
pub proof fn made_beats_unmade(goal: Goal, bias: Bias, code: Code, made: Pauli, unmade: Pauli) {
  spec ours = group_of(code.products.keys(), made)
  spec theirs = group_of(code.products.keys(), unmade)

  require bias.makes(made), every error in theirs { not bias.makes(error) }

  claim goal.is_better(bias, code, made, unmade)

  identity_is_a_product(code.checks)
  prove code.products.keys().has(pauli.identity)
  prove ours.has(made)
  prove every size in 0..=max_positions {
    bias.odds_of_size(theirs, size) == 0 and bias.odds_of_size(ours, size) >= 0
  } by {
    only_made_errors_count(goal, bias, code.positions, ours, size)
    only_made_errors_count(goal, bias, code.positions, theirs, size)
  }

  only_made_errors_count(goal, bias, code.positions, ours, weight(made))
  only_made_errors_count(goal, bias, code.positions, theirs, 0)
  no_margin_is_a_tie(bias, ours, theirs, 0)
  never_behind(bias, ours, theirs, 0)
}
