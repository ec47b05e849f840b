// Decides which of a signal's groups is the best guess.
import big { Nat }
import ./bias { Bias }
import ./odds { even_odds, kind_of, odds_by_kind }
import ./chance { Chance }
import ./code { Code }
import ./groups { count_group, group_of }
import ./noise { Noise, error_share, joint_share }
import ./pauli { Counts, Pauli, Positions, max_positions, pattern_count, product, weight }

// The noise rate that a table is meant for.
pub type Goal = low_noise | at_rate(Chance)

// How much likelier the errors `a` are than `b` at the smallest size, from `from` on, where they
// differ. As the rate nears zero, that size outweighs all the larger ones.
pub spec fn low_noise_lead(bias: Bias, a: [Pauli], b: [Pauli], from: Int) -> Int {
  decreases max_positions + 1 - from

  if from > max_positions { return 0 }
  lead = bias.odds_of_size(a, from) - bias.odds_of_size(b, from)
  if lead != 0 { lead } else { low_noise_lead(bias, a, b, from + 1) }
}

pub spec fn Goal.share(self, bias: Bias, positions: Positions, errors: [Pauli]) -> Int {
  if self is :at_rate(rate) { joint_share(rate, bias, positions, errors) } else { 0 }
}

// Whether the group of `a` is a better guess than that of `b`. A tie at the goal's rate is settled
// at low noise, and a tie there at low noise with even shares, where the counts compare as lists
// do.
pub spec fn Goal.is_better(self, bias: Bias, code: Code, a: Pauli, b: Pauli) -> Bool {
  products = code.products.keys()
  ours = group_of(products, a)
  theirs = group_of(products, b)
  lead = @share(bias, code.positions, ours) - @share(bias, code.positions, theirs)
  if lead != 0 { return lead > 0 }
  rare_lead = low_noise_lead(bias, ours, theirs, 0)
  if rare_lead != 0 { return rare_lead > 0 }
  count_group(products, a) > count_group(products, b)
}

// A goal, with its noise worked out for one code.
pub type Judge {
  pub readonly goal: Goal,
  pub readonly bias: Bias,
  pub readonly code: Code,
  products: List<Pauli>,
  noise: Noise?,

  // These are for one error of each kind. With even shares a group's counts are enough, so they're
  // empty.
  odds: List<Nat>,
  shares: List<Nat>,
}

pub fn Judge.new(goal: Goal, bias: Bias, code: Code) -> Judge {
  noise: Noise? = if goal is :at_rate(rate) { Noise(rate, bias, code.positions) } else { none }
  var odds = List<Nat>(), shares = List<Nat>()
  if not bias.is_even() {
    odds = odds_by_kind(bias, code.positions)
    if noise is some(known) { shares = known.shares_by_kind() }
  }

  Judge { goal, bias, code, products: code.products.keys(), noise, odds, shares }
}

// Adds up the values of those errors in a group whose size is from `least` to `most`.
fn group_total(values: [Nat], products: [Pauli], leader: Pauli, least: Int, most: Int) -> Nat {
  var total = Nat.zero()
  for factor in products {
    error = product(leader, factor)
    if least <= weight(error) <= most { total = total.add(values[kind_of(error)]) }
  }

  total
}

// A group that's in the running.
data Rival { leader: Pauli, counts: Counts, share: Nat }

fn Judge.rival(self, leader: Pauli) -> Rival {
  counts = count_group(@products, leader)
  noise = @noise else return Rival { leader, counts, share: Nat.zero() }
  share = if @shares.is_empty() {
    noise.share(even_odds(counts))
  } else {
    group_total(@shares, @products, leader, 0, max_positions)
  }

  Rival { leader, counts, share }
}

fn Judge.compare_at_low_noise(self, a: Pauli, b: Pauli) -> Int {
  for size in 0..max_positions + 1 {
    ours = group_total(@odds, @products, a, size, size)
    order = ours.compare(group_total(@odds, @products, b, size, size))
    if order != 0 { return order }
  }

  0
}

fn Judge.prefers(self, a: Rival, b: Rival) -> Bool {
  var order = a.share.compare(b.share)
  if order == 0 and not @odds.is_empty() { order = @compare_at_low_noise(a.leader, b.leader) }
  if order == 0 { a.counts > b.counts } else { order > 0 }
}

// Returns the first of these errors whose group is the best guess.
pub fn Judge.likeliest(self, leaders: [Pauli]) -> Pauli {
  claim leaders.has(result)
  claim every leader in leaders { not @goal.is_better(@bias, @code, leader, result) }

  var best = @rival(leaders.first() else panic("independent checks can give every signal"))
  for leader in leaders[1..] {
    next = @rival(leader)
    if @prefers(next, best) { best = next }
  }

  best.leader
}
