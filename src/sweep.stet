// Finds the best of a signal's groups at many rates at once. A group's errors are added up
// just once, into a curve, which gives its mass at any rate by one product for each size.
part proofs/sweep

import big { Nat }
import ./bias { Bias }
import ./chance { Chance }
import ./code { Code }
import ./groups { count_group, group_of, groups_fit }
import ./judge { counts_are_even_odds }
import ./noise { Noise, joint_mass, mass_by_size, size_mass, spared }
import ./odds { kind_count, kind_of, powers_agree }
import ./pauli { Pauli, Positions, max_positions, pattern_count, product, weight }
import ./rough { Rough, is_surely_within }

pub spec fn group_mass(code: Code, rate: Chance, bias: Bias, leader: Pauli) -> Int {
  joint_mass(rate, bias, code.positions, group_of(code.products.keys(), leader))
}

// An error's mass is a product of two parts. This one comes from the rate alone.
spec fn rate_part(rate: Chance, positions: Int, size: Int) -> Int {
  hit = rate.numerator.value()
  hit.power(size) * (rate.denominator.value() - hit).power(positions - size)
}

// The other comes from the bias alone. This is its total for those errors that have this size.
spec fn bias_part(bias: Bias, positions: Int, errors: [Pauli], size: Int) -> Int {
  bias.whole().power(positions - size) * bias.odds_of_size(errors, size)
}

// A group's `bias_part` for each size. It has all the factors that come from the shares, which may
// be very long, so they're multiplied together once and not again for each rate.
type Curve = [Nat; max_positions + 1]

spec fn is_curve_of(curve: Curve, bias: Bias, positions: Positions, errors: [Pauli]) -> Bool {
  every size in 0..=positions {
    curve[size].value() == bias_part(bias, positions, errors, size)
  }
}

// Reads curves at one rate. It holds the `rate_part` of each size.
type Gauge { rate: Chance, positions: Positions, parts: List<Nat>, rough_parts: List<Rough> }
  claim @parts.size == @positions + 1 and @rough_parts.size == @parts.size
  claim every size, part in @parts { part.value() == rate_part(@rate, @positions, size) }
  claim every size, rough in @rough_parts { rough.bounds(@parts[size].value()) }

fn Gauge.new(rate: Chance, positions: Positions) -> Gauge {
  claim result.rate == rate and result.positions == positions

  missed = spared(rate)
  parts = List.filled_by(positions + 1, size => {
    proof powers_agree(rate.numerator.value(), size)
    proof powers_agree(missed.value(), positions - size)
    rate.numerator.pow(size).mul(missed.pow(positions - size))
  })

  rough_parts = parts.map(part => Rough(part))
  Gauge { rate, positions, parts, rough_parts }
}

spec fn Gauge.reading(self, curve: Curve) -> Int {
  range_list(0, @positions + 1)
    .sum(size => rate_part(@rate, @positions, size) * curve[size].value())
}

// Returns the mass of the curve's group at this gauge's rate.
fn Gauge.mass(self, curve: Curve) -> Nat {
  claim result.value() == @reading(curve)

  var total = Nat.zero()
  for size, part in @parts {
    invariant total.value()
      == range_list(0, size).sum(done => rate_part(@rate, @positions, done) * curve[done].value())

    total = total.add(part.mul(curve[size]))
  }

  total
}

// How a sweep makes a group's curve. `equal_shares` is a shortcut for speed: errors of one size are
// then equally likely, so it's enough to count them. Any other bias needs the `bias_part` of one
// error of each kind, which is added up error by error.
type Weighing = equal_shares | by_kind(parts: List<Nat>)

spec fn lists_parts(by_kind: [Nat], bias: Bias, positions: Positions) -> Bool {
  by_kind.size == kind_count and every error in 0..pattern_count(positions) {
    by_kind[kind_of(error)].value()
      == bias.whole().power(positions - weight(error)) * bias.odds(error)
  }
}

// At the rate 1/2 every `rate_part` is 1, so a mass at that rate is just the bias's part.
fn parts_by_kind(bias: Bias, positions: Positions) -> List<Nat> {
  claim lists_parts(result, bias, positions)

  half = Chance { numerator: Nat.from_u64(1), denominator: Nat.from_u64(2) }
  prove every size in 0..=max_positions { Int(1).power(size) == 1 }
  Noise(half, bias, positions).masses_by_kind()
}

// A code under one bias, at each of some rates.
pub type Sweep {
  pub readonly code: Code,
  pub readonly bias: Bias,
  pub readonly rates: List<Chance>,
  products: List<Pauli>,
  weighing: Weighing,
  gauges: List<Gauge>,  // one for each rate
}
  claim @products == @code.products.keys()
  claim match @weighing {
    :equal_shares => @bias.is_even()
    :by_kind(parts) => lists_parts(parts, @bias, @code.positions)
  }
  claim @gauges.size == @rates.size and every at, gauge in @gauges {
    gauge.rate == @rates[at] and gauge.positions == @code.positions
  }

pub fn Sweep.new(code: Code, bias: Bias, rates: [Chance]) -> Sweep {
  claim identical(result.code, code) and result.bias == bias and result.rates == rates

  weighing: Weighing = if bias.is_even() {
    :equal_shares
  } else {
    :by_kind(parts_by_kind(bias, code.positions))
  }

  gauges = rates.map(rate => Gauge(rate, code.positions))
  Sweep { code, bias, rates, products: code.products.keys(), weighing, gauges }
}

fn Sweep.curve_from_counts(self, leader: Pauli) -> Curve {
  spec group = group_of(@products, leader)
  proved require @bias.is_even()
  claim is_curve_of(result, @bias, @code.positions, group)

  counts = count_group(@products, leader)
  proof counts_are_even_odds(@products, leader, @bias)
  var curve: Curve = [Nat.zero(); max_positions + 1]
  for size in 0..@code.positions + 1 {
    invariant every done in 0..size {
      curve[done].value() == bias_part(@bias, @code.positions, group, done)
    }

    // Each share is 1, so together they're 3.
    curve[size] = Nat.from_u64(u64(3.pow(@code.positions - size) * counts[size]))
  }

  curve
}

fn Sweep.curve_from_kinds(self, parts: [Nat], leader: Pauli) -> Curve {
  proved require leader < pattern_count(@code.positions), lists_parts(parts, @bias, @code.positions)
  claim is_curve_of(result, @bias, @code.positions, group_of(@products, leader))

  proof groups_fit(@code, leader)
  var curve: Curve = [Nat.zero(); max_positions + 1]
  for at, factor in @products {
    // The curve has the errors so far.
    invariant is_curve_of(curve, @bias, @code.positions, group_of(@products[..at], leader))

    error = product(leader, factor)
    spec before = curve
    curve[weight(error)] = curve[weight(error)].add(parts[kind_of(error)])
    proof one_more_part(before, curve, @bias, @code.positions, @products[..at], leader, factor)
  }

  curve
}

fn Sweep.curve(self, leader: Pauli) -> Curve {
  proved require leader < pattern_count(@code.positions)
  claim every gauge in @gauges {
    gauge.reading(result) == group_mass(@code, gauge.rate, @bias, leader)
  }

  curve = match @weighing {
    :equal_shares => @curve_from_counts(leader)
    :by_kind(parts) => @curve_from_kinds(parts, leader)
  }

  proof groups_fit(@code, leader)
  prove every gauge in @gauges {
    gauge.reading(curve) == group_mass(@code, gauge.rate, @bias, leader)
  } by {
    reading_is_the_mass(gauge, curve, @bias, group_of(@products, leader))
  }

  curve
}

// The group with the greatest mass so far, at one rate.
pub type Best { pub readonly leader: Pauli, pub readonly mass: Nat, rough_mass: Rough }
  claim @rough_mass.bounds(@mass.value())

fn Best.new(leader: Pauli, take mass: Nat) -> Best {
  claim result.leader == leader and result.mass == old mass

  rough_mass = Rough(mass)
  Best { leader, mass, rough_mass }
}

// `best` is one of these groups, with its own mass, and none of them has more.
pub spec fn Sweep.is_best(self, best: Best, rate: Chance, leaders: [Pauli]) -> Bool {
  leaders.has(best.leader)
    and best.mass.value() == group_mass(@code, rate, @bias, best.leader)
    and every leader in leaders { group_mass(@code, rate, @bias, leader) <= best.mass.value() }
}

// Returns the curve's mass if that beats the best so far. Most are far behind, as their leading
// bits show.
fn Gauge.mass_above(self, curve: Curve, rough_curve: [Rough], best: Best) -> Nat? {
  spec exact = @reading(curve)
  proved require rough_curve.size == curve.size
  proved require every size, rough in rough_curve { rough.bounds(curve[size].value()) }
  claim (result is not none) == (exact > best.mass.value())
  claim if result is some(mass) { mass.value() == exact }

  proof bounds_cover_the_mass(self, curve, rough_curve)
  if is_surely_within(@rough_parts, rough_curve, best.rough_mass) { return none }
  mass = @mass(curve)
  if mass.compare(best.mass) > 0 { mass } else { none }
}

// Returns the first of these groups that has the greatest mass, at each rate.
pub fn Sweep.best_at_each_rate(self, leaders: [Pauli]) -> List<Best> {
  proved require every leader in leaders { leader < pattern_count(@code.positions) }
  claim result.size == @rates.size
  claim every at, rate in @rates { @is_best(result[at], rate, leaders) }

  first = leaders.first() else panic("independent checks can give every signal")
  first_curve = @curve(first)
  var bests = @gauges.map(gauge => Best(first, gauge.mass(first_curve)))
  for next in 1..leaders.size {
    invariant bests.size == @rates.size
    invariant every at, rate in @rates { @is_best(bests[at], rate, leaders[..next]) }

    curve = @curve(leaders[next])
    rough_curve = curve.map(part => Rough(part))
    for at, gauge in @gauges {
      invariant every other, rate in @rates {
        if other < at {
          @is_best(bests[other], rate, leaders[..next + 1])
        } else {
          @is_best(bests[other], rate, leaders[..next])
        }
      }

      if gauge.mass_above(curve, rough_curve, bests[at]) is some(mass) {
        bests[at] = Best(leaders[next], mass)
      }
    }
  }

  bests
}
