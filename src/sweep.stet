// Finds the best of a signal's groups at many rates at once. A group's errors are added up
// just once, into a curve, which gives its mass at any rate by one product for each size.
part proofs/sweep

import big { Nat }
import ./bias { Bias }
import ./chance { Chance }
import ./code { Code }
import ./groups { count_group, group_of, groups_fit }
import ./judge { counts_are_even_odds }
import ./noise { Noise, exact_mass, joint_mass, odds_give_the_mass, mass_by_size, size_mass }
import ./odds { Odds, even_odds, kind_of }
import ./pauli { Pauli, Positions, max_positions, no_counts, pattern_count, product, weight }
import ./rough { Rough, is_surely_within }

pub spec fn group_mass(code: Code, rate: Chance, bias: Bias, leader: Pauli) -> Int {
  joint_mass(rate, bias, code.positions, group_of(code.products.keys(), leader))
}

// At the rate 1/2, a mass has all the factors that come from the bias, and none from the rate. So
// a curve holds a group's masses at that rate, and long masses are never multiplied by each other.
fn half() -> Chance {
  claim result.numerator.value() == 1 and result.denominator.value() == 2

  Chance { numerator: Nat.from_u64(1), denominator: Nat.from_u64(2) }
}

// A curve is read under a bias whose total is 1, which leaves just the rate's factors. But with
// even shares, a group's counts serve as its curve.
spec fn is_basis(read_under: Bias, bias: Bias) -> Bool {
  if bias.is_even() { read_under == bias } else { read_under.whole() == 1 }
}

fn basis(bias: Bias) -> Bias {
  claim is_basis(result, bias)

  if bias.is_even() { bias } else { Bias { x: Nat.zero(), y: Nat.zero(), z: Nat.from_u64(1) } }
}

// Reads curves at one rate.
type Gauge { noise: Noise, rough_masses: List<Rough> }
  claim @rough_masses.size == @noise.masses.size
  claim every size, rough in @rough_masses { rough.bounds(@noise.masses[size].value()) }

fn Gauge.new(take noise: Noise) -> Gauge {
  claim result.noise == old noise

  rough_masses = noise.masses.map(mass => Rough(mass))
  Gauge { noise, rough_masses }
}

// A code under one bias, at each of some rates.
pub type Sweep {
  pub readonly code: Code,
  pub readonly bias: Bias,
  pub readonly rates: List<Chance>,
  products: List<Pauli>,
  halfway: Noise,
  by_kind: List<Nat>,  // the mass of one error of each kind, halfway, unless the shares are even
  gauges: List<Gauge>,
}
  claim @products == @code.products.keys()
  claim @halfway.rate.numerator.value() == 1 and @halfway.rate.denominator.value() == 2
  claim @halfway.bias == @bias and @halfway.positions == @code.positions
  claim @bias.is_even() or @halfway.lists_masses(@by_kind)
  claim @gauges.size == @rates.size and every at, gauge in @gauges {
    gauge.noise.rate == @rates[at]
      and gauge.noise.positions == @code.positions
      and is_basis(gauge.noise.bias, @bias)
  }

pub fn Sweep.new(code: Code, bias: Bias, rates: [Chance]) -> Sweep {
  claim identical(result.code, code) and result.bias == bias and result.rates == rates

  halfway = Noise(half(), bias, code.positions)
  by_kind = if bias.is_even() { List<Nat>() } else { halfway.masses_by_kind() }
  gauges = rates.map(rate => Gauge(Noise(rate, basis(bias), code.positions)))
  Sweep { code, bias, rates, products: code.products.keys(), halfway, by_kind, gauges }
}

// Each gauge reads the group's mass at its own rate from the curve.
spec fn Sweep.is_curve_of(self, curve: Odds, leader: Pauli) -> Bool {
  every gauge in @gauges {
    exact_mass(gauge.noise.rate, gauge.noise.bias, @code.positions, curve)
      == group_mass(@code, gauge.noise.rate, @bias, leader)
  }
}

fn Sweep.curve(self, leader: Pauli) -> Odds {
  proved require leader < pattern_count(@code.positions)
  claim @is_curve_of(result, leader)

  proof groups_fit(@code, leader)
  if @bias.is_even() {
    counts = even_odds(count_group(@products, leader))
    proof counts_are_a_curve(self, counts, leader)
    return counts
  }

  var curve = even_odds(no_counts)
  for at, factor in @products {
    // The curve has the errors so far.
    invariant are_masses_of(curve, @halfway, group_of(@products[..at], leader))

    error = product(leader, factor)
    spec before = curve
    curve[weight(error)] = curve[weight(error)].add(@by_kind[kind_of(error)])
    proof one_more_mass(before, curve, @halfway, @products[..at], leader, factor)
  }

  proof halfway_is_a_curve(self, curve, leader)
  curve
}

// The group with the greatest mass so far, at one rate.
pub type Best { pub readonly leader: Pauli, pub readonly mass: Nat, rough_mass: Rough }
  claim @rough_mass.bounds(@mass.value())

fn Best.new(leader: Pauli, take mass: Nat) -> Best {
  claim result.leader == leader and result.mass == old mass

  rough_mass = Rough(mass)
  Best { leader, mass, rough_mass }
}

// `best` is one of these groups, with its own mass, and none of them has more.
pub spec fn Sweep.is_best(self, best: Best, rate: Chance, leaders: [Pauli]) -> Bool {
  leaders.has(best.leader)
    and best.mass.value() == group_mass(@code, rate, @bias, best.leader)
    and every leader in leaders { group_mass(@code, rate, @bias, leader) <= best.mass.value() }
}

// Returns the curve's mass if that beats the best so far. Most are far behind, as their leading
// bits show.
fn Gauge.mass_above(self, curve: Odds, rough_curve: [Rough], best: Best) -> Nat? {
  spec exact = exact_mass(@noise.rate, @noise.bias, @noise.positions, curve)
  proved require rough_curve.size == curve.size
  proved require every size, rough in rough_curve { rough.bounds(curve[size].value()) }
  claim (result is not none) == (exact > best.mass.value())
  claim if result is some(mass) { mass.value() == exact }

  proof bounds_cover_the_mass(self, curve, rough_curve)
  if is_surely_within(@rough_masses, rough_curve, best.rough_mass) { return none }
  mass = @noise.mass(curve)
  if mass.compare(best.mass) > 0 { mass } else { none }
}

// Returns the first of these groups that has the greatest mass, at each rate.
pub fn Sweep.best_at_each_rate(self, leaders: [Pauli]) -> List<Best> {
  proved require every leader in leaders { leader < pattern_count(@code.positions) }
  claim result.size == @rates.size
  claim every at, rate in @rates { @is_best(result[at], rate, leaders) }

  first = leaders.first() else panic("independent checks can give every signal")
  first_curve = @curve(first)
  var bests = @gauges.map(gauge => Best(first, gauge.noise.mass(first_curve)))
  for next in 1..leaders.size {
    invariant bests.size == @rates.size
    invariant every at, rate in @rates { @is_best(bests[at], rate, leaders[..next]) }

    curve = @curve(leaders[next])
    rough_curve = curve.map(mass => Rough(mass))
    for at, gauge in @gauges {
      invariant every other, rate in @rates {
        if other < at {
          @is_best(bests[other], rate, leaders[..next + 1])
        } else {
          @is_best(bests[other], rate, leaders[..next])
        }
      }

      if gauge.mass_above(curve, rough_curve, bests[at]) is some(mass) {
        bests[at] = Best(leaders[next], mass)
      }
    }
  }

  bests
}
