// Noise: each position is hit on its own at the given rate, by X, Y or Z as the bias says.
//
// At the rate a/b, with shares that add up to t, a letter with the share s has the chance sa / tb,
// and I has t(b - a) / tb. So the chances of all the errors on n positions have one denominator,
// (tb)^n. An error's *mass* is the numerator. Masses are whole numbers, so they're quick to add up
// and compare, and a larger mass is a larger chance.
import big { Nat }
import ./bias { Bias }
import ./chance { Chance }
import ./odds { Odds, are_odds_of, kind_count, kind_of, kind_size, odds_by_kind, powers_agree }
import ./pauli { Pauli, Positions, pattern_count, weight }

// The factors of an error's mass that depend only on its size. The others are its odds.
pub spec fn size_mass(rate: Chance, bias: Bias, positions: Int, size: Int) -> Int {
  hit = rate.numerator.value()
  hit.power(size) * ((rate.denominator.value() - hit) * bias.whole()).power(positions - size)
}

pub spec fn error_mass(rate: Chance, bias: Bias, positions: Int, error: Pauli) -> Int {
  size_mass(rate, bias, positions, weight(error)) * bias.odds(error)
}

// The mass of all these errors together.
pub spec fn joint_mass(rate: Chance, bias: Bias, positions: Int, errors: [Pauli]) -> Int {
  errors.sum(error => error_mass(rate, bias, positions, error))
}

// The mass of some errors, from their total odds at each size.
pub spec fn exact_mass(rate: Chance, bias: Bias, positions: Positions, odds: Odds) -> Int {
  range_list(0, positions + 1)
    .sum(size => size_mass(rate, bias, positions, size) * odds[size].value())
}

// Adding up the masses size by size is the same as adding them up error by error.
pub proof fn mass_by_size(rate: Chance, bias: Bias, positions: Positions, errors: [Pauli]) {
  require every error in errors { weight(error) <= positions }
  claim joint_mass(rate, bias, positions, errors) == range_list(0, positions + 1)
    .sum(size => size_mass(rate, bias, positions, size) * bias.odds_of_size(errors, size))
  decreases errors.size

  if errors.last() is some(last) {
    rest = errors[..errors.size - 1]
    mass_by_size(rate, bias, positions, rest)
    sum_differs_at(
      range_list(0, positions + 1),
      weight(last),
      size => size_mass(rate, bias, positions, size) * bias.odds_of_size(errors, size),
      size => size_mass(rate, bias, positions, size) * bias.odds_of_size(rest, size),
    )
  }
}

pub proof fn odds_give_the_mass(
  rate: Chance,
  bias: Bias,
  positions: Positions,
  odds: Odds,
  errors: [Pauli],
) {
  require are_odds_of(odds, errors, bias), every error in errors { weight(error) <= positions }
  claim exact_mass(rate, bias, positions, odds) == joint_mass(rate, bias, positions, errors)

  mass_by_size(rate, bias, positions, errors)
}

pub type Noise {
  pub readonly rate: Chance,
  pub readonly bias: Bias,
  pub readonly positions: Positions,
  pub readonly masses: List<Nat>,  // the `size_mass` of each size
}
  claim @masses.size == @positions + 1
  claim every size, mass in @masses { mass.value() == size_mass(@rate, @bias, @positions, size) }

// The numerator of the chance that a position is left alone, over the rate's own denominator.
pub fn spared(rate: Chance) -> Nat {
  rate.denominator.checked_sub(rate.numerator) else panic("a chance is at most 1")
}

fn mass_of_size(rate: Chance, bias: Bias, positions: Positions, size: Size) -> Nat {
  require size <= positions
  claim result.value() == size_mass(rate, bias, positions, size)

  missed = spared(rate).mul(bias.total())

  // Each factor is one of `size_mass`'s.
  proof powers_agree(rate.numerator.value(), size)
  proof powers_agree(missed.value(), positions - size)
  rate.numerator.pow(size).mul(missed.pow(positions - size))
}

pub fn Noise.new(rate: Chance, bias: Bias, positions: Positions) -> Noise {
  claim result.rate == rate and result.bias == bias and result.positions == positions

  masses = List.filled_by(positions + 1, size => mass_of_size(rate, bias, positions, size))
  Noise { rate, bias, positions, masses }
}

// Returns the mass of the errors that have these odds.
pub fn Noise.mass(self, odds: Odds) -> Nat {
  claim result.value() == exact_mass(@rate, @bias, @positions, odds)

  var total = Nat.zero()
  for size, mass in @masses {
    invariant total.value() == range_list(0, size)
      .sum(done => size_mass(@rate, @bias, @positions, done) * odds[done].value())

    total = total.add(mass.mul(odds[size]))
  }

  total
}

pub spec fn Noise.lists_masses(self, by_kind: [Nat]) -> Bool {
  by_kind.size == kind_count and every error in 0..pattern_count(@positions) {
    by_kind[kind_of(error)].value() == error_mass(@rate, @bias, @positions, error)
  }
}

// Returns the mass of one error of each kind.
pub fn Noise.masses_by_kind(self) -> List<Nat> {
  claim @lists_masses(result)

  odds = odds_by_kind(@bias, @positions)
  List.filled_by(kind_count, kind => if @masses.get(kind_size(u16(kind))) is some(mass) {
    mass.mul(odds[kind])
  } else {
    Nat.zero()
  })
}

// The chance that the error is one of those that have these odds.
pub fn Noise.chance_of(self, odds: Odds) -> Chance {
  claim result.numerator.value() == exact_mass(@rate, @bias, @positions, odds)
  claim result.denominator.value() == (@rate.denominator.value() * @bias.whole()).power(@positions)

  whole = @rate.denominator.mul(@bias.total()).pow(@positions)
  Chance { numerator: @mass(odds), denominator: whole }
}

// At the rate a/b, all of the qubits are spared with the chance (b - a)^qubits / b^qubits.
pub spec fn is_any_hit(any_hit: Chance, rate: Chance, qubits: Int) -> Bool {
  whole = rate.denominator.value().power(qubits)
  none_hit = (rate.denominator.value() - rate.numerator.value()).power(qubits)
  any_hit.numerator.value() == whole - none_hit and any_hit.denominator.value() == whole
}

// The chance that any of these qubits is hit, if they're stored with no code.
pub fn unprotected(rate: Chance, qubits: Size) -> Chance {
  claim is_any_hit(result, rate, qubits)

  // Each power is one of `is_any_hit`'s.
  proof powers_agree(rate.denominator.value(), qubits)
  proof powers_agree(rate.denominator.value() - rate.numerator.value(), qubits)
  whole = rate.denominator.pow(qubits)
  hit = whole.checked_sub(spared(rate).pow(qubits)) else panic("a chance is at most 1")
  Chance { numerator: hit, denominator: whole }
}
