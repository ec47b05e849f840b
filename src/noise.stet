// Depolarizing noise: each position is hit on its own at the given rate, by X, Y or Z alike.
import big { Nat }
import ./chance { Chance }
import ./pauli { Counts, Positions }

// At the rate a/b, each of X, Y and Z has the chance a / 3b, and I has 3(b - a) / 3b. This is the
// chance of one error of this size, times 3b for each position.
pub spec fn error_share(rate: Chance, positions: Int, size: Int) -> Int {
  hit = rate.numerator.value()
  hit.power(size) * ((rate.denominator.value() - hit) * 3).power(positions - size)
}

// The same for all the errors that are counted.
pub spec fn exact_share(rate: Chance, positions: Positions, counts: Counts) -> Int {
  range_list(0, positions + 1).sum(size => error_share(rate, positions, size) * counts[size])
}

pub type Noise { pub readonly rate: Chance, pub readonly positions: Positions, shares: List<Nat> }
  claim @shares.size == @positions + 1
  claim every size, share in @shares { share.value() == error_share(@rate, @positions, size) }

// The library states its powers with a function of its own.
proof fn powers_agree(base: Int, exponent: Int) {
  claim big.power(base, exponent) == base.power(exponent)
}

// The share of positions that the noise leaves alone, over the rate's own denominator.
fn spared(rate: Chance) -> Nat {
  rate.denominator.checked_sub(rate.numerator) else panic("a chance is at most 1")
}

fn share_of_one(rate: Chance, positions: Positions, size: Size) -> Nat {
  require size <= positions
  claim result.value() == error_share(rate, positions, size)

  missed = spared(rate).mul(Nat.from_u64(3))

  // Each factor is one of `error_share`'s.
  proof powers_agree(rate.numerator.value(), size)
  proof powers_agree(missed.value(), positions - size)
  rate.numerator.pow(size).mul(missed.pow(positions - size))
}

pub fn Noise.new(rate: Chance, positions: Positions) -> Noise {
  claim result.rate == rate and result.positions == positions

  shares = List.filled_by(positions + 1, size => share_of_one(rate, positions, size))
  Noise { rate, positions, shares }
}

// Adds up the shares of the errors that are counted. A larger share is a larger chance.
pub fn Noise.share(self, counts: Counts) -> Nat {
  claim result.value() == exact_share(@rate, @positions, counts)

  var total = Nat.zero()
  for size, share in @shares {
    invariant total.value()
      == range_list(0, size).sum(done => error_share(@rate, @positions, done) * counts[done])

    total = total.add(share.mul(Nat.from_u64(u64(counts[size]))))
  }

  total
}

// The chance that the error is one of those counted.
pub fn Noise.chance_of(self, counts: Counts) -> Chance {
  claim result.numerator.value() == exact_share(@rate, @positions, counts)
  claim result.denominator.value() == (@rate.denominator.value() * 3).power(@positions)

  whole = @rate.denominator.mul(Nat.from_u64(3)).pow(@positions)
  Chance { numerator: @share(counts), denominator: whole }
}

// At the rate a/b, all of the qubits are spared with the chance (b - a)^qubits / b^qubits.
pub spec fn is_any_hit(any_hit: Chance, rate: Chance, qubits: Int) -> Bool {
  whole = rate.denominator.value().power(qubits)
  none_hit = (rate.denominator.value() - rate.numerator.value()).power(qubits)
  any_hit.numerator.value() == whole - none_hit and any_hit.denominator.value() == whole
}

// The chance that any of these qubits is hit, if they're stored with no code.
pub fn unprotected(rate: Chance, qubits: Size) -> Chance {
  claim is_any_hit(result, rate, qubits)

  // Each power is one of `is_any_hit`'s.
  proof powers_agree(rate.denominator.value(), qubits)
  proof powers_agree(rate.denominator.value() - rate.numerator.value(), qubits)
  whole = rate.denominator.pow(qubits)
  hit = whole.checked_sub(spared(rate).pow(qubits)) else panic("a chance is at most 1")
  Chance { numerator: hit, denominator: whole }
}
