// Depolarizing noise: each position is hit on its own at the given rate, by X, Y or Z alike.
import big { Nat }
import ./chance { Chance }
import ./pauli { Counts, Positions }

// One error of weight w has the chance `shares[w] / whole`.
pub type Noise { shares: List<Nat>, whole: Nat }

// The share of positions that the noise leaves alone, over the rate's own denominator.
fn spared(rate: Chance) -> Nat {
  rate.denominator.checked_sub(rate.numerator) else panic("a chance is at most 1")
}

pub fn Noise.new(rate: Chance, positions: Positions) -> Noise {
  // At the rate a/b, each of X, Y and Z has the chance a / 3b, and I has 3(b - a) / 3b.
  three = Nat.from_u64(3)
  hit = rate.numerator
  missed = spared(rate).mul(three)
  Noise {
    shares: List.filled_by(positions + 1, size => hit.pow(size).mul(missed.pow(positions - size))),
    whole: rate.denominator.mul(three).pow(positions),
  }
}

// Adds up the shares of the errors that are counted. A larger share is a larger chance.
pub fn Noise.share(self, counts: Counts) -> Nat {
  var total = Nat.zero()
  for size, share in @shares {
    total = total.add(share.mul(Nat.from_u64(u64(counts[size]))))
  }

  total
}

// The chance that the error is one of those counted.
pub fn Noise.chance_of(self, counts: Counts) -> Chance {
  Chance { numerator: @share(counts), denominator: @whole }
}

// The chance that any of these qubits is hit, if they're stored with no code.
pub fn unprotected(rate: Chance, qubits: Size) -> Chance {
  whole = rate.denominator.pow(qubits)
  hit = whole.checked_sub(spared(rate).pow(qubits)) else panic("a chance is at most 1")
  Chance { numerator: hit, denominator: whole }
}
