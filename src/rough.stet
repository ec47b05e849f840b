// Quick bounds on long numbers. They can show that an exact sum isn't worth working out, but never
// take the place of one.
part proofs/rough

import big { Nat, power }

const kept_bits = 30                   // The product of two such numbers fits in an Int.
const widest_drop = 2 * kept_bits + 1  // Shifting such a product this far leaves nothing.

type Digits = Int where 0 <= it <= 1 << kept_bits

// A number's leading bits, rounded down and up, and how many bits follow them.
pub type Rough { low: Digits, high: Digits, shift: Size }

pub spec fn Rough.least(self) -> Int { @low * power(2, @shift) }
pub spec fn Rough.most(self) -> Int { @high * power(2, @shift) }

pub spec fn Rough.bounds(self, number: Int) -> Bool { 0 <= @least() <= number <= @most() }

pub fn Rough.new(number: Nat) -> Rough {
  claim result.bounds(number.value())

  shift = max(number.bit_length() - kept_bits, 0)
  low = Int(number.shr(shift).to_u64() else panic("only the leading bits are left"))
  Rough { low, high: if shift == 0 { low } else { low + 1 }, shift }
}

// Whether the bounds alone show that the sum of each factor times its term is at most `limit`.
pub fn is_surely_within(factors: [Rough], terms: [Rough], limit: Rough) -> Bool {
  require factors.size <= terms.size
  claim if result {
    range_list(0, factors.size).sum(at => factors[at].most() * terms[at].most()) <= limit.least()
  }

  var room: Int = limit.low
  for at, factor in factors {
    invariant 0 <= room <= limit.low
    invariant range_list(0, at).sum(done => factors[done].most() * terms[done].most())
      <= (limit.low - room) * power(2, limit.shift)

    digits = factor.high * terms[at].high
    proof lining_up(factor, terms[at], limit.shift)
    if digits == 0 { continue }

    // Line the product up with the limit, and round it up.
    drop = limit.shift - factor.shift - terms[at].shift
    if drop < 0 { return false }
    room -= (digits >> min(drop, widest_drop)) + 1
    if room < 0 { return false }
  }

  true
}
