// How the noise's hits are shared among X, Y and Z.
import big { Nat }
import ./chance { parse_fraction }

// A hit is X, Y or Z in these proportions.
pub data Bias { x: Nat, y: Nat, z: Nat } where not (x.is_zero() and y.is_zero() and z.is_zero())

// Equal shares, in lowest terms.
pub fn even() -> Bias {
  Bias { x: Nat.from_u64(1), y: Nat.from_u64(1), z: Nat.from_u64(1) }
}

// Reads X:Y:Z into lowest terms, so that mixes with the same proportions give the same value.
pub fn parse(text: Str) -> Bias? {
  [x_text, y_text, z_text] = text.split(':').list() else return none
  (x_above, x_below) = try parse_fraction(x_text)
  (y_above, y_below) = try parse_fraction(y_text)
  (z_above, z_below) = try parse_fraction(z_text)
  x = x_above.mul(y_below).mul(z_below)
  y = y_above.mul(x_below).mul(z_below)
  z = z_above.mul(x_below).mul(y_below)

  common = x.gcd(y).gcd(z)
  if common.is_zero() { return none }
  Bias { x: divided(x, common), y: divided(y, common), z: divided(z, common) }
}

fn divided(share: Nat, common: Nat) -> Nat {
  (share.div_rem(common) else panic("the common factor isn't zero")).quotient
}
