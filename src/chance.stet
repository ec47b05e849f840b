// Exact probabilities. A failure at a low rate is far too small a difference for floats to keep.
import big { Nat }

pub data Chance { numerator: Nat, denominator: Nat }
  where not denominator.is_zero() and numerator.compare(denominator) <= 0

// A longer exponent could ask, in a few characters, for numbers that fill the memory.
const max_exponent_digits = 3

const places = 5  // The digits that are printed after the point.

fn power_of_ten(exponent: Size) -> Nat { Nat.from_u64(10).pow(exponent) }

// Takes out a factor that `gcd` found.
pub fn divided(number: Nat, factor: Nat) -> Nat {
  (number.div_rem(factor) else panic("a factor isn't zero")).quotient
}

fn parse_whole(digits: Str) -> Nat? { Nat.parse_decimal(digits, digits.size) }

fn parse_exponent(text: Str) -> Int? {
  if text.bytes.count(byte => byte.is_digit()) > max_exponent_digits { return none }
  text.to_int()
}

// Returns a numerator and a denominator.
fn parse_decimal(text: Str) -> (Nat, Nat)? {
  lower = text.lower_ascii()
  (mantissa, suffix) = lower.cut('e')
  exponent = try parse_exponent(suffix else "0")
  (whole, after_point) = mantissa.cut('.')
  fraction = after_point else ""
  digits = try parse_whole("{whole}{fraction}")
  shift = exponent - fraction.size
  (digits.mul(power_of_ten(max(shift, 0))), power_of_ten(max(-shift, 0)))
}

// Reads a number that's written like 0.01, 1e-2 or 1/100, as a numerator and a denominator.
pub fn parse_fraction(text: Str) -> (Nat, Nat)? {
  (above, some(below)) = text.cut('/') else return parse_decimal(text)
  denominator = try parse_whole(below)
  if denominator.is_zero() { return none }
  (try parse_whole(above), denominator)
}

// Reads such a number if it's from 0 to 1.
pub fn parse(text: Str) -> Chance? {
  (numerator, denominator) = try parse_fraction(text)
  if numerator.compare(denominator) > 0 { return none }
  Chance { numerator, denominator }
}

pub spec fn Chance.is_below(self, other: Chance) -> Bool {
  @numerator.value() * other.denominator.value() < other.numerator.value() * @denominator.value()
}

// Returns -1, 0 or 1 if this chance is less than, equal to or greater than the other.
pub fn Chance.compare(self, other: Chance) -> Int {
  claim (result < 0) == @is_below(other) and (result > 0) == other.is_below(self)

  @numerator.mul(other.denominator).compare(other.numerator.mul(@denominator))
}

// Writes six significant digits, as in 9.77955e-04, and rounds a tie to even. Only zero is "0".
pub fn Chance.scientific(self) -> Text {
  if @numerator.is_zero() { return "0" }

  // The first digit that isn't zero comes this many places after the point.
  var leading = @denominator.decimal().size - @numerator.decimal().size
  if @numerator.mul(power_of_ten(leading)).compare(@denominator) < 0 { leading += 1 }

  scaled = @numerator.mul(power_of_ten(leading + places)).to_integer()
  rounded =
    scaled.div_rounded(@denominator.to_integer(), :half_even) else panic("a denominator isn't zero")
  digits = rounded.decimal()
  if digits.size > places + 1 { leading -= 1 }  // Rounding carried 9.99999… up to 10.

  sign = if leading == 0 { "+" } else { "-" }
  "{digits[..1]}.{digits[1..=places]}e{sign}{leading.zero_pad(2)}"
}

// A noise rate, which keeps the text that the user wrote for it.
pub data Rate { written: Text, value: Chance }

pub Rate is Shown {
  fn text(self) -> Text { @written }
}

pub Rate is FromText {
  misfit = "must be a number from 0 to 1, such as 0.01, 1e-2 or 1/100"

  fn read(text: Str) -> Rate? { Rate { written: text, value: try parse(text) } }
}
