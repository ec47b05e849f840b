// How the noise's hits are split among X, Y and Z. A letter's part of them is its *share*.
import big { Nat }
import ./chance { divided, parse_fraction }
import ./pauli { Pauli, letter_count, max_positions, weight }

// A hit is X, Y or Z in these proportions.
pub data Bias { x: Nat, y: Nat, z: Nat } where not (x.is_zero() and y.is_zero() and z.is_zero())

// Equal shares, in lowest terms.
pub fn even() -> Bias {
  Bias { x: Nat.from_u64(1), y: Nat.from_u64(1), z: Nat.from_u64(1) }
}

// Whether the shares are equal, as they are in a run with no mix. Errors of one size are then
// equally likely, so it's enough to count them. That's much quicker than adding up a long number
// for each of a million errors, and every module that weighs errors takes this shortcut.
pub fn Bias.is_even(self) -> Bool {
  claim result == (@x.value() == 1 and @y.value() == 1 and @z.value() == 1)

  @x.to_u64() == 1 and @y.to_u64() == 1 and @z.to_u64() == 1
}

pub spec fn Bias.whole(self) -> Int { @x.value() + @y.value() + @z.value() }

pub fn Bias.total(self) -> Nat {
  claim result.value() == @whole()

  @x.add(@y).add(@z)
}

// How likely an error is, beside the others of its size: the product of its letters' shares.
pub spec fn Bias.odds(self, error: Pauli) -> Int {
  opaque
  @x.value().power(letter_count(error, 1)) * @y.value().power(letter_count(error, 2))
    * @z.value().power(letter_count(error, 3))
}

// Whether none of the error's letters has a share of zero.
pub spec fn Bias.makes(self, error: Pauli) -> Bool {
  (letter_count(error, 1) == 0 or @x.value() > 0)
    and (letter_count(error, 2) == 0 or @y.value() > 0)
    and (letter_count(error, 3) == 0 or @z.value() > 0)
}

pub proof fn Bias.makes_what_has_odds(self, error: Pauli) {
  claim @odds(error) >= 0 and (@odds(error) > 0) == @makes(error)
}

// Adds up the odds of those errors that have this size. With even shares, that counts them.
pub spec fn Bias.odds_of_size(self, errors: [Pauli], size: Int) -> Int {
  errors.sum(error => if weight(error) == size { @odds(error) } else { 0 })
}

pub proof fn Bias.one_more_error(self, errors: [Pauli], error: Pauli) {
  claim every size in 0..=max_positions {
    @odds_of_size(errors + [error], size)
      == @odds_of_size(errors, size) + if weight(error) == size { @odds(error) } else { 0 }
  }
}

pub proof fn Bias.even_odds_count(self, errors: [Pauli], size: Int) {
  require @is_even()
  claim @odds_of_size(errors, size) == errors.count(error => weight(error) == size)
  decreases errors.size

  if errors.last() is some(last) {
    @even_odds_count(errors[..errors.size - 1], size)
    prove every times in 0..=max_positions { Int(1).power(times) == 1 }
    prove @odds(last) == 1
  }
}

// Reads X:Y:Z into lowest terms, so that mixes with the same proportions give the same value.
pub fn parse(text: Str) -> Bias? {
  [x_text, y_text, z_text] = text.split(':').list() else return none
  (x_above, x_below) = try parse_fraction(x_text)
  (y_above, y_below) = try parse_fraction(y_text)
  (z_above, z_below) = try parse_fraction(z_text)
  x = x_above.mul(y_below).mul(z_below)
  y = y_above.mul(x_below).mul(z_below)
  z = z_above.mul(x_below).mul(y_below)

  common = x.gcd(y).gcd(z)
  if common.is_zero() { return none }
  Bias { x: divided(x, common), y: divided(y, common), z: divided(z, common) }
}

// A bias, which keeps the text that the user wrote for it, if they gave one.
pub data Mix { written: Text?, bias: Bias }

// A run studies the mixes that it's given, or without any, even shares that it doesn't mention.
pub spec fn are_mixes_for(given: [Mix], mixes: [Mix]) -> Bool {
  if given.size > 0 { return mixes == given }
  mixes.size == 1 and mixes[0].bias.is_even() and mixes[0].written is none
}

pub fn or_even(given: [Mix]) -> List<Mix> {
  claim are_mixes_for(given, result)

  if given.is_empty() { [Mix { written: none, bias: even() }] } else { given }
}

// What's added to a heading for this mix.
pub fn Mix.suffix(self) -> Text {
  if @written is some(text) { ", mix {text}" } else { "" }
}

pub Mix is Shown {
  fn text(self) -> Text { @written else "1:1:1" }
}

pub Mix is FromText {
  misfit = "must be three shares X:Y:Z that aren't negative or all zero, such as 1:1:100"

  fn read(text: Str) -> Mix? { Mix { written: text, bias: try parse(text) } }
}
