// The chance of a failure, as a polynomial in the noise rate p. If the bias's shares add up to t,
// one error of weight w on n positions has the chance (p/t)^w (1 - p)^(n - w), times its odds.
part proofs/polynomial

import big { Integer, Nat }
import ./bias { Bias }
import ./chance { Chance, divided }
import ./noise { exact_mass, size_mass }
import ./odds { Odds }
import ./pauli { Positions }

// The polynomial's value as a mass: at the rate a/b, where p/t is a / tb, times tb for each degree.
pub spec fn mass_at(coefficients: [Integer], rate: Chance, bias: Bias) -> Int {
  hit = rate.numerator.value()
  whole = rate.denominator.value() * bias.whole()
  degree = coefficients.size - 1
  range_list(0, degree + 1)
    .sum(k => hit.power(k) * whole.power(degree - k) * coefficients[k].value())
}

// At every rate, the polynomial's value is the chance of the errors that are weighed.
spec fn is_expansion(
  coefficients: [Integer],
  failed: Odds,
  bias: Bias,
  positions: Positions,
) -> Bool {
  coefficients.size == positions + 1 and every rate: Chance {
    mass_at(coefficients, rate, bias) == exact_mass(rate, bias, positions, failed)
  }
}

// Returns the coefficients of the powers of p/t, lowest first. Unlike those of p, they're whole.
pub fn expand(failed: Odds, bias: Bias, positions: Positions) -> List<Integer> {
  claim is_expansion(result, failed, bias, positions) by {
    prove every rate: Chance {
      mass_at(result, rate, bias) == exact_mass(rate, bias, positions, failed)
    } by {
      all_weights(result, failed, bias, positions, rate)
    }
  }

  total = bias.total().to_integer()
  var coefficients = List<Integer>()
  for weight in 0..positions + 1 {
    invariant every rate: Chance { agrees(values(coefficients), failed, bias, rate) }

    spec lighter = values(coefficients)

    // Add this weight's term, and multiply the lighter ones by 1 - p, which is 1 - t(p/t).
    coefficients.push(failed[weight].to_integer())
    spec before = values(coefficients)
    for power in reverse 1..weight + 1 {
      invariant coefficients.size == before.size

      // The higher powers are done, and the lower ones are untouched.
      invariant every k in 0..=weight {
        coefficients[k].value()
          == before[k] - if k < power { 0 } else { bias.whole() * before[k - 1] }
      }

      coefficients[power] = coefficients[power].sub(total.mul(coefficients[power - 1]))
    }

    prove every rate: Chance { agrees(values(coefficients), failed, bias, rate) } by {
      one_more_weight(lighter, values(coefficients), failed, bias, rate)
    }
  }

  coefficients
}

// Writes a positive term, with its coefficient in lowest terms.
fn term_text(numerator: Nat, total: Nat, power: Size) -> Text {
  denominator = total.pow(power)
  common = numerator.gcd(denominator)
  var factor = divided(numerator, common).decimal()
  if common != denominator { factor.add("/{divided(denominator, common)}") }
  if power == 0 { return factor }
  variable = if power == 1 { "p" } else { "p^{power}" }
  if factor == "1" { variable } else { "{factor}*{variable}" }
}

// Writes the result of `expand` in powers of p, in a form that algebra systems read.
pub fn text(coefficients: [Integer], bias: Bias) -> Text {
  var written = ""
  for power, coefficient in coefficients {
    if coefficient.is_zero() { continue }
    if not written.is_empty() {
      written.add(if coefficient.negative { " - " } else { " + " })
    } else if coefficient.negative {
      written.add("-")
    }

    written.add(term_text(coefficient.magnitude, bias.total(), power))
  }

  if written.is_empty() { "0" } else { written }
}
