// The chance of a failure, as a polynomial in the noise rate p. One error of weight w on n
// positions has the chance (p/3)^w (1 - p)^(n - w).
part proofs/polynomial

import ./chance { Chance }
import ./noise { exact_share }
import ./pauli { Counts, Positions }

// The polynomial's value at the rate a/b, where p/3 is a / 3b, times 3b for each degree.
spec fn share_at(coefficients: [Int], rate: Chance) -> Int {
  hit = rate.numerator.value()
  whole = rate.denominator.value() * 3
  degree = coefficients.size - 1
  range_list(0, degree + 1).sum(k => hit.power(k) * whole.power(degree - k) * coefficients[k])
}

// At every rate, the polynomial's value is the chance of the errors that are counted.
pub spec fn is_expansion(coefficients: [Int], failed: Counts, positions: Positions) -> Bool {
  coefficients.size == positions + 1 and every rate: Chance {
    share_at(coefficients, rate) == exact_share(rate, positions, failed)
  }
}

// Returns the coefficients of the powers of p/3, lowest first. Unlike those of p, they're whole.
pub fn expand(failed: Counts, positions: Positions) -> List<Int> {
  claim is_expansion(result, failed, positions) by {
    prove every rate: Chance {
      share_at(result, rate) == exact_share(rate, positions, failed)
    } by {
      all_weights(result, failed, positions, rate)
    }
  }

  var coefficients = List<Int>()
  for weight in 0..positions + 1 {
    invariant every rate: Chance { agrees(coefficients, failed, rate) }

    spec lighter = coefficients

    // Add this weight's term, and multiply the lighter ones by 1 - p, which is 1 - 3(p/3).
    coefficients.push(failed[weight])
    spec before = coefficients
    for power in reverse 1..weight + 1 {
      invariant coefficients.size == before.size

      // The higher powers are done, and the lower ones are untouched.
      invariant every k in 0..=weight {
        coefficients[k] == before[k] - if k < power { 0 } else { 3 * before[k - 1] }
      }

      coefficients[power] -= 3 * coefficients[power - 1]
    }

    prove every rate: Chance { agrees(coefficients, failed, rate) } by {
      one_more_weight(lighter, coefficients, failed, rate)
    }
  }

  coefficients
}

// Writes a positive term, with its coefficient in lowest terms.
fn term_text(numerator: Int, power: Int) -> Text {
  denominator = 3.pow(power)
  common = numerator.gcd(denominator)
  var factor = "{numerator / common}"
  if common != denominator { factor.add("/{denominator / common}") }
  if power == 0 { return factor }
  variable = if power == 1 { "p" } else { "p^{power}" }
  if factor == "1" { variable } else { "{factor}*{variable}" }
}

// Writes the result of `expand` in powers of p, in a form that algebra systems read.
pub fn text(coefficients: [Int]) -> Text {
  var written = ""
  for power, coefficient in coefficients {
    if coefficient == 0 { continue }
    if not written.is_empty() {
      written.add(if coefficient < 0 { " - " } else { " + " })
    } else if coefficient < 0 {
      written.add("-")
    }

    written.add(term_text(coefficient.abs(), power))
  }

  if written.is_empty() { "0" } else { written }
}
