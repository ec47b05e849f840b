// The chance of a failure, as a polynomial in the noise rate p. One error of weight w on n
// positions has the chance (p/3)^w (1 - p)^(n - w).
import ./pauli { Counts, Positions }

// Returns the coefficients of the powers of p/3, lowest first. Unlike those of p, they're whole.
pub fn expand(failed: Counts, positions: Positions) -> List<Int> {
  var coefficients = List<Int>()
  for weight in 0..=positions {
    // Add this weight's term, and multiply the lighter ones by 1 - p, which is 1 - 3(p/3).
    coefficients.push(failed[weight])
    for power in reverse 1..=weight { coefficients[power] -= 3 * coefficients[power - 1] }
  }

  coefficients
}

// Writes a positive term, with its coefficient in lowest terms.
fn term_text(numerator: Int, power: Int) -> Text {
  denominator = 3.pow(power)
  common = numerator.gcd(denominator)
  var factor = "{numerator / common}"
  if common != denominator { factor.add("/{denominator / common}") }
  if power == 0 { return factor }
  variable = if power == 1 { "p" } else { "p^{power}" }
  if factor == "1" { variable } else { "{factor}*{variable}" }
}

// Writes the result of `expand` in powers of p, in a form that algebra systems read.
pub fn text(coefficients: [Int]) -> Text {
  var written = ""
  for power, coefficient in coefficients {
    if coefficient == 0 { continue }
    if not written.is_empty() {
      written.add(if coefficient < 0 { " - " } else { " + " })
    } else if coefficient < 0 {
      written.add("-")
    }

    written.add(term_text(coefficient.abs(), power))
  }

  if written.is_empty() { "0" } else { written }
}
