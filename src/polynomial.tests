import ./bias { even }
import ./helpers { bias_of }
import ./model { DrawnShares }
import ./model_output
import ./odds { even_odds }

fn written(failed: pauli.Counts, shares: Bias, positions: Positions) -> Text {
  text(expand(even_odds(failed), shares, positions), shares)
}

test "the five-qubit code has its published polynomial" {
  expect written([0, 0, 90, 210, 270, 198, 0, 0, 0, 0, 0], even(), 5)
    == "10*p^2 - 200/9*p^3 + 160/9*p^4 - 128/27*p^5"
}

expect written([0, 3, 0, 0, 0, 0, 0, 0, 0, 0, 0], even(), 1) == "p"
expect written([1, 3, 0, 0, 0, 0, 0, 0, 0, 0, 0], even(), 1) == "1"
expect written(pauli.no_counts, even(), 10) == "0"
expect text([0, -1, 0, 27].map(number => Integer.from_int(number)), even()) == "-1/3*p + p^3"

test "a coefficient may be too large for a machine's word" {
  expect written([0, 0, 0, 0, 0, 0, 0, 0, 0, 0, 6], bias_of([1, 1, 998]), 10)
    == "3/5{"0".repeat(29)}*p^10"
}

// Eleven points fix a polynomial of degree ten.
test "expanding a polynomial keeps its value" (
  counts: [u16; 11],
  positions: Positions,
  drawn: DrawnShares,
) {
  var failed = pauli.no_counts
  for weight, count in counts { failed[weight] = count }
  shares = model.shares_of(drawn)
  coefficients = expand(even_odds(failed), bias_of(shares), positions)
  for step in -5..=5 {
    var direct = Integer.from_int(0), expanded = Integer.from_int(0)
    for weight in 0..=positions {
      missed = Integer.from_int(1 - shares.sum() * step).pow(positions - weight)
      direct = direct.add(missed.mul_int(failed[weight] * step.pow(weight)))
      expanded = expanded.add(coefficients[weight].mul_int(step.pow(weight)))
    }

    expect expanded == direct
  }
}

test "a polynomial's text matches the model's" (
  counts: [u16; 11],
  positions: Positions,
  drawn: DrawnShares,
) {
  var failed = pauli.no_counts
  for weight in 0..=positions { failed[weight] = counts[weight] }
  for shares in [[1, 1, 1], model.shares_of(drawn)] {
    expect written(failed, bias_of(shares), positions)
      == model_output.polynomial(failed[..=positions], shares.sum())
  }
}
