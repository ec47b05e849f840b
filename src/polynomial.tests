import ./model_output

test "the five-qubit code has its published polynomial" {
  expect text(expand([0, 0, 90, 210, 270, 198, 0, 0, 0, 0, 0], 5))
    == "10*p^2 - 200/9*p^3 + 160/9*p^4 - 128/27*p^5"
}

expect text(expand([0, 3, 0, 0, 0, 0, 0, 0, 0, 0, 0], 1)) == "p"
expect text(expand([1, 3, 0, 0, 0, 0, 0, 0, 0, 0, 0], 1)) == "1"
expect text(expand(pauli.no_counts, 10)) == "0"
expect text([0, -1, 0, 27]) == "-1/3*p + p^3"

// Eleven points fix a polynomial of degree ten.
test "expanding keeps the value" (counts: [u16; 11], positions: Positions) {
  var failed = pauli.no_counts
  for weight, count in counts { failed[weight] = count }
  coefficients = expand(failed, positions)
  for third in -5..=5 {
    var direct = 0, expanded = 0
    for weight in 0..=positions {
      direct += failed[weight] * third.pow(weight) * (1 - 3 * third).pow(positions - weight)
      expanded += coefficients[weight] * third.pow(weight)
    }

    expect expanded == direct
  }
}

test "the text matches the model's" (counts: [u16; 11], positions: Positions) {
  var failed = pauli.no_counts
  for weight in 0..=positions { failed[weight] = counts[weight] }
  expect text(expand(failed, positions)) == model_output.polynomial(failed[..=positions])
}
