import ./helpers { bias_of, goal_of }
import ./known_codes { bit_flip, code_of, five_qubit }
import ./model { Shares }
import ./model_output { Twentieths }

// Lists the errors on two positions that come before any other, likeliest first.
fn in_order(shares: Shares, tune: Twentieths?) -> Text {
  likelihood = Likelihood(goal_of(tune), bias_of(shares), 2)
  all: List<Pauli> = List.filled_by(16, error => error)
  var made = all.filter(error => all.any(other => likelihood.prefers(error, other)))
  made.sort_with((a, b) => likelihood.prefers(a, b))
  made.map(error => pauli.text(error, 2)).join(" ")
}

test "at low noise, size comes first, then the product of the shares, and then the alphabet" {
  expect in_order([1, 0, 100], none) == "II IZ ZI IX XI ZZ XZ ZX XX"
}

test "at a rate, a larger error can be the likelier" {
  expect in_order([1, 0, 100], 2) == "II IZ ZI ZZ IX XI XZ ZX XX"
}

test "a tie at the rate is settled at low noise" {
  // At 1/2, a Z is as likely as no hit. At 0 and at 1, most errors never occur.
  expect in_order([0, 0, 1], 10) == "II IZ ZI ZZ"
  expect in_order([1, 0, 2], 0) == in_order([1, 0, 2], none)
  expect in_order([1, 0, 2], 20) == "ZZ XZ ZX XX II IZ ZI IX XI"
}

fn likeliest_like(checks: Str, leader: Str, shares: Shares) -> Text {
  stabilizer = code_of(checks)
  likelihood = Likelihood(:low_noise, bias_of(shares), stabilizer.positions)
  found = likelihood.likeliest_in_group(stabilizer.products.keys(), pauli.parse(leader))
  pauli.text(found, stabilizer.positions)
}

expect likeliest_like(five_qubit, "IIYYI", [0, 0, 1]) == "IZIIZ"
expect likeliest_like(bit_flip, "ZZX", [0, 0, 1]) == "ZZX"
