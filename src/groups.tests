import ./known_codes { bit_flip, code_of, five_qubit, four_qubit, shor, steane }
import ./model { Letter, Width }

expect Groups(code_of(bit_flip)).distance() == 1
expect Groups(code_of(four_qubit)).distance() == 2
expect Groups(code_of(five_qubit)).distance() == 3
expect Groups(code_of(steane)).distance() == 3
expect Groups(code_of("XX ZZ")).distance() is none

test "light products of checks don't lower the distance" {
  expect Groups(code_of(shor)).distance() == 3
}

test "the five-qubit code's unnoticed errors are its checks, and three groups that are alike" {
  unnoticed = Groups(code_of(five_qubit)).by_signal[0]
  expect unnoticed.keys()
    == [[1, 0, 0, 0, 15, 0, 0, 0, 0, 0, 0], [0, 0, 0, 10, 0, 6, 0, 0, 0, 0, 0]]
  expect unnoticed.values().map(error => pauli.text(error, 5)) == ["IIIII", "IIXYX"]
}

test "the distance and the stored qubits match the model's" (
  width: Width,
  rows: List<[Letter; 4]>,
) {
  checks = model.drawn_code(width, rows)
  harmless = model.products(checks)
  unnoticed = model.all_errors(width).filter(error => not model.signal(checks, error).has('1'))
  found = Groups(code_of(checks.join(" ")))
  expect found.distance()
    == unnoticed.filter(error => not harmless.has(error)).map(error => model.size(error)).min()
  expect 4.pow(found.code.stored()) * harmless.size == unnoticed.size
}
