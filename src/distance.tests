import ./known_codes { bit_flip, code_of, five_qubit, four_qubit, shor, steane }
import ./model { Letter, Width }

expect distance_of(Contenders(code_of(bit_flip))) == 1
expect distance_of(Contenders(code_of(four_qubit))) == 2
expect distance_of(Contenders(code_of(five_qubit))) == 3
expect distance_of(Contenders(code_of(steane))) == 3
expect distance_of(Contenders(code_of("XX ZZ"))) is none

test "light products of checks don't lower the distance" {
  expect distance_of(Contenders(code_of(shor))) == 3
}

test "the distance and the stored qubits match the model's" (
  width: Width,
  rows: List<[Letter; 4]>,
) {
  checks = model.drawn_code(width, rows)
  harmless = model.products(checks)
  unnoticed = model.all_errors(width).filter(error => not model.signal(checks, error).has('1'))
  found = Contenders(code_of(checks.join(" ")))
  expect distance_of(found)
    == unnoticed.filter(error => not harmless.has(error)).map(error => model.size(error)).min()
  expect 4.pow(found.code.stored()) * harmless.size == unnoticed.size
}
