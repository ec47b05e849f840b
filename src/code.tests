import ./known_codes { bit_flip, code_of, five_qubit, shor }
import ./pauli { parse }

expect code_of("ZZI IZZ IIX") fails Conflict { earlier: 1 }
expect code_of("II XX XX YI") fails Conflict { earlier: 1 }

test "a check that follows from others adds a digit to the signal, and nothing else" {
  redundant = code_of("ZZI IZZ ZIZ III")
  expect redundant.stored() == 1
  expect redundant.signal_count() == 4
  expect redundant.signal(parse("XII")) == 0b10
  expect redundant.signal_text(parse("XII")) == "1010"
}

test "checks have no signs, so XX, ZZ and YY make a code" {
  expect code_of("XX ZZ YY").stored() == 0
}

test "the five-qubit code gives each single error its own signal" {
  five = code_of(five_qubit)
  singles = List.filled_by(1024, error => error).filter(error => pauli.weight(error) <= 1)
  expect singles.map(error => five.signal(error)).sorted() == List.filled_by(16, signal => signal)
}

test "an error is corrected up to a product of checks" {
  expect code_of(shor).is_corrected(parse("ZIIIIIIII"), parse("IIZIIIIII"))
  expect not code_of(shor).is_corrected(parse("ZIIIIIIII"), parse("IIIZIIIII"))
  expect not code_of(bit_flip).is_corrected(parse("XXI"), parse("IIX"))
}
