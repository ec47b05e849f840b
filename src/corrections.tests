import ./bias { even }
import ./known_codes { bias_of, bit_flip, code_of, five_qubit, shor, steane }
import ./chance

fn written(table: Table) -> List<Text> {
  table.by_signal.map(correction => pauli.text(correction, table.code.positions))
}

expect written(best(Groups(code_of(bit_flip)), :low_noise, even())) == ["III", "IIX", "XII", "IXI"]

test "errors of one group share its alphabetically first lightest error" {
  table = best(Groups(code_of(shor)), :low_noise, even())
  expect table.correction_for(pauli.parse("ZIIIIIIII")) == pauli.parse("IIZIIIIII")
}

test "a group with two light errors beats a group with one" {
  // IIZ, IZI and ZII give one signal, and the last two differ by a check.
  table = best(Groups(code_of("ZZI XXX")), :low_noise, even())
  expect table.correction_for(pauli.parse("IIZ")) == pauli.parse("IZI")
}

test "no error that's as good a correction is lighter, or as light and alphabetically earlier" {
  stabilizer = code_of(each(steane, shor, "XZZXIIII IXZZXIII XIXZZIII ZXIXZIII IIIIIZZI IIIIIIZZ"))
  goal = each(Goal.low_noise, Goal.at_rate(chance.parse("0.9") else panic("not a chance")))
  table = best(Groups(stabilizer), goal, even())
  products = stabilizer.products.keys()
  for error in 0..pattern_count(stabilizer.positions) {
    shown = table.correction_for(error)
    if (pauli.weight(error), error) < (pauli.weight(shown), shown) {
      expect count_group(products, error) != count_group(products, shown)
    }
  }
}

test "a bias picks among groups whose counts are equal" {
  table = best(Groups(code_of("XXI IXX")), :low_noise, bias_of([1, 1, 100]))
  expect written(table) == ["III", "IIZ", "ZII", "IZI"]
}

test "a group is shown by its lightest error, even if the bias never makes that one" {
  table = best(Groups(code_of(five_qubit)), :low_noise, bias_of([0, 0, 1]))
  expect table.correction_for(pauli.parse("ZIIZI")) == pauli.parse("IYYII")
}

test "if a signal never occurs, it's corrected as with no options" {
  flip = Groups(code_of(bit_flip))
  goal = each(Goal.low_noise, Goal.at_rate(chance.parse("0.9") else panic("not a chance")))
  expect written(best(flip, goal, bias_of([0, 0, 1])))[1..] == ["IIX", "XII", "IXI"]
}
