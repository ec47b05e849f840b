import ./bias { even }
import ./groups { count_group }
import ./helpers { bias_of, exactly, goal_of }
import ./known_codes { bit_flip, checks_of, code_of, five_qubit, shor, steane }
import ./model { DrawnShares, Letter, Shares, Width }
import ./model_output { Twentieths }

fn written(table: Table) -> List<Text> {
  table.by_signal.map(correction => pauli.text(correction, table.code.positions))
}

expect written(best(Contenders(code_of(bit_flip)), :low_noise, even()))
  == ["III", "IIX", "XII", "IXI"]

test "errors of one group share its alphabetically first lightest error" {
  table = best(Contenders(code_of(shor)), :low_noise, even())
  expect table.correction_for(pauli.parse("ZIIIIIIII")) == pauli.parse("IIZIIIIII")
}

test "a group with two light errors beats a group with one" {
  // IIZ, IZI and ZII give one signal, and the last two differ by a check.
  table = best(Contenders(code_of("ZZI XXX")), :low_noise, even())
  expect table.correction_for(pauli.parse("IIZ")) == pauli.parse("IZI")
}

test "no error that's as good a correction is lighter, or as light and alphabetically earlier" {
  stabilizer = code_of(each(steane, shor, "XZZXIIII IXZZXIII XIXZZIII ZXIXZIII IIIIIZZI IIIIIIZZ"))
  goal = each(Goal.low_noise, Goal.at_rate(exactly("0.9")))
  table = best(Contenders(stabilizer), goal, even())
  products = stabilizer.products.keys()
  for error in 0..pattern_count(stabilizer.positions) {
    shown = table.correction_for(error)
    if (pauli.weight(error), error) < (pauli.weight(shown), shown) {
      expect count_group(products, error) != count_group(products, shown)
    }
  }
}

test "a bias picks among groups whose counts are equal" {
  table = best(Contenders(code_of("XXI IXX")), :low_noise, bias_of([1, 1, 100]))
  expect written(table) == ["III", "IIZ", "ZII", "IZI"]
}

test "a group is shown by its lightest error, even if the bias never makes that one" {
  table = best(Contenders(code_of(five_qubit)), :low_noise, bias_of([0, 0, 1]))
  expect table.correction_for(pauli.parse("ZIIZI")) == pauli.parse("IYYII")
}

test "if a signal never occurs, it's corrected as with no options" {
  flip = Contenders(code_of(bit_flip))
  goal = each(Goal.low_noise, Goal.at_rate(exactly("0.9")))
  expect written(best(flip, goal, bias_of([0, 0, 1])))[1..] == ["IIX", "XII", "IXI"]
}

fn likeliest(checks: Str, shares: Shares, tune: Twentieths?) -> List<Text> {
  table = best(Contenders(code_of(checks)), goal_of(tune), bias_of(shares))
  written(table.with_likeliest(goal_of(tune), bias_of(shares)))
}

expect likeliest("ZII IZI", [1, 10, 1], none) == ["III", "IYI", "YII", "YYI"]

test "a signal that the mix never gives keeps its correction" {
  expect likeliest(bit_flip, [0, 0, 1], none) == ["III", "IIX", "XII", "IXI"]
}

test "the likeliest error is passed over if its group is a worse guess" {
  // IZ is as likely as ZI and YI, and comes first, but those two are in one group.
  expect likeliest("XY", [0, 1, 1], none) == ["II", "YI"]

  // IIY is the likeliest, but IZI and ZII are together likelier.
  expect likeliest("ZZI XXX", [0, 3, 2], none)[1] == "IZI"
}

test "the likeliest error is passed over if it would change the counts" {
  // IIX is as likely as IXI, but its group has fewer errors of size 1.
  expect likeliest("YXI ZZY", [1, 0, 0], none)[1] == "IXI"
}

test "the likeliest error is passed over even if its group ties" {
  // The table undoes IX and XZ. The group of XX and IZ is as likely, and XX comes first.
  expect likeliest("XY", [2, 1, 2], 18)[1] == "XZ"
}

fn expect_model(checks: [Text], shares: Shares, tune: Twentieths?) {
  expect likeliest(checks.join(" "), shares, tune)
    == model.likeliest_table(checks, shares, tune).map(row => row.1)
}

test "the likeliest errors match the model's" (
  width: Width,
  rows: List<[Letter; 4]>,
  drawn: DrawnShares,
  tune: Twentieths?,
) {
  expect_model(model.drawn_code(width, rows), model.shares_of(drawn), tune)
}

test "the likeliest errors match the model's where many errors and groups tie" {
  checks = checks_of(each("XXX XYY", "XXX IZZ", "ZZY", "IYZI XZYZ", bit_flip))
  expect_model(checks, each([1, 1, 1], [0, 1, 0], [0, 1, 1], [1, 0, 2]), each(none, 0, 15, 20))
}
