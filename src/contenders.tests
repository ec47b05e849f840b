import ./bias { even }
import ./helpers { bias_of }
import ./known_codes { code_of, five_qubit }
import ./model { DrawnShares, Letter, Width }

test "a code that checks nothing has one contender of each kind, or each size with even shares" {
  bare = Contenders(code_of("IIIIIIII"))
  expect bare.by_signal(bias_of([1, 2, 3]), :many_rates)[0].size == 165
  expect bare.by_signal(even(), :many_rates)[0].size == 9
}

test "the five-qubit code's unnoticed errors are its checks, and three groups that are alike" {
  five = Contenders(code_of(five_qubit))
  unnoticed = five.by_signal(even(), :many_rates)[0]
  expect unnoticed.map(leader => count_group(five.code.products.keys(), leader))
    == [[1, 0, 0, 0, 15, 0, 0, 0, 0, 0, 0], [0, 0, 0, 10, 0, 6, 0, 0, 0, 0, 0]]
  expect unnoticed.map(leader => pauli.text(leader, 5)) == ["IIIII", "IIXYX"]
}

test "each signal's contenders have all the odds that its groups have" (
  width: Width,
  rows: List<[Letter; 4]>,
  drawn: DrawnShares?,
) {
  checks = model.drawn_code(width, rows)
  shares = model.shares_or_equal(drawn)
  listed = Contenders(code_of(checks.join(" "))).by_signal(bias_of(shares), each(Use.all))
  leaders = listed.flatten().map(leader => pauli.text(leader, width))
  expect weighed_groups(checks, shares, leaders)
    == weighed_groups(checks, shares, model.all_errors(width))
}

fn weighed_groups(checks: [Text], shares: model.Shares, leaders: [Text]) -> Set<(Text, List<Int>)> {
  harmless = model.products(checks)
  Set.of(leaders.map(leader => {
    group = harmless.map(other => model.times(leader, other))
    (model.signal(checks, leader), model.weighed(group, leader.size, shares))
  }))
}
