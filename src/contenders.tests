import ./bias { even }
import ./helpers { bias_of }
import ./known_codes { code_of }
import ./model { DrawnShares, Letter, Width }

test "a code that checks nothing has one contender of each kind, or each size with even shares" {
  bare = Groups(code_of("IIIIIIII"))
  expect by_signal(bare, bias_of([1, 2, 3]))[0].size == 165
  expect by_signal(bare, even())[0].size == 9
}

test "each signal's contenders have all the odds that its groups have" (
  width: Width,
  rows: List<[Letter; 4]>,
  drawn: DrawnShares?,
) {
  checks = model.drawn_code(width, rows)
  shares = model.shares_or_equal(drawn)
  listed = by_signal(Groups(code_of(checks.join(" "))), bias_of(shares))
  leaders = listed.flatten().map(leader => pauli.text(leader, width))
  expect weighed_groups(checks, shares, leaders)
    == weighed_groups(checks, shares, model.all_errors(width))
}

fn weighed_groups(checks: [Text], shares: model.Shares, leaders: [Text]) -> Set<(Text, List<Int>)> {
  harmless = model.products(checks)
  Set.of(leaders.map(leader => {
    group = harmless.map(other => model.times(leader, other))
    (model.signal(checks, leader), model.weighed(group, leader.size, shares))
  }))
}
