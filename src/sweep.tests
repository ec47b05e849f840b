import ./helpers { bias_of, every_twentieth, exactly, read_bias }
import ./known_codes { code_of }
import ./model { DrawnShares, Letter, Width }

// Of the errors on one position, returns the likeliest at each rate.
fn likeliest_letters(mix: Str, rates: [Str]) -> Text {
  sweep = Sweep(code_of("I"), read_bias(mix), rates.map(rate => exactly(rate)))
  sweep.best_at_each_rate([0, 1, 2, 3]).map(best => pauli.text(best.leader, 1)).join("")
}

expect likeliest_letters("1:2:1", ["0", "1", "0.6", "0.7", "1e-999"]) == "IYIYI"
expect likeliest_letters("1:1:1", []) == ""

test "a margin that's too slight for the leading bits still counts" {
  expect likeliest_letters("1:1:1", ["0.74{"9".repeat(40)}", "0.75{"0".repeat(40)}1"]) == "IX"
  expect likeliest_letters("1:1:1.{"0".repeat(40)}1", ["0.9"]) == "Z"
}

test "the best group at each rate has the model's greatest mass" (
  width: Width,
  rows: List<[Letter; 4]>,
  drawn: DrawnShares?,
  picked: List<[Letter; 4]>,
) {
  checks = model.drawn_code(width, rows)
  shares = model.shares_or_equal(drawn)
  leaders = model.drawn_checks(width, picked)
  harmless = model.products(checks)
  groups = leaders.map(leader => harmless.map(other => model.times(leader, other)))
  weighed = groups.map(group => model.weighed(group, width, shares))

  sweep = Sweep(code_of(checks.join(" ")), bias_of(shares), every_twentieth())
  for hits, best in sweep.best_at_each_rate(leaders.map(leader => pauli.parse(leader))) {
    most = weighed.map(totals => model.odds(totals, shares, hits, 20)).max() else panic("no group")
    expect best.mass.decimal() == "{most}"
  }
}
