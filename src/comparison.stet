// Ranks codes by their chance of failure at one noise rate.
import unicode
import ./chance { Chance, Rate }
import ./corrections
import ./noise { Noise, unprotected }
import ./report { Study }
import ./tally { Tally }

data Entry {
  name: Text,
  stored: Size,
  failure: Chance,        // with the table that was reported
  least_failure: Chance,  // with the best table for this rate
  unprotected: Chance,
}

fn Entry.new(study: Study, rate: Chance) -> Entry {
  stored = study.table.code.stored()
  channel = Noise(rate, study.table.code.positions)
  tuned = Tally(corrections.best(study.groups, :at_rate(rate)))
  Entry {
    name: study.name,
    stored,
    failure: channel.chance_of(study.tally.failed),
    least_failure: channel.chance_of(tuned.failed),
    unprotected: unprotected(rate, stored),
  }
}

fn Entry.verdict(self) -> Str {
  order = @failure.compare(@unprotected)
  if order < 0 { "helps" } else if order > 0 { "hurts" } else { "no change" }
}

// Lists the code that fails least first. Codes that tie stay in the order given.
pub fn section(studies: [Study], rate: Rate) -> Text {
  var entries = studies.map(study => Entry(study, rate.value))
  entries.sort_with((a, b) => a.failure.compare(b.failure) < 0)

  var rows: List<List<Text>> = [["code", "stores", "fails", "if tuned", "unprotected", "verdict"]]
  for entry in entries {
    rows.push([
      entry.name,
      "{entry.stored}",
      entry.failure.scientific(),
      entry.least_failure.scientific(),
      entry.unprotected.scientific(),
      entry.verdict(),
    ])
  }

  "Comparison at noise rate {rate}\n{unicode.format_table(rows, [:left, :right])}"
}
