// Ranks codes by their chance of failure at one noise rate, under one mix.
import unicode
import ./bias { Bias, Mix }
import ./chance { Chance, Rate }
import ./code { Code }
import ./corrections { Table }
import ./noise { Noise, is_any_hit, unprotected }
import ./ranking { is_ranking, least_first }
import ./report { Study }
import ./tally { Tally, failure_share, odds_give_the_failure, tuned_fails_least }

data Entry {
  name: Text,
  stored: Size,
  failure: Chance,        // with the table that was reported
  least_failure: Chance,  // with the best table for this rate and mix
  unprotected: Chance,
}

spec fn is_failure_of(failure: Chance, table: Table, rate: Chance, bias: Bias) -> Bool {
  failure.numerator.value() == failure_share(table, rate, bias)
    and failure.denominator.value()
      == (rate.denominator.value() * bias.whole()).power(table.code.positions)
}

// Some table for the code fails with this chance, and none fails less.
spec fn is_least_failure(least: Chance, stabilizer: Code, rate: Chance, bias: Bias) -> Bool {
  (any table: Table {
    identical(table.code, stabilizer) and is_failure_of(least, table, rate, bias)
  })
    and every table: Table {
      if identical(table.code, stabilizer) {
        least.numerator.value() <= failure_share(table, rate, bias)
      }
    }
}

spec fn Entry.describes(self, study: Study, rate: Chance, bias: Bias) -> Bool {
  @name == study.name
    and study.table.code.stores(@stored)
    and is_failure_of(@failure, study.table, rate, bias)
    and is_least_failure(@least_failure, study.table.code, rate, bias)
    and is_any_hit(@unprotected, rate, @stored)
}

fn Entry.new(study: Study, rate: Chance, bias: Bias) -> Entry {
  claim result.describes(study, rate, bias)

  // Tuning never does harm.
  claim not result.failure.is_below(result.least_failure)

  stored = study.table.code.stored()
  channel = Noise(rate, bias, study.table.code.positions)
  failed = study.tally.weigh(study.table, bias).failed
  tuned = corrections.best(study.groups, :at_rate(rate), bias)
  tuned_failed = Tally(tuned).weigh(tuned, bias).failed

  // Both tallies give their table's failure, and no table beats the tuned one.
  proof odds_give_the_failure(failed, study.table, rate, bias)
  proof odds_give_the_failure(tuned_failed, tuned, rate, bias)
  prove every other: Table {
    if identical(other.code, tuned.code) {
      failure_share(tuned, rate, bias) <= failure_share(other, rate, bias)
    }
  } by {
    tuned_fails_least(tuned, other, rate, bias)
  }

  Entry {
    name: study.name,
    stored,
    failure: channel.chance_of(failed),
    least_failure: channel.chance_of(tuned_failed),
    unprotected: unprotected(rate, stored),
  }
}

fn Entry.verdict(self) -> Str {
  claim (result == "helps") == @failure.is_below(@unprotected)
  claim (result == "hurts") == @unprotected.is_below(@failure)
  claim result == "helps" or result == "hurts" or result == "no change"

  order = @failure.compare(@unprotected)
  if order < 0 { "helps" } else if order > 0 { "hurts" } else { "no change" }
}

fn layout(entries: [Entry], order: [Int], rate: Rate, mix: Mix) -> Text {
  var rows: List<List<Text>> = [["code", "stores", "fails", "if tuned", "unprotected", "verdict"]]
  for index in order {
    entry = entries[index]
    rows.push([
      entry.name,
      "{entry.stored}",
      entry.failure.scientific(),
      entry.least_failure.scientific(),
      entry.unprotected.scientific(),
      entry.verdict(),
    ])
  }

  "Comparison at noise rate {rate}{mix.suffix()}\n{unicode.format_table(rows, [:left, :right])}"
}

// Lists the code that fails least first. Codes that tie stay in the order given.
pub fn section(studies: [Study], rate: Rate, mix: Mix) -> Text {
  claim any layout(entries, order, shown_rate, shown_mix) returned text {
    result == text
      and shown_rate == rate
      and shown_mix == mix
      and entries.size == studies.size
      and (every at, study in studies { entries[at].describes(study, rate.value, mix.bias) })
      and is_ranking(order, entries.map(entry => entry.failure))
  }

  entries = studies.map(study => Entry(study, rate.value, mix.bias))
  layout(entries, least_first(entries.map(entry => entry.failure)), rate, mix)
}
