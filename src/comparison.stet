// Ranks codes by their chance of failure at each noise rate, under one mix.
import big { Nat }
import unicode
import ./bias { Bias, Mix }
import ./chance { Chance, Rate }
import ./code { Code }
import ./corrections { Table }
import ./noise { Noise, is_any_hit, unprotected }
import ./optimality { outcomes_trade_off }
import ./outcomes { failure_mass, odds_give_the_outcome, success_mass }
import ./ranking { is_ranking, least_first }
import ./risk { Risk }
import ./study { Study }
import ./tuning { is_most_corrected }

data Entry {
  name: Text,
  stored: Size,
  failure: Chance,        // with the table that was reported
  least_failure: Chance,  // with the best table for this rate and mix
  unprotected: Chance,
}

spec fn is_failure_of(failure: Chance, table: Table, rate: Chance, bias: Bias) -> Bool {
  failure.numerator.value() == failure_mass(table, rate, bias)
    and failure.denominator.value()
      == (rate.denominator.value() * bias.whole()).power(table.code.positions)
}

// Some table for the code fails with this chance, and none fails less.
spec fn is_least_failure(least: Chance, stabilizer: Code, rate: Chance, bias: Bias) -> Bool {
  (any table: Table {
    identical(table.code, stabilizer) and is_failure_of(least, table, rate, bias)
  })
    and every table: Table {
      if identical(table.code, stabilizer) {
        least.numerator.value() <= failure_mass(table, rate, bias)
      }
    }
}

spec fn Entry.describes(self, study: Study, rate: Chance, bias: Bias) -> Bool {
  @name == study.name
    and study.table.code.stores(@stored)
    and is_failure_of(@failure, study.table, rate, bias)
    and is_least_failure(@least_failure, study.table.code, rate, bias)
    and is_any_hit(@unprotected, rate, @stored)
}

fn Entry.new(study: Study, risk: Risk, rate: Chance, most_corrected: Nat) -> Entry {
  spec bias = risk.mix.bias
  proved require risk.is_of(study.table)
  proved require is_most_corrected(most_corrected.value(), study.table.code, rate, bias)
  claim result.describes(study, rate, bias)

  // Tuning never does harm.
  claim not result.failure.is_below(result.least_failure)

  stored = study.table.code.stored()
  channel = Noise(rate, risk.mix.bias, study.table.code.positions)
  failure = channel.chance_of(risk.odds.failed)
  all = failure.numerator.add(channel.mass(risk.odds.corrected))

  // Every table's two outcomes add up to that, so the one that corrects most fails least.
  proof odds_give_the_outcome(risk.odds.failed, study.table, false, rate, bias)
  proof odds_give_the_outcome(risk.odds.corrected, study.table, true, rate, bias)
  prove every other: Table {
    if identical(other.code, study.table.code) {
      failure_mass(other, rate, bias) == all.value() - success_mass(other, rate, bias)
    }
  } by {
    outcomes_trade_off(study.table, other, rate, bias)
  }

  least = all.checked_sub(most_corrected) else panic("a chance is at most 1")
  least_failure = Chance { numerator: least, denominator: failure.denominator }
  Entry { name: study.name, stored, failure, least_failure, unprotected: unprotected(rate, stored) }
}

// Returns one code's entry at each rate, under the risk's mix.
fn entries_by_rate(study: Study, risk: Risk, rates: [Rate]) -> List<Entry> {
  proved require risk.is_of(study.table)
  claim result.size == rates.size
  claim every at, rate in rates { result[at].describes(study, rate.value, risk.mix.bias) }

  most_corrected =
    tuning.most_corrected(study.contenders, risk.mix.bias, rates.map(rate => rate.value))
  List.filled_by(rates.size, at => Entry(study, risk, rates[at].value, most_corrected[at]))
}

fn Entry.verdict(self) -> Str {
  claim (result == "helps") == @failure.is_below(@unprotected)
  claim (result == "hurts") == @unprotected.is_below(@failure)
  claim result == "helps" or result == "hurts" or result == "no change"

  order = @failure.compare(@unprotected)
  if order < 0 { "helps" } else if order > 0 { "hurts" } else { "no change" }
}

fn layout(entries: [Entry], order: [Int], rate: Rate, mix: Mix) -> Text {
  var rows: List<List<Text>> = [["code", "stores", "fails", "if tuned", "unprotected", "verdict"]]
  for index in order {
    entry = entries[index]
    rows.push([
      entry.name,
      "{entry.stored}",
      entry.failure.scientific(),
      entry.least_failure.scientific(),
      entry.unprotected.scientific(),
      entry.verdict(),
    ])
  }

  "Comparison at noise rate {rate}{mix.suffix()}\n{unicode.format_table(rows, [:left, :right])}"
}

// Lists the code that fails least first. Codes that tie stay in the order given.
fn section(entries: [Entry], rate: Rate, mix: Mix) -> Text {
  claim any layout(shown, order, shown_rate, shown_mix) returned text {
    result == text
      and shown == entries
      and shown_rate == rate
      and shown_mix == mix
      and is_ranking(order, entries.map(entry => entry.failure))
  }

  layout(entries, least_first(entries.map(entry => entry.failure)), rate, mix)
}

// Returns a section for each rate, under the mix at this index. A code is weighed at all the rates
// at once, since most of that work is the same for each.
pub fn sections(studies: [Study], rates: [Rate], mixes: [Mix], index: Size) -> List<Text> {
  proved require index < mixes.size, every study in studies { study.has_mixes(mixes) }
  claim result.size == rates.size
  claim every place, rate in rates {
    any section(entries, shown_rate, shown_mix) returned text {
      result[place] == text
        and shown_rate == rate
        and shown_mix == mixes[index]
        and entries.size == studies.size
        and every at, study in studies {
          entries[at].describes(study, rate.value, mixes[index].bias)
        }
    }
  }

  if rates.is_empty() { return [] }
  by_study = studies.map(study => entries_by_rate(study, study.risks[index], rates))
  List.filled_by(
    rates.size,
    place => section(by_study.map(entries => entries[place]), rates[place], mixes[index]),
  )
}
