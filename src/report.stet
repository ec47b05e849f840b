// Writes what the command says about one code.
import big { Integer }
import unicode
import ./bias { even }
import ./census { even_odds }
import ./corrections { Table }
import ./groups { Groups }
import ./judge { Goal }
import ./pauli { Positions }
import ./tally { Tally }
import ./chance { Rate }
import ./code { Code }
import ./polynomial

// All that's been worked out about a code.
pub type Study {
  pub readonly name: Text,
  pub readonly groups: Groups,
  pub readonly tuned_to: Rate?,
  pub readonly table: Table,
  pub readonly tally: Tally,
  pub readonly coefficients: List<Integer>,  // of the failure polynomial
}
  claim identical(@table.code, @groups.code)
  claim @table.is_best_for(
    if @tuned_to is some(rate) { :at_rate(rate.value) } else { :low_noise },
    even(),
  )
  claim @tally.is_count_of(@table)
  claim @tally.corrected.sum() + @tally.failed.sum() == 4.power(@table.code.positions)
  claim polynomial.is_expansion(
    @coefficients,
    even_odds(@tally.failed),
    even(),
    @table.code.positions,
  )

pub fn Study.new(name: Str, take stabilizer: Code, tuned_to: Rate?) -> Study {
  claim result.name == name and result.tuned_to == tuned_to
  claim identical(result.table.code, old stabilizer)

  goal: Goal = match tuned_to {
    some(rate) => :at_rate(rate.value)
    none => :low_noise
  }

  groups = Groups(stabilizer)
  table = corrections.best(groups, goal, even())
  tally = Tally(table)
  coefficients = polynomial.expand(tally.failed_kinds.weigh(even()), even(), table.code.positions)
  Study { name, groups, tuned_to, table, tally, coefficients }
}

fn heading(study: Study) -> Text {
  subject = study.groups.code
  facts: List<Text> = [
    subject.positions.with_noun("position", "positions"),
    subject.independent.size.with_noun("independent check", "independent checks"),
    subject.stored().with_noun("stored qubit", "stored qubits"),
    if study.groups.distance() is some(distance) { "distance {distance}" } else { "no distance" },
  ]
  goal = if study.tuned_to is some(rate) { "noise rate {rate}" } else { "low noise" }
  "Code {study.name}, with the best corrections for {goal}\n{facts.join(", ")}\n"
}

fn correction_table(table: Table) -> Text {
  var rows: List<List<Text>> = [["signal", "correction"]]
  for correction in table.by_signal {
    rows.push([table.code.signal_text(correction), pauli.text(correction, table.code.positions)])
  }

  unicode.format_table(rows, [])
}

fn count_row(label: Str, corrected: Int, failed: Int) -> List<Text> {
  [label, "{corrected + failed}", "{corrected}", "{failed}"]
}

fn count_table(tally: Tally, positions: Positions) -> Text {
  var rows: List<List<Text>> = [["size", "patterns", "corrected", "failed"]]
  for size in 0..=positions {
    rows.push(count_row("{size}", tally.corrected[size], tally.failed[size]))
  }

  rows.push(count_row("all", tally.corrected.sum(), tally.failed.sum()))
  unicode.format_table(rows, [:right, :right, :right, :right])
}

// Returns the report's paragraphs, each of which ends with a newline.
pub fn sections(study: Study, lists_corrections: Bool) -> List<Text> {
  claim if lists_corrections {
    any correction_table(table) returned text {
      identical(table, study.table) and result.has("Corrections by signal\n{text}")
    }
  }

  claim any count_table(tally, positions) returned text {
    tally == study.tally
      and positions == study.table.code.positions
      and result.has("Errors by size\n{text}")
  }

  claim any polynomial.text(coefficients, _) returned text {
    coefficients == study.coefficients and result.has("Chance of failure at noise rate p\n{text}\n")
  }

  var parts: List<Text> = [heading(study)]
  if lists_corrections {
    parts.push("Corrections by signal\n{correction_table(study.table)}")
  }

  parts.push("Errors by size\n{count_table(study.tally, study.table.code.positions)}")
  parts.push("Chance of failure at noise rate p\n{polynomial.text(study.coefficients, even())}\n")
  parts
}
