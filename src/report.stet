// Writes what the command says about one code.
import unicode
import ./corrections { Table }
import ./distance { distance_of }
import ./pauli { Positions }
import ./polynomial
import ./risk { Risk }
import ./study { Study }
import ./tally { Tally }

fn heading(study: Study) -> Text {
  subject = study.table.code
  facts: List<Text> = [
    subject.positions.with_noun("position", "positions"),
    subject.independent.size.with_noun("independent check", "independent checks"),
    subject.stored().with_noun("stored qubit", "stored qubits"),
    if distance_of(study.contenders) is some(distance) {
      "distance {distance}"
    } else {
      "no distance"
    },
  ]
  goal = if study.tuned_to is some(rate) { "noise rate {rate}" } else { "low noise" }
  mix = study.risks[0].mix.suffix()
  "Code {study.name}, with the best corrections for {goal}{mix}\n{facts.join(", ")}\n"
}

fn correction_table(table: Table) -> Text {
  var rows: List<List<Text>> = [["signal", "correction"]]
  for correction in table.by_signal {
    rows.push([table.code.signal_text(correction), pauli.text(correction, table.code.positions)])
  }

  unicode.format_table(rows, [])
}

fn count_row(label: Str, corrected: Int, failed: Int) -> List<Text> {
  [label, "{corrected + failed}", "{corrected}", "{failed}"]
}

fn count_table(tally: Tally, risks: [Risk], positions: Positions) -> Text {
  shown = risks.filter(risk => risk.mix.written is not none)
  titles: List<Text> = ["size", "patterns", "corrected", "failed"]
  var rows: List<List<Text>> = [titles + shown.map(risk => "fails at {risk.mix}")]
  for size in 0..=positions {
    counts = count_row("{size}", tally.corrected[size], tally.failed[size])
    rows.push(counts + shown.map(risk => risk.by_size[size].scientific()))
  }

  totals = count_row("all", tally.corrected.sum(), tally.failed.sum())
  rows.push(totals + shown.map(_ => "-"))
  unicode.format_table(rows, rows[0].map(_ => :right))
}

fn failure_polynomial(risk: Risk) -> Text {
  claim any polynomial.text(coefficients, bias) returned text {
    coefficients == risk.coefficients
      and bias == risk.mix.bias
      and result == "Chance of failure at noise rate p{risk.mix.suffix()}\n{text}\n"
  }

  terms = polynomial.text(risk.coefficients, risk.mix.bias)
  "Chance of failure at noise rate p{risk.mix.suffix()}\n{terms}\n"
}

// Returns the report's paragraphs, each of which ends with a newline.
pub fn sections(study: Study, lists_corrections: Bool) -> List<Text> {
  claim if lists_corrections {
    any correction_table(table) returned text {
      identical(table, study.table) and result.has("Corrections by signal\n{text}")
    }
  }

  claim any count_table(tally, risks, positions) returned text {
    tally == study.tally
      and risks == study.risks
      and positions == study.table.code.positions
      and result.has("Errors by size\n{text}")
  }

  claim every risk in study.risks {
    any failure_polynomial(shown) returned text { shown == risk and result.has(text) }
  }

  var parts: List<Text> = [heading(study)]
  if lists_corrections {
    parts.push("Corrections by signal\n{correction_table(study.table)}")
  }

  parts.push("Errors by size\n{count_table(study.tally, study.risks, study.table.code.positions)}")
  for risk in study.risks { parts.push(failure_polynomial(risk)) }

  parts
}
