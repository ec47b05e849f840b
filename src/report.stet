// Writes what the command says about one code.
import unicode
import ./bias { Mix }
import ./corrections { Table }
import ./groups { Groups }
import ./judge { Goal }
import ./pauli { Positions }
import ./tally { Tally, correct_alike, stand_ins_correct_alike }
import ./chance { Rate }
import ./code { Code }
import ./polynomial
import ./risk { Risk }

// All that's been worked out about a code.
pub type Study {
  pub readonly name: Text,
  pub readonly groups: Groups,
  pub readonly tuned_to: Rate?,
  pub readonly table: Table,
  pub readonly tally: Tally,
  pub readonly risks: List<Risk>,  // one for each mix, and the table is for the first
}
  claim identical(@table.code, @groups.code)
  claim @risks.size > 0
    and @table.is_best_for(
      if @tuned_to is some(rate) { :at_rate(rate.value) } else { :low_noise },
      @risks[0].mix.bias,
    )
  claim @tally.is_count_of(@table)
  claim @tally.corrected.sum() + @tally.failed.sum() == 4.power(@table.code.positions)
  claim every risk in @risks { risk.is_of(@table) }

pub spec fn Study.is_for(self, tuned_to: Rate?, mixes: [Mix], is_likeliest: Bool) -> Bool {
  goal: Goal = if tuned_to is some(rate) { :at_rate(rate.value) } else { :low_noise }
  @tuned_to == tuned_to
    and @risks.size == mixes.size
    and (every at, mix in mixes { @risks[at].mix == mix })
    and if is_likeliest {
      @table.shows_likeliest(goal, mixes[0].bias) and @table.shows_what_is_made(mixes[0].bias)
    }
}

pub spec fn Study.has_risk_for(self, mix: Mix) -> Bool {
  any risk in @risks { risk.mix == mix }
}

pub fn Study.new(
  name: Str,
  take stabilizer: Code,
  tuned_to: Rate?,
  mixes: [Mix],
  is_likeliest: Bool,
) -> Study {
  require mixes.size > 0
  claim result.name == name and result.is_for(tuned_to, mixes, is_likeliest)
  claim identical(result.table.code, old stabilizer)
  claim any corrections.best(_, _, _) returned best {
    if is_likeliest {
      result.table.stands_in_for(best, mixes[0].bias)
    } else {
      identical(result.table, best)
    }
  }

  // Whichever errors the table shows, it corrects the same ones.
  claim any corrections.best(_, _, _) returned best { correct_alike(result.table, best) }

  goal: Goal = match tuned_to {
    some(rate) => :at_rate(rate.value)
    none => :low_noise
  }

  groups = Groups(stabilizer)
  usual = corrections.best(groups, goal, mixes[0].bias)
  spec before = usual
  table = if is_likeliest { usual.with_likeliest(goal, mixes[0].bias) } else { usual }
  proof if is_likeliest { stand_ins_correct_alike(table, before, mixes[0].bias) }
  tally = Tally(table)
  risks = mixes.map(mix => Risk(table, tally, mix))
  Study { name, groups, tuned_to, table, tally, risks }
}

// Adding, removing or reordering the mixes after the first never changes the table.
pub proof fn only_the_first_mix_decides(
  name: Str,
  stabilizer: Code,
  tuned_to: Rate?,
  mixes: [Mix],
  others: [Mix],
  is_likeliest: Bool,
) {
  require mixes.size > 0, others.size > 0, mixes[0] == others[0]
  claim if Study(name, stabilizer, tuned_to, mixes, is_likeliest) returns one {
    if Study(name, stabilizer, tuned_to, others, is_likeliest) returns other {
      one.table.by_signal == other.table.by_signal
    }
  }
}

fn heading(study: Study) -> Text {
  subject = study.groups.code
  facts: List<Text> = [
    subject.positions.with_noun("position", "positions"),
    subject.independent.size.with_noun("independent check", "independent checks"),
    subject.stored().with_noun("stored qubit", "stored qubits"),
    if study.groups.distance() is some(distance) { "distance {distance}" } else { "no distance" },
  ]
  goal = if study.tuned_to is some(rate) { "noise rate {rate}" } else { "low noise" }
  mix = study.risks[0].mix.suffix()
  "Code {study.name}, with the best corrections for {goal}{mix}\n{facts.join(", ")}\n"
}

fn correction_table(table: Table) -> Text {
  var rows: List<List<Text>> = [["signal", "correction"]]
  for correction in table.by_signal {
    rows.push([table.code.signal_text(correction), pauli.text(correction, table.code.positions)])
  }

  unicode.format_table(rows, [])
}

fn count_row(label: Str, corrected: Int, failed: Int) -> List<Text> {
  [label, "{corrected + failed}", "{corrected}", "{failed}"]
}

fn count_table(tally: Tally, risks: [Risk], positions: Positions) -> Text {
  shown = risks.filter(risk => risk.mix.written is not none)
  titles: List<Text> = ["size", "patterns", "corrected", "failed"]
  var rows: List<List<Text>> = [titles + shown.map(risk => "fails at {risk.mix}")]
  for size in 0..=positions {
    counts = count_row("{size}", tally.corrected[size], tally.failed[size])
    rows.push(counts + shown.map(risk => risk.by_size[size].scientific()))
  }

  totals = count_row("all", tally.corrected.sum(), tally.failed.sum())
  rows.push(totals + shown.map(_ => "-"))
  unicode.format_table(rows, rows[0].map(_ => :right))
}

fn failure_polynomial(risk: Risk) -> Text {
  claim any polynomial.text(coefficients, bias) returned text {
    coefficients == risk.coefficients
      and bias == risk.mix.bias
      and result == "Chance of failure at noise rate p{risk.mix.suffix()}\n{text}\n"
  }

  terms = polynomial.text(risk.coefficients, risk.mix.bias)
  "Chance of failure at noise rate p{risk.mix.suffix()}\n{terms}\n"
}

// Returns the report's paragraphs, each of which ends with a newline.
pub fn sections(study: Study, lists_corrections: Bool) -> List<Text> {
  claim if lists_corrections {
    any correction_table(table) returned text {
      identical(table, study.table) and result.has("Corrections by signal\n{text}")
    }
  }

  claim any count_table(tally, risks, positions) returned text {
    tally == study.tally
      and risks == study.risks
      and positions == study.table.code.positions
      and result.has("Errors by size\n{text}")
  }

  claim every risk in study.risks {
    any failure_polynomial(shown) returned text { shown == risk and result.has(text) }
  }

  var parts: List<Text> = [heading(study)]
  if lists_corrections {
    parts.push("Corrections by signal\n{correction_table(study.table)}")
  }

  parts.push("Errors by size\n{count_table(study.tally, study.risks, study.table.code.positions)}")
  for risk in study.risks { parts.push(failure_polynomial(risk)) }

  parts
}
