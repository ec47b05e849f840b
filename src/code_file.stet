// Reads a code from text that has one check on each line. A # starts a comment.
import ./code { Code }
import ./pauli {
  conflict_as_written, conflicts, conflicts_are_as_written, is_well_written, max_positions, spells,
}

// A check as it was written.
pub data Line { number: Int, letters: Text }

pub type Refusal =
  | runaway_comment(line: Int)
  | no_checks
  | not_a_letter(line: Int, position: Int)
  | too_long(line: Int, positions: Int)
  | uneven(first: Line, other: Line)
  | conflict(first: Line, second: Line)

pub fn Refusal.message(self) -> Text {
  match self {
    :runaway_comment(line) =>
      "line {line}: the comment runs past a line break that isn't LF or CR LF"
    :no_checks => "there are no checks"
    :not_a_letter(line, position) => "line {line}: position {position} isn't I, X, Y or Z"
    :too_long(line, positions) =>
      "line {line}: the check has {positions} positions, and the most is {max_positions}"
    :uneven(first, other) => "checks {first.label()} and {other.label()} differ in length"
    :conflict(first, second) => "checks {first.label()} and {second.label()} conflict"
  }
}

fn Line.label(self) -> Text { "{@letters} (line {@number})" }

fn Line.check(self) -> pauli.Pauli {
  claim succeeds == is_well_written(@letters)
  claim if succeeds { spells(@letters, result) }
  claim if fails Refusal(why) {
    why is :not_a_letter(line, _) | :too_long(line, _) and line == @number
  }

  pauli.parse(@letters) catch e {
    fail match e {
      :not_a_letter(position) => Refusal.not_a_letter(@number, position)
      :too_long(positions) => Refusal.too_long(@number, positions)
    }
  }
}

// An editor may start a new line at any of these, but `lines` doesn't.
const other_breaks: List<Text> = ["\r", "\u{b}", "\u{c}", "\u{85}", "\u{2028}", "\u{2029}"]

// Whether the line's comment could hide what its writer sees as further lines.
fn has_runaway_comment(line: Str) -> Bool {
  comment = line.cut('#').1 else return false
  other_breaks.any(other => comment.trim_end().contains(other))
}

spec fn uncommented(line: [u8]) -> [u8] { line.cut('#').0.trim() }

// Returns each of the lines that has more than a comment, in order, and numbered from 1.
fn check_lines(all: [Str]) -> List<Line> {
  claim result.map(line => line.number - 1)
    == range_list(0, all.size).filter(index => uncommented(all[index]).size > 0)
  claim every line in result {
    1 <= line.number <= all.size
      and line.letters.size > 0
      and line.letters == uncommented(all[line.number - 1])
  }

  var lines = List<Line>()
  for index, line in all {
    letters = line.cut('#').0.trim()
    if not letters.is_empty() { lines.push(Line { number: index + 1, letters }) }
  }

  lines
}

// The lines are checks of one length, no two of which conflict.
spec fn are_acceptable(lines: [Line]) -> Bool {
  every at, line in lines {
    is_well_written(line.letters)
      and line.letters.size == lines[0].letters.size
      and every earlier in lines[..at] { not conflict_as_written(earlier.letters, line.letters) }
  }
}

// The code's checks are just those of the lines, in order.
spec fn has_just(built: Code, lines: [Line]) -> Bool {
  built.checks.size == lines.size and every at, line in lines {
    line.letters.size == built.positions and spells(line.letters, built.checks[at])
  }
}

// `second` is the first line that's at fault, and `first` is the earliest that it conflicts with.
spec fn is_first_conflict(lines: [Line], first: Line, second: Line) -> Bool {
  any later in 0..lines.size {
    any earlier in 0..later {
      lines[earlier] == first
        and lines[later] == second
        and are_acceptable(lines[..later])
        and is_well_written(second.letters)
        and second.letters.size == first.letters.size
        and conflict_as_written(first.letters, second.letters)
        and every line in lines[..earlier] { not conflict_as_written(line.letters, second.letters) }
    }
  }
}

// Fails for the first runaway comment, or else for the first check that's at fault.
pub fn parse(text: Str) -> Code {
  spec written = text.trim_prefix("\u{feff}").lines()
  spec given = check_lines(written)
  claim succeeds
    == (not written.any(has_runaway_comment) and given.size > 0 and are_acceptable(given))
  claim if succeeds { has_just(result, given) }
  claim if fails Refusal(why) {
    match why {
      :runaway_comment(line) => written.get(line - 1) is some(named) and has_runaway_comment(named)
      :no_checks => given.is_empty()
      :not_a_letter(line, _) | :too_long(line, _) => any named in given {
        named.number == line and not is_well_written(named.letters)
      }
      :uneven(first, other) =>
        given.has(first) and given.has(other) and first.letters.size != other.letters.size
      :conflict(first, second) => is_first_conflict(given, first, second)
    }
  }

  all = text.trim_prefix("\u{feff}").lines()
  if all.find_where(has_runaway_comment) is some(index) { fail Refusal.runaway_comment(index + 1) }

  lines = check_lines(all)
  first = lines.first() else fail Refusal.no_checks
  _ = first.check()  // This refuses a length that no code can have.
  var built = Code.new(first.letters.size)
  for at, line in lines {
    invariant are_acceptable(lines[..at]) and has_just(built, lines[..at])

    check = line.check()
    if line.letters.size != built.positions { fail Refusal.uneven(first, line) }
    prove every earlier in 0..at {
      conflicts(built.checks[earlier], check)
        == conflict_as_written(lines[earlier].letters, line.letters)
    } by {
      conflicts_are_as_written(built.checks[earlier], check, lines[earlier].letters, line.letters)
    }

    built.add(check) catch conflict {
      // The code's checks are numbered as the lines are.
      prove conflict.earlier < at
        and conflict_as_written(lines[conflict.earlier].letters, line.letters)
      prove every other in lines[..conflict.earlier] {
        not conflict_as_written(other.letters, line.letters)
      }

      fail Refusal.conflict(lines[conflict.earlier], line)
    }
  }

  built
}
