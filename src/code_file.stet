// Reads a code from text that has one check on each line. A # starts a comment.
import ./code { Code }
import ./pauli { max_positions }

// A check as it was written.
pub data Line { number: Int, letters: Text }

pub type Refusal =
  | no_checks
  | not_a_letter(line: Int, position: Int)
  | too_long(line: Int, positions: Int)
  | uneven(first: Line, other: Line)
  | conflict(first: Line, second: Line)

pub fn Refusal.message(self) -> Text {
  match self {
    :no_checks => "there are no checks"
    :not_a_letter(line, position) => "line {line}: position {position} isn't I, X, Y or Z"
    :too_long(line, positions) =>
      "line {line}: the check has {positions} positions, and the most is {max_positions}"
    :uneven(first, other) => "checks {first.label()} and {other.label()} differ in length"
    :conflict(first, second) => "checks {first.label()} and {second.label()} conflict"
  }
}

fn Line.label(self) -> Text { "{@letters} (line {@number})" }

fn Line.check(self) -> pauli.Pauli {
  pauli.parse(@letters) catch e {
    fail match e {
      :not_a_letter(position) => Refusal.not_a_letter(@number, position)
      :too_long(positions) => Refusal.too_long(@number, positions)
    }
  }
}

fn check_lines(text: Str) -> List<Line> {
  var lines = List<Line>()
  for index, line in text.trim_prefix("\u{feff}").lines() {
    letters = line.cut('#').0.trim()
    if not letters.is_empty() { lines.push(Line { number: index + 1, letters }) }
  }

  lines
}

// Fails for the first line that's at fault.
pub fn parse(text: Str) -> Code {
  lines = check_lines(text)
  first = lines.first() else fail Refusal.no_checks
  _ = first.check()  // This refuses a length that no code can have.
  var built = Code.new(first.letters.size)
  for line in lines {
    check = line.check()
    if line.letters.size != built.positions { fail Refusal.uneven(first, line) }
    built.add(check) catch conflict { fail Refusal.conflict(lines[conflict.earlier], line) }
  }

  built
}
