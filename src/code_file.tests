import ./model { Letter, Width }

fn refusal(text: Str) -> Text? {
  _ = parse(text) catch e { return e.message() }
  none
}

test "comments, blank lines, spaces and Windows line ends are skipped" {
  expect parse("\u{feff}# Bit flip\r\n\r\n  ZZI  # left\r\n\tIZZ").checks
    == parse("ZZI\nIZZ\n").checks
}

expect refusal("") == "there are no checks"
expect refusal("# XX\n\n") == "there are no checks"
expect refusal("XX\nZ Z") == "line 2: position 2 isn't I, X, Y or Z"
expect refusal("-XX") == "line 1: position 1 isn't I, X, Y or Z"
expect refusal("XXé") == "line 1: position 3 isn't I, X, Y or Z"
expect refusal("XXXXXXXXXX") is none
expect refusal("XXXXXXXXXXX") == "line 1: the check has 11 positions, and the most is 10"
expect refusal("XX\nIXX") == "checks XX (line 1) and IXX (line 2) differ in length"
expect refusal("ZZI\n\nIZZ\n# Oops\nIIX") == "checks IZZ (line 3) and IIX (line 5) conflict"

test "a check that follows a comment and a lone CR isn't silently dropped" {
  expect refusal("ZZI # left\rIZZ # right\rIIX\r")
    == "line 1: the comment runs past a line break that isn't LF or CR LF"
  expect refusal("ZZI\n# Right\rIZZ\n")
    == "line 2: the comment runs past a line break that isn't LF or CR LF"
}

test "a comment may end in a spare CR, which hides nothing" {
  expect parse("ZZI # left\r\r\nIZZ # right\r").checks == parse("ZZI\nIZZ").checks
}

test "the first pair that conflicts is named" (width: Width, rows: List<[Letter; 4]>) {
  checks = model.drawn_checks(width, rows)
  for second, later in checks {
    if checks[..second].find_where(earlier => model.trips(earlier, later)) is some(first) {
      expect refusal(checks.join("\n"))
        == "checks {checks[first]} (line {first + 1}) and {later} (line {second + 1}) conflict"
      return
    }
  }

  expect parse(checks.join("\n")).checks.map(check => pauli.text(check, width)) == checks
}

// What follows a check in a file, up to the next one.
table Gap | text: Str {
  newline | "\n"
  windows | "\r\n"
  blank   | " \n\n\t"
  comment | "# XX\n#ZZ\n"
}

// Two random checks conflict half the time, so those that would are left out, all but the last.
test "a file of any width gives its checks, or the lines of its conflict" (
  width: pauli.Positions,
  rows: List<([Letter; 10], Gap)>,
  last: [Letter; 10],
) {
  var text = "", kept = List<(Text, Int)>()
  for (row, gap) in rows {
    check = model.written(row[..width])
    if kept.any(((earlier, _)) => model.trips(earlier, check)) { continue }
    kept.push((check, text.count("\n") + 1))
    text.add(check + gap.text)
  }

  check = model.written(last[..width])
  line = text.count("\n") + 1
  text.add(check)
  if kept.first_where(((earlier, _)) => model.trips(earlier, check)) is some((earlier, number)) {
    expect refusal(text) == "checks {earlier} (line {number}) and {check} (line {line}) conflict"
  } else {
    expect parse(text).checks.map(found => pauli.text(found, width))
      == kept.map(entry => entry.0) + [check]
  }
}

// All that Unicode counts as the end of a line.
table Break | text: Str {
  lf        | "\n"
  cr_lf     | "\r\n"
  cr        | "\r"
  vertical  | "\u{b}"
  form_feed | "\u{c}"
  next_line | "\u{85}"
  line      | "\u{2028}"
  paragraph | "\u{2029}"
}

// The last two letters share bytes with line breaks.
table Remark | text: Str {
  absent     | ""
  empty      | "#"
  letters    | " # XX"
  accents    | "\t# Å ₨ "
}

type Row = (Bool, Letter, Remark, Break)
type Rows = List<Row> where it.size <= 4

test "however its lines end, a file gives every check that its writer sees, or is refused" (
  rows: Rows,
) {
  var text = "II", seen: List<Text> = ["II"]
  for (has_check, letter, remark, ending) in rows {
    text.add(remark.text + ending.text)
    if has_check {
      check = model.written([letter, letter])  // No two of these conflict.
      text.add(check)
      seen.push(check)
    }
  }

  if refusal(text) is none {
    expect parse(text).checks.map(check => pauli.text(check, 2)) == seen
  } else {
    expect rows.any(((_, _, _, ending)) => ending is not :lf | :cr_lf)
  }
}

test "a damaged file is read or refused" (at: u8, byte: u8?) {
  var text = copy "# Ten\nXXXXXXXXXX\n\nZZZZZZZZZZ # é\n".bytes
  index = Int(at) % text.size
  if byte is some(other) { text[index] = other } else { text.truncate(index) }
  _ = refusal(text.utf8_lossy())
}
