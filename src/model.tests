// A slow model of the spec, which works on letters and calls none of the program's code.

pub type Letter = i | x | y | z
pub type Width = Int where 1 <= it <= 4

pub fn written(row: [Letter]) -> Text { row.map(letter => letter.name.upper_ascii()).join("") }

// Turns generated letters into checks of one width, which may conflict or repeat.
pub fn drawn_checks(width: Width, rows: [[Letter; 4]]) -> List<Text> {
  checks = rows.map(row => written(row[..width]))
  if checks.is_empty() { ["I".repeat(width)] } else { checks }
}

// Leaves out each check that conflicts with one that was kept before it.
pub fn drawn_code(width: Width, rows: [[Letter; 4]]) -> List<Text> {
  var kept = List<Text>()
  for check in drawn_checks(width, rows) {
    if not kept.any(earlier => trips(earlier, check)) { kept.push(check) }
  }

  kept
}

// In alphabetical order.
pub fn all_errors(width: Int) -> List<Text> {
  if width == 0 { return [""] }
  all_errors(width - 1).flat_map(start => ["I", "X", "Y", "Z"].map(letter => start + letter))
}

pub fn size(error: Str) -> Int { error.bytes.count(letter => letter != 'I') }

pub fn trips(error: Str, check: Str) -> Bool {
  var is_odd = false
  for at, letter in error.bytes {
    if letter != 'I' and check[at] != 'I' and letter != check[at] { is_odd = not is_odd }
  }

  is_odd
}

pub fn signal(checks: [Text], error: Str) -> Text {
  checks.map(check => if trips(error, check) { "1" } else { "0" }).join("")
}

table times_letter(a: u8, b: u8) -> u8 {
  'I' | _   => b
  _   | 'I' => a
  'X' | 'Y' => 'Z'
  'Y' | 'X' => 'Z'
  'X' | 'Z' => 'Y'
  'Z' | 'X' => 'Y'
  'Y' | 'Z' => 'X'
  'Z' | 'Y' => 'X'
  _   | _   => 'I'
}

pub fn times(a: Str, b: Str) -> Text {
  var result = ""
  for at, letter in a.bytes { result.push(times_letter(letter, b[at])) }
  result
}

pub fn products(checks: [Text]) -> List<Text> {
  var found: List<Text> = ["I".repeat(checks[0].size)]
  for check in checks {
    for known in copy found { found.push_unique(times(known, check)) }
  }

  found
}

// Returns the number of errors of each size.
pub fn by_size(errors: [Text], width: Int) -> List<Int> {
  List.filled_by(width + 1, wanted => errors.count(error => size(error) == wanted))
}

// The shares of X, Y and Z.
pub type Shares = [Int; 3]

// Adds up, for each size, the product of the shares of each error's letters.
pub fn weighed(errors: [Text], width: Int, shares: Shares) -> List<Int> {
  var totals = List.filled(width + 1, 0)
  for error in errors {
    var likelihood = 1
    for letter in error.bytes {
      if "XYZ".find(letter) is some(at) { likelihood *= shares[at] }
    }

    totals[size(error)] += likelihood
  }

  totals
}

pub type Share = Int where 0 <= it <= 9
pub type DrawnShares = [Share; 3] where it.any(share => share > 0)
pub type DrawnMixes = List<DrawnShares> where 1 <= it.size <= 2

pub fn shares_of(drawn: DrawnShares) -> Shares { [drawn[0], drawn[1], drawn[2]] }

pub const equal_shares: Shares = [1, 1, 1]

pub fn shares_or_equal(drawn: DrawnShares?) -> Shares {
  if drawn is some(given) { shares_of(given) } else { equal_shares }
}

// The chance of these errors at the rate hits/trials, times (total * trials) for each position.
pub fn odds(totals: [Int], shares: Shares, hits: Int, trials: Int) -> Int {
  var sum = 0
  for hit, total in totals {
    sum += total * hits.pow(hit) * (shares.sum() * (trials - hits)).pow(totals.size - 1 - hit)
  }

  sum
}

// A group is judged at the rate, if there is one, then at low noise, and then as with no options.
fn score(group: [Text], shares: Shares, twentieths: Int?) -> List<Int> {
  width = group[0].size
  totals = weighed(group, width, shares)
  at_rate = if twentieths is some(hits) { odds(totals, shares, hits, 20) } else { 0 }
  [at_rate] + totals + by_size(group, width)
}

// Tries every error as the correction for its own signal, and keeps the one that scores highest on
// the errors that it undoes. A tie goes to the lightest, and then to the alphabetically first.
pub fn best_table(checks: [Text], shares: Shares, twentieths: Int?) -> List<(Text, Text)> {
  harmless = products(checks)
  errors = all_errors(checks[0].size).sorted_by(error => size(error))
  var rows = List<(Text, Text)>()
  for digits, alike in errors.group_by(error => signal(checks, error)) {
    best =
      alike.max_by(error => score(harmless.map(other => times(error, other)), shares, twentieths))
    rows.push((digits, best else panic("a group isn't empty")))
  }

  rows.sorted()
}

// Lists the errors that these shares can make, likeliest first: at the rate, if there is one, then
// the smallest, then by the product of their letters' shares, and then alphabetically.
fn likeliest_first(errors: [Text], shares: Shares, twentieths: Int?) -> List<Text> {
  var ranked = List<(Int, Int, Int, Text)>()
  for error in errors {
    totals = weighed([error], error.size, shares)
    at_rate = if twentieths is some(hits) { odds(totals, shares, hits, 20) } else { 0 }
    if totals.sum() > 0 { ranked.push((-at_rate, size(error), -totals.sum(), error)) }
  }

  ranked.sorted().map(entry => entry.3)
}

// Gives each signal the likeliest of the errors that differ from its usual correction by a product
// of checks, if the shares can make any of them.
pub fn likeliest_table(checks: [Text], shares: Shares, twentieths: Int?) -> List<(Text, Text)> {
  harmless = products(checks)
  errors = likeliest_first(all_errors(checks[0].size), shares, twentieths)
  best_table(checks, shares, twentieths).map(((digits, usual)) => {
    (digits, errors.first_where(error => harmless.has(times(error, usual))) else usual)
  })
}

pub fn failures(checks: [Text], rows: [(Text, Text)]) -> List<Text> {
  harmless = products(checks)
  table = Map.of_pairs(rows)
  all_errors(checks[0].size)
    .filter(error => not harmless.has(times(error, table[signal(checks, error)])))
}
