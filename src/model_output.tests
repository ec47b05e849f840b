// A slow model of all that the command prints, with one space between columns. Like the model that
// it builds on, it calls none of the program's code.
import ./model {
  all_errors, best_table, by_size, equal_shares, failures, odds, products, signal, size,
}

// A noise rate. These include 0 and 1, and 3/4, at which all errors are equally likely.
pub type Twentieths = Int where 0 <= it <= 20

pub data File { name: Text, checks: List<Text> }

fn File.width(self) -> Int { @checks[0].size }

fn File.independent(self) -> Int { (products(@checks).size - 1).count_ones() }

fn File.stored(self) -> Int { @width() - @independent() }

fn File.distance(self) -> Int? {
  harmless = products(@checks)
  unnoticed = all_errors(@width()).filter(error => not signal(@checks, error).has('1'))
  unnoticed.filter(error => not harmless.has(error)).map(error => size(error)).min()
}

fn File.corrections(self, tune: Twentieths?) -> List<(Text, Text)> {
  best_table(@checks, equal_shares, tune)
}

fn File.failed(self, tune: Twentieths?) -> List<Int> {
  by_size(failures(@checks, @corrections(tune)), @width())
}

fn choose(n: Int, k: Int) -> Int {
  if k == 0 { 1 } else { choose(n - 1, k - 1) * n / k }
}

// Expands each (p/total)^size (1 - p)^(width - size) by the binomial theorem.
pub fn polynomial(failed: [Int], total: Int) -> Text {
  width = failed.size - 1
  var terms = List<Text>()
  for power in 0..=width {
    var above = i128(0), below = total.pow(power)
    for hit in 0..=power {
      above += i128(failed[hit]) * choose(width - hit, power - hit) * (-total).pow(power - hit)
    }

    if above == 0 { continue }
    for prime in 2..=total {
      while above % prime == 0 and below % prime == 0 {
        (above, below) = (above / prime, below / prime)
      }
    }

    factor = if below == 1 { "{above}" } else { "{above}/{below}" }
    terms.push(
      if power == 0 { factor } else if power == 1 { "{factor}*p" } else { "{factor}*p^{power}" }
    )
  }

  if terms.is_empty() { return "0" }
  " {terms.join(" + ")}".replace("+ -", "- ").replace(" 1*", " ").replace("-1*", "-").trim()
}

fn counted(count: Int, noun: Str) -> Text { "{count} {noun}{if count == 1 { "" } else { "s" }}" }

fn report(file: File, tune: Twentieths?, is_brief: Bool) -> List<Text> {
  goal = if tune is some(rate) { "noise rate {rate}/20" } else { "low noise" }
  facts: List<Text> = [
    counted(file.width(), "position"),
    counted(file.independent(), "independent check"),
    counted(file.stored(), "stored qubit"),
    if file.distance() is some(distance) { "distance {distance}" } else { "no distance" },
  ]
  var lines: List<Text> = [
    "Code {file.name}, with the best corrections for {goal}",
    facts.join(", "),
  ]
  if not is_brief {
    lines.append(["", "Corrections by signal", "signal correction"])
    for (digits, correction) in file.corrections(tune) { lines.push("{digits} {correction}") }
  }

  failed = file.failed(tune)
  lines.append(["", "Errors by size", "size patterns corrected failed"])
  for hit, total in by_size(all_errors(file.width()), file.width()) {
    lines.push("{hit} {total} {total - failed[hit]} {failed[hit]}")
  }

  total = 4.pow(file.width())
  lines.push("all {total} {total - failed.sum()} {failed.sum()}")
  lines + ["", "Chance of failure at noise rate p", polynomial(failed, 3), ""]
}

// Every chance is a whole number of these parts, on up to six positions.
const widest = 6
const parts = 60.pow(widest)

fn in_parts(counts: [Int], rate: Twentieths) -> Int {
  odds(counts, equal_shares, rate, 20) * 60.pow(widest - (counts.size - 1))
}

fn six_digits(chance: Int) -> Text {
  if chance == 0 { return "0" }
  var scaled = chance, exponent = 0
  while scaled < parts { (scaled, exponent) = (scaled * 10, exponent + 1) }
  var digits = scaled * 100_000 / parts
  twice_rest = 2 * (scaled * 100_000 % parts)
  if twice_rest > parts or (twice_rest == parts and digits % 2 == 1) { digits += 1 }
  if digits == 1_000_000 { (digits, exponent) = (100_000, exponent - 1) }
  sign = if exponent == 0 { "+" } else { "-" }
  "{digits / 100_000}.{(digits % 100_000).zero_pad(5)}e{sign}{exponent.zero_pad(2)}"
}

fn comparison(files: [File], tune: Twentieths?, rate: Twentieths) -> List<Text> {
  var rows = List<(Int, Int, Text)>()
  for order, file in files {
    failure = in_parts(file.failed(tune), rate)
    harmful = all_errors(file.stored()).filter(error => size(error) > 0)
    bare = in_parts(by_size(harmful, file.stored()), rate)
    chances = [failure, in_parts(file.failed(rate), rate), bare].map(chance => six_digits(chance))
    verdict = if failure < bare { "helps" } else if failure > bare { "hurts" } else { "no change" }
    rows.push((failure, order, "{file.name} {file.stored()} {chances.join(" ")} {verdict}"))
  }

  heading: List<Text> = [
    "Comparison at noise rate {rate}/20",
    "code stores fails if tuned unprotected verdict",
  ]
  heading + rows.sorted().map(row => row.2) + [""]
}

pub fn lines(files: [File], tune: Twentieths?, rates: [Twentieths], is_brief: Bool) -> List<Text> {
  files.flat_map(file => report(file, tune, is_brief))
    + rates.flat_map(rate => comparison(files, tune, rate))
}
