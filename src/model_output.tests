// A slow model of all that the command prints, with one space between columns. Like the model that
// it builds on, it calls none of the program's code.
import ./model {
  Shares, all_errors, best_table, by_size, equal_shares, failures, likeliest_table, odds, products,
  signal, size, weighed,
}

// A noise rate. These include 0 and 1, and 3/4, at which all errors are equally likely.
pub type Twentieths = Int where 0 <= it <= 20

pub data File { name: Text, checks: List<Text> }

pub data Run {
  tune: Twentieths?,
  rates: List<Twentieths>,
  mixes: List<Shares>,
  is_brief: Bool,
  is_likeliest: Bool = false,
}

pub fn mix_text(shares: Shares) -> Text { "{shares[0]}:{shares[1]}:{shares[2]}" }

// The shares that are studied, each with the end of its headings.
fn Run.studied(self) -> List<(Shares, Text)> {
  if @mixes.is_empty() { return [(equal_shares, "")] }
  @mixes.map(shares => (shares, ", mix {mix_text(shares)}"))
}

fn File.width(self) -> Int { @checks[0].size }

fn File.independent(self) -> Int { (products(@checks).size - 1).count_ones() }

fn File.stored(self) -> Int { @width() - @independent() }

fn File.distance(self) -> Int? {
  harmless = products(@checks)
  unnoticed = all_errors(@width()).filter(error => not signal(@checks, error).has('1'))
  unnoticed.filter(error => not harmless.has(error)).map(error => size(error)).min()
}

fn File.corrections(self, run: Run) -> List<(Text, Text)> {
  first = run.studied()[0].0
  if run.is_likeliest { return likeliest_table(@checks, first, run.tune) }
  best_table(@checks, first, run.tune)
}

fn choose(n: Int, k: Int) -> Int {
  if k == 0 { 1 } else { choose(n - 1, k - 1) * n / k }
}

// Expands each (p/total)^size (1 - p)^(width - size) by the binomial theorem.
pub fn polynomial(failed: [Int], total: Int) -> Text {
  width = failed.size - 1
  var terms = List<Text>()
  for power in 0..=width {
    var above = i128(0), below = total.pow(power)
    for hit in 0..=power {
      above += i128(failed[hit]) * choose(width - hit, power - hit) * (-total).pow(power - hit)
    }

    if above == 0 { continue }
    for prime in 2..=total {
      while above % prime == 0 and below % prime == 0 {
        (above, below) = (above / prime, below / prime)
      }
    }

    factor = if below == 1 { "{above}" } else { "{above}/{below}" }
    terms.push(
      if power == 0 { factor } else if power == 1 { "{factor}*p" } else { "{factor}*p^{power}" }
    )
  }

  if terms.is_empty() { return "0" }
  " {terms.join(" + ")}".replace("+ -", "- ").replace(" 1*", " ").replace("-1*", "-").trim()
}

fn counted(count: Int, noun: Str) -> Text { "{count} {noun}{if count == 1 { "" } else { "s" }}" }

fn report(file: File, run: Run) -> List<Text> {
  goal = if run.tune is some(rate) { "noise rate {rate}/20" } else { "low noise" }
  facts: List<Text> = [
    counted(file.width(), "position"),
    counted(file.independent(), "independent check"),
    counted(file.stored(), "stored qubit"),
    if file.distance() is some(distance) { "distance {distance}" } else { "no distance" },
  ]
  var lines: List<Text> = [
    "Code {file.name}, with the best corrections for {goal}{run.studied()[0].1}",
    facts.join(", "),
  ]
  table = file.corrections(run)
  if not run.is_brief {
    lines.append(["", "Corrections by signal", "signal correction"])
    for (digits, correction) in table { lines.push("{digits} {correction}") }
  }

  width = file.width()
  lost = failures(file.checks, table)
  failed = by_size(lost, width)
  titles = run.mixes.map(shares => " fails at {mix_text(shares)}").join("")
  lines.append(["", "Errors by size", "size patterns corrected failed{titles}"])
  for hit, total in by_size(all_errors(width), width) {
    var line = "{hit} {total} {total - failed[hit]} {failed[hit]}"
    for shares in run.mixes {
      whole = choose(width, hit) * shares.sum().pow(hit)
      line.add(" {six_digits(weighed(lost, width, shares)[hit], whole)}")
    }

    lines.push(line)
  }

  total = 4.pow(width)
  lines.push("all {total} {total - failed.sum()} {failed.sum()}{" -".repeat(run.mixes.size)}")
  for (shares, suffix) in run.studied() {
    terms = polynomial(weighed(lost, width, shares), shares.sum())
    lines.append(["", "Chance of failure at noise rate p{suffix}", terms])
  }

  lines + [""]
}

// Every chance is a whole number of these parts, on up to six positions.
const widest = 6

fn parts(shares: Shares) -> Int { (20 * shares.sum()).pow(widest) }

fn in_parts(errors: [Text], width: Int, shares: Shares, rate: Twentieths) -> Int {
  odds(weighed(errors, width, shares), shares, rate, 20) * (20 * shares.sum()).pow(widest - width)
}

fn six_digits(chance: Int, whole: Int) -> Text {
  if chance == 0 { return "0" }
  var scaled = i128(chance), exponent = 0
  while scaled < whole { (scaled, exponent) = (scaled * 10, exponent + 1) }
  var digits = Int(scaled * 100_000 / whole)
  twice_rest = 2 * (scaled * 100_000 % whole)
  if twice_rest > whole or (twice_rest == whole and digits % 2 == 1) { digits += 1 }
  if digits == 1_000_000 { (digits, exponent) = (100_000, exponent - 1) }
  sign = if exponent == 0 { "+" } else { "-" }
  "{digits / 100_000}.{(digits % 100_000).zero_pad(5)}e{sign}{exponent.zero_pad(2)}"
}

fn comparison(files: [File], run: Run, shares: Shares, rate: Twentieths) -> List<Text> {
  var rows = List<(Int, Int, Text)>()
  for order, file in files {
    failure = in_parts(failures(file.checks, file.corrections(run)), file.width(), shares, rate)
    tuned = best_table(file.checks, shares, rate)
    least = in_parts(failures(file.checks, tuned), file.width(), shares, rate)
    harmful = all_errors(file.stored()).filter(error => size(error) > 0)
    bare = in_parts(harmful, file.stored(), shares, rate)
    chances = [failure, least, bare].map(chance => six_digits(chance, parts(shares)))
    verdict = if failure < bare { "helps" } else if failure > bare { "hurts" } else { "no change" }
    rows.push((failure, order, "{file.name} {file.stored()} {chances.join(" ")} {verdict}"))
  }

  rows.sorted().map(row => row.2)
}

pub fn lines(files: [File], run: Run) -> List<Text> {
  var printed = files.flat_map(file => report(file, run))
  for (shares, suffix) in run.studied() {
    for rate in run.rates {
      printed.push("Comparison at noise rate {rate}/20{suffix}")
      printed.push("code stores fails if tuned unprotected verdict")
      printed.append(comparison(files, run, shares, rate) + [""])
    }
  }

  printed
}
