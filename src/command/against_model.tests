// Compares all that the command prints, but for its spacing, with the slow model's output.
import server/scenarios { run_command, write_file }
import ../main { with_tool }
import ../model { DrawnMixes, Letter, Width }
import ../model_output { File, Run, Twentieths, mix_text }

type DrawnCodes = List<(Width, List<[Letter; 4]>)> where 1 <= it.size <= 3
type DrawnRates = List<Twentieths> where it.size <= 2

fn drawn_files(codes: DrawnCodes) -> List<File> {
  var files = List<File>()
  for at, (width, rows) in codes {
    files.push(File { name: "code{at}", checks: model.drawn_code(width, rows) })
  }

  files
}

fn expect_model(files: [File], wanted: Run) {
  var arguments = files.map(file => file.name) + wanted.rates.map(rate => "--rate {rate}/20")
  for shares in wanted.mixes { arguments.push("--mix {mix_text(shares)}") }
  if wanted.tune is some(rate) { arguments.push("--tune {rate}/20") }
  if wanted.is_brief { arguments.push("--brief") }
  if wanted.is_likeliest { arguments.push("--likeliest") }
  with_tool(() => {
    for file in files { write_file(file.name, file.checks.join("\n")) }
    outcome = run_command(arguments.join(" "))
    expect outcome.exit_code == 0 and outcome.stderr == ""
    expect (outcome.stdout + "\n").lines().map(line => line.words().list().join(" "))
      == model_output.lines(files, wanted)
  })
}

test "all that's printed matches the model's" (
  codes: DrawnCodes,
  tune: Twentieths?,
  rates: DrawnRates,
  is_brief: Bool,
) with scenarios {
  expect_model(drawn_files(codes), Run { tune, rates, mixes: [], is_brief })
}

test "all that's printed under mixes matches the model's" (
  codes: DrawnCodes,
  tune: Twentieths?,
  rates: DrawnRates,
  drawn: DrawnMixes,
  is_brief: Bool,
) with scenarios {
  mixes = drawn.map(shares => model.shares_of(shares))
  expect_model(drawn_files(codes), Run { tune, rates, mixes, is_brief })
}

test "all that's printed with --likeliest matches the model's" (
  codes: DrawnCodes,
  tune: Twentieths?,
  rates: DrawnRates,
  drawn: DrawnMixes?,
) with scenarios {
  mixes = (drawn?.map(shares => model.shares_of(shares))) else []
  expect_model(drawn_files(codes), Run { tune, rates, mixes, is_brief: false, is_likeliest: true })
}

test "a tuned comparison of codes on five and six positions matches the model's" with scenarios {
  files = [
    File { name: "six", checks: ["XZZXII", "IXZZXI", "YYYYYY"] },
    File { name: "five", checks: ["XZZXI", "IXZZX", "XIXZZ", "ZXIXZ"] },
  ]
  mixes = each(List<model.Shares>(), [[1, 2, 9], [4, 0, 2]])
  expect_model(files, Run { tune: 16, rates: [each(2, 19)], mixes, is_brief: false })
}

test "a sweep of every twentieth, in which the best tables change, matches the model's"
    with scenarios {
  files = [File { name: "pairs", checks: ["ZZI", "XXX"] }, File { name: "one", checks: ["XY"] }]
  rates: List<Twentieths> = List.filled_by(21, step => step * 8 % 21)
  mixes = each(List<model.Shares>(), [[1, 2, 9], [0, 3, 2]])
  expect_model(files, Run { tune: none, rates, mixes, is_brief: true })
}
