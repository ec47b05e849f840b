// These tests run the real main on a simulated machine.
import server/scenarios { CommandResult, run_command, start_command, write_file }
import ./model { Letter, Width }
import ./model_output { File, Twentieths }

fn with_tool(scene: fn()) {
  scenarios.run(
    main,
    autostart: false,
    files: [
      ("flip", "ZZI\nIZZ\n"),
      ("five", "XZZXI\nIXZZX\nXIXZZ\nZXIXZ\n"),
      ("steane", "IIIXXXX\nIXXIIXX\nXIXIXIX\nIIIZZZZ\nIZZIIZZ\nZIZIZIZ\n"),
      ("clash", "ZZI\nIZZ\nIIX\n"),
    ],
    scene,
  )
}

test "a code's whole report" with scenarios {
  expected = """
    Code flip, with the best corrections for low noise
    3 positions, 2 independent checks, 1 stored qubit, distance 1

    Corrections by signal
    signal  correction
    00      III
    01      IIX
    10      XII
    11      IXI

    Errors by size
    size  patterns  corrected  failed
       0         1          1       0
       1         9          3       6
       2        27          9      18
       3        27          3      24
     all        64         16      48

    Chance of failure at noise rate p
    2*p - 2*p^2 + 8/9*p^3

    """
  with_tool(() => {
    expect run_command("flip") == CommandResult { stdout: expected }
  })
}

test "a brief report on a code from standard input, which stores nothing" with scenarios {
  expected = """
    Code (standard input), with the best corrections for low noise
    1 position, 1 independent check, 0 stored qubits, no distance

    Errors by size
    size  patterns  corrected  failed
       0         1          1       0
       1         3          3       0
     all         4          4       0

    Chance of failure at noise rate p
    0

    """
  with_tool(() => {
    expect run_command("--brief", input: "Z\n") == CommandResult { stdout: expected }
  })
}

test "a table is tuned to a rate at which an error is likelier than none" with scenarios {
  with_tool(() => {
    printed = run_command("--tune 0.9", input: "I").stdout
    expect printed.starts_with(
      "Code (standard input), with the best corrections for noise rate 0.9"
    )
    expect printed.contains("signal  correction\n0       X\n")
    expect printed.ends_with("\n1 - 1/3*p\n")
  })
}

test "a tuned table weighs the errors on every position" with scenarios {
  expected = """
    Errors by size
    size  patterns  corrected  failed
       0         1          0       1
       1        15          0      15
       2        90         30      60
       3       270         70     200
       4       405         90     315
       5       243         66     177
     all      1024        256     768

    Chance of failure at noise rate p
    1 - 10/3*p^2 + 200/27*p^3 - 160/27*p^4 + 128/81*p^5

    """
  with_tool(() => {
    expect run_command("five --tune 0.8").stdout.ends_with(expected)
  })
}

test "several codes are reported in the order given" with scenarios {
  with_tool(() => {
    expect run_command("five flip").stdout
      == run_command("five").stdout + "\n" + run_command("flip").stdout
  })
}

test "codes are ranked at each rate" with scenarios {
  // At 3/4 every error is as likely as any other, so any code that stores a qubit fails as often.
  expected = """
    Comparison at noise rate 1e-2
    code  stores  fails        if tuned     unprotected  verdict
    five       1  9.77955e-04  9.77955e-04  1.00000e-02  helps
    flip       1  1.98009e-02  1.98009e-02  1.00000e-02  hurts

    Comparison at noise rate 3/4
    code  stores  fails        if tuned     unprotected  verdict
    flip       1  7.50000e-01  7.50000e-01  7.50000e-01  no change
    five       1  7.50000e-01  7.50000e-01  7.50000e-01  no change

    """
  with_tool(() => {
    expect run_command("flip five -p 1e-2 --rate 3/4")
      == CommandResult { stdout: run_command("flip five").stdout + "\n" + expected }
  })
}

test "a comparison shows what tuning would gain, and follows the table that's reported"
    with scenarios {
  with_tool(() => {
    expect run_command("-p 0.9", input: "I").stdout
      .ends_with("1  9.00000e-01  7.00000e-01  9.00000e-01  no change\n")
    expect run_command("-p 0.9 -t 0.9", input: "I").stdout
      .ends_with("1  7.00000e-01  7.00000e-01  9.00000e-01  helps\n")
  })
}

test "a verdict follows the exact values, where the printed ones agree" with scenarios {
  // The five-qubit code breaks even between these two rates.
  row = "five       1  1.37628e-01  1.37628e-01  1.37628e-01"
  with_tool(() => {
    expect run_command("five --rate 0.13762756").stdout.ends_with("{row}  helps\n")
    expect run_command("five --rate 0.1376276").stdout.ends_with("{row}  hurts\n")
  })
}

test "a ranking follows the exact values, where the printed ones agree" with scenarios {
  expected = """
    five         1  7.50000e-01  7.50000e-01  7.49900e-01  hurts
    steane       1  7.50000e-01  7.50000e-01  7.49900e-01  hurts

    """
  with_tool(() => {
    expect run_command("steane five --rate 0.7499").stdout.ends_with(expected)
  })
}

test "a ranking follows the table that's reported, and not the tuned one" with scenarios {
  expected = """
    steane       1  7.88752e-01  7.14678e-01  1.00000e+00  helps
    five         1  8.14815e-01  7.28395e-01  1.00000e+00  helps
    flip         1  8.88889e-01  6.29630e-01  1.00000e+00  helps

    """
  with_tool(() => {
    expect run_command("five flip steane --rate 1").stdout.ends_with(expected)
  })
}

fn expect_model(files: [File], tune: Twentieths?, rates: [Twentieths], is_brief: Bool) {
  var arguments = files.map(file => file.name) + rates.map(rate => "--rate {rate}/20")
  if tune is some(rate) { arguments.push("--tune {rate}/20") }
  if is_brief { arguments.push("--brief") }
  with_tool(() => {
    for file in files { write_file(file.name, file.checks.join("\n")) }
    outcome = run_command(arguments.join(" "))
    expect outcome.exit_code == 0 and outcome.stderr == ""
    expect (outcome.stdout + "\n").lines().map(line => line.words().list().join(" "))
      == model_output.lines(files, tune, rates, is_brief)
  })
}

type DrawnCodes = List<(Width, List<[Letter; 4]>)> where 1 <= it.size <= 3
type DrawnRates = List<Twentieths> where it.size <= 2

test "all that's printed matches the model's" (
  codes: DrawnCodes,
  tune: Twentieths?,
  rates: DrawnRates,
  is_brief: Bool,
) with scenarios {
  var files = List<File>()
  for at, (width, rows) in codes {
    files.push(File { name: "code{at}", checks: model.drawn_code(width, rows) })
  }

  expect_model(files, tune, rates, is_brief)
}

test "so does a tuned comparison of codes that are wider than the generated ones" with scenarios {
  files = [
    File { name: "six", checks: ["XZZXII", "IXZZXI", "YYYYYY"] },
    File { name: "five", checks: ["XZZXI", "IXZZX", "XIXZZ", "ZXIXZ"] },
  ]
  expect_model(files, 16, [each(2, 19)], is_brief: false)
}

test "the last rate to tune to is the one that counts" with scenarios {
  with_tool(() => {
    expect run_command("five -t 0.1 -t 0.9")
      == CommandResult { stdout: run_command("five -t 0.9").stdout }
  })
}

test "a code is named in full, with its control characters replaced" with scenarios {
  with_tool(() => {
    write_file("three-qubit-repetition\u{1b}.txt", "ZZI\nIZZ\n")
    expect run_command("three-qubit-repetition\u{1b}.txt -p 0.1").stdout
        .count("three-qubit-repetition\u{fffd}.txt")
      == 2
  })
}

test "a rate above 1 is refused" with scenarios {
  with_tool(() => {
    refused = run_command("flip -p 1.5")
    expect refused.exit_code == 2 and refused.stdout == ""
    expect refused.stderr.contains("must be a number from 0 to 1")
  })
}

test "one bad file stops the whole run" with scenarios {
  with_tool(() => {
    expect run_command("flip clash") == CommandResult {
      exit_code: 1,
      stderr: "survive: clash: checks IZZ (line 2) and IIX (line 3) conflict\n",
    }

    expect run_command("flip x")
      == CommandResult { exit_code: 2, stderr: "survive: \"x\": no such file or folder\n" }
  })
}

test "a reader that goes away ends the tool with 141" with scenarios {
  with_tool(() => {
    process = start_command("flip")
    process.close_output()
    expect process.wait_for_exit(1m) == 141
  })
}
