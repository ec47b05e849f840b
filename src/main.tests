// These tests run the real main on a simulated machine.
import server/scenarios { CommandResult, run_command, start_command }

fn with_tool(scene: fn()) {
  scenarios.run(
    main,
    autostart: false,
    files: [
      ("flip", "ZZI\nIZZ\n"),
      ("five", "XZZXI\nIXZZX\nXIXZZ\nZXIXZ\n"),
      ("clash", "ZZI\nIZZ\nIIX\n"),
    ],
    scene,
  )
}

test "a code's whole report" with scenarios {
  expected = """
    Code flip, with the best corrections for low noise
    3 positions, 2 independent checks, 1 stored qubit, distance 1

    Corrections by signal
    signal  correction
    00      III
    01      IIX
    10      XII
    11      IXI

    Errors by size
    size  patterns  corrected  failed
       0         1          1       0
       1         9          3       6
       2        27          9      18
       3        27          3      24
     all        64         16      48

    Chance of failure at noise rate p
    2*p - 2*p^2 + 8/9*p^3

    """
  with_tool(() => {
    expect run_command("flip") == CommandResult { stdout: expected }
  })
}

test "a brief report on a code from standard input, which stores nothing" with scenarios {
  expected = """
    Code (standard input), with the best corrections for low noise
    1 position, 1 independent check, 0 stored qubits, no distance

    Errors by size
    size  patterns  corrected  failed
       0         1          1       0
       1         3          3       0
     all         4          4       0

    Chance of failure at noise rate p
    0

    """
  with_tool(() => {
    expect run_command("--brief", input: "Z\n") == CommandResult { stdout: expected }
  })
}

test "a table is tuned to a rate at which an error is likelier than none" with scenarios {
  with_tool(() => {
    printed = run_command("--tune 0.9", input: "I").stdout
    expect printed.starts_with(
      "Code (standard input), with the best corrections for noise rate 0.9"
    )
    expect printed.contains("signal  correction\n0       X\n")
    expect printed.ends_with("\n1 - 1/3*p\n")
  })
}

test "several codes are reported in the order given" with scenarios {
  with_tool(() => {
    expect run_command("five flip").stdout
      == run_command("five").stdout + "\n" + run_command("flip").stdout
  })
}

test "one bad file stops the whole run" with scenarios {
  with_tool(() => {
    expect run_command("flip clash") == CommandResult {
      exit_code: 1,
      stderr: "survive: clash: checks IZZ (line 2) and IIX (line 3) conflict\n",
    }

    expect run_command("flip x")
      == CommandResult { exit_code: 2, stderr: "survive: \"x\": no such file or folder\n" }
  })
}

test "a reader that goes away ends the tool with 141" with scenarios {
  with_tool(() => {
    process = start_command("flip")
    process.close_output()
    expect process.wait_for_exit(1m) == 141
  })
}
