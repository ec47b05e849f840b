// The report on a code, at low noise or tuned to a rate, with no mix.
import server/scenarios { CommandResult, run_command, write_file }
import ../main { with_tool }

test "a report gives a code's facts, corrections, counts and polynomial" with scenarios {
  expected = """
    Code bit, with the best corrections for low noise
    3 positions, 2 independent checks, 1 stored qubit, distance 1

    Corrections by signal
    signal  correction
    00      III
    01      IIX
    10      XII
    11      IXI

    Errors by size
    size  patterns  corrected  failed
       0         1          1       0
       1         9          3       6
       2        27          9      18
       3        27          3      24
     all        64         16      48

    Chance of failure at noise rate p
    2*p - 2*p^2 + 8/9*p^3

    """
  with_tool(() => {
    expect run_command("bit") == CommandResult { stdout: expected }
  })
}

test "a brief report on standard input shows that a code which stores nothing never fails"
    with scenarios {
  expected = """
    Code (standard input), with the best corrections for low noise
    1 position, 1 independent check, 0 stored qubits, no distance

    Errors by size
    size  patterns  corrected  failed
       0         1          1       0
       1         3          3       0
     all         4          4       0

    Chance of failure at noise rate p
    0

    """
  with_tool(() => {
    expect run_command("--brief", input: "Z\n") == CommandResult { stdout: expected }
  })
}

test "a check that repeats or follows from others keeps its digit in the signals" with scenarios {
  expected = """
    Code four, with the best corrections for low noise
    4 positions, 2 independent checks, 2 stored qubits, distance 2

    Corrections by signal
    signal  correction
    0000    IIII
    0110    IIIX
    1011    IIIZ
    1101    IIIY

    Errors by size
    size  patterns  corrected  failed
       0         1          1       0
       1        12          3       9
       2        54          0      54
       3       108          3     105
       4        81          9      72
     all       256         16     240

    Chance of failure at noise rate p
    3*p - 3*p^2 + 8/9*p^3

    """
  comment = "# The third check follows from the first two, and the last is a repeat."
  with_tool(() => {
    write_file("four", "{comment}\r\nXXXX\r\nZZZZ  # phase\r\n\r\nYYYY\r\nXXXX\r\n")
    expect run_command("four") == CommandResult { stdout: expected }
  })
}

test "several codes are reported in the order given" with scenarios {
  with_tool(() => {
    expect run_command("five bit").stdout
      == run_command("five").stdout + "\n" + run_command("bit").stdout
  })
}

test "a table that's tuned to a high rate guesses a hit where no check is tripped" with scenarios {
  with_tool(() => {
    printed = run_command("--tune 0.9", input: "I").stdout
    expect printed.starts_with(
      "Code (standard input), with the best corrections for noise rate 0.9"
    )
    expect printed.contains("signal  correction\n0       X\n")
    expect printed.ends_with("\n1 - 1/3*p\n")
  })
}

test "a tuned table weighs the errors on every position" with scenarios {
  expected = """
    Errors by size
    size  patterns  corrected  failed
       0         1          0       1
       1        15          0      15
       2        90         30      60
       3       270         70     200
       4       405         90     315
       5       243         66     177
     all      1024        256     768

    Chance of failure at noise rate p
    1 - 10/3*p^2 + 200/27*p^3 - 160/27*p^4 + 128/81*p^5

    """
  with_tool(() => {
    expect run_command("five --tune 0.8").stdout.ends_with(expected)
  })
}
