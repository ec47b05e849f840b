// What --mix changes in the reports and comparisons.
import server/scenarios { CommandResult, run_command }
import ../main { with_tool }

test "a mix is shown in the headings, and decides the table and its chances" with scenarios {
  expected = """
    Code phase, with the best corrections for low noise, mix 1:1:100
    3 positions, 2 independent checks, 1 stored qubit, distance 1

    Corrections by signal
    signal  correction
    00      III
    01      IIZ
    10      ZII
    11      IZI

    Errors by size
    size  patterns  corrected  failed  fails at 1:1:100
       0         1          1       0                 0
       1         9          3       6       1.96078e-02
       2        27          9      18       9.99712e-01
       3        27          3      24       9.99717e-01
     all        64         16      48                 -

    Chance of failure at noise rate p, mix 1:1:100
    1/17*p + 3331/1156*p^2 - 343229/176868*p^3

    Comparison at noise rate 0.01, mix 1:1:100
    code   stores  fails        if tuned     unprotected  verdict
    phase       1  8.74443e-04  8.74443e-04  1.00000e-02  helps

    """
  with_tool(() => {
    expect run_command("phase --mix 1:1:100 --rate 0.01") == CommandResult { stdout: expected }
  })
}

test "a share of zero removes no signal and no pattern" with scenarios {
  expected = """
    Code five, with the best corrections for low noise, mix 0:0:1
    5 positions, 4 independent checks, 1 stored qubit, distance 3

    Corrections by signal
    signal  correction
    0000    IIIII
    0001    IIYYI
    0010    IIZII
    0011    IYYII
    0100    IIIIZ
    0101    IZIII
    0110    IIZIZ
    0111    IZZII
    1000    IIIYY
    1001    IIIZI
    1010    ZIIII
    1011    IIZZI
    1100    IZIZI
    1101    IIIZZ
    1110    IXIXI
    1111    IIXIX

    Errors by size
    size  patterns  corrected  failed  fails at 0:0:1
       0         1          1       0               0
       1        15          5      10               0
       2        90         20      70               0
       3       270         60     210     1.00000e+00
       4       405        115     290     1.00000e+00
       5       243         55     188     1.00000e+00
     all      1024        256     768               -

    Chance of failure at noise rate p, mix 0:0:1
    10*p^3 - 15*p^4 + 6*p^5

    Comparison at noise rate 0.01, mix 0:0:1
    code  stores  fails        if tuned     unprotected  verdict
    five       1  9.85060e-06  9.85060e-06  1.00000e-02  helps

    """
  with_tool(() => {
    expect run_command("five -m 0:0:1 --rate 0.01") == CommandResult { stdout: expected }
  })
}

test "a table is tuned to a rate under its mix" with scenarios {
  expected = """
    Code five, with the best corrections for noise rate 0.05, mix 1e-3:1e-3:1
    5 positions, 4 independent checks, 1 stored qubit, distance 3

    Corrections by signal
    signal  correction
    0000    IIIII
    0001    IIYYI
    0010    IIZII
    0011    IYYII
    0100    IIIIZ
    0101    IZIII
    0110    IIZIZ
    0111    IZZII
    1000    IIIYY
    1001    IIIZI
    1010    ZIIII
    1011    IIZZI
    1100    IZIZI
    1101    IIIZZ
    1110    IXIXI
    1111    IIXIX

    Errors by size
    size  patterns  corrected  failed  fails at 1e-3:1e-3:1
       0         1          1       0                     0
       1        15          5      10           1.99601e-03
       2        90         20      70           3.98704e-03
       3       270         60     210           9.99994e-01
       4       405        115     290           9.99988e-01
       5       243         55     188           9.99970e-01
     all      1024        256     768                     -

    Chance of failure at noise rate p, mix 1e-3:1e-3:1
    5/501*p - 25/502002*p^2 + 833330845/83834334*p^3 - 15039969880255/1008024032016*p^4 + 3015009969955111/505020040040016*p^5

    Comparison at noise rate 0.05, mix 1e-3:1e-3:1
    code  stores  fails        if tuned     unprotected  verdict
    five       1  1.65002e-03  1.65002e-03  5.00000e-02  helps

    """
  with_tool(() => {
    expect run_command("five --mix 1e-3:1e-3:1 --rate 0.05 --tune 0.05")
      == CommandResult { stdout: expected }
  })
}

test "a table that's tuned to one letter can always fail on another" with scenarios {
  expected = """
    Code (standard input), with the best corrections for noise rate 1, mix 0:0:2
    3 positions, 2 independent checks, 1 stored qubit, distance 1

    Corrections by signal
    signal  correction
    00      IIZ
    01      IIX
    10      XII
    11      IXI

    Errors by size
    size  patterns  corrected  failed  fails at 0:0:2  fails at 0:1:0
       0         1          0       1     1.00000e+00     1.00000e+00
       1         9          6       3               0     1.00000e+00
       2        27          6      21     1.00000e+00     1.00000e+00
       3        27          4      23               0     1.00000e+00
     all        64         16      48               -               -

    Chance of failure at noise rate p, mix 0:0:2
    1 - 3*p + 6*p^2 - 4*p^3

    Chance of failure at noise rate p, mix 0:1:0
    1

    Comparison at noise rate 0.1, mix 0:0:2
    code              stores  fails        if tuned     unprotected  verdict
    (standard input)       1  7.56000e-01  2.44000e-01  1.00000e-01  hurts

    Comparison at noise rate 0.1, mix 0:1:0
    code              stores  fails        if tuned     unprotected  verdict
    (standard input)       1  1.00000e+00  2.80000e-02  1.00000e-01  hurts

    """
  with_tool(() => {
    expect run_command("--mix 0:0:2 --mix 0:1:0 --rate 0.1 --tune 1", input: "ZZI\nIZZ\n")
      == CommandResult { stdout: expected }
  })
}

test "each mix gets a column, a polynomial and its comparisons" with scenarios {
  expected = """
    Code bit, with the best corrections for low noise, mix 1:1:10
    3 positions, 2 independent checks, 1 stored qubit, distance 1

    Errors by size
    size  patterns  corrected  failed  fails at 1:1:10  fails at 10:1:1
       0         1          1       0                0                0
       1         9          3       6      9.16667e-01      1.66667e-01
       2        27          9      18      1.66667e-01      9.79167e-01
       3        27          3      24      8.26389e-01      9.82639e-01
     all        64         16      48                -                -

    Chance of failure at noise rate p, mix 1:1:10
    11/4*p - 5*p^2 + 443/144*p^3

    Chance of failure at noise rate p, mix 10:1:1
    1/2*p + 31/16*p^2 - 419/288*p^3

    Code phase, with the best corrections for low noise, mix 1:1:10
    3 positions, 2 independent checks, 1 stored qubit, distance 1

    Errors by size
    size  patterns  corrected  failed  fails at 1:1:10  fails at 10:1:1
       0         1          1       0                0                0
       1         9          3       6      1.66667e-01      9.16667e-01
       2        27          9      18      9.79167e-01      1.66667e-01
       3        27          3      24      9.82639e-01      8.26389e-01
     all        64         16      48                -                -

    Chance of failure at noise rate p, mix 1:1:10
    1/2*p + 31/16*p^2 - 419/288*p^3

    Chance of failure at noise rate p, mix 10:1:1
    11/4*p - 5*p^2 + 443/144*p^3

    Comparison at noise rate 0.01, mix 1:1:10
    code   stores  fails        if tuned     unprotected  verdict
    phase       1  5.19230e-03  5.19230e-03  1.00000e-02  helps
    bit         1  2.70031e-02  2.70031e-02  1.00000e-02  hurts

    Comparison at noise rate 1/10, mix 1:1:10
    code   stores  fails        if tuned     unprotected  verdict
    phase       1  6.79201e-02  6.79201e-02  1.00000e-01  helps
    bit         1  2.28076e-01  2.28076e-01  1.00000e-01  hurts

    Comparison at noise rate 0.01, mix 10:1:1
    code   stores  fails        if tuned     unprotected  verdict
    bit         1  5.19230e-03  5.19230e-03  1.00000e-02  helps
    phase       1  2.70031e-02  2.70031e-02  1.00000e-02  hurts

    Comparison at noise rate 1/10, mix 10:1:1
    code   stores  fails        if tuned     unprotected  verdict
    bit         1  6.79201e-02  6.79201e-02  1.00000e-01  helps
    phase       1  2.28076e-01  2.28076e-01  1.00000e-01  hurts

    """
  with_tool(() => {
    expect run_command("bit phase --mix 1:1:10 --mix 10:1:1 --rate 0.01 --rate 1/10 --brief")
      == CommandResult { stdout: expected }
  })
}

test "a mix that's repeated is reported again" with scenarios {
  with_tool(() => {
    printed = run_command("bit -m 1:0:0 -m 1:0:0 -p 0.1").stdout
    expect printed.count("fails at 1:0:0") == 2
    expect printed.count("rate p, mix 1:0:0\n3*p^2 - 2*p^3\n") == 2
    expect printed.count("Comparison at noise rate 0.1, mix 1:0:0\n") == 2
  })
}

test "shares that differ only in their thirteenth digit still decide the table" with scenarios {
  expected = """
    Code (standard input), with the best corrections for noise rate 3/4, mix 1:1.000000000001:1.000000000002
    2 positions, 1 independent check, 1 stored qubit, distance 1

    Corrections by signal
    signal  correction
    0       YX
    1       ZI

    Errors by size
    size  patterns  corrected  failed  fails at 1:1.000000000001:1.000000000002
       0         1          0       1                               1.00000e+00
       1         6          1       5                               8.33333e-01
       2         9          3       6                               6.66667e-01
     all        16          4      12                                         -

    Chance of failure at noise rate p, mix 1:1.000000000001:1.000000000002
    1 - 333333333334/1000000000001*p + 666666666667/3000000000006000000000003*p^2

    Comparison at noise rate 3/4, mix 1:1.000000000001:1.000000000002
    code              stores  fails        if tuned     unprotected  verdict
    (standard input)       1  7.50000e-01  7.50000e-01  7.50000e-01  helps

    Comparison at noise rate 0.9, mix 1:1.000000000001:1.000000000002
    code              stores  fails        if tuned     unprotected  verdict
    (standard input)       1  7.00000e-01  7.00000e-01  9.00000e-01  helps

    """
  with_tool(() => {
    expect run_command("-m 1:1.000000000001:1.000000000002 -t 3/4 -p 3/4 -p 0.9", input: "XY\n")
      == CommandResult { stdout: expected }
  })
}

test "scaling a mix changes only how it's printed" with scenarios {
  scaled = each("3:3:300", "0.01:1e-2:1", "1/7:1/7:100/7", "1e997:1e997:1e999")
  with_tool(() => {
    printed = run_command("five phase -p 0.3 -t 0.2 -m {scaled}").stdout
    expect printed.replace(scaled, "1:1:100").words().list()
      == run_command("five phase -p 0.3 -t 0.2 -m 1:1:100").stdout.words().list()
  })
}

test "equal shares give the numbers of a run with no mix, and are printed as written"
    with scenarios {
  expected = """
    Code bit, with the best corrections for low noise, mix 0.5:1/2:5e-1
    3 positions, 2 independent checks, 1 stored qubit, distance 1

    Corrections by signal
    signal  correction
    00      III
    01      IIX
    10      XII
    11      IXI

    Errors by size
    size  patterns  corrected  failed  fails at 0.5:1/2:5e-1
       0         1          1       0                      0
       1         9          3       6            6.66667e-01
       2        27          9      18            6.66667e-01
       3        27          3      24            8.88889e-01
     all        64         16      48                      -

    Chance of failure at noise rate p, mix 0.5:1/2:5e-1
    2*p - 2*p^2 + 8/9*p^3

    Comparison at noise rate 0.01, mix 0.5:1/2:5e-1
    code  stores  fails        if tuned     unprotected  verdict
    bit        1  1.98009e-02  1.98009e-02  1.00000e-02  hurts

    """
  with_tool(() => {
    expect run_command("bit --mix 0.5:1/2:5e-1 --rate 0.01") == CommandResult { stdout: expected }
  })
}

test "equal shares add only their columns and headings to a run with no mix" with scenarios {
  options = "steane bit -p 0.01 -p 0.9 {each("", "-t 0.75", "-t 0.9")}"
  with_tool(() => {
    plain = run_command(options).stdout
    mixed = run_command("{options} -m 2/3:2/3:4/6").stdout.replace(", mix 2/3:2/3:4/6", "")
    expect mixed.lines().size == plain.lines().size
    var has_column = false
    for at, line in plain.lines() {
      has_column = line.starts_with("size") or (has_column and not line.is_empty())
      found = mixed.lines()[at]
      expect if has_column { found.starts_with("{line}  ") } else { found == line }
    }
  })
}
