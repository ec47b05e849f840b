// Which error --likeliest shows for a signal, and what it leaves alone.
import server/scenarios { CommandResult, run_command, write_file }
import ../main { with_tool }

// Blanks the column `correction`, which is the last word of each line that starts with a signal.
fn without_corrections(printed: Str) -> List<Text> {
  var is_in_table = false, kept = List<Text>()
  for line in printed.lines() {
    is_in_table = line.starts_with("signal") or (is_in_table and not line.is_empty())
    kept.push(if is_in_table { line.cut_last(' ').0 } else { line })
  }

  kept
}

test "--likeliest shows errors that the mix makes" with scenarios {
  expected = """
    Code five, with the best corrections for low noise, mix 0:0:1
    5 positions, 4 independent checks, 1 stored qubit, distance 3

    Corrections by signal
    signal  correction
    0000    IIIII
    0001    IZIIZ
    0010    IIZII
    0011    ZIIZI
    0100    IIIIZ
    0101    IZIII
    0110    IIZIZ
    0111    IZZII
    1000    ZIZII
    1001    IIIZI
    1010    ZIIII
    1011    IIZZI
    1100    IZIZI
    1101    IIIZZ
    1110    ZIIIZ
    1111    ZZIII

    Errors by size
    size  patterns  corrected  failed  fails at 0:0:1
       0         1          1       0               0
       1        15          5      10               0
       2        90         20      70               0
       3       270         60     210     1.00000e+00
       4       405        115     290     1.00000e+00
       5       243         55     188     1.00000e+00
     all      1024        256     768               -

    Chance of failure at noise rate p, mix 0:0:1
    10*p^3 - 15*p^4 + 6*p^5

    Comparison at noise rate 0.01, mix 0:0:1
    code  stores  fails        if tuned     unprotected  verdict
    five       1  9.85060e-06  9.85060e-06  1.00000e-02  helps

    """
  with_tool(() => {
    expect run_command("five --mix 0:0:1 --likeliest --rate 0.01")
      == CommandResult { stdout: expected }
  })
}

test "with no mix, the likeliest errors are for equal shares" with scenarios {
  expected = """
    Code bit, with the best corrections for low noise
    3 positions, 2 independent checks, 1 stored qubit, distance 1

    Corrections by signal
    signal  correction
    00      III
    01      IIX
    10      XII
    11      IXI

    Errors by size
    size  patterns  corrected  failed
       0         1          1       0
       1         9          3       6
       2        27          9      18
       3        27          3      24
     all        64         16      48

    Chance of failure at noise rate p
    2*p - 2*p^2 + 8/9*p^3

    Code phase, with the best corrections for low noise
    3 positions, 2 independent checks, 1 stored qubit, distance 1

    Corrections by signal
    signal  correction
    00      III
    01      IIY
    10      YII
    11      IYI

    Errors by size
    size  patterns  corrected  failed
       0         1          1       0
       1         9          3       6
       2        27          9      18
       3        27          3      24
     all        64         16      48

    Chance of failure at noise rate p
    2*p - 2*p^2 + 8/9*p^3

    Comparison at noise rate 0.01
    code   stores  fails        if tuned     unprotected  verdict
    bit         1  1.98009e-02  1.98009e-02  1.00000e-02  hurts
    phase       1  1.98009e-02  1.98009e-02  1.00000e-02  hurts

    """
  with_tool(() => {
    expect run_command("bit phase --likeliest --rate 0.01") == CommandResult { stdout: expected }
  })
}

test "the likeliest errors are for the first mix, at the rate to tune to" with scenarios {
  expected = """
    Code five, with the best corrections for noise rate 0.05, mix 1:1:100
    5 positions, 4 independent checks, 1 stored qubit, distance 3

    Corrections by signal
    signal  correction
    0000    IIIII
    0001    IZIIZ
    0010    IIZII
    0011    ZIIZI
    0100    IIIIZ
    0101    IZIII
    0110    IIZIZ
    0111    IZZII
    1000    ZIZII
    1001    IIIZI
    1010    ZIIII
    1011    IIZZI
    1100    IZIZI
    1101    IIIZZ
    1110    ZIIIZ
    1111    ZZIII

    Errors by size
    size  patterns  corrected  failed  fails at 1:1:100  fails at 100:1:1
       0         1          1       0                 0                 0
       1        15          5      10       1.96078e-02       9.90196e-01
       2        90         20      70       3.87351e-02       5.19271e-01
       3       270         60     210       9.99435e-01       9.90199e-01
       4       405        115     290       9.98891e-01       5.68406e-02
       5       243         55     188       9.97283e-01       9.99085e-01
     all      1024        256     768                 -                 -

    Chance of failure at noise rate p, mix 1:1:100
    5/51*p - 25/5202*p^2 + 833095/88434*p^3 - 1539688255/108243216*p^4 + 31509695611/5520404016*p^5

    Chance of failure at noise rate p, mix 100:1:1
    505/102*p - 152015/10404*p^2 + 2125045/88434*p^3 - 2570295085/108243216*p^4 + 114549895577/11040808032*p^5

    """
  with_tool(() => {
    expect run_command("five -l -m 1:1:100 -m 100:1:1 --tune 0.05")
      == CommandResult { stdout: expected }
  })
}

test "of the smallest errors, the likeliest has the largest shares" with scenarios {
  expected = """
    Code (standard input), with the best corrections for low noise, mix 1:10:1
    3 positions, 2 independent checks, 1 stored qubit, distance 1

    Corrections by signal
    signal  correction
    00      III
    01      IYI
    10      YII
    11      YYI

    Errors by size
    size  patterns  corrected  failed  fails at 1:10:1
       0         1          1       0                0
       1         9          6       3      3.33333e-01
       2        27          9      18      6.66667e-01
       3        27          0      27      1.00000e+00
     all        64         16      48                -

    Chance of failure at noise rate p, mix 1:10:1
    p

    """
  with_tool(() => {
    expect run_command("--likeliest --mix 1:10:1", input: "ZII\nIZI\n")
      == CommandResult { stdout: expected }
  })
}

test "at a high rate, the likeliest errors are large" with scenarios {
  expected = """
    Code bit, with the best corrections for noise rate 0.9, mix 1:2:3
    3 positions, 2 independent checks, 1 stored qubit, distance 1

    Corrections by signal
    signal  correction
    00      ZZZ
    01      ZZY
    10      YZZ
    11      ZYZ

    Errors by size
    size  patterns  corrected  failed  fails at 1:2:3
       0         1          0       1     1.00000e+00
       1         9          6       3     1.66667e-01
       2        27          6      21     8.33333e-01
       3        27          4      23     6.25000e-01
     all        64         16      48               -

    Chance of failure at noise rate p, mix 1:2:3
    1 - 5/2*p + 9/2*p^2 - 19/8*p^3

    """
  with_tool(() => {
    expect run_command("bit --likeliest --mix 1:2:3 --tune 0.9")
      == CommandResult { stdout: expected }
  })
}

test "with no mix, the likeliest errors are for the last rate to tune to" with scenarios {
  expected = """
    Code bit, with the best corrections for noise rate 0.9
    3 positions, 2 independent checks, 1 stored qubit, distance 1

    Corrections by signal
    signal  correction
    00      XXX
    01      XYZ
    10      ZXY
    11      XZY

    Errors by size
    size  patterns  corrected  failed
       0         1          0       1
       1         9          0       9
       2        27          6      21
       3        27         10      17
     all        64         16      48

    Chance of failure at noise rate p
    1 - 2/3*p^2 + 8/27*p^3

    Comparison at noise rate 0.9
    code  stores  fails        if tuned     unprotected  verdict
    bit        1  6.76000e-01  6.76000e-01  9.00000e-01  helps

    """
  with_tool(() => {
    expect run_command("bit -l -t 0.1 -t 0.9 -p 0.9") == CommandResult { stdout: expected }
  })
}

test "of errors that tie at the rate, --likeliest shows the smallest, and then the first"
    with scenarios {
  expected = """
    Code (standard input), with the best corrections for noise rate 2/3, mix 1:0:1
    2 positions, 2 independent checks, 0 stored qubits, no distance

    Corrections by signal
    signal  correction
    00      II
    01      IX
    10      IZ
    11      XZ

    Errors by size
    size  patterns  corrected  failed  fails at 1:0:1
       0         1          1       0               0
       1         6          6       0               0
       2         9          9       0               0
     all        16         16       0               -

    Chance of failure at noise rate p, mix 1:0:1
    0

    """
  with_tool(() => {
    expect run_command("-l --mix 1:0:1 --tune 2/3", input: "XX\nZZ\n")
      == CommandResult { stdout: expected }
  })
}

test "--likeliest works on ten positions, with a repeated mix and an equal one" with scenarios {
  expected = """
    Code ice, with the best corrections for noise rate 0.6, mix 1:2:30
    10 positions, 2 independent checks, 8 stored qubits, distance 2

    Corrections by signal
    signal  correction
    00      ZZZZZZZZZZ
    01      ZZZZZZZZZY
    10      ZZZZZZZZZI
    11      ZZZZZZZZYI

    Errors by size
    size  patterns  corrected   failed  fails at 1:2:30  fails at 2:2:2  fails at 1:2:30
       0         1          1        0                0               0                0
       1        30          2       28      9.06061e-01     9.33333e-01      9.06061e-01
       2       405          1      404      9.99388e-01     9.97531e-01      9.99388e-01
       3      3240          0     3240      1.00000e+00     1.00000e+00      1.00000e+00
       4     17010          0    17010      1.00000e+00     1.00000e+00      1.00000e+00
       5     61236          0    61236      1.00000e+00     1.00000e+00      1.00000e+00
       6    153090          0   153090      1.00000e+00     1.00000e+00      1.00000e+00
       7    262440          0   262440      1.00000e+00     1.00000e+00      1.00000e+00
       8    295245          0   295245      1.00000e+00     1.00000e+00      1.00000e+00
       9    196830          4   196826      9.54763e-01     9.99980e-01      9.54763e-01
      10     59049          8    59041      5.88754e-01     9.99865e-01      5.88754e-01
     all   1048576         16  1048560                -               -                -

    Chance of failure at noise rate p, mix 1:2:30
    299/33*p - 13276/363*p^2 + 31364/363*p^3 - 47866/363*p^4 + 49070/363*p^5 - 33964/363*p^6 + 15476/363*p^7 - 4339/363*p^8 + 20320021948256/15470494800651*p^9 - 8003291930624/170175442807161*p^10

    Chance of failure at noise rate p, mix 2:2:2
    28/3*p - 352/9*p^2 + 872/9*p^3 - 1414/9*p^4 + 1568/9*p^5 - 1204/9*p^6 + 632/9*p^7 - 217/9*p^8 + 96224/19683*p^9 - 26240/59049*p^10

    Chance of failure at noise rate p, mix 1:2:30
    299/33*p - 13276/363*p^2 + 31364/363*p^3 - 47866/363*p^4 + 49070/363*p^5 - 33964/363*p^6 + 15476/363*p^7 - 4339/363*p^8 + 20320021948256/15470494800651*p^9 - 8003291930624/170175442807161*p^10

    Comparison at noise rate 0.6, mix 1:2:30
    code  stores  fails        if tuned     unprotected  verdict
    ice        8  9.95431e-01  9.95431e-01  9.99345e-01  helps

    Comparison at noise rate 0.6, mix 2:2:2
    code  stores  fails        if tuned     unprotected  verdict
    ice        8  9.99762e-01  9.99736e-01  9.99345e-01  hurts

    Comparison at noise rate 0.6, mix 1:2:30
    code  stores  fails        if tuned     unprotected  verdict
    ice        8  9.95431e-01  9.95431e-01  9.99345e-01  helps

    """
  with_tool(() => {
    write_file("ice", "XXXXXXXXXX\nZZZZZZZZZZ\n")
    expect run_command("ice -l -m 1:2:30 -m 2:2:2 -m 1:2:30 -t 0.6 -p 0.6")
      == CommandResult { stdout: expected }
  })
}

test "with --likeliest, a signal that the mix never gives keeps its correction" with scenarios {
  expected = """
    Code bit, with the best corrections for low noise, mix 0:0:1
    3 positions, 2 independent checks, 1 stored qubit, distance 1

    Corrections by signal
    signal  correction
    00      III
    01      IIX
    10      XII
    11      IXI

    Errors by size
    size  patterns  corrected  failed  fails at 0:0:1
       0         1          1       0               0
       1         9          3       6     1.00000e+00
       2        27          9      18               0
       3        27          3      24     1.00000e+00
     all        64         16      48               -

    Chance of failure at noise rate p, mix 0:0:1
    3*p - 6*p^2 + 4*p^3

    """
  with_tool(() => {
    expect run_command("bit --likeliest --mix 0:0:1") == CommandResult { stdout: expected }
  })
}

test "--likeliest shows no error from a group that ties with the usual one" with scenarios {
  expected = """
    Code (standard input), with the best corrections for low noise, mix 0:1:1
    3 positions, 2 independent checks, 1 stored qubit, distance 1

    Corrections by signal
    signal  correction
    00      III
    01      IZZ
    10      IIZ
    11      IIY

    Errors by size
    size  patterns  corrected  failed  fails at 0:1:1
       0         1          1       0               0
       1         9          4       5     5.00000e-01
       2        27          5      22     7.50000e-01
       3        27          6      21     7.50000e-01
     all        64         16      48               -

    Chance of failure at noise rate p, mix 0:1:1
    3/2*p - 3/4*p^2

    """
  with_tool(() => {
    expect run_command("--likeliest --mix 0:1:1", input: "YXX\nYYZ\n")
      == CommandResult { stdout: expected }
  })
}

test "--likeliest shows no error from another group, even if it's likelier" with scenarios {
  expected = """
    Code (standard input), with the best corrections for low noise, mix 0:3:2
    3 positions, 2 independent checks, 1 stored qubit, distance 1

    Corrections by signal
    signal  correction
    00      III
    01      IZI
    10      IYY
    11      IYI

    Errors by size
    size  patterns  corrected  failed  fails at 0:3:2
       0         1          1       0               0
       1         9          3       6     5.33333e-01
       2        27          5      22     7.46667e-01
       3        27          7      20     1.00000e+00
     all        64         16      48               -

    Chance of failure at noise rate p, mix 0:3:2
    8/5*p - 24/25*p^2 + 9/25*p^3

    Comparison at noise rate 0.01, mix 0:3:2
    code              stores  fails        if tuned     unprotected  verdict
    (standard input)       1  1.59044e-02  1.59044e-02  1.00000e-02  hurts

    """
  with_tool(() => {
    expect run_command("--likeliest --mix 0:3:2 --rate 0.01", input: "ZZI\nXXX\n")
      == CommandResult { stdout: expected }
  })
}

test "--likeliest shows no error from another group that's as likely and alphabetically earlier"
    with scenarios {
  expected = """
    Code (standard input), with the best corrections for low noise, mix 0:1:1
    2 positions, 1 independent check, 1 stored qubit, distance 1

    Corrections by signal
    signal  correction
    0       II
    1       YI

    Errors by size
    size  patterns  corrected  failed  fails at 0:1:1
       0         1          1       0               0
       1         6          1       5     7.50000e-01
       2         9          2       7     7.50000e-01
     all        16          4      12               -

    Chance of failure at noise rate p, mix 0:1:1
    3/2*p - 3/4*p^2

    """
  with_tool(() => {
    expect run_command("--likeliest --mix 0:1:1", input: "XY\n")
      == CommandResult { stdout: expected }
  })
}

test "--likeliest changes only the column of corrections, even where it passes over an error"
    with scenarios {
  mixes = each("", "-m 0:3:2", "-m 1:0:0", "-m 2:1:2 -m 1:1:5")
  options = "xy pairs counts five bit -p 0.1 {mixes} {each("", "-t 0.9")}"
  with_tool(() => {
    write_file("xy", "XY")
    write_file("pairs", "ZZI\nXXX")
    write_file("counts", "YXI\nZZY")
    shown = run_command("{options} -l")
    expect shown.exit_code == 0
    expect without_corrections(shown.stdout) == without_corrections(run_command(options).stdout)
  })
}

test "with --brief, --likeliest changes nothing" with scenarios {
  expected = """
    Code five, with the best corrections for low noise, mix 0:0:1
    5 positions, 4 independent checks, 1 stored qubit, distance 3

    Errors by size
    size  patterns  corrected  failed  fails at 0:0:1
       0         1          1       0               0
       1        15          5      10               0
       2        90         20      70               0
       3       270         60     210     1.00000e+00
       4       405        115     290     1.00000e+00
       5       243         55     188     1.00000e+00
     all      1024        256     768               -

    Chance of failure at noise rate p, mix 0:0:1
    10*p^3 - 15*p^4 + 6*p^5

    """
  with_tool(() => {
    expect run_command("five --mix 0:0:1 --likeliest --brief") == CommandResult { stdout: expected }
  })
}
