// The comparisons that --rate asks for.
import server/scenarios { CommandResult, run_command, write_file }
import ../main { with_tool }

test "codes are ranked at each rate" with scenarios {
  // At 3/4 every error is as likely as any other, so any code that stores a qubit fails as often.
  expected = """
    Comparison at noise rate 1e-2
    code  stores  fails        if tuned     unprotected  verdict
    five       1  9.77955e-04  9.77955e-04  1.00000e-02  helps
    bit        1  1.98009e-02  1.98009e-02  1.00000e-02  hurts

    Comparison at noise rate 3/4
    code  stores  fails        if tuned     unprotected  verdict
    bit        1  7.50000e-01  7.50000e-01  7.50000e-01  no change
    five       1  7.50000e-01  7.50000e-01  7.50000e-01  no change

    """
  with_tool(() => {
    expect run_command("bit five -p 1e-2 --rate 3/4")
      == CommandResult { stdout: run_command("bit five").stdout + "\n" + expected }
  })
}

test "codes that store different numbers of qubits are ranked together" with scenarios {
  expected = """
    Code steane, with the best corrections for low noise
    7 positions, 6 independent checks, 1 stored qubit, distance 3

    Errors by size
    size  patterns  corrected  failed
       0         1          1       0
       1        21         21       0
       2       189         42     147
       3       945        252     693
       4      2835        609    2226
       5      5103       1281    3822
       6      5103       1428    3675
       7      2187        462    1725
     all     16384       4096   12288

    Chance of failure at noise rate p
    49/3*p^2 - 56*p^3 + 2380/27*p^4 - 6160/81*p^5 + 8512/243*p^6 - 4864/729*p^7

    Code four, with the best corrections for low noise
    4 positions, 2 independent checks, 2 stored qubits, distance 2

    Errors by size
    size  patterns  corrected  failed
       0         1          1       0
       1        12          3       9
       2        54          0      54
       3       108          3     105
       4        81          9      72
     all       256         16     240

    Chance of failure at noise rate p
    3*p - 3*p^2 + 8/9*p^3

    Code bit, with the best corrections for low noise
    3 positions, 2 independent checks, 1 stored qubit, distance 1

    Errors by size
    size  patterns  corrected  failed
       0         1          1       0
       1         9          3       6
       2        27          9      18
       3        27          3      24
     all        64         16      48

    Chance of failure at noise rate p
    2*p - 2*p^2 + 8/9*p^3

    Code five, with the best corrections for low noise
    5 positions, 4 independent checks, 1 stored qubit, distance 3

    Errors by size
    size  patterns  corrected  failed
       0         1          1       0
       1        15         15       0
       2        90          0      90
       3       270         60     210
       4       405        135     270
       5       243         45     198
     all      1024        256     768

    Chance of failure at noise rate p
    10*p^2 - 200/9*p^3 + 160/9*p^4 - 128/27*p^5

    Comparison at noise rate 1e-3
    code    stores  fails        if tuned     unprotected  verdict
    five         1  9.97780e-06  9.97780e-06  1.00000e-03  helps
    steane       1  1.62774e-05  1.62774e-05  1.00000e-03  helps
    bit          1  1.99800e-03  1.99800e-03  1.00000e-03  hurts
    four         2  2.99700e-03  2.99700e-03  1.99900e-03  hurts

    Comparison at noise rate 3/4
    code    stores  fails        if tuned     unprotected  verdict
    steane       1  7.50000e-01  7.50000e-01  7.50000e-01  no change
    bit          1  7.50000e-01  7.50000e-01  7.50000e-01  no change
    five         1  7.50000e-01  7.50000e-01  7.50000e-01  no change
    four         2  9.37500e-01  9.37500e-01  9.37500e-01  no change

    """
  with_tool(() => {
    write_file("four", "XXXX\nZZZZ\n")
    expect run_command("steane four bit five -b -p 1e-3 -p 3/4")
      == CommandResult { stdout: expected }
  })
}

test "a ranking follows the exact values, where the printed ones agree" with scenarios {
  expected = """
    five         1  7.50000e-01  7.50000e-01  7.49900e-01  hurts
    steane       1  7.50000e-01  7.50000e-01  7.49900e-01  hurts

    """
  with_tool(() => {
    expect run_command("steane five --rate 0.7499").stdout.ends_with(expected)
  })
}

test "a ranking follows the table that's reported, and not the tuned one" with scenarios {
  expected = """
    steane       1  7.88752e-01  7.14678e-01  1.00000e+00  helps
    five         1  8.14815e-01  7.28395e-01  1.00000e+00  helps
    bit          1  8.88889e-01  6.29630e-01  1.00000e+00  helps

    """
  with_tool(() => {
    expect run_command("five bit steane --rate 1").stdout.ends_with(expected)
  })
}

test "a comparison shows what tuning would gain, and follows the table that's reported"
    with scenarios {
  with_tool(() => {
    expect run_command("-p 0.9", input: "I").stdout
      .ends_with("1  9.00000e-01  7.00000e-01  9.00000e-01  no change\n")
    expect run_command("-p 0.9 -t 0.9", input: "I").stdout
      .ends_with("1  7.00000e-01  7.00000e-01  9.00000e-01  helps\n")
  })
}

test "a verdict follows the exact values, where the printed ones agree" with scenarios {
  // The five-qubit code breaks even between these two rates.
  row = "five       1  1.37628e-01  1.37628e-01  1.37628e-01"
  with_tool(() => {
    expect run_command("five --rate 0.13762756").stdout.ends_with("{row}  helps\n")
    expect run_command("five --rate 0.1376276").stdout.ends_with("{row}  hurts\n")
  })
}

test "a comparison rounds a tie to even, and carries into the exponent" with scenarios {
  expected = """
    Code (standard input), with the best corrections for low noise
    1 position, 0 independent checks, 1 stored qubit, distance 1

    Errors by size
    size  patterns  corrected  failed
       0         1          1       0
       1         3          0       3
     all         4          1       3

    Chance of failure at noise rate p
    p

    Comparison at noise rate 0.1234565
    code              stores  fails        if tuned     unprotected  verdict
    (standard input)       1  1.23456e-01  1.23456e-01  1.23456e-01  no change

    Comparison at noise rate 0.1234575
    code              stores  fails        if tuned     unprotected  verdict
    (standard input)       1  1.23458e-01  1.23458e-01  1.23458e-01  no change

    Comparison at noise rate 0.09999996
    code              stores  fails        if tuned     unprotected  verdict
    (standard input)       1  1.00000e-01  1.00000e-01  1.00000e-01  no change

    """
  with_tool(() => {
    expect run_command("-p 0.1234565 -p 0.1234575 -p 0.09999996 -b", input: "I\n")
      == CommandResult { stdout: expected }
  })
}

test "at a high rate, a fixed guess beats qubits that get no correction at all" with scenarios {
  expected = """
    Code (standard input), with the best corrections for noise rate 0.6, mix 0:0:1
    1 position, 0 independent checks, 1 stored qubit, distance 1

    Corrections by signal
    signal  correction
    0       Z

    Errors by size
    size  patterns  corrected  failed  fails at 0:0:1
       0         1          0       1     1.00000e+00
       1         3          1       2               0
     all         4          1       3               -

    Chance of failure at noise rate p, mix 0:0:1
    1 - p

    Comparison at noise rate 0.6, mix 0:0:1
    code              stores  fails        if tuned     unprotected  verdict
    (standard input)       1  4.00000e-01  4.00000e-01  6.00000e-01  helps

    """
  with_tool(() => {
    expect run_command("-m 0:0:1 -t 0.6 -p 0.6", input: "I\n") == CommandResult { stdout: expected }
  })
}

test "a sweep takes its rates in any order, with repeats, from 0 to 1" with scenarios {
  expected = """
    Code steane, with the best corrections for noise rate 0.2, mix 1:2:30
    7 positions, 6 independent checks, 1 stored qubit, distance 3

    Errors by size
    size  patterns  corrected  failed  fails at 1:2:30  fails at 0:1:1
       0         1          1       0                0               0
       1        21         21       0                0               0
       2       189         42     147      8.89807e-01     5.00000e-01
       3       945        252     693      3.38375e-01     8.00000e-01
       4      2835        609    2226      6.98432e-01     5.75000e-01
       5      5103       1281    3822      2.31960e-01     8.75000e-01
       6      5103       1428    3675      7.69077e-01     6.25000e-01
       7      2187        462    1725      9.93454e-01     1.00000e+00
     all     16384       4096   12288                -               -

    Chance of failure at noise rate p, mix 1:2:30
    2261/121*p^2 - 977326/11979*p^3 + 64803494/395307*p^4 - 801253180/4348377*p^5 + 1834104328/15944049*p^6 - 5403046480/175384539*p^7

    Chance of failure at noise rate p, mix 0:1:1
    21/2*p^2 - 49/2*p^3 + 105/8*p^4 + 21*p^5 - 63/2*p^6 + 99/8*p^7

    Code bit, with the best corrections for noise rate 0.2, mix 1:2:30
    3 positions, 2 independent checks, 1 stored qubit, distance 1

    Errors by size
    size  patterns  corrected  failed  fails at 1:2:30  fails at 0:1:1
       0         1          1       0                0               0
       1         9          3       6      9.39394e-01     5.00000e-01
       2        27          9      18      1.18457e-01     7.50000e-01
       3        27          3      24      8.49737e-01     6.25000e-01
     all        64         16      48                -               -

    Chance of failure at noise rate p, mix 1:2:30
    31/11*p - 639/121*p^2 + 4409/1331*p^3

    Chance of failure at noise rate p, mix 0:1:1
    3/2*p - 3/4*p^2 - 1/8*p^3

    Comparison at noise rate 0.9, mix 1:2:30
    code    stores  fails        if tuned     unprotected  verdict
    bit          1  6.73607e-01  3.03180e-01  9.00000e-01  helps
    steane       1  8.07086e-01  2.53952e-01  9.00000e-01  helps

    Comparison at noise rate 0, mix 1:2:30
    code    stores  fails  if tuned  unprotected  verdict
    steane       1  0      0         0            no change
    bit          1  0      0         0            no change

    Comparison at noise rate 0.5, mix 1:2:30
    code    stores  fails        if tuned     unprotected  verdict
    bit          1  5.02911e-01  5.02911e-01  5.00000e-01  hurts
    steane       1  5.17362e-01  5.17311e-01  5.00000e-01  hurts

    Comparison at noise rate 1e-30, mix 1:2:30
    code    stores  fails        if tuned     unprotected  verdict
    steane       1  1.86860e-59  1.86860e-59  1.00000e-30  helps
    bit          1  2.81818e-30  2.81818e-30  1.00000e-30  hurts

    Comparison at noise rate 1, mix 1:2:30
    code    stores  fails        if tuned     unprotected  verdict
    bit          1  8.49737e-01  9.84222e-02  1.00000e+00  helps
    steane       1  9.93454e-01  7.27188e-02  1.00000e+00  helps

    Comparison at noise rate 3/4, mix 1:2:30
    code    stores  fails        if tuned     unprotected  verdict
    bit          1  5.40559e-01  4.60039e-01  7.50000e-01  helps
    steane       1  5.95030e-01  4.59364e-01  7.50000e-01  helps

    Comparison at noise rate 0.2, mix 1:2:30
    code    stores  fails        if tuned     unprotected  verdict
    steane       1  3.05040e-01  3.05040e-01  2.00000e-01  hurts
    bit          1  3.78897e-01  3.78897e-01  2.00000e-01  hurts

    Comparison at noise rate 0.9, mix 1:2:30
    code    stores  fails        if tuned     unprotected  verdict
    bit          1  6.73607e-01  3.03180e-01  9.00000e-01  helps
    steane       1  8.07086e-01  2.53952e-01  9.00000e-01  helps

    Comparison at noise rate 0.9, mix 0:1:1
    code    stores  fails        if tuned     unprotected  verdict
    bit          1  6.51375e-01  6.08500e-01  9.00000e-01  helps
    steane       1  8.34635e-01  5.65237e-01  9.00000e-01  helps

    Comparison at noise rate 0, mix 0:1:1
    code    stores  fails  if tuned  unprotected  verdict
    steane       1  0      0         0            no change
    bit          1  0      0         0            no change

    Comparison at noise rate 0.5, mix 0:1:1
    code    stores  fails        if tuned     unprotected  verdict
    bit          1  5.46875e-01  5.46875e-01  5.00000e-01  hurts
    steane       1  6.43555e-01  6.43555e-01  5.00000e-01  hurts

    Comparison at noise rate 1e-30, mix 0:1:1
    code    stores  fails        if tuned     unprotected  verdict
    steane       1  1.05000e-59  1.05000e-59  1.00000e-30  helps
    bit          1  1.50000e-30  1.50000e-30  1.00000e-30  hurts

    Comparison at noise rate 1, mix 0:1:1
    code    stores  fails        if tuned     unprotected  verdict
    bit          1  6.25000e-01  5.00000e-01  1.00000e+00  helps
    steane       1  1.00000e+00  5.00000e-01  1.00000e+00  no change

    Comparison at noise rate 3/4, mix 0:1:1
    code    stores  fails        if tuned     unprotected  verdict
    bit          1  6.50391e-01  6.48438e-01  7.50000e-01  helps
    steane       1  7.52083e-01  6.91010e-01  7.50000e-01  hurts

    Comparison at noise rate 0.2, mix 0:1:1
    code    stores  fails        if tuned     unprotected  verdict
    steane       1  2.49862e-01  2.44122e-01  2.00000e-01  hurts
    bit          1  2.69000e-01  2.69000e-01  2.00000e-01  hurts

    Comparison at noise rate 0.9, mix 0:1:1
    code    stores  fails        if tuned     unprotected  verdict
    bit          1  6.51375e-01  6.08500e-01  9.00000e-01  helps
    steane       1  8.34635e-01  5.65237e-01  9.00000e-01  helps

    """
  rates = "-p 0.9 -p 0 -p 0.5 -p 1e-30 -p 1 -p 3/4 -p 0.2 -p 0.9"
  with_tool(() => {
    expect run_command("steane bit -b -t 0.2 -m 1:2:30 -m 0:1:1 {rates}")
      == CommandResult { stdout: expected }
  })
}
