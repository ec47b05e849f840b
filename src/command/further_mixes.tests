// Only the first mix decides the table, with or without --likeliest.
import server/scenarios { CommandResult, run_command, write_file }
import ../known_codes { checks_of }
import ../main { with_tool }
import ../model { DrawnMixes, DrawnShares, Letter, Width }
import ../model_output { Twentieths, mix_text }

const surface9 =
  "XXIXXIIII\nIIIIXXIXX\nIXXIIIIII\nIIIIIIXXI\nIZZIZZIII\nIIIZZIZZI\nZIIZIIIII\nIIIIIZIIZ\n"

// How its report begins with --likeliest, if the first mix is 1:1:100.
fn surface9_table() -> Text {
  by_signal = """
    IIIIIIIII IIIIIIIIX XIIIIIIII XIIIIIIIX IIIIIIIXI IIIIIIIXX IIIXIIIII IIIXIIIIX
    IIXIIIIII IIIIIXIII IIIXXIIII XIIIIXIII IIIIXIIII IIIIIXIXI IIXXIIIII IIIXIXIII
    IIIIIIZII IIIIIIIZY XIIIIIZII XIIIIIIZY IIIIIIYII IIIIIIIYY IIIXIIZII IIIXIIIZY
    IIXIIIZII IIIIIXZII IIIXXIZII XIIIIXZII IIIIXIZII IIIIIXYII IIXXIIZII IIIXIXZII
    IIZIIIIII IIZIIIIIX XIZIIIIII XIZIIIIIX IIZIIIIXI IIZIIIIXX IIZXIIIII IIZXIIIIX
    IIYIIIIII IIZIIXIII XIYIIIIII XIZIIXIII IIZIXIIII IIZIIXIXI IIYXIIIII IIZXIXIII
    IIZIIIZII IIZIIIIZY XIZIIIZII XIZIIIZIX IIZIIIYII IIZIIIIYY IIZXIIZII IIZXIIIZY
    IIYIIIZII IIZIIXZII XIYIIIZII XIZIIYIZI IIYIIIYII IIZIIXYII IIYXIIZII IIZXIXZII
    IIIIIIIIZ IIIIIIIIY XIIIIIIIZ XIIIIIIIY IIIIIIIXZ IIIIIIIXY IIIXIIIIZ IIIXIIIIY
    IIXIIIIIZ IIIIIYIII IIIYYIIII XIIIIYIII IIIIXIIIZ IIIIIYIXI YIIIYIIII IIIXIYIII
    IIIIIIIZI IIIIIIIZX XIIIIIIZI XIIIIIIZX IIIIIIIYI IIIIIIIYX IIIXIIIZI IIIXIIIZX
    IIXIIIIZI IIIIIXIZI IIIXXIIZI XIIIIXIZI IIIIXIIZI IIIIIXIYI IIXXIIIZI IIIXIXIZI
    IIZIIIIIZ IIZIIIIIY YIZIZIIII XIZIIIIIY IYIIYIIII IIZIIIIXY IIZXIIIIZ IIZXIIIIY
    IIYIIIIIZ IIZIIYIII IIZYYIIII XIZIIYIII IZIIYIIII IIZIIYIXI IIYXIIIIZ IIZXIYIII
    IIZIIIIZI IIZIIIIZX XIZIIIIZI XIZIIIIZX IIZIIIIYI IIZIIIIYX IIZXIIIZI IIZXIIIZX
    IIYIIIIZI IIZIIXIZI XIYIIIIZI XIZIIXIZI IIYIIIIYI IIZIIXIYI IIYXIIIZI IIZXIXIZI
    IIIZIIIII IIIZIIIIX YIIIIIIII YIIIIIIIX IIIZIIIXI IIIIYYIII IIIYIIIII IIIYIIIIX
    IIXZIIIII IIIZIXIII IIIYXIIII YIIIIXIII IIIZXIIII IIIIYIIIY IIXYIIIII IIIYIXIII
    IIIIZIIZI IIIIZIIZX YIIIIIZII YIIIIIIZY IIIIZIIYI IIIIYXIZI IIIYIIZII IIIYIIIZY
    IIIIYIIYI IIIIZXIZI IIIXYIIZI YIIIIXZII IIIIYIIZI IIIIYIIZX IIXYIIZII IIIYIXZII
    IZIIIIIII IZIIIIIIX XZIIIIIII XZIIIIIIX IZIIIIIXI IIZIYYIII IIZYIIIII IIZYIIIIX
    IYIIIIIII IZIIIXIII XYIIIIIII XZIIIXIII IZIIXIIII IIZIYIIIY IIYYIIIII IIZYIXIII
    IZIIIIZII IZIIIIIZY XZIIIIZII XZIIIIIZY IZIIIIYII IZIIIIIYY IIZYIIZII IIZYIIIZY
    IYIIIIZII IZIIIXZII XYIIIIZII XZIIIXZII IYIIIIYII IZIIIXYII IIYYIIZII IIZYIXZII
    IIIIZIIII IIIZIIIIY YIIIIIIIZ YIIIIIIIY IIIIZIIXI IIIIYXIII IIIYIIIIZ IIIYIIIIY
    IIXIZIIII IIIZIYIII IIIXYIIII YIIIIYIII IIIIYIIII IIIIYIIIX XIIIYIIII IIIYIYIII
    IIIIZIZII IIIIZIZIX YIIIIIIZI YIIIIIIZX IIIIZIYII IIIIYXZII IIIYIIIZI IIIYIIIZX
    IIIIYIYII IIIIZYIZI IIIXYIZII YIIIIXIZI IIIIYIZII IIIIYIIZY IIXYIIIZI IIIYIXIZI
    IIZIZIIII IZIIIIIIY XIZIZIIII XZIIIIIIY IIYIYIIII IIZIYXIII IIZXZIIII IIZYIIIIY
    IIYIZIIII IZIIIYIII IIZXYIIII XZIIIYIII IIZIYIIII IIZIYIIIX IIYXZIIII IIZYIYIII
    IZIIIIIZI IZIIIIIZX XZIIIIIZI XZIIIIZIY IZIIIIIYI IZIIIIIYX IIZYIIIZI IIZYIIIZX
    IYIIIIIZI IZIIIXIZI XYIIIIIZI XZIIIYZII IYIIIIIYI IZIIIXIYI IIYYIIIZI IIZYIXIZI
    """
  var printed = "Code surface9, with the best corrections for low noise, mix 1:1:100\n"
  printed.add("9 positions, 8 independent checks, 1 stored qubit, distance 3\n\n")
  printed.add("Corrections by signal\nsignal    correction\n")
  for signal, correction in by_signal.words().list() {
    printed.add("{signal.to_radix(2, 8)}  {correction}\n")
  }

  printed
}

// Returns each signal with its correction.
fn printed_table(checks: [Text], options: Str) -> List<(Text, Text)> {
  outcome = run_command(options, input: checks.join("\n"))
  expect outcome.exit_code == 0
  lines = outcome.stdout.lines()[5..]
  lines[..lines.find("") else panic("a table ends")].map(line => {
    [digits, correction] = line.words().list() else panic("a row has two columns")
    ("{digits}", "{correction}")
  })
}

// The table is the same under any further mixes, and --likeliest doesn't change what it corrects.
fn expect_one_table(
  checks: [Text],
  first: model.Shares,
  further: [model.Shares],
  tune: Twentieths?,
) {
  alone = "-m {mix_text(first)}" + if tune is some(rate) { " -t {rate}/20" } else { "" }
  with_tool(() => {
    usual = printed_table(checks, alone)
    likeliest = printed_table(checks, "{alone} -l")
    expect model.failures(checks, likeliest) == model.failures(checks, usual)
    for mixes in [copy further, further.reversed()] {
      options = alone + mixes.map(shares => " -m {mix_text(shares)}").join("")
      expect printed_table(checks, options) == usual
      expect printed_table(checks, "{options} -l") == likeliest
    }
  })
}

test "--likeliest shows the surface code's likeliest errors under one mix" with scenarios {
  numbers = """
    Errors by size
    size  patterns  corrected  failed  fails at 1:1:100
       0         1          1       0                 0
       1        27         27       0                 0
       2       324        200     124       4.89326e-01
       3      2268        664    1604       6.65128e-01
       4     10206       2522    7684       4.64218e-01
       5     30618       7198   23420       5.48026e-01
       6     61236      14480   46756       3.52403e-01
       7     78732      20656   58076       4.94162e-01
       8     59049      15693   43356       9.67280e-01
       9     19683       4095   15588       9.99094e-01
     all    262144      65536  196608                 -

    Chance of failure at noise rate p, mix 1:1:100
    91637/5202*p^2 - 2104915/31212*p^3 + 10087934443/108243216*p^4 - 10457965685/5520404016*p^5 - 11441407341395/70385151204*p^6 + 1626173181604175/7179285422808*p^7 - 640062233940233/4786190281872*p^8 + 121569212398605029/4149626974383024*p^9

    Comparison at noise rate 0.1, mix 1:1:100
    code      stores  fails        if tuned     unprotected  verdict
    surface9       1  1.17877e-01  1.17721e-01  1.00000e-01  hurts

    """
  with_tool(() => {
    write_file("surface9", surface9)
    expect run_command("surface9 -l -m 1:1:100 -p 0.1")
      == CommandResult { stdout: "{surface9_table()}\n{numbers}" }
  })
}

test "a second mix leaves the surface code's likeliest errors as they are" with scenarios {
  numbers = """
    Errors by size
    size  patterns  corrected  failed  fails at 1:1:100  fails at 1:100:1
       0         1          1       0                 0                 0
       1        27         27       0                 0                 0
       2       324        200     124       4.89326e-01       4.97784e-01
       3      2268        664    1604       6.65128e-01       8.78027e-01
       4     10206       2522    7684       4.64218e-01       7.37317e-01
       5     30618       7198   23420       5.48026e-01       7.57619e-01
       6     61236      14480   46756       3.52403e-01       6.30511e-01
       7     78732      20656   58076       4.94162e-01       9.73501e-01
       8     59049      15693   43356       9.67280e-01       9.98466e-01
       9     19683       4095   15588       9.99094e-01       9.99987e-01
     all    262144      65536  196608                 -                 -

    Chance of failure at noise rate p, mix 1:1:100
    91637/5202*p^2 - 2104915/31212*p^3 + 10087934443/108243216*p^4 - 10457965685/5520404016*p^5 - 11441407341395/70385151204*p^6 + 1626173181604175/7179285422808*p^7 - 640062233940233/4786190281872*p^8 + 121569212398605029/4149626974383024*p^9

    Chance of failure at noise rate p, mix 1:100:1
    93221/5202*p^2 - 6856370/132651*p^3 + 1445099867/54121608*p^4 + 303778435157/2760202008*p^5 - 139495124165425/563081209632*p^6 + 7176050546045933/28717141691232*p^7 - 19763661481826869/144649306296576*p^8 + 134817420681191911/4149626974383024*p^9

    Comparison at noise rate 0.1, mix 1:1:100
    code      stores  fails        if tuned     unprotected  verdict
    surface9       1  1.17877e-01  1.17721e-01  1.00000e-01  hurts

    Comparison at noise rate 0.1, mix 1:100:1
    code      stores  fails        if tuned     unprotected  verdict
    surface9       1  1.31062e-01  1.72086e-02  1.00000e-01  hurts

    """
  with_tool(() => {
    write_file("surface9", surface9)
    expect run_command("surface9 -l -m 1:1:100 -m 1:100:1 -p 0.1")
      == CommandResult { stdout: "{surface9_table()}\n{numbers}" }
  })
}

test "further mixes change no table, and --likeliest corrects the same errors" (
  width: Width,
  rows: List<[Letter; 4]>,
  first: DrawnShares,
  drawn: DrawnMixes,
  tune: Twentieths?,
) with scenarios {
  further = drawn.map(shares => model.shares_of(shares))
  expect_one_table(model.drawn_code(width, rows), model.shares_of(first), further, tune)
}

test "where groups tie, further mixes change no table, and --likeliest corrects the same errors"
    with scenarios {
  checks = checks_of(each("XY", "YXX YYZ", "XXX IZZ", "IYZI XZYZ"))
  first: model.Shares = each([1, 1, 1], [0, 1, 1], [2, 1, 2])
  expect_one_table(checks, first, [[1, 5, 1], [1, 1, 5]], each(none, 18))
}
