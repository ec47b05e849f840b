# survive

`survive` is a command for researchers who want to compare small quantum error-correcting codes before
they attempt larger studies. You give it some codes of up to ten positions, and the noise rates that you
care about. It tries every possible error on each code, builds the code's best table of corrections,
works out exactly how often that table fails, and ranks the codes.

It's proved that no other table does better, and that the counts, chances and rankings are exact. Reading
the options, rounding the numbers and laying out the text are only tested. [What's proved](#whats-proved)
and [What's only tested](#whats-only-tested) give the full lists.

## Comparing codes

Run `stet build` in this folder, which writes the command to tmp/main. The folder codes/ has four
well-known codes. This compares two of them when each position has a 1% chance of an error:

    $ tmp/main codes/bit-flip.txt codes/five-qubit.txt --rate 0.01 --brief
    Code codes/bit-flip.txt, with the best corrections for low noise
    3 positions, 2 independent checks, 1 stored qubit, distance 1

    Errors by size
    size  patterns  corrected  failed
       0         1          1       0
       1         9          3       6
       2        27          9      18
       3        27          3      24
     all        64         16      48

    Chance of failure at noise rate p
    2*p - 2*p^2 + 8/9*p^3

    Code codes/five-qubit.txt, with the best corrections for low noise
    5 positions, 4 independent checks, 1 stored qubit, distance 3

    Errors by size
    size  patterns  corrected  failed
       0         1          1       0
       1        15         15       0
       2        90          0      90
       3       270         60     210
       4       405        135     270
       5       243         45     198
     all      1024        256     768

    Chance of failure at noise rate p
    10*p^2 - 200/9*p^3 + 160/9*p^4 - 128/27*p^5

    Comparison at noise rate 0.01
    code                  stores  fails        if tuned     unprotected  verdict
    codes/five-qubit.txt       1  9.77955e-04  9.77955e-04  1.00000e-02  helps
    codes/bit-flip.txt         1  1.98009e-02  1.98009e-02  1.00000e-02  hurts

Each code gets a report, in the order given. An error's size is the number of positions that it hits.
Each position is hit on its own with the chance p, by X, Y or Z alike unless you give a mix, and the
checks themselves never go wrong. The polynomial is the exact chance of failure at any rate.

The comparison comes last, and lists the code that fails least first.

- `stores` is the number of qubits that the code stores.
- `fails` is the chance that any of them is spoiled, with the code's table of corrections.
- `if tuned` is that chance with the best table for this rate. The usual table is the best for low noise.
- `unprotected` is that chance for as many qubits with no code.
- The verdict is "helps", "hurts" or "no change", as `fails` is below, above or equal to `unprotected`.

Unprotected qubits get no correction at all, not even a fixed guess. So at rates above 1/2, a code that
checks nothing can get "helps", just by guessing that they were hit.

## A code and its table of corrections

A code is a file with one check on each line, written in I, X, Y and Z. A # starts a comment. With no
file, the command reads one code from standard input. Unless you ask for `--brief`, each report shows
the code's table:

    $ printf 'ZZI\nIZZ\n' | tmp/main
    Code (standard input), with the best corrections for low noise
    3 positions, 2 independent checks, 1 stored qubit, distance 1

    Corrections by signal
    signal  correction
    00      III
    01      IIX
    10      XII
    11      IXI

    Errors by size
    size  patterns  corrected  failed
       0         1          1       0
       1         9          3       6
       2        27          9      18
       3        27          3      24
     all        64         16      48

    Chance of failure at noise rate p
    2*p - 2*p^2 + 8/9*p^3

A signal has a digit for each check, in the file's order, which is 1 if the error trips that check. The
distance is the size of the lightest error that spoils a stored qubit without tripping any check.

Errors that differ by a product of checks form a group, and any of them corrects the whole group. So a
signal gets its likeliest group, which needn't hold its likeliest single error. A tie at the `--tune`
rate goes to the group that's likelier at low noise under the first mix, and then with equal shares.
Any tie that's left goes to the group with the lightest error, and then the alphabetically first. The
table shows the group by that error.

## Options and exit codes

| Option | What it does |
|-|-|
| `-p`, `--rate RATE` | Compares the codes at this rate from 0 to 1, such as 0.01, 1e-2 or 1/100. It can be repeated. |
| `-m`, `--mix X:Y:Z` | Splits the hits among X, Y and Z in these proportions. It can be repeated. |
| `-t`, `--tune RATE` | Chooses the corrections that are best at this rate, and not as the rate nears zero. |
| `-l`, `--likeliest` | Shows the likeliest error that differs from the usual correction by a product of checks. |
| `-b`, `--brief` | Leaves out the tables of corrections. |

The exit code is 0 if the report is printed, 1 if a code is refused, 2 for a bad option or a file that
can't be read, and 3 if the report can't be written. If a pipe's reader stops early, as `head` may, the
command ends quietly with 141. For example, a code is refused if two of its checks conflict:

    $ printf 'ZZI\nIZZ\nIIX\n' | tmp/main
    survive: (standard input): checks IZZ (line 2) and IIX (line 3) conflict

## Biased noise

With `--mix 1:1:100`, there are a hundred Zs to each X or Y. A share is written as a rate is, but may
be above 1, and at least one of the three is above zero. Only their proportions matter.

Each code has one table, which is chosen for the first mix. Further mixes show what that table loses
if the bias drifts:

    $ printf 'XXI\nIXX\n' | tmp/main --mix 1:1:100 --mix 10:1:1 --rate 0.01 --brief
    Code (standard input), with the best corrections for low noise, mix 1:1:100
    3 positions, 2 independent checks, 1 stored qubit, distance 1

    Errors by size
    size  patterns  corrected  failed  fails at 1:1:100  fails at 10:1:1
       0         1          1       0                 0                0
       1         9          3       6       1.96078e-02      9.16667e-01
       2        27          9      18       9.99712e-01      1.66667e-01
       3        27          3      24       9.99717e-01      8.26389e-01
     all        64         16      48                 -                -

    Chance of failure at noise rate p, mix 1:1:100
    1/17*p + 3331/1156*p^2 - 343229/176868*p^3

    Chance of failure at noise rate p, mix 10:1:1
    11/4*p - 5*p^2 + 443/144*p^3

    Comparison at noise rate 0.01, mix 1:1:100
    code              stores  fails        if tuned     unprotected  verdict
    (standard input)       1  8.74443e-04  8.74443e-04  1.00000e-02  helps

    Comparison at noise rate 0.01, mix 10:1:1
    code              stores  fails        if tuned     unprotected  verdict
    (standard input)       1  2.70031e-02  2.70031e-02  1.00000e-02  hurts

`fails at` is the chance that the table fails, given that exactly that many positions are hit. In a
comparison, `fails` is for the reported table under that mix, and `if tuned` is for the best table for
that mix and rate. The counts of patterns include those that a share of zero rules out.

## The likeliest errors

The usual correction is its group's lightest error, even if the mix never makes that one. With
`--likeliest`, the table shows the likeliest error of the same group, so IZIIZ takes the place of IIYYI
here:

    $ tmp/main codes/five-qubit.txt --mix 0:0:1 --likeliest | sed -n 4,8p
    Corrections by signal
    signal  correction
    0000    IIIII
    0001    IZIIZ
    0010    IIZII

- Likeliest means under the first mix, or equal shares if there's none, at the `--tune` rate.
- Without `--tune`, or in a tie there, it's the smallest error that the mix can make, and among those
  the one whose letters' shares have the largest product. Any tie left goes to the alphabetically first.
- If the mix can make no error that gives a signal, that signal keeps its usual correction.

The option changes only the column `correction`, so with `--brief` it changes nothing. The table
corrects exactly the same errors with it as without, and the mixes after the first never change it.

**An error from another group is never shown,** even if it's likelier, or if its group ties with the
usual one. For the checks ZZI and XXX with `--mix 0:3:2`, the likeliest error for signal 01 is IIY, with
a share of 3. But IZI corrects both itself and ZII, with a share of 2 each, so the table shows IZI. Such
a row gets no mark, so that you can load the table as it's printed.

## Many rates at once

For a plot, give all the rates in one run. A code's errors are added up once for each mix, so at ten
positions a hundred rates take only two or three times as long as none. A sweep is slower where both
the shares and the rates run to hundreds of digits, or where the shares agree to many digits and the
rates crowd as closely around 3/4.

## What's proved

These hold for every code, rate and mix, unless the command stops with a panic (see
[What's checked on every run](#whats-checked-on-every-run)). A run with no mix counts as 1:1:1. They're
about the answers that are worked out. Turning those into the printed text is only tested, except where
this section says otherwise.

**Reading a code**

- A file is accepted exactly when it has checks, they're written in I, X, Y and Z, they all have one
  length of at most ten, no two conflict, and no comment is found to run past a line break. The code
  then has just those checks, in order.
- Two lines that are named as conflicting do conflict, letter by letter, and have the numbers given.
  They're the first check that's at fault and its earliest partner.
- Any other refusal is for a fault that the file has, on the lines named. So a file whose only fault is
  a conflict is refused with the pair named.

**The table and its counts**

- Every error has a correction, which trips the same checks as it does. No signal has two.
- Under the first mix, no other table for the code fails less often at the `--tune` rate. Without
  `--tune`, it's less likely to fail than any other table at the smallest size where they differ. With
  equal shares, that means it has fewer failures there.
- Of groups that tie at the `--tune` rate, none is likelier at low noise than the one chosen. Of those
  that tie there too, none is likelier at low noise with equal shares.
- Adding, removing or reordering the mixes after the first never changes the table.
- The counts by size are exact for that table, and an error counts as corrected just when it differs
  from its correction by a product of checks.
- Corrected and failed patterns together number four to the power of the positions.
- Under each mix, the polynomial gives that table's exact chance of failure, at every rate. The last
  step, which divides its coefficients into the fractions shown, is only tested.
- `fails at` is the exact chance that the table fails, given that exactly that many positions are hit.
- Scaling a mix's shares changes no table's chance of failure, in all or at one size, and doesn't
  change which of two groups is the better guess.
- The distance is the size of the lightest error that trips no check and isn't a product of checks,
  and there's none just when there's no such error.
- A code with n positions and 2^r different products of checks is said to store n - r qubits.

**With `--likeliest`**

- All of the above holds for the table that's shown. It corrects exactly the same errors as the table
  without the option, and so has the same counts, and the same chances under any mix.
- If the first mix can make any error that gives a signal, the correction shown is one that it can
  make. A correction is only ever replaced by such an error.
- The error shown differs from the usual correction by a product of checks, and is the likeliest of
  those that do, tie-breaks included.

**Comparisons,** before their numbers are rounded

- `fails` is the exact chance that the reported table fails under the comparison's mix. `if tuned` is
  the least such chance of any table, and so is never above `fails`. `unprotected` is 1 - (1 - p)^k,
  for k stored qubits.
- The verdict is "helps" just when `fails` is below `unprotected`, and "hurts" just when it's above.
- The ranking has each code once, in the order of `fails`. Codes that tie stay in the order given.

**From there to the output**

- Each code that's read is studied with the `--tune` rate, the mixes and `--likeliest` as they were
  given, and the command refuses no file that the rules above accept.
- Every code's table, counts, chances by size and polynomials, and a ranking of all the codes at every
  mix and rate given, reach the functions that write them unchanged.
- A correction is spelled with the right letters, and a signal with the right digits. Pairing them in
  the table's rows is only tested.
- No report is printed if any file is refused or can't be read, and the exit code then isn't 0.

## What's only tested

The proofs start from the options, the exact rates and shares, and the bytes that were read. They stop
at the functions that lay out text. So only tests check the following.

- The options, rates and mixes are read correctly, and a mix's shares are put in lowest terms. The right
  files are opened, and each failure gets the right exit code.
- The comments that run past a line break other than LF or CR LF are found.
- A refusal's message is right, including the position of a bad letter and the length of a long check.
  Of several faults, the right one is reported when it isn't a conflict.
- The headings, the tables' rows and columns and the polynomial's terms are written correctly, chances
  are rounded to six digits, and the sections are put together in order.
- The signals are listed in order.
- A group's usual correction is its lightest error, and then the alphabetically first, and any tie left
  between groups is settled in the same way.
- The chances of all errors add up to 1.
- A code that stores nothing never fails, and has no distance.
- A sweep of rates is quick, which test/sweep.sh times.

All that's printed, but for its spacing, is compared with a slow model (src/model.tests and
src/model_output.tests) on generated options, mixes and codes of up to four positions, and on two
codes of five and six. Files and polynomials are generated at every width. Wider reports are tested by
examples, and test/largest.sh runs ten positions. The examples on this page are run by
test/readme.sh.

## What's checked on every run

The command would stop with a panic, and print no report, if a signal in a table had no error that
gives it, if a chance exceeded 1 or had a denominator of zero, or if a count, or a quick bound on a
long number, overflowed.

## Finding your way in the code

Start with src/main.stet, which calls the rest in this order. Each file begins by saying what it's for.

1. code_file.stet reads a code.
2. study.stet works out its table. groups.stet names each group by its *leader*, contenders.stet drops
   groups that are sure to tie, and judge.stet picks each signal's best from the *contenders* that are
   left. tally.stet then tries the table on every error, and risk.stet gives its chances under each mix.
3. report.stet writes what was found about each code.
4. comparison.stet ranks the codes. It gets `if tuned` from tuning.stet and sweep.stet, which are kept
   apart from judge.stet so that a test can check one against the other.

In the code, a *share* is always a letter's part of a mix, and a *mass* is a chance that's been scaled
to a whole number, as noise.stet explains. A module's tests are beside it, its lemmas are in src/proofs/,
and the tests of the whole command are in src/main.tests and src/command/. To check a change, run
`stet prove --thorough` and then `stet test --thorough --scripts`.
