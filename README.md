# survive

Counts the error patterns that defeat a small quantum error-correcting code, builds its best
correction table and gives its exact failure polynomial. It tries every error, on up to ten positions.

## Running it

Build it with `stet build`, which writes tmp/main. A code is a file with one check on each line,
written in I, X, Y and Z. A # starts a comment, and codes/ has four examples.

    $ tmp/main codes/bit-flip.txt
    Code codes/bit-flip.txt, with the best corrections for low noise
    3 positions, 2 independent checks, 1 stored qubit, distance 1

    Corrections by signal
    signal  correction
    00      III
    01      IIX
    10      XII
    11      IXI

    Errors by size
    size  patterns  corrected  failed
       0         1          1       0
       1         9          3       6
       2        27          9      18
       3        27          3      24
     all        64         16      48

    Chance of failure at noise rate p
    2*p - 2*p^2 + 8/9*p^3

A signal has a digit for each check, in the file's order, which is 1 if the check is tripped. An
error's size is the number of positions that it hits. Checks are perfect. Each position is hit on its
own with chance p, by X, Y or Z alike unless there's a mix.

| Option | What it does |
|-|-|
| `-p`, `--rate RATE` | Compares the codes at this rate from 0 to 1, such as 0.01, 1e-2 or 1/100. It can be repeated. |
| `-m`, `--mix X:Y:Z` | Splits the hits among X, Y and Z in these proportions. It can be repeated. |
| `-t`, `--tune RATE` | Chooses the corrections that are best at this rate, and not as the rate nears zero. |
| `-l`, `--likeliest` | Shows the likeliest error that differs from the usual correction by a product of checks. |
| `-b`, `--brief` | Leaves out the tables of corrections. |

    $ tmp/main codes/*.txt --rate 0.01 | tail -n 6
    Comparison at noise rate 0.01
    code                  stores  fails        if tuned     unprotected  verdict
    codes/five-qubit.txt       1  9.77955e-04  9.77955e-04  1.00000e-02  helps
    codes/shor.txt             1  1.26270e-03  1.26270e-03  1.00000e-02  helps
    codes/steane.txt           1  1.57821e-03  1.57821e-03  1.00000e-02  helps
    codes/bit-flip.txt         1  1.98009e-02  1.98009e-02  1.00000e-02  hurts

`fails` is the chance that any stored qubit is spoiled with the reported table, and `if tuned` is that
chance with the best table for this rate. `unprotected` is for as many qubits with no code, and the
verdict sets `fails` against it. Those qubits get no correction at all, not even a fixed guess. So at
rates above 1/2, a code that checks nothing can get "helps", just by guessing that they were hit.

For a plot, give all the rates in one run. A code's errors are added up once for each mix, so at ten
positions a hundred rates take only two or three times as long as none. A sweep is slower where both
the shares and the rates run to hundreds of digits, or where the shares agree to many digits and the
rates crowd as closely around 3/4.

With no file, the code is read from standard input. The exit code is 1 if a code is refused, 2 for a
bad option or a file that can't be read, and 3 if the report can't be written. If a pipe's reader
stops early, as `head` may, the command ends quietly with 141.

    $ printf 'ZZI\nIZZ\nIIX\n' | tmp/main
    survive: (standard input): checks IZZ (line 2) and IIX (line 3) conflict

## Biased noise

With `--mix 1:1:100`, there are a hundred Zs to each X or Y. A share is written as a rate is, but may
be above 1, and at least one of the three is above zero. Only their proportions matter.

Each code has one table, which is chosen for the first mix. Further mixes show what that table loses
if the bias drifts:

    $ printf 'XXI\nIXX\n' | tmp/main --mix 1:1:100 --mix 10:1:1 --rate 0.01 --brief
    Code (standard input), with the best corrections for low noise, mix 1:1:100
    3 positions, 2 independent checks, 1 stored qubit, distance 1

    Errors by size
    size  patterns  corrected  failed  fails at 1:1:100  fails at 10:1:1
       0         1          1       0                 0                0
       1         9          3       6       1.96078e-02      9.16667e-01
       2        27          9      18       9.99712e-01      1.66667e-01
       3        27          3      24       9.99717e-01      8.26389e-01
     all        64         16      48                 -                -

    Chance of failure at noise rate p, mix 1:1:100
    1/17*p + 3331/1156*p^2 - 343229/176868*p^3

    Chance of failure at noise rate p, mix 10:1:1
    11/4*p - 5*p^2 + 443/144*p^3

    Comparison at noise rate 0.01, mix 1:1:100
    code              stores  fails        if tuned     unprotected  verdict
    (standard input)       1  8.74443e-04  8.74443e-04  1.00000e-02  helps

    Comparison at noise rate 0.01, mix 10:1:1
    code              stores  fails        if tuned     unprotected  verdict
    (standard input)       1  2.70031e-02  2.70031e-02  1.00000e-02  hurts

`fails at` is the chance that the table fails, given that exactly that many positions are hit. In a
comparison, `fails` is for the reported table under that mix, and `if tuned` is for the best table for
that mix and rate. The counts of patterns include those that a share of zero rules out.

## The likeliest errors

Errors that differ by a product of checks form a group, and any of them corrects the whole group. So a
signal gets its likeliest group, which needn't hold its likeliest single error. A tie at the `--tune`
rate goes to the group that's likelier at low noise under the first mix, and then with equal shares.
Any tie that's left goes to the group with the lightest error, and then the alphabetically first.

The usual correction is that lightest error, even if the mix never makes it. With `--likeliest`, the
table shows the likeliest error of that same group, so IZIIZ takes the place of IIYYI here:

    $ tmp/main codes/five-qubit.txt --mix 0:0:1 --likeliest | sed -n 4,8p
    Corrections by signal
    signal  correction
    0000    IIIII
    0001    IZIIZ
    0010    IIZII

- Likeliest means under the first mix, or equal shares if there's none, at the `--tune` rate.
- Without `--tune`, or in a tie there, it's the smallest error that the mix can make, and among those
  the one whose letters' shares have the largest product. Any tie left goes to the alphabetically first.
- If the mix can make no error that gives a signal, that signal keeps its usual correction.

The option changes only the column `correction`, so with `--brief` it changes nothing. The table
corrects exactly the same errors with it as without, and the mixes after the first never change it.

**An error from another group is never shown,** even if it's likelier, or if its group ties with the
usual one. For the checks ZZI and XXX with `--mix 0:3:2`, the likeliest error for signal 01 is IIY, with
a share of 3. But IZI corrects both itself and ZII, with a share of 2 each, so the table shows IZI. Such
a row gets no mark, so that you can load the table as it's printed.

## What's proved

These hold for every code, rate and mix, unless the command stops with a panic (see the last section).
A run with no mix counts as 1:1:1. They're about the answers that are worked out. Turning those into
the printed text is only tested, except where this section says otherwise.

**Reading a code**

- A file is accepted exactly when it has checks, they're written in I, X, Y and Z, they all have one
  length of at most ten, no two conflict, and no comment is found to run past a line break. The code
  then has just those checks, in order.
- Two lines that are named as conflicting do conflict, letter by letter, and have the numbers given.
  They're the first check that's at fault and its earliest partner.
- Any other refusal is for a fault that the file has, on the lines named. So a file whose only fault is
  a conflict is refused with the pair named.

**The table and its counts**

- Every error has a correction, which trips the same checks as it does. No signal has two.
- Under the first mix, no other table for the code fails less often at the `--tune` rate. Without
  `--tune`, it's less likely to fail than any other table at the smallest size where they differ. With
  equal shares, that means it has fewer failures there.
- Of groups that tie at the `--tune` rate, none is likelier at low noise than the one chosen. Of those
  that tie there too, none is likelier at low noise with equal shares.
- Adding, removing or reordering the mixes after the first never changes the table.
- The counts by size are exact for that table, and an error counts as corrected just when it differs
  from its correction by a product of checks.
- Corrected and failed patterns together number four to the power of the positions.
- Under each mix, the polynomial gives that table's exact chance of failure, at every rate. The last
  step, which divides its coefficients into the fractions shown, is only tested.
- `fails at` is the exact chance that the table fails, given that exactly that many positions are hit.
- Scaling a mix's shares changes no table's chance of failure, in all or at one size, and doesn't
  change which of two groups is the better guess.
- The distance is the size of the lightest error that trips no check and isn't a product of checks,
  and there's none just when there's no such error.
- A code with n positions and 2^r different products of checks is said to store n - r qubits.

**With `--likeliest`**

- All of the above holds for the table that's shown. It corrects exactly the same errors as the table
  without the option, and so has the same counts, and the same chances under any mix.
- If the first mix can make any error that gives a signal, the correction shown is one that it can
  make. A correction is only ever replaced by such an error.
- The error shown differs from the usual correction by a product of checks, and is the likeliest of
  those that do, tie-breaks included.

**Comparisons,** before their numbers are rounded

- `fails` is the exact chance that the reported table fails under the comparison's mix. `if tuned` is
  the least such chance of any table, and so is never above `fails`. `unprotected` is 1 - (1 - p)^k,
  for k stored qubits.
- The verdict is "helps" just when `fails` is below `unprotected`, and "hurts" just when it's above.
- The ranking has each code once, in the order of `fails`. Codes that tie stay in the order given.

**From there to the output**

- Each code that's read is studied with the `--tune` rate, the mixes and `--likeliest` as they were
  given, and the command refuses no file that the rules above accept.
- Every code's table, counts, chances by size and polynomials, and a ranking of all the codes at every
  mix and rate given, reach the functions that write them unchanged.
- A correction is spelled with the right letters, and a signal with the right digits. Pairing them in
  the table's rows is only tested.
- No report is printed if any file is refused or can't be read, and the exit code then isn't 0.

## What's only tested

The proofs start from the options, the exact rates and shares, and the bytes that were read. They stop
at the functions that lay out text. So these are only tested:

- Reading the options, the rates and the mixes, which includes putting a mix's shares in lowest terms,
  opening the right files, and which exit code a failure gets.
- Finding the comments that run past a line break other than LF or CR LF.
- Writing a refusal's message, the position of a bad letter and the length of a long check that it
  gives, and which of several faults is reported when it isn't a conflict.
- Writing the headings, the tables' rows and columns, and the polynomial's terms, rounding chances to
  six digits, and putting the sections together in order.
- The order of the signals.
- That a group's usual correction is its lightest error, and then the alphabetically first, and that
  any tie left between groups is settled in the same way.
- That the chances of all errors add up to 1.
- That a code which stores nothing never fails, and has no distance.
- That a sweep of rates is quick, which test/sweep.sh times.

All that's printed, but for its spacing, is compared with a slow model (src/model.tests and
src/model_output.tests) on generated options, mixes and codes of up to four positions, and on two
codes of five and six. Files and polynomials are generated at every width. Wider reports are tested by
examples, and test/largest.sh runs ten positions.

## What's checked on every run

The command would stop with a panic, and print no report, if a signal in a table had no error that
gives it, if a chance exceeded 1 or had a denominator of zero, or if a count, or a quick bound on a
long number, overflowed.
