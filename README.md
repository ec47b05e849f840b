# survive

Counts the error patterns that defeat a small quantum error-correcting code, builds its best
correction table and gives its exact failure polynomial. It tries every error, on up to ten positions.

## Running it

Build it with `stet build`, which writes tmp/main. A code is a file with one check on each line,
written in I, X, Y and Z. A # starts a comment, and codes/ has four examples.

    $ tmp/main codes/bit-flip.txt
    Code codes/bit-flip.txt, with the best corrections for low noise
    3 positions, 2 independent checks, 1 stored qubit, distance 1

    Corrections by signal
    signal  correction
    00      III
    01      IIX
    10      XII
    11      IXI

    Errors by size
    size  patterns  corrected  failed
       0         1          1       0
       1         9          3       6
       2        27          9      18
       3        27          3      24
     all        64         16      48

    Chance of failure at noise rate p
    2*p - 2*p^2 + 8/9*p^3

A signal has a digit for each check, in the file's order, which is 1 if the check is tripped. An
error's size is the number of positions that it hits. Checks are perfect, and the noise is
depolarizing: each position is hit on its own with chance p, by X, Y or Z alike.

| Option | What it does |
|-|-|
| `-p`, `--rate RATE` | Compares the codes at this rate, such as 0.01, 1e-2 or 1/100. It can be repeated. |
| `-t`, `--tune RATE` | Chooses the corrections that are best at this rate, and not as the rate nears zero. |
| `-b`, `--brief` | Leaves out the tables of corrections. |

    $ tmp/main codes/*.txt --rate 0.01 | tail -n 6
    Comparison at noise rate 0.01
    code                  stores  fails        if tuned     unprotected  verdict
    codes/five-qubit.txt       1  9.77955e-04  9.77955e-04  1.00000e-02  helps
    codes/shor.txt             1  1.26270e-03  1.26270e-03  1.00000e-02  helps
    codes/steane.txt           1  1.57821e-03  1.57821e-03  1.00000e-02  helps
    codes/bit-flip.txt         1  1.98009e-02  1.98009e-02  1.00000e-02  hurts

`fails` is the chance that any stored qubit is spoiled with the reported table, and `if tuned` is that
chance with the best table for this rate. `unprotected` is for as many qubits with no code, and the
verdict sets `fails` against it.

With no file, the code is read from standard input. The exit code is 1 if a code is refused, 2 for a
bad option or a file that can't be read, and 3 if the output can't be written.

    $ printf 'ZZI\nIZZ\nIIX\n' | tmp/main
    survive: (standard input): checks IZZ (line 2) and IIX (line 3) conflict

## What's proved

These hold for every code, once it has been read:

- A check is refused as conflicting exactly when it conflicts with an earlier one, and the earlier
  one that's picked does conflict with it.
- Every error has a correction, which trips the same checks as it does.
- No error with the same signal would be a likelier guess than the correction, counting all the
  errors that each would undo. For low noise, "likelier" means more of them at the smallest size
  where the two differ.
- The counts by size are exact, and an error counts as corrected just when it differs from its
  correction by a product of checks.
- Corrected and failed patterns together number four to the power of the positions.
- Counts become a chance at a given rate with no rounding, and two chances are compared with none.

## What's only tested

- Reading files and rates, the line numbers in messages, and all that's printed, including the
  ranking, the verdicts, the `unprotected` column and the rounding.
- Expanding the counts into the polynomial.
- The distance, the number of stored qubits, and which of several equally good corrections is shown.

Tables, counts and distances are compared with a slow model (src/model.tests) on generated codes of up
to four positions. Wider codes are tested by examples, and test/largest.sh runs ten positions.

That every signal in a table has an error that gives it, and that no chance exceeds 1, are checked on every run.
