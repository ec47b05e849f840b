# Notes

## Open questions about the spec

None.

## Rules that must always hold

1. Checks that conflict are refused, and the pair that's named really conflicts. Checks that don't
   conflict are never refused for it.
2. An error counts as corrected exactly when it differs from its correction by a product of checks.
3. Corrected and failed patterns together number exactly four to the power of the positions.
4. Every signal that can occur has one correction, which trips exactly the checks of that signal, even
   if the mix never gives that signal.
5. Of the mixes, only the first decides the table, with or without `--likeliest`. Under it, no other
   correction for a signal would fail less often at the `--tune` rate, or without one, as the rate
   nears zero.
6. Under every mix, the polynomial and `fails` are the exact chance that the reported table fails, and
   no table fails less often than `if tuned`. A number is rounded only as it's printed.
7. Only a mix's proportions matter. Scaling its shares changes no correction or number, and equal
   shares give the corrections, counts, polynomial and comparisons of a run with no mix.
8. With `--likeliest`, if the first mix can make any error that gives a signal, the correction shown is
   one that it can make.
9. `--likeliest` changes only the column `correction`, and the table shown with it corrects exactly the
   same errors as the table shown without it. A run without it does none of its work.
10. A further rate never goes through a code's errors again, so that a sweep stays quick.

## Other rules that a user would notice

- A check's letters are capitals, with no spaces between them. It has no sign, so XX, ZZ and YY are
  accepted together, and `III` is a code that checks nothing.
- Checks may repeat, or follow from others. Each keeps its digit in the signal, and only the signals
  that can occur are listed, in ascending order.
- A line ends with LF or CR LF. A file is refused if a comment runs on past any other line break, such
  as a lone CR, since it could hide checks.
- Only the first fault is reported, but such a comment is looked for before any other fault.
- In a rate or a share, an exponent has at most three digits, since exact arithmetic on a longer one
  could fill the memory. A smaller or larger number can still be written out in full.
- If `--tune` is given more than once, the last one counts.
- A mix can make an error if none of its letters has a share of zero, even at a `--tune` rate of 0 or 1.
- A mix is printed as it was written, and mixes come in the order given, with any repeats.
- A code is named by its file's path, with each control character shown as U+FFFD.
- Chances are printed to six significant digits, with a tie rounded to even.
