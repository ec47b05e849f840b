# Notes

## Open questions about the spec

None.

## Rules that must always hold

1. Checks that conflict are refused, and the pair that's named really conflicts. Checks that don't
   conflict are never refused for it.
2. An error counts as corrected exactly when it differs from its correction by a product of checks.
3. Corrected and failed patterns together number exactly four to the power of the positions, whatever
   the mix.
4. Every signal that can occur has one correction, which trips exactly the checks of that signal. A
   share of zero removes no signal.
5. Under the first mix, no other correction for a signal would fail less often at the `--tune` rate,
   or without one, as the rate nears zero.
6. Under every mix, the polynomial and `fails` are the exact chance that the reported table fails, and
   no table fails less often than `if tuned`. A number is rounded only as it's printed.
7. Only a mix's proportions matter. Scaling its shares changes no correction or number, and equal
   shares give the corrections, counts, polynomial and comparisons of a run with no mix.
8. With `--likeliest`, if the first mix can make any error that gives a signal, the correction shown is
   one that it can make.
9. `--likeliest` changes only the column `correction`, and the table shown with it corrects exactly the
   same errors as the table shown without it. A run without it does none of its work.
10. Adding, removing or reordering the mixes after the first never changes the table, with or without
    `--likeliest`.
11. A further rate never goes through a code's errors again, so that a sweep stays quick.

## Other rules that a user would notice

- Checks may repeat, or follow from others. Each keeps its digit in the signal, and only the signals
  that can occur are listed, in ascending order.
- Checks have no signs, so XX, ZZ and YY are accepted together.
- Letters are capitals, with no spaces between them, and all of a code's checks have one length.
- A line ends with LF or CR LF. A file is refused if a comment runs on past any other line break, such
  as a lone CR, since it could hide checks. That's looked for before any other fault.
- A file with no checks is refused, since it doesn't give the positions. `III` is a code that checks
  nothing.
- Only the first fault is reported. For a conflict, that's the first check that conflicts with an
  earlier one, and the earliest such partner. If any file is refused, no report is printed.
- A signal gets the likeliest *group* of errors, and not the likeliest single error. Of groups that
  are equally likely at the `--tune` rate, the one that's likelier at low noise under the first mix
  wins, and then the one that's likelier at low noise with equal shares. Any tie that's left goes to
  the lightest error, and then to the alphabetically first.
- Without `--likeliest`, the correction shown is its group's lightest error, and then the
  alphabetically first, even if the mix never makes that error.
- A mix can make an error if none of its letters has a share of zero, even at a `--tune` rate of 0 or 1.
- No mix changes the distance.
- A mix is printed as it was written, and mixes come in the order given, with any repeats.
- If `--tune` is given more than once, the last one counts.
- A code is named by its file's path, with each control character shown as U+FFFD.
- A code that stores nothing never fails, and has no distance.
- A rate is from 0 to 1. Its exponent has at most three digits, since exact arithmetic on a longer one
  could fill the memory. A smaller rate can still be written out in full.
- A mix has exactly three shares, at least one of them above zero. A share is written as a rate is,
  with the same limit on its exponent, but may be above 1.
- Chances are printed to six significant digits, with a tie rounded to even. Rankings and verdicts use
  the exact values, and codes that tie stay in the order given.
