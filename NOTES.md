# Notes

## Open questions about the spec

- **Which noise is meant?** The spec gives rates and error sizes, and no model. The program takes
  depolarizing noise: at rate p, each position is hit on its own with chance p, by X, Y or Z alike.
- **What is the "best" correction?** It depends on the rate. The program picks the likeliest *group*
  of errors, and not the likeliest single error. By default that is the likeliest as the rate nears
  zero, so that a code has one table and one polynomial. A table can be asked for at any other rate.
- **What is compared?** Codes with each other, each code with storing its information unprotected,
  and each table with the best one for the rate.
- **Do checks have signs?** The spec has only four letters, so they don't. XX, ZZ and YY are accepted
  together, as a code in which the third check follows from the other two. Read with plus signs, no
  state passes all three, since XX times ZZ is minus YY. Such a list could be refused, though it has
  no pair to name.
- **How are codes of different sizes ranked?** By the chance that any stored qubit is spoiled. That
  favors codes that store less, and one that stores nothing is never beaten. A chance for each
  stored qubit would be the alternative.

## Rules that must always hold

1. Checks that conflict are refused, and the pair that's named really conflicts. Checks that don't
   conflict are never refused for it.
2. An error counts as corrected exactly when it differs from its correction by a product of checks.
3. Corrected and failed patterns together number exactly four to the power of the positions.
4. Every signal that can occur has one correction, which trips exactly the checks of that signal.
5. No other correction for a signal would fail less often at the `--tune` rate, or without one, as the
   rate nears zero.
6. The polynomial and the comparisons are exact. A number is rounded only as it's printed.

## Other rules that a user would notice

- Checks may repeat, or follow from others. Each keeps its digit in the signal, and only the signals
  that can occur are listed, in ascending order.
- Letters are capitals, with no spaces between them, and all of a code's checks have one length.
- A line ends with LF or CR LF. A file is refused if a comment runs on past any other line break, such
  as a lone CR, since it could hide checks. That's looked for before any other fault.
- A file with no checks is refused, since it doesn't give the positions. `III` is a code that checks
  nothing.
- Only the first fault is reported. For a conflict, that's the first check that conflicts with an
  earlier one, and the earliest such partner. If any file is refused, no report is printed.
- Of groups that are equally likely at the `--tune` rate, the one that's likelier at low noise wins.
  Any tie that's left goes to the lightest error, and then to the alphabetically first.
- If `--tune` is given more than once, the last one counts.
- A code is named by its file's path, with each control character shown as U+FFFD.
- A code that stores nothing never fails, and has no distance.
- A rate is from 0 to 1. Its exponent has at most three digits, since exact arithmetic on a longer one
  could fill the memory. A smaller rate can still be written out in full.
- Chances are printed to six significant digits, with a tie rounded to even. Rankings and verdicts use
  the exact values, and codes that tie stay in the order given.
