# Reviews

## 2027-01-09, at "Explain --likeliest, and say what's proved of it"

No wrong answer or panic was found. There's one bug of speed, and two questions for the owner.

### What was tried

- Whole reports against a separate Python model, on 2,345 random runs of one to three codes, of up to
  seven positions. They had redundant checks, zero and tied shares, rates of 0, 3/4 and 1, rounding
  ties, `--tune` and `--likeliest` (as NOTES.md gives it). All agreed.
- Malformed rates, mixes and options. Files with odd line breaks, byte order marks, signs, bad UTF-8
  and 100,000 checks. Odd file names, a link, a file given twice, a full or closed output, and the
  program piped into itself.
- Ten positions, with 0 to 10 independent checks, up to 30 mixes, and exponents of 999. `--likeliest`
  added 1.2 s at most.

### Bug: a sweep of rates under a mix takes minutes

**Input.** Five codes of ten positions, at 100 rates and three mixes, as one would run to plot them:

    for c in XZZXI IXZZX XIXZZ ZXIXZ; do printf '%s\n' ${c}IIIII IIIII$c; done > pair
    printf '%s\n' XXXXXXXXXX ZZZZZZZZZZ > ice
    printf '%s\n' ZZIIIIIIII IZZIIIIIII IIZZIIIIII IIIZZIIIII IIIIZZIIII IIIIIZZIII \
      IIIIIIZZII IIIIIIIZZI IIIIIIIIZZ > rep
    printf '%s\n' XXIXXIIIII IIIIXXIXXI IXXIIIIIII IIIIIIXXII IZZIZZIIII IIIZZIZZII \
      ZIIZIIIIII IIIIIZIIZI IIIIIIIIIZ > surface
    printf '%s\n' ZZIIIIIIII IZZIIIIIII IIIZZIIIII IIIIZZIIII IIIIIIZZII IIIIIIIZZI \
      XXXXXXIIII IIIXXXXXXI IIIIIIIIIZ > shor
    rates=$(for i in $(seq 100); do echo -p $i/1000; done)
    tmp/main pair rep ice surface shor -b $rates -m 1:1:10 -m 1:1:100 -m 1:1:1000

**The right answer** is this report in seconds. Comparing codes at given rates is the spec's main use.
A plain Python script worked out all 1,500 exact values of `if tuned` in 7 s, and the 15 that were
compared, at the last rate, agree. `fails` is only the printed polynomial's value.

**What it did.** It printed nothing for 4 min 34 s, and then the report. That's about 0.18 s for each
code, mix and rate. The same sweep with no mix took 17 s.

### For the owner to decide

Both follow from the open question in NOTES.md, and are deliberate. Both show on the nine-qubit
surface code:

    printf '%s\n' XXIXXIIII IIIIXXIXX IXXIIIIII IIIIIIXXI IZZIZZIII IIIZZIZZI ZIIZIIIII \
      IIIIIZIIZ > surface9

1. **`--likeliest` doesn't always show the likeliest error, and the report doesn't mark those rows.**
   With `surface9 -l -m 1:2:3`, signal 00011100 gets IIXIIIYII, whose shares multiply to 2. The ticket
   asks for IIIIXIZII, whose shares multiply to 3. Eight of the 256 rows are like that. With no mix, 15
   rows pass over the ticket's alphabetical choice, and with 1:1:100, seven do. Someone who wants each
   signal's likeliest cause can't tell which rows give it. Should they be marked, or follow the ticket?
2. **With `--likeliest`, a second mix can change the table.** The ticket says that the first mix decides.
   `surface9 -l -m 1:1:100` gives XIZIIIIZY for signal 00110011. Adding `-m 1:100:1` gives XIZIIIZIX,
   and changes six more rows. So someone who loads the first table, and then adds a mix to see what
   drift would cost, gets another table's numbers: `fails` is 1.31062e-01 at rate 0.1 under 1:100:1,
   while the loaded table fails with 1.31450e-01. With `--brief`, they can't see that it changed.
   Should the table depend on the first mix alone?

## 2027-01-09, at "Say more plainly what's proved, and which steps are only tested"

No new bug was found. There's one small question for the owner. The code is the same as in the review
above, so its bug and its two questions are still open.

### What was tried

This review looked where that one didn't.

- **Wide codes.** Whole reports, but for their spacing, against a new Python model, on 2,625 random runs
  whose widest code had eight to ten positions. They had mixes, `--tune` and `--likeliest` (as NOTES.md
  gives it). All agreed.
- **Long numbers.** Those runs, and 149,289 more of up to five positions, had rates and shares as a
  script prints floats, fractions near powers of 2^32, runs of nines, and rates within 1e-25 of 3/4. The
  narrow runs also had exponents of up to 999. All agreed.
- **Searches through many codes.** 10,000 codes of five positions took under 2 s, and about 100 MB. 200
  codes of ten positions at one rate took 9 s, or 33 s under a mix. A rate or a share of 20,000 digits
  took under 5 s at ten positions.
- **The ticket's promises.** On 2,254 random runs at ten positions, with many ties and up to eight
  mixes, `--likeliest` added 0.6 s of processor time at most. Without it, reports on 20 such codes were
  the same as those of the program from before the ticket, and as fast. With `--brief` it changed nothing.
- **Files and streams.** A file cut short at every byte, two codes in one file, a file's checks twice,
  UTF-16, look-alike letters, other notations for checks, a slow named pipe, pipes that don't block,
  a closed input, and an output that fills up halfway. A file that's cut between two checks, or inside
  the first, is read as a smaller code, which nothing in the format could prevent.
- **Options** that are bundled, joined by `=`, shortened or given one dash, and `-` and `--`.

### For the owner to decide

**At high rates, a code that checks nothing "helps".** `echo I | tmp/main -m 0:0:1 -t 0.6 -p 0.6` gives
`fails` 4.00000e-01, `unprotected` 6.00000e-01 and "helps", though that code is just an unprotected
qubit. Its table always applies a Z, and `unprotected` allows for no such guess. With no mix, the same
happens at `-t 0.8 -p 0.8`. It follows README.md's formula, and needs a rate above 1/2, so it could
mislead only someone who studies such rates. Should `unprotected` allow the best fixed guess?
