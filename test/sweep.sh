#!/bin/sh
# Times sweeps of 100 rates with the built program, $PROGRAM, on codes of ten positions.
set -eu

# Saves a brief report in the file out, and prints the milliseconds of processor time that it took.
timed() {
  ("$PROGRAM" --brief "$@" > out && times) > spent
  awk -F '[ms ]+' 'NR == 2 { printf "%d\n", 1000 * (60 * ($1 + $3) + $2 + $4) }' spent
}

# A run with no rates tries every error a few times. A sweep that did that again for each rate would
# take over a hundred times as long, on any machine.
expect_quick() {
  rates=$1
  shift
  without=$(timed "$@")
  with=$(timed "$@" $rates)
  if [ "$with" -gt $((10 * without)) ]; then
    echo "$*: $with ms with the rates, and $without ms without"
    exit 1
  fi
}

# Draws a code with each number of checks, from none to ten, and the same ones on every run.
awk 'function draw() { seed = seed * 16807 % 2147483647; return substr("IXYZ", seed % 4 + 1, 1) }
  function conflict(a, b,   at, letters, clashes) {
    for (at = 1; at <= 10; at++) {
      letters = substr(a, at, 1) substr(b, at, 1)
      if (letters !~ /I|XX|YY|ZZ/) clashes++
    }
    return clashes % 2
  }
  BEGIN {
    seed = 2027
    for (wanted = 0; wanted <= 10; wanted++) {
      print "IIIIIIIIII" > ("drawn" wanted)
      for (kept = 0; kept < wanted;) {
        check = ""
        while (length(check) < 10) check = check draw()
        for (at = 0; at < kept && !conflict(check, checks[at]);) at++
        if (at == kept) print (checks[kept++] = check) > ("drawn" wanted)
      }
    }
  }'

expect_quick "$(seq -f '-p %g/99' 0 99)" drawn* -m 1:2:3
expect_quick "$(seq -f '-p %g/100' 100 -1 1)" drawn* -m 0:1:1
expect_quick "$(seq -f '-p 1e-%g' 100)" drawn* -m 1000:1:1
expect_quick "$(seq -f '-p %g/101' 100)" drawn* -m 1e-20:1:1e20
expect_quick "$(seq -f '-p %g/100' 100)" drawn* -m 1:1:1

# With nearly equal shares, all groups are nearly as likely at rates near 3/4.
expect_quick "$(seq -f '-p %g/1000' 701 800)" drawn* -m 100:101:102

for check in XZZXI IXZZX XIXZZ ZXIXZ; do printf '%s\n' "${check}IIIII" "IIIII${check}"; done > pair
printf '%s\n' ZZIIIIIIII IZZIIIIIII IIZZIIIIII IIIZZIIIII IIIIZZIIII IIIIIZZIII IIIIIIZZII \
  IIIIIIIZZI IIIIIIIIZZ > rep
printf '%s\n' XXXXXXXXXX ZZZZZZZZZZ > ice
printf '%s\n' XXIXXIIIII IIIIXXIXXI IXXIIIIIII IIIIIIXXII IZZIZZIIII IIIZZIZZII ZIIZIIIIII \
  IIIIIZIIZI IIIIIIIIIZ > surface
printf '%s\n' ZZIIIIIIII IZZIIIIIII IIIZZIIIII IIIIZZIIII IIIIIIZZII IIIIIIIZZI XXXXXXIIII \
  IIIXXXXXXI IIIIIIIIIZ > shor
plot='pair rep ice surface shor -m 1:1:10 -m 1:1:100 -m 1:1:1000'

"$PROGRAM" --brief $plot $(seq -f '-p %g/1000' 10 10 100) > ten
diff ten "$(dirname "$0")/sweep.expected"

# With all 100 rates, the report only gains the other rates' comparisons.
expect_quick "$(seq -f '-p %g/1000' 100)" $plot
test "$(grep -c '^Comparison' out)" -eq 300
awk -v RS= '!/^Comparison at noise rate [0-9]*[1-9]\// { print gap $0; gap = "\n" }' out | diff - ten
