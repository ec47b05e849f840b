#!/bin/sh
# Times sweeps of 100 rates with the built program, $PROGRAM, on codes of ten positions.
set -eu

# Saves a brief report in the file out, and prints the milliseconds of processor time that it took.
timed() {
  ("$PROGRAM" --brief "$@" > out && times) > spent
  awk -F '[ms ]+' 'NR == 2 { printf "%d\n", 1000 * (60 * ($1 + $3) + $2 + $4) }' spent
}

# A run with no rates tries every error a few times. A sweep that did that again for each rate would
# take over a hundred times as long, on any machine.
expect_quick() {
  rates=$1
  shift
  without=$(timed "$@")
  with=$(timed "$@" $rates)
  if [ "$with" -gt $((10 * without)) ]; then
    echo "$*: $with ms with the rates, and $without ms without"
    exit 1
  fi
}

for check in XZZXI IXZZX XIXZZ ZXIXZ; do printf '%s\n' "${check}IIIII" "IIIII${check}"; done > pair
printf '%s\n' ZZIIIIIIII IZZIIIIIII IIZZIIIIII IIIZZIIIII IIIIZZIIII IIIIIZZIII IIIIIIZZII \
  IIIIIIIZZI IIIIIIIIZZ > rep
printf '%s\n' XXXXXXXXXX ZZZZZZZZZZ > ice
printf '%s\n' XXIXXIIIII IIIIXXIXXI IXXIIIIIII IIIIIIXXII IZZIZZIIII IIIZZIZZII ZIIZIIIIII \
  IIIIIZIIZI IIIIIIIIIZ > surface
printf '%s\n' ZZIIIIIIII IZZIIIIIII IIIZZIIIII IIIIZZIIII IIIIIIZZII IIIIIIIZZI XXXXXXIIII \
  IIIXXXXXXI IIIIIIIIIZ > shor
plot='pair rep ice surface shor -m 1:1:10 -m 1:1:100 -m 1:1:1000'

"$PROGRAM" --brief $plot $(seq -f '-p %g/1000' 10 10 100) > ten
diff ten "$(dirname "$0")/sweep.expected"

# With all 100 rates, the report only gains the other rates' comparisons.
expect_quick "$(seq -f '-p %g/1000' 100)" $plot
test "$(grep -c '^Comparison' out)" -eq 300
awk -v RS= '!/^Comparison at noise rate [0-9]*[1-9]\// { print gap $0; gap = "\n" }' out | diff - ten
