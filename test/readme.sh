#!/bin/sh
# Runs each example in README.md with the built program, $PROGRAM, and compares what it prints.
set -eu

project=$(dirname "$0")/..
mkdir tmp
ln -s "$PROGRAM" tmp/main
ln -s "$project/codes" codes

# An example is an indented block that starts with "$ ". Its other lines are the output.
awk '/^    \$ / { name = "example" ++count; gap = ""; print substr($0, 7) > (name ".sh"); next }
  /^[^ ]/ { name = "" }
  name != "" && $0 == "" { gap = gap "\n"; next }
  name != "" { print gap substr($0, 5) > (name ".expected"); gap = "" }' "$project/README.md"

test -e example1.sh
for example in example*.sh; do
  sh "$example" 2>&1 | diff "${example%.sh}.expected" -
done
