#!/bin/sh
# Runs the built program, $PROGRAM, on the example in README.md.
set -eu
example=$(dirname "$0")/../example

convert() {
  "$PROGRAM" "$example/zones.csv" "$example/controllers.csv" --hours 18:00-07:30 --tolerance 10 "$@"
}

code=0
convert --supply 100 > out || code=$?
test "$code" = 1
grep -q '^Placed 11 of 12 zones' out
grep -q 'It draws 130 L/min, and the supply gives 100' out

convert --supply 130 > out
grep -q '^Placed 12 of 12 zones' out

# Settings may be keyed in from different printouts, so they have to come out the same each time.
convert --supply 130 | cmp - out
