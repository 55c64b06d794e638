#!/bin/sh
# Runs the built program, $PROGRAM, on the example in README.md.
set -eu
examples=$(dirname "$0")/../examples

"$PROGRAM" --seed spring "$examples/season.json" > out
diff "$examples/season.txt" out

code=0
"$PROGRAM" --seed spring "$examples/season.json" > /dev/full 2> err || code=$?
[ "$code" = 3 ] || { echo "expected exit code 3 for lost output, but got $code"; exit 1; }

# This is "été" as a Latin-1 terminal sends it.
code=0
"$PROGRAM" --seed "$(printf '\351t\351')" "$examples/season.json" > out 2> err || code=$?
[ "$code" = 2 ] || { echo "expected exit code 2 for a seed that isn't UTF-8, but got $code"; exit 1; }
