#!/bin/sh
# Runs the built program, $PROGRAM, on the example. It starts in an empty folder.
set -eu

"$PROGRAM" "$(dirname "$0")/../examples/gown.txt" gown.svg --tries 1000 > out
grep -q '^Unroll [0-9]* mm of cloth 1400 mm wide\.$' out
test "$(grep -c ' left ' out)" = 5
test "$(grep -c ' right ' out)" = 5
grep -q '>skirt-back right<' gown.svg
