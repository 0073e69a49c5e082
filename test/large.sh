#!/bin/sh
# Runs the built program, $PROGRAM, on models far larger than anyone would build.
set -eu

# A staircase of 6,003 rods is no knot.
awk 'BEGIN { for (i = 0; i < 2000; i++) print "x+1 y+1 z+1"; print "x-2000 y-2000 z-2000" }' > stairs
"$PROGRAM" stairs > out
grep -q 'After:  4 units, 4 rods' out
grep -q 'loop is unknotted' out

# A chain of 200 rings keeps its 199 links.
awk 'BEGIN {
  for (i = 0; i < 100; i++) {
    printf "flat%d at %d,0,0: x+4 y+2 x-4 y-2\n", i, 6 * i
    printf "upright%d at %d,1,-1: x+4 z+2 x-4 z-2\n", i, 6 * i + 3
  }
}' > chain
"$PROGRAM" --rounds 3 chain > out
[ "$(grep -c 'are linked' out)" = 199 ]

# The longest rods that there can be, whose total doesn't fit in 64 bits.
low=-1000000000000000000
long=2000000000000000000
echo "huge at $low,$low,$low: x+$long y+$long z+$long x-$long y-$long z-$long" | "$PROGRAM" > out
grep -q 'Before: 12,000,000,000,000,000,000 units' out
grep -q 'huge is unknotted' out
