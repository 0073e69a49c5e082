#!/bin/sh
# Runs the built program, $PROGRAM, on models far larger than anyone would build.
set -eu

# A staircase of 6,003 rods is no knot.
awk 'BEGIN { for (i = 0; i < 2000; i++) print "x+1 y+1 z+1"; print "x-2000 y-2000 z-2000" }' > stairs
"$PROGRAM" stairs > out
grep -q 'After:  4 units, 4 rods' out
grep -q 'loop is unknotted' out
[ "$("$PROGRAM" --identify stairs)" = 'loop: unknotted, polynomial 1' ]

# A chain of 200 rings keeps its 199 links.
awk 'BEGIN {
  for (i = 0; i < 100; i++) {
    printf "flat%d at %d,0,0: x+4 y+2 x-4 y-2\n", i, 6 * i
    printf "upright%d at %d,1,-1: x+4 z+2 x-4 z-2\n", i, 6 * i + 3
  }
}' > chain
"$PROGRAM" --rounds 3 chain > out
[ "$(grep -c 'are linked' out)" = 199 ]

# It's all one group, and a loose ring inside one of its rings is no part of that.
echo 'loose at 1,1,0: x+1 z+1 x-1 z-1' >> chain
"$PROGRAM" --identify --rounds 3 chain > out
[ "$(grep -c ': unknotted, polynomial 1$' out)" = 201 ]
[ "$(grep '^held together: ' out | wc -w)" -eq 202 ]
[ "$(tail -n 1 out)" = 'free: loose' ]

# Of 100 rings inside each other, none is called held, and each is in one part.
awk 'BEGIN {
  for (i = 1; i <= 100; i++) printf "r%d at %d,%d,0: x+%d y+%d x-%d y-%d\n", i, -i, -i, 2*i, 2*i, 2*i, 2*i
}' > nest
"$PROGRAM" --identify --rounds 0 nest > out
if grep -q '^held together' out; then exit 1; fi
[ "$(grep -v polynomial out | grep -o 'r[0-9][0-9]*' | wc -l)" -eq 100 ]

# Eight loops that only their colorings hold together, with five trefoils tied in all but the last.
awk 'BEGIN {
  for (i = 0; i < 5; i++) knots = knots "x+3 y+3 z+2 x-2 y-2 z-3 x+3 z+3 x-2 z-2 y+2 x-2 y+1 z+4 x+6 y-4 z-4 x+1 "
  printf "top at -800,0,200: %s x+1565 z-200 x-1600 z+200\n", knots
  for (i = 1; i < 7; i++) {
    x = 200 * (8 - i); y = 200 * i
    printf "band%d at -%d,-%d,-%d: %s x+%d z+300 y+%d z-300 x-%d z+300 y-%d z-300\n", i, x / 2, y / 2, y, knots, x - 35, y, x, y
  }
  print "bottom at 0,-800,-1100: y+1600 z-300 y-1600 z+300"
}' > eight
"$PROGRAM" --identify --rounds 0 eight > out
[ "$(tail -n 1 out)" = 'held together: top band1 band2 band3 band4 band5 band6 bottom' ]

# The longest rods that there can be, whose total doesn't fit in 64 bits.
low=-1000000000000000000
long=2000000000000000000
echo "huge at $low,$low,$low: x+$long y+$long z+$long x-$long y-$long z-$long" | "$PROGRAM" > out
grep -q 'Before: 12,000,000,000,000,000,000 units' out
grep -q 'huge is unknotted' out

# Two rings as large as can be, each through the other.
half=1000000000000000000
"$PROGRAM" --identify --rounds 0 > out <<END
flat at $low,$low,0: x+$long y+$((half + 1)) x-$long y-$((half + 1))
upright at 0,0,$low: z+$long y+$half z-$long y-$half
END
[ "$(tail -n 1 out)" = 'held together: flat upright' ]

# A large chain of 200 rings keeps its links with the longest rods that a kit can ask for.
awk 'BEGIN {
  for (i = 0; i < 100; i++) {
    printf "flat%d at %d,0,0: x+400 y+200 x-400 y-200\n", i, 600 * i
    printf "upright%d at %d,100,-100: x+400 z+200 x-400 z-200\n", i, 600 * i + 300
  }
}' > chain
"$PROGRAM" --rounds 3 --min-rod 100 chain > out
[ "$(grep -c 'are linked' out)" = 199 ]
[ "$(awk '/ rods? of length / { print $5; exit }' out)" = 100 ]
