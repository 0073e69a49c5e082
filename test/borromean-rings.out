Before: 36 units, 12 rods, 8 crossings
After:  36 units, 12 rods, 8 crossings

Evidence
                                   before  after
  colorings of red                      3      3
  colorings of green                    3      3
  colorings of blue                     3      3
  colorings of all loops together       3      3
  linking number of every pair          0      0

Conclusions
  red is undecided: it didn't become a square, and its colorings show no knot.
  green is undecided: it didn't become a square, and its colorings show no knot.
  blue is undecided: it didn't become a square, and its colorings show no knot.
  Some or all of the loops are linked: if they all came apart, they would have 27 colorings.
  For stronger tests, use --identify.

Steps
  red at 0,1,2: x+4 y+2 x-4 y-2
  green at 2,0,1: y+4 z+2 y-4 z-2
  blue at 1,2,0: z+4 x+2 z-4 x-2

Parts
  6 rods of length 2
  6 rods of length 4
  12 right-angle connectors

To build red, start at 0,1,2
  rod  direction  length  ends at
    1  x+              4  4,1,2
    2  y+              2  4,3,2
    3  x-              4  0,3,2
    4  y-              2  0,1,2

To build green, start at 2,0,1
  rod  direction  length  ends at
    1  y+              4  2,4,1
    2  z+              2  2,4,3
    3  y-              4  2,0,3
    4  z-              2  2,0,1

To build blue, start at 1,2,0
  rod  direction  length  ends at
    1  z+              4  1,2,4
    2  x+              2  3,2,4
    3  z-              4  3,2,0
    4  x-              2  1,2,0

Diagram
  x+ is to the right, y+ is up, and z- goes into the page, up the / lines.
  o is a connector and * is a loop's start. The unbroken line is in front.

                                  o
                                / │
                              /   │
                            /     │
                          o       │
                          │1      │2
  o────────────────────── │ ──────────────────────────────o
  │                       │3      │4                      │
  │                   *── │ ───── │ ──────────────────o   │   * blue
  │                 /     │       │                 /     │
  │               /       │       │               /       │
  │             /         │       │             /         │
  │           /           │       │           /           │
  │         /             │       │         /             │
  │       /               │       │       /               │
  │     /                 │5      │6    /                 │
  │   o───────────────────────────────o                   │
  │                       │7      │8                      │
  *────────────────────── │ ──────────────────────────────o   * red
                          │       │
                          │       *                           * green
                          │     /
                          │   /
                          │ /
                          o

Crossings
  crossing  sign  over         under
         1  -     green rod 3  red rod 3
         2  -     red rod 3    green rod 1
         3  -     green rod 3  blue rod 4
         4  +     green rod 1  blue rod 4
         5  -     blue rod 2   green rod 3
         6  +     blue rod 2   green rod 1
         7  +     green rod 3  red rod 1
         8  +     red rod 1    green rod 1
