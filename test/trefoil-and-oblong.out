Before: 42 units, 17 rods, 3 crossings
After:  42 units, 17 rods, 3 crossings

Evidence
                                   before  after
  colorings of trefoil                  9      9
  colorings of oblong                   3      3
  colorings of all loops together      27     27
  linking number of every pair          0      0

Conclusions
  trefoil is knotted: it has more than the 3 colorings of a plain ring.
  oblong is unknotted: it was a simple square in the tightened model.
  Neither count shows a link, which doesn't prove that the loops come apart.

Steps
  trefoil at 0,0,1: x+3 y+3 z+2 x-2 y-2 z-3 x+3 z+3 x-2 z-2 y+2 x-2 y-3
  oblong at 0,0,9: x+3 y+2 x-3 y-2

Parts
  9 rods of length 2
  8 rods of length 3
  17 right-angle connectors

To build trefoil, start at 0,0,1
  rod  direction  length  ends at
    1  x+              3  3,0,1
    2  y+              3  3,3,1
    3  z+              2  3,3,3
    4  x-              2  1,3,3
    5  y-              2  1,1,3
    6  z-              3  1,1,0
    7  x+              3  4,1,0
    8  z+              3  4,1,3
    9  x-              2  2,1,3
   10  z-              2  2,1,1
   11  y+              2  2,3,1
   12  x-              2  0,3,1
   13  y-              3  0,0,1

To build oblong, start at 0,0,9
  rod  direction  length  ends at
    1  x+              3  3,0,9
    2  y+              2  3,2,9
    3  x-              3  0,2,9
    4  y-              2  0,0,9

Diagram
  z+ is to the right, x- is up, and y+ goes into the page, up the / lines.
  o is a connector and * is a loop's start. The unbroken line is in front.

                  o
                / │
              /   │                       o
            /     │                     / │
          /       │                   /   │
        /         │                 /     │
      *           │               *       │   * trefoil   * oblong
      │           │               │       │
      │           │           o   │       │
      │           │         / │   │       │
      │           │       /   │   │       │
      │1          │2    /     │   │       │
  o── │ ──────────────o       │   │       │
  │   │           │           │   │       │
  │   │           o           │   │       │
  │   │         /             │   │       │
  │   │       /               │   │       │
  │   │     /                 │   │       │
  │   │   o───────────o       │   │       │
  │   │               │3      │   │       │
  │   │           o── │ ──────o   │       │
  │   │         /     │           │       │
  │   │       /       │           │       o
  │   │     /         │           │     /
  │   │   /           │           │   /
  │   │ /             │           │ /
  │   o               │           o
  │                   │
  o───────────────────o

Crossings
  crossing  sign  over           under
         1  -     trefoil rod 1  trefoil rod 6
         2  -     trefoil rod 6  trefoil rod 12
         3  -     trefoil rod 9  trefoil rod 3
