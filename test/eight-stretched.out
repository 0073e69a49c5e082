Before: 60 units, 14 rods, 5 crossings
After:  42 units, 14 rods, 5 crossings

Evidence
                      before  after
  colorings of eight       3      3

Conclusions
  eight is undecided: it didn't become a square, and its colorings show no knot.
  For stronger tests, use --identify without --min-rod.

Steps
  eight at 0,0,3: x+3 y+4 z+2 x-2 y-3 z-5 y+3 z+4 y-2 x+3 z-3 x-4 z+2 y-2

Parts
  5 rods of length 2
  5 rods of length 3
  3 rods of length 4
  1 rod of length 5
  14 right-angle connectors

To build eight, start at 0,0,3
  rod  direction  length  ends at
    1  x+              3  3,0,3
    2  y+              4  3,4,3
    3  z+              2  3,4,5
    4  x-              2  1,4,5
    5  y-              3  1,1,5
    6  z-              5  1,1,0
    7  y+              3  1,4,0
    8  z+              4  1,4,4
    9  y-              2  1,2,4
   10  x+              3  4,2,4
   11  z-              3  4,2,1
   12  x-              4  0,2,1
   13  z+              2  0,2,3
   14  y-              2  0,0,3

Diagram
  y- is to the right, x+ is up, and z- goes into the page, up the / lines.
  o is a connector and * is a loop's start. The unbroken line is in front.

                                      o
                                    / │
                                  /   │
                                /     │
                              /       │
                            /         │
                          o           │
                          │1          │2
          o────────────── │ ──────────────────────────────────────o
        /                 │           │                           │
      /                   │           │                           │
    /                     │           │                           │
  o                       │           │                           │
  │                       │3          │4                          │
  │                   o── │ ───────── │ ──────────────────────o   │
  │                 /     │           │                     /     │
  │               /       │           │                   /       │
  │             /         │           │                 /         │
  │           /           │           │               /           │
  │         /             │           │             /             │
  │       /               │           │           /               │
  │     /                 │           │         /                 │
  │   o───────────────────o           │       /                   │
  │                                   │5    /                     │
  o───────────────────────────────────────o                       │
                                      │                           │
                                      o                           │
                                    /                             │
                                  /                               │
                                /                                 │
                              o───────────────────────────────────*   * eight

Crossings
  crossing  sign  over          under
         1  +     eight rod 10  eight rod 2
         2  +     eight rod 2   eight rod 12
         3  +     eight rod 10  eight rod 7
         4  -     eight rod 12  eight rod 7
         5  -     eight rod 5   eight rod 12
