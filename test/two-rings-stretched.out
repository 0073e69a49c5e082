Before: 38 units, 8 rods, 2 crossings
After:  24 units, 8 rods, 2 crossings

Evidence
                                   before  after
  colorings of red                      3      3
  colorings of blue                     3      3
  colorings of all loops together       3      3
  linking number of red and blue        1      1

Conclusions
  red is unknotted: it has been reduced to a simple square.
  blue is unknotted: it has been reduced to a simple square.
  red and blue are linked: loops that come apart have linking number 0.

Steps
  red at 0,0,1: x+3 y+3 x-3 y-3
  blue at 1,1,0: z+3 y+3 z-3 y-3

Parts
  8 rods of length 3
  8 right-angle connectors

To build red, start at 0,0,1
  rod  direction  length  ends at
    1  x+              3  3,0,1
    2  y+              3  3,3,1
    3  x-              3  0,3,1
    4  y-              3  0,0,1

To build blue, start at 1,1,0
  rod  direction  length  ends at
    1  z+              3  1,1,3
    2  y+              3  1,4,3
    3  z-              3  1,4,0
    4  y-              3  1,1,0

Diagram
  x+ is to the right, y+ is up, and z- goes into the page, up the / lines.
  o is a connector and * is a loop's start. The unbroken line is in front.

                  o
                / │
              /   │
            /     │
          /       │
        /         │
      o           │
      │1          │2
  o── │ ──────────────o
  │   │           │   │
  │   │           *   │   * blue
  │   │         /     │
  │   │       /       │
  │   │     /         │
  │   │   /           │
  │   │ /             │
  │   o               │
  │                   │
  *───────────────────o   * red

Crossings
  crossing  sign  over        under
         1  +     blue rod 2  red rod 3
         2  +     red rod 3   blue rod 4
