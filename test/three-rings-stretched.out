Before: 70 units, 12 rods, 2 crossings
After:  26 units, 12 rods, 2 crossings

Evidence
                                     before  after
  colorings of red                        3      3
  colorings of blue                       3      3
  colorings of spare                      3      3
  colorings of all loops together         9      9
  linking number of red and blue          1      1
  linking number of all other pairs       0      0

Conclusions
  red is unknotted: it was a simple square in the tightened model.
  blue is unknotted: it has been reduced to a simple square.
  spare is unknotted: it has been reduced to a simple square.
  red and blue are linked: loops that come apart have linking number 0.

Steps
  red at 0,0,1: x+3 y+2 x-3 y-2
  blue at 1,1,0: z+2 y+2 z-2 y-2
  spare at 1,4,2: x+2 z+2 x-2 z-2

Parts
  10 rods of length 2
  2 rods of length 3
  12 right-angle connectors

To build red, start at 0,0,1
  rod  direction  length  ends at
    1  x+              3  3,0,1
    2  y+              2  3,2,1
    3  x-              3  0,2,1
    4  y-              2  0,0,1

To build blue, start at 1,1,0
  rod  direction  length  ends at
    1  z+              2  1,1,2
    2  y+              2  1,3,2
    3  z-              2  1,3,0
    4  y-              2  1,1,0

To build spare, start at 1,4,2
  rod  direction  length  ends at
    1  x+              2  3,4,2
    2  z+              2  3,4,4
    3  x-              2  1,4,4
    4  z-              2  1,4,2

Diagram
  x+ is to the right, y+ is up, and z- goes into the page, up the / lines.
  o is a connector and * is a loop's start. The unbroken line is in front.

              *───────────────────o       * spare
            /                   /
          /                   /
        /                   /
      o───────────────────o

                      o
                    / │
                  /   │
                /     │
              o       │
              │1      │2
  o────────── │ ──────────────────────o
  │           │       │               │
  │           │       *               │   * blue
  │           │     /                 │
  │           │   /                   │
  │           │ /                     │
  │           o                       │
  │                                   │
  *───────────────────────────────────o   * red

Crossings
  crossing  sign  over        under
         1  +     blue rod 2  red rod 3
         2  +     red rod 3   blue rod 4
