# A loose trefoil, built on two levels.
trefoil:
  x+4 z+1 y+4 z-1 x+4 z+1 y+4 z-1 x-6 z+1
  y-6 z-1 x+4 z+1 y+4 z-1 x-6 z+1 y-6 z-1
