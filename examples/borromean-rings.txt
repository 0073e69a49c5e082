# No two of these rings are linked, but the three can't be pulled apart.
red at -6,-3,0: x+12 y+6 x-12 y-6
green at 0,-6,-3: y+12 z+6 y-12 z-6
blue at -3,0,-6: z+12 x+6 z-12 x-6
