# The Hopf link: two rings, each through the other.
red: x+6 y+4 x-6 y-4
blue at 3,2,-2: z+4 y+5 z-4 y-5
