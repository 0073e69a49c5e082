// Inputs that several tests use. The models are text, as the command reads them.

pub type SmallMinRod<least, most> = Int where least <= it <= most

pub const loose_trefoil: Str = embed "../examples/trefoil.txt"
pub const two_rings: Str = embed "../examples/two-rings.txt"

// The spare shares planes with the two rings, so stretching it stretches them too.
pub const rings_with_spare: Text = "{two_rings}spare at 0,20,0: x+9 z+7 x-9 z-7"

// Just the steps of a trefoil of 32 units. No rod is under 2, but it takes 36 units once it's
// tightened and stretched.
pub const fitting_trefoil = "x+3 y+3 z+2 x-2 y-2 z-3 x+3 z+3 x-2 z-2 y+2 x-2 y-3"

// Conway's knot, which has the polynomial of a plain ring.
pub const conway = """
  conway at 20,0,3: y+2 x+1 y+1 z+2 y-2 z-4 y+2 x-1 z+3 y-1 x+4 z-2 x-4
    z-2 x+3 y+1 z+2 x-1 z+3 y-2 z-4 y+3 x+1 z+2 y-4 x-3
  """

// Their linking number and their polynomial are 0, so only their colorings hold them together.
pub const pair_of_trefoils = """
  a at 10,2,1: x+4 y+1 z+3 y-3 x-3 y+3 x+1 z-1 x+1 z-3 y-2 z+4 y+3 x-3 z-3 y-2
  b at 11,1,3: y+3 x+5 y-3 x-2 y+1 x-2 z+2 y+3 z-3 y-3 x+3 z+3 y-1 x-3 z-2 x-1
  """

// Only the polynomial of a, b and c holds those three, and nothing holds the trefoil.
pub const three_beside_trefoil: Text = """
  a at 0,1,2: z+2 x+2 z+1 y+2 z-2 y-3 x+2 y+3 x+3 y-2 x-2 z-1 y+2 z-2 x-1 y-2 z+2 y+3 x-2 y-3 x-2
  b at 1,0,3: z+2 y+2 z-1 x+5 z-3 x-5 z+2 y-2
  c at 3,1,0: z+5 y+2 z-5 y-2
  trefoil at 3,-3,2: {fitting_trefoil}
  """

// Only the polynomial of all four holds a and c to the others.
pub const four_held_whole = """
  a at 2,0,0: z+1 y+4 z+5 x+2 z-5 y-4 z-1 x-2
  b at 1,1,0: y+1 z+3 y+3 z+1 x+4 z-1 y-3 z-3 x-2 z+4 y-2 z-3 y+1 z-1 x-2
  c at 2,1,3: x+2 z+2 x-1 y+5 z-2 y-3 x-1 y-2
  d at 0,1,2: y+2 x+6 y-2 x-6
  """
