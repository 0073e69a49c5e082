import ./braids { Braid, BraidUpTo, closure }
import ./invariants { Invariants }
import ./notation { read_model }
import ./projection { clearest }
import ./vassiliev { finer_invariants }

fn size_after(braid: Braid, rounds: Size) -> (i128, Int) {
  tightened = tighten(closure(braid), rounds, seed: 1)
  (tightened.length(), tightened.rod_count())
}

test "small knots and links reach the fewest known units and rods" {
  expect size_after(braids.hopf_link, 10) == (16, 8)
  expect size_after(braids.trefoil, 20) == (24, 12)
  expect size_after(braids.figure_eight, 40) == (30, 14)
}

test "a tangled loop that isn't a knot becomes a unit square" {
  expect size_after([1, 2, 1, -2, -1, 3, -2, 1, 2], 40) == (4, 4)
}

test "with no rounds, slack is still pulled out" {
  staircase = read_model("x+5 y+1 z+2 x-1 y+3 x-2 z+4 y+2 x-2 y-6 z-6")
  expect tighten(staircase, 0, seed: 1).length() == 4
}

test "a model that can't be improved comes back as it was" {
  rings = read_model("a at 5,5,5: x+2 y+2 x-2 y-2\nb at 6,6,4: z+2 y+2 z-2 y-2")
  expect tighten(rings, 3, seed: 1) == rings
}

test "a loop that's already a unit square doesn't end the search for the rest" {
  square = read_model("square at -9,-9,-9: x+1 y+1 x-1 y-1").loops
  knot = closure(braids.trefoil).loops
  model = Model.of(each(square + knot, knot + square))
  expect tighten(model, 0, seed: 1).length() > 4 + 24
  expect tighten(model, 20, seed: 1).length() == 4 + 24
}

test "the seed decides the result" {
  knot = closure(braids.figure_eight)
  expect tighten(knot, 2, seed: 5) == tighten(knot, 2, seed: 5)
  expect tighten(knot, 2, seed: 5) != tighten(knot, 2, seed: 6)
}

test "tightening keeps the loops and their invariants" (braid: BraidUpTo<5>, seed: Int) {
  given = closure(braid)
  tightened = tighten(given, 1, seed)
  expect tightened.loops.map(ring => ring.name) == given.loops.map(ring => ring.name)
  expect Invariants.of(clearest(tightened)) == Invariants.of(clearest(given))
  expect tightened.loops.map(finer_invariants) == given.loops.map(finer_invariants)
}

test "tightening keeps what colorings can't see: handedness, and knots that have just 3" {
  given = closure(each(braids.trefoil, [-1, -1, -1], braids.figure_eight, [1, 1, 1, 1, 1]))
  expect finer_invariants(tighten(given, 3, seed: 1).loops[0]) == finer_invariants(given.loops[0])
}

test "a tight model at twice its size comes back with no more units or rods than it had" {
  doubled = read_model("""
    knot at 0,2,2: y+2 x+6 z-2 y+4 z+4 y-8 x-4 y+6 z+2 x+6 z-4 x-4 z-2 y-4 z+6 x-4 z-4
    ring at 10,10,8: y+2 z+2 y-2 z-2
    """)
  tightened = tighten(doubled, each(0, 1), seed: 1)
  expect (tightened.length(), tightened.rod_count()) == (40, 21)
}
