import ./braids { Braid, closure, push_at_random }
import ./invariants { Invariants }
import ./notation { read_model }
import ./projection { clearest }

test "a push grows a bump, flips a corner or flattens a bump" {
  var tangle = Tangle.of(read_model("x+2 y+1 x-2 y-1"))
  expect tangle.push(Point(0, 0, 0), :south)
  expect tangle.to_model() == read_model("loop at 0,-1,0: x+1 y+1 x+1 y+1 x-2 y-2")
  expect tangle.push(Point(1, 0, 0), :south)
  expect tangle.to_model() == read_model("loop at 0,-1,0: x+2 y+2 x-2 y-2")

  tangle = Tangle.of(read_model("x+2 y+1 x-2 y-1"))
  expect tangle.push(Point(2, 0, 0), :west)
  expect tangle.to_model() == read_model("x+1 y+1 x-1 y-1")
}

test "a unit square can't collapse, and a step can't be pushed along itself" {
  var tangle = Tangle.of(read_model("x+1 y+1 x-1 y-1"))
  expect not tangle.push(Point(0, 0, 0), each(:north, :east, :west))
}

test "a ring can't be pushed through the strand that threads it" {
  var tangle = Tangle.of(read_model("a: x+2 y+2 x-2 y-2\nb at 1,1,-1: z+2 y+2 z-2 y-2"))
  expect not tangle.push(Point(each(0, 1), 0, 0), :north)
}

test "any run of pushes keeps the linking numbers and coloring counts" (braid: Braid, seed: u32) {
  given = closure(braid)
  var tangle = Tangle.of(given)
  expect tangle.joints.size == given.length()
  push_at_random(edit tangle, tries: 1500, seed)
  bent = tangle.to_model()
  expect bent.length() == tangle.joints.size
  expect Invariants.of(clearest(bent)) == Invariants.of(clearest(given))
}
