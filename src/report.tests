import sim
import tasks
import ./braids { closure }

test "no report is made on a model whose knot has changed" {
  sim.allow_panics(1)
  expect tasks.isolated(
    () => Report(closure(braids.trefoil), closure([1])).steps()
  ) fails tasks.StopReport { .. }
}

test "the parts list counts the rods of every loop, shortest first" {
  model = notation.read_model("a: x+3 y+1 x-2 z+1 x-1 y-1 z-1\nb at 9,9,9: x+1 y+1 x-1 y-1")
  expect parts(model)
    == ["9 rods of length 1", "1 rod of length 2", "1 rod of length 3", "11 right-angle connectors"]
}
