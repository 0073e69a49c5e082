import sim
import tasks
import ./braids { closure }
import ./notation { read_model }

const conway = "conway at 20,0,3: y+2 x+1 y+1 z+2 y-2 z-4 y+2 x-1 z+3 y-1 x+4 z-2 x-4 z-2 x+3 y+1 z+2 x-1 z+3 y-2 z-4 y+3 x+1 z+2 y-4 x-3"

// The lines about loops.
fn verdicts(given: Model, rounds: Size = 0, seed: Int = 1) -> List<Text> {
  lines(given, tighten(given, rounds, seed), rounds, seed)[..given.loops.size]
}

test "a knot whose polynomial is 1 is undecided" {
  expect verdicts(read_model(conway)) == ["conway: undecided, polynomial 1"]
}

test "each loop has its own polynomial, whatever it's linked with" {
  expect verdicts(closure([1, 1, 1, 2, 2]))
    == ["loop1: knotted, polynomial 1 -1 1", "loop2: unknotted, polynomial 1"]
}

test "a ring that others hold open is unknotted, since it becomes a square alone" {
  expect verdicts(closure(braids.borromean_rings))
    == [1, 2, 3].map(n => "loop{n}: unknotted, polynomial 1")
}

test "nothing is printed for a loop whose polynomial has changed" {
  sim.allow_panics(1)
  expect tasks.isolated(
    () => lines(closure(braids.figure_eight), closure([1]), 0, 1)
  ) fails tasks.StopReport { .. }
}
