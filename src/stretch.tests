import ./braids { Braid, closure, crumpled }
import ./gaps { close_gaps }
import ./grid { Direction, Point }
import ./invariants { Invariants }
import ./notation { read_model }
import ./projection { clearest }
import ./samples { SmallMinRod }
import ./vassiliev { finer_invariants }

test "the lowest planes stay, and only short rods grow" {
  expect stretch(read_model("a at 7,-3,5: x-1 y+5 x+1 y-5"), 3)
    == read_model("a at 9,-3,5: x-3 y+5 x+3 y-5")
}

test "a plane moves as far as the one below it, even if no rod joins them" {
  expect stretch(read_model("a: x+1 y+3 x-1 y-3\nb at 9,0,0: x+5 y+3 x-5 y-3"), 3)
    == read_model("a: x+3 y+3 x-3 y-3\nb at 11,0,0: x+5 y+3 x-5 y-3")
}

test "rods that overlap along an axis share the room that's made" {
  expect stretch(read_model("a: x+2 y+3 x-2 y-3\nb at 1,0,1: x+2 y+3 x-2 y-3"), 3)
    == read_model("a: x+3 y+3 x-3 y-3\nb at 1,0,1: x+3 y+3 x-3 y-3")
}

test "a model whose rods are long enough stays as it is" {
  rings = read_model("red: x+6 y+4 x-6 y-4\nblue at 3,2,-2: z+4 y+5 z-4 y-5")
  expect stretch(rings, each(1..=4)) == rings
}

test "a model as wide as can be is stretched without overflow" {
  (low, long) = (-1_000_000_000_000_000_000, 2_000_000_000_000_000_000)
  expect stretch(read_model("a at {low},{low},0: x+{long} y+1 x-{long} y-1"), 100)
    == read_model("a at {low},{low},0: x+{long} y+100 x-{long} y-100")
}

test "the given model is kept just if it fits, and has fewer units or as many in fewer rods" {
  six_rods = read_model("x+1 y+1 z+1 x-1 y-1 z-1")  // It's stretched to 12 units.
  (steps, is_kept) = each(
    ("x+3 y+2 x-3 y-2", true),
    ("x+4 y+2 x-4 y-2", true),
    ("y+2 x+2 z+2 y-2 x-2 z-2", false),
    ("x+5 y+2 x-5 y-2", false),
    ("x+4 y+1 x-4 y-1", false),
  )

  given = read_model(steps)
  expect best_for_kit(given, six_rods, 2) == if is_kept { given } else { stretch(six_rods, 2) }
}

// Moves a plane and all that's above it up by one unit.
fn nudged(model: Model, up: Direction, plane: Int) -> Model {
  Model.of(model.loops.map(ring => {
    corners = ring.rods.map(rod => rod.from.moved(up, Int(rod.from.toward(up) >= plane)))
    Loop.through(ring.name, corners)
  }))
}

// A slow way to the same result: nudge the lowest plane that a short rod reaches, until none does.
fn stretched_by_nudges(model: Model, min_rod: Int) -> Model {
  var current = model
  for up in [Direction.east, :north, :up] {
    loop {
      short = current.loops.flat_map(ring => ring.rods.filter(rod => {
        0 < (rod.to.toward(up) - rod.from.toward(up)).abs() < min_rod
      }))

      plane = short.map(rod => max(rod.from.toward(up), rod.to.toward(up))).min() else break
      current = nudged(current, up, plane)
    }
  }

  current
}

test "stretching matches nudging planes a unit at a time" (
  braid: Braid,
  seed: u32,
  min_rod: SmallMinRod<1, 6>,
) {
  for model in [closure(braid), close_gaps(crumpled(braid, seed))] {
    expect stretch(model, min_rod) == stretched_by_nudges(model, min_rod)
  }
}

test "stretching leaves no short rod, and keeps the invariants" (
  braid: Braid,
  seed: u32,
  min_rod: MinRod,
) {
  model = crumpled(braid, seed)
  stretched = stretch(model, min_rod)
  expect stretched.loops.all(ring => ring.rods.all(rod => rod.length() >= min_rod))
  expect Invariants.of(clearest(stretched)) == Invariants.of(clearest(model))
  expect stretched.loops.map(finer_invariants) == model.loops.map(finer_invariants)
}

test "stretching never takes more than scaling the whole model would" (
  braid: Braid,
  min_rod: MinRod,
) {
  model = close_gaps(closure(braid))
  expect stretch(model, min_rod).length() <= model.length() * min_rod
}
