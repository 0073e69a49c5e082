// Closes the gaps between the planes that hold connectors, so that long rods cost nothing later.
//
// Only straight rods run through such a gap, and it closes like a telescope. The planes stay apart
// and in order all the way, so no strand can meet another.
import ./grid { Axis, Point }
import ./model { Loop, Model }

pub fn close_gaps(model: Model) -> Model {
  (xs, ys, zs) = (planes_across(model, :x), planes_across(model, :y), planes_across(model, :z))
  loops = model.loops.map(ring => {
    corners =
      ring.rods.map(rod => Point(rank(xs, rod.from.x), rank(ys, rod.from.y), rank(zs, rod.from.z)))
    Loop.through(ring.name, corners) catch _ { panic("closing gaps keeps every right angle") }
  })

  Model.of(loops) catch _ { panic("closing gaps keeps the strands apart") }
}

fn planes_across(model: Model, axis: Axis) -> List<Int> {
  Set.of(model.loops.flat_map(ring => ring.rods.map(rod => rod.from.along(axis)))).keys()
}

fn rank(planes: [Int], plane: Int) -> Int { planes.count(other => other < plane) }

pub proof fn planes_keep_their_order(planes: [Int], low: Int, high: Int) {
  require planes.has(low), low < high

  claim rank(planes, low) < rank(planes, high)
}
