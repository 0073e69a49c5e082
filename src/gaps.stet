// Closes the gaps between the planes that hold connectors, so that long rods cost nothing later.
//
// Only straight rods run through such a gap, and it closes like a telescope. The planes stay apart
// and in order all the way, so no strand can meet another.
part proofs/gaps

import ./grid { Axis, Point, Rod }
import ./model { Loop, Model, are_all_corners, leg }

// Whether the models have the same loops, whose connectors are in the same order along every axis.
// They then differ only in the widths of their gaps.
pub spec fn have_same_layout(before: Model, after: Model) -> Bool {
  after.loops.size == before.loops.size
    and (every a, ring in before.loops { after.loops[a].name == ring.name })
    and every a, ring in before.loops {
      every b, other in before.loops {
        keep_order(ring.rods, other.rods, after.loops[a].rods, after.loops[b].rods)
      }
    }
}

spec fn keep_order(rods: [Rod], others: [Rod], moved: [Rod], moved_others: [Rod]) -> Bool {
  if moved.size != rods.size or moved_others.size != others.size { return false }
  every i, rod in rods {
    every j, other in others {
      compare_alike(rod.from, other.from, moved[i].from, moved_others[j].from)
    }
  }
}

spec fn compare_alike(a: Point, b: Point, moved_a: Point, moved_b: Point) -> Bool {
  (a.x < b.x, a.y < b.y, a.z < b.z)
    == (moved_a.x < moved_b.x, moved_a.y < moved_b.y, moved_a.z < moved_b.z)
}

pub fn close_gaps(model: Model) -> Model {
  claim have_same_layout(model, result)

  planes = Planes {
    xs: planes_across(model, :x),
    ys: planes_across(model, :y),
    zs: planes_across(model, :z),
  }

  loops = model.loops.map(ring => planes.renumbered_loop(ring))
  prove every a, ring in model.loops {
    every b, other in model.loops {
      keep_order(ring.rods, other.rods, loops[a].rods, loops[b].rods)
    }
  } by {
    loops_keep_their_order(planes, ring, other, loops[a], loops[b])
  }

  Model.of(loops) catch _ { panic("closing gaps keeps the strands apart") }
}

fn planes_across(model: Model, axis: Axis) -> List<Int> {
  claim every ring in model.loops {
    every rod in ring.rods { result.has(rod.from.along(axis)) }
  }

  Set.of(model.loops.flat_map(ring => ring.rods.map(rod => rod.from.along(axis)))).keys()
}

data Planes { xs: List<Int>, ys: List<Int>, zs: List<Int> }

spec fn Planes.hold(self, point: Point) -> Bool {
  @xs.has(point.x) and @ys.has(point.y) and @zs.has(point.z)
}

fn Planes.renumbered_loop(self, ring: Loop) -> Loop {
  proved require every rod in ring.rods { @hold(rod.from) }

  claim result.name == ring.name and is_renumbering(self, ring, result)

  corners = ring.rods.map(rod => @renumbered(rod.from))
  prove every i, rod in ring.rods { leg(corners, i).axis() == rod.axis() } by {
    points_keep_their_order(self, rod.from, rod.to)
  }

  prove are_all_corners(corners)
  Loop.through(ring.name, corners) catch _ { panic("closing gaps keeps every right angle") }
}

fn Planes.renumbered(self, point: Point) -> Point {
  Point(rank(@xs, point.x), rank(@ys, point.y), rank(@zs, point.z))
}

fn rank(planes: [Int], plane: Int) -> Int { planes.count(other => other < plane) }
