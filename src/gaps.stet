// Changes the widths of the gaps between the planes that hold connectors.
//
// Only straight rods run through such a gap, and it opens or closes like a telescope. The planes
// stay apart and in order all the way, so no strand can meet another.
part proofs/gaps

import ./grid { Axis, Point, Rod }
import ./model { Loop, Model, are_all_corners, leg }

// Whether the models have the same loops, whose connectors are in the same order along every axis.
// They then differ only in the widths of their gaps.
pub spec fn have_same_layout(model: Model, moved: Model) -> Bool {
  moved.loops.size == model.loops.size
    and (every a, ring in model.loops { moved.loops[a].name == ring.name })
    and every a, ring in model.loops {
      every b, other in model.loops {
        keep_order(ring.rods, other.rods, moved.loops[a].rods, moved.loops[b].rods)
      }
    }
}

spec fn keep_order(rods: [Rod], others: [Rod], moved: [Rod], moved_others: [Rod]) -> Bool {
  if moved.size != rods.size or moved_others.size != others.size { return false }
  every i, rod in rods {
    every j, other in others {
      compare_alike(rod.from, other.from, moved[i].from, moved_others[j].from)
    }
  }
}

spec fn compare_alike(a: Point, b: Point, moved_a: Point, moved_b: Point) -> Bool {
  (a.x < b.x, a.y < b.y, a.z < b.z)
    == (moved_a.x < moved_b.x, moved_a.y < moved_b.y, moved_a.z < moved_b.z)
}

// Makes every gap one unit wide, so that long rods cost nothing later.
pub fn close_gaps(model: Model) -> Model {
  claim have_same_layout(model, result)

  move_planes(model, Places { xs: ranks(model, :x), ys: ranks(model, :y), zs: ranks(model, :z) })
}

fn ranks(model: Model, axis: Axis) -> Map<Int, Int> {
  claim keeps_planes_in_order(model, axis, result)

  planes = planes_across(model, axis)
  places = Map.of(planes, plane => (plane, rank(planes, plane)))
  prove every low, _ in places {
    every high, _ in places {
      if low < high { rank(planes, low) < rank(planes, high) }
    }
  }

  places
}

fn rank(planes: [Int], plane: Int) -> Int { planes.count(other => other < plane) }

// The planes square to the axis that hold a connector.
pub fn planes_across(model: Model, axis: Axis) -> List<Int> {
  claim every ring in model.loops {
    every rod in ring.rods { result.has(rod.from.along(axis)) }
  }

  claim result.all_distinct(plane => plane)

  Set.of(model.loops.flat_map(ring => ring.rods.map(rod => rod.from.along(axis)))).keys()
}

// Where each plane goes, along each axis.
pub data Places { xs: Map<Int, Int>, ys: Map<Int, Int>, zs: Map<Int, Int> }

pub spec fn Places.along(self, axis: Axis) -> Map<Int, Int> {
  match axis {
    :x => @xs
    :y => @ys
    :z => @zs
  }
}

// Whether every connector's plane has a place, and no plane reaches or passes another.
pub spec fn keeps_planes_in_order(model: Model, axis: Axis, places: Map<Int, Int>) -> Bool {
  is_rising(places) and every ring in model.loops {
    every rod in ring.rods { places.has(rod.from.along(axis)) }
  }
}

spec fn is_rising(places: Map<Int, Int>) -> Bool {
  every low, low_place in places {
    every high, high_place in places {
      if low < high { low_place < high_place }
    }
  }
}

pub fn move_planes(model: Model, places: Places) -> Model {
  proved require keeps_planes_in_order(model, :x, places.xs)
  proved require keeps_planes_in_order(model, :y, places.ys)
  proved require keeps_planes_in_order(model, :z, places.zs)

  claim have_same_layout(model, result)
  claim every a, ring in model.loops { places.move(ring, result.loops[a]) }

  loops = model.loops.map(ring => places.moved_loop(ring))
  prove every a, ring in model.loops {
    every b, other in model.loops {
      keep_order(ring.rods, other.rods, loops[a].rods, loops[b].rods)
    }
  } by {
    loops_keep_their_order(places, ring, other, loops[a], loops[b])
  }

  Model.of(loops) catch _ { panic("moving planes in order keeps the strands apart") }
}

spec fn Places.are_rising(self) -> Bool { is_rising(@xs) and is_rising(@ys) and is_rising(@zs) }

spec fn Places.hold(self, point: Point) -> Bool {
  @xs.has(point.x) and @ys.has(point.y) and @zs.has(point.z)
}

// Whether `moved` is the loop with each connector in its new place.
pub spec fn Places.move(self, ring: Loop, moved: Loop) -> Bool {
  moved.rods.size == ring.rods.size
    and every i, rod in ring.rods { @hold(rod.from) and moved.rods[i].from == @of(rod.from) }
}

fn Places.moved_loop(self, ring: Loop) -> Loop {
  proved require @are_rising() and every rod in ring.rods { @hold(rod.from) }

  claim result.name == ring.name and @move(ring, result)

  corners = ring.rods.map(rod => @of(rod.from))
  prove every i, rod in ring.rods { leg(corners, i).axis() == rod.axis() } by {
    points_keep_their_order(self, rod.from, rod.to)
  }

  prove are_all_corners(corners)
  Loop.through(ring.name, corners) catch _ {
    panic("moving planes in order keeps every right angle")
  }
}

fn Places.of(self, point: Point) -> Point { Point(@xs[point.x], @ys[point.y], @zs[point.z]) }
