// The crossings of a model in one view, and the order in which each loop meets them.
part proofs/projection

import ./grid { Axis, Direction, Point, Rod, lies_on }
import ./model { Model, are_apart, following }
import ./view { Spot, View, covers, crossing_spot, is_drawn_at, is_slight_tilt, views }

// A rod's loop, and its position in that loop.
pub data RodId { ring: Size, rod: Size }

// The sign is 1 if the lower rod passes from right to left under someone who follows the upper one.
pub data Crossing { over: RodId, under: RodId, sign: Int, spot: Spot } where sign is -1 | 1

// A loop's trip over or under a crossing.
pub data Pass { crossing: Size, is_over: Bool }

pub data Projection {
  view: View,
  crossings: List<Crossing>,  // In reading order on the page.
  passes: List<List<Pass>>,   // For each loop, in the order of travel.
}

// Returns the projection with the fewest crossings.
pub fn clearest(model: Model) -> Projection {
  best = views.min_by(view => find_crossings(model, view).size) else panic("there are views")
  project(model, best)
}

pub fn project(model: Model, view: View) -> Projection {
  var crossings = find_crossings(model, view)
  crossings.sort_by(each => (-each.spot.up.0, -each.spot.up.1, each.spot.across))

  var passes = List.filled(model.loops.size, List<Pass>())
  for index, crossing in crossings {
    passes[crossing.over.ring].push(Pass { crossing: index, is_over: true })
    passes[crossing.under.ring].push(Pass { crossing: index, is_over: false })
  }

  for edit trip in passes {
    trip.sort_by(pass => {
      crossing = crossings[pass.crossing]
      id = if pass.is_over { crossing.over } else { crossing.under }
      (id.rod, progress(view.of(model.loops[id.ring].rods[id.rod]), crossing.spot))
    })
  }

  Projection { view, crossings, passes }
}

// A key that rises as the spot moves along the rod.
fn progress(rod: Rod, spot: Spot) -> (Int, Int) {
  (position, depth) = if rod.axis() == :x { spot.across } else { spot.up }
  sign = rod.direction().sign
  (sign * position, sign * depth)
}

// The rod that an id names, in the page's own axes.
fn rod_in_view(model: Model, view: View, id: RodId) -> Rod? {
  ring = try model.loops.get(id.ring)
  view.of(try ring.rods.get(id.rod))
}

spec fn is_rod_of(model: Model, id: RodId) -> Bool {
  model.loops.get(id.ring) is some(ring) and id.rod < ring.rods.size
}

// Whether the two rods do cross at that spot, with that one on top and with that sign.
spec fn is_crossing(model: Model, view: View, crossing: Crossing) -> Bool {
  over = rod_in_view(model, view, crossing.over) else return false
  under = rod_in_view(model, view, crossing.under) else return false
  (meet_at(over, under, crossing.spot) or meet_at(under, over, crossing.spot))
    and over.from.z < under.from.z
    and crossing.sign == turn_between(over, under)
}

spec fn meet_at(level: Rod, upright: Rod, spot: Spot) -> Bool {
  level.axis() == :x and upright.axis() == :y and crossing_spot(level, upright) == spot
}

// The cross product of the rods' directions on the page: 1 for a left turn, and -1 for a right.
spec fn turn_between(a: Rod, b: Rod) -> Int { way(a, :x) * way(b, :y) - way(a, :y) * way(b, :x) }

spec fn way(rod: Rod, axis: Axis) -> Int { (rod.to.along(axis) - rod.from.along(axis)).sign() }

// `no_crossing_is_missed` shows that no other pairs of rods can cross.
fn find_crossings(model: Model, view: View) -> List<Crossing> {
  claim every crossing: Crossing { result.has(crossing) == is_crossing(model, view, crossing) }
  claim result.all_distinct(crossing => crossing)
  claim shows_every_rod(model, view)

  (levels, uprights) = (rods_along(model, view, :x), rods_along(model, view, :y))
  var crossings = List<Crossing>()
  for i, (level_id, level) in levels {
    invariant crossings.all_distinct(crossing => crossing)
    invariant every crossing: Crossing {
      crossings.has(crossing)
        == (is_crossing(model, view, crossing) and involves(crossing, levels[..i]))
    }

    for j, (upright_id, upright) in uprights {
      invariant crossings.all_distinct(crossing => crossing)
      invariant every crossing: Crossing {
        crossings.has(crossing)
          == (is_crossing(model, view, crossing)
            and (involves(crossing, levels[..i])
              or ([crossing.over, crossing.under].has(level_id)
                and involves(crossing, uprights[..j]))))
      }

      spot = crossing_spot(level, upright) else continue
      proof crossing_rods_differ_in_depth(model, view, level_id, upright_id, level, upright)
      turn = level.direction().sign * upright.direction().sign
      crossings.push(
        if level.from.z < upright.from.z {
          Crossing { over: level_id, under: upright_id, sign: turn, spot }
        } else {
          Crossing { over: upright_id, under: level_id, sign: -turn, spot }
        }
      )
    }
  }

  crossings
}

spec fn shows_every_rod(model: Model, view: View) -> Bool {
  every id: RodId {
    if is_rod_of(model, id) { rod_in_view(model, view, id) is not none }
  }
}

fn rods_along(model: Model, view: View, page_axis: Axis) -> List<(RodId, Rod)> {
  claim lists_rods_before(model, view, page_axis, result, model.loops.size, 0)

  var found = List<(RodId, Rod)>()
  for ring_index, ring in model.loops {
    invariant lists_rods_before(model, view, page_axis, found, ring_index, 0)

    for rod_index, rod in ring.rods {
      invariant lists_rods_before(model, view, page_axis, found, ring_index, rod_index)

      seen = view.of(rod)
      if seen.axis() == page_axis {
        found.push((RodId { ring: ring_index, rod: rod_index }, seen))
      }
    }
  }

  found
}
