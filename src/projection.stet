// The crossings of a model in one view, and the order in which each loop meets them.
import ./grid { Axis, Rod }
import ./model { Model }
import ./view { Spot, View, crossing_spot, views }

// A rod's loop, and its position in that loop.
pub data RodId { ring: Size, rod: Size }

// The sign is 1 if the lower rod passes from right to left under someone who follows the upper one.
pub data Crossing { over: RodId, under: RodId, sign: Int, spot: Spot } where sign is -1 | 1

// A loop's trip over or under a crossing.
pub data Pass { crossing: Size, is_over: Bool }

pub data Projection {
  view: View,
  crossings: List<Crossing>,  // In reading order on the page.
  passes: List<List<Pass>>,   // For each loop, in the order of travel.
}

// Returns the projection with the fewest crossings.
pub fn clearest(model: Model) -> Projection {
  best = views.min_by(view => find_crossings(model, view).size) else panic("there are views")
  project(model, best)
}

pub fn project(model: Model, view: View) -> Projection {
  var crossings = find_crossings(model, view)
  crossings.sort_by(each => (-each.spot.up.0, -each.spot.up.1, each.spot.across))

  var passes = List.filled(model.loops.size, List<Pass>())
  for index, crossing in crossings {
    passes[crossing.over.ring].push(Pass { crossing: index, is_over: true })
    passes[crossing.under.ring].push(Pass { crossing: index, is_over: false })
  }

  for edit trip in passes {
    trip.sort_by(pass => {
      crossing = crossings[pass.crossing]
      id = if pass.is_over { crossing.over } else { crossing.under }
      (id.rod, progress(view.of(model.loops[id.ring].rods[id.rod]), crossing.spot))
    })
  }

  Projection { view, crossings, passes }
}

// A key that rises as the spot moves along the rod.
fn progress(rod: Rod, spot: Spot) -> (Int, Int) {
  (position, depth) = if rod.axis() == :x { spot.across } else { spot.up }
  sign = rod.direction().sign
  (sign * position, sign * depth)
}

// `view.every_view_is_clean` shows that no other pairs of rods can cross.
fn find_crossings(model: Model, view: View) -> List<Crossing> {
  uprights = rods_along(model, view, :y)
  var crossings = List<Crossing>()
  for (level_id, level) in rods_along(model, view, :x) {
    for (upright_id, upright) in uprights {
      spot = crossing_spot(level, upright) else continue
      turn = level.direction().sign * upright.direction().sign
      crossings.push(
        if level.from.z < upright.from.z {
          Crossing { over: level_id, under: upright_id, sign: turn, spot }
        } else {
          Crossing { over: upright_id, under: level_id, sign: -turn, spot }
        }
      )
    }
  }

  crossings
}

fn rods_along(model: Model, view: View, page_axis: Axis) -> List<(RodId, Rod)> {
  var found = List<(RodId, Rod)>()
  for ring_index, ring in model.loops {
    for rod_index, rod in ring.rods {
      seen = view.of(rod)
      if seen.axis() == page_axis {
        found.push((RodId { ring: ring_index, rod: rod_index }, seen))
      }
    }
  }

  found
}
