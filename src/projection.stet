// The crossings of a model in one view, and the order in which each loop meets them.
part proofs/projection

import ./grid { Axis, Rod }
import ./model { Model, following }
import ./view {
  Spot, View, covers, crossing_spot, every_corner_is_clean, every_view_is_clean, is_drawn_at,
  is_slight_tilt, is_spot_at, views,
}

// A rod's loop, and its position in that loop.
pub data RodId { ring_index: Size, rod: Size }

// The sign is 1 if the lower rod passes from right to left under someone who follows the upper one.
pub data Crossing { over: RodId, under: RodId, sign: Int, spot: Spot } where sign is -1 | 1

pub fn Crossing.rod(self, is_over: Bool) -> RodId {
  if is_over { @over } else { @under }
}

// A loop's trip over or under a crossing.
pub data Pass { crossing: Size, is_over: Bool }

pub type Projection {
  pub readonly view: View,
  pub readonly crossings: List<Crossing>,  // In reading order on the page.
  pub readonly passes: List<List<Pass>>,   // For each loop, in the order of travel.
}
  claim every crossing in @crossings {
    max(crossing.over.ring_index, crossing.under.ring_index) < @passes.size
  }
  claim has_each_pass_once(@passes, @crossings)

// Each crossing is passed once above and once below, by the loops that those rods belong to.
spec fn has_each_pass_once(passes: [List<Pass>], crossings: [Crossing]) -> Bool {
  every ring_index, trip in passes {
    trip.all_distinct(pass => pass) and every pass: Pass {
      trip.has(pass)
        == (crossings.get(pass.crossing) is some(crossing)
          and crossing.rod(pass.is_over).ring_index == ring_index)
    }
  }
}

// Whether this has just the model's crossings, once each, and in order along each loop.
pub spec fn Projection.shows(self, model: Model) -> Bool {
  shows_every_rod(model, @view)
    and (every crossing: Crossing {
      @crossings.has(crossing) == is_crossing(model, @view, crossing)
    })
    and @crossings.all_distinct(crossing => crossing)
    and @passes.size == model.loops.size
    and every trip in @passes { is_in_order_of_travel(model, @view, @crossings, trip) }
}

spec fn is_in_order_of_travel(
  model: Model,
  view: View,
  crossings: [Crossing],
  trip: [Pass],
) -> Bool {
  every i in 1..trip.size { comes_first(model, view, crossings, trip[i - 1], trip[i]) }
}

spec fn comes_first(model: Model, view: View, crossings: [Crossing], a: Pass, b: Pass) -> Bool {
  (some(one), some(other)) =
    (crossings.get(a.crossing), crossings.get(b.crossing)) else return false
  (id, next_id) = (one.rod(a.is_over), other.rod(b.is_over))
  id.rod < next_id.rod
    or (id == next_id
      and rod_in_view(model, view, id) is some(rod)
      and reaches_first(rod, one.spot, other.spot))
}

spec fn reaches_first(rod: Rod, spot: Spot, later: Spot) -> Bool {
  match rod.direction() {
    :east => spot.across <= later.across
    :west => spot.across >= later.across
    :north => spot.up <= later.up
    :south => spot.up >= later.up
    :up | :down => false
  }
}

// Returns the projection with the fewest crossings.
pub fn clearest(model: Model) -> Projection {
  claim result.shows(model)

  best = views.min_by(view => count_crossings(model, view)) else panic("there are views")
  project(model, best)
}

// A poor view can have a crossing for every two rods, which is too many to store.
fn count_crossings(model: Model, view: View) -> Int {
  (levels, uprights) = (rods_along(model, view, :x), rods_along(model, view, :y))
  levels.sum(
    ((_, level)) => uprights.count(((_, upright)) => crossing_spot(level, upright) is not none)
  )
}

pub fn project(model: Model, view: View) -> Projection {
  claim result.view == view and result.shows(model)

  var crossings = find_crossings(model, view)
  crossings.sort_by(each => (-each.spot.up.0, -each.spot.up.1, each.spot.across))
  prove every crossing: Crossing {
    crossings.has(crossing) == is_crossing(model, view, crossing)
  }

  prove every crossing in crossings { is_crossing(model, view, crossing) }

  var passes = List.filled(model.loops.size, List<Pass>())
  for index, crossing in crossings {
    invariant passes.size == model.loops.size and has_each_pass_once(passes, crossings[..index])

    passes[crossing.over.ring_index].push(Pass { crossing: index, is_over: true })
    passes[crossing.under.ring_index].push(Pass { crossing: index, is_over: false })
  }

  for ring_index, edit trip in passes {
    invariant has_each_pass_once(passes, crossings)
    invariant every done in passes[..ring_index] {
      is_in_order_of_travel(model, view, crossings, done)
    }

    sort_by_travel(model, view, crossings, edit trip)
  }

  Projection { view, crossings, passes }
}

fn sort_by_travel(model: Model, view: View, crossings: [Crossing], edit trip: List<Pass>) {
  proved require every pass in trip {
    crossings.get(pass.crossing) is some(crossing) and is_crossing(model, view, crossing)
  }

  proved require every a in trip {
    every b in trip {
      crossings[a.crossing].rod(a.is_over).ring_index
        == crossings[b.crossing].rod(b.is_over).ring_index
    }
  }

  claim is_permutation(trip, old trip) and is_in_order_of_travel(model, view, crossings, trip)

  trip.sort_by(pass => travel_key(model, view, crossings, pass))
  prove every i in 1..trip.size { comes_first(model, view, crossings, trip[i - 1], trip[i]) } by {
    keys_rise_along_loop(model, view, crossings, trip[i - 1], trip[i])
  }
}

fn travel_key(model: Model, view: View, crossings: [Crossing], pass: Pass) -> (Int, (Int, Int)) {
  crossing = crossings[pass.crossing]
  id = crossing.rod(pass.is_over)
  (id.rod, progress(view.of(model.loops[id.ring_index].rods[id.rod]), crossing.spot))
}

// A key that rises as the spot moves along the rod.
fn progress(rod: Rod, spot: Spot) -> (Int, Int) {
  (position, depth) = if rod.axis() == :x { spot.across } else { spot.up }
  sign = rod.direction().sign
  (sign * position, sign * depth)
}

// Wherever any two of a model's rods meet on a real page, there's either the connector that joins
// them, or a recorded crossing of those two, away from their ends.
pub proof fn no_crossing_is_missed(
  model: Model,
  seen: Projection,
  a: RodId,
  b: RodId,
  one: Rod,
  other: Rod,
  scale: Int,
  across: Int,
  up: Int,
) {
  require seen.shows(model), a != b
  require rod_in_view(model, seen.view, a) == one, rod_in_view(model, seen.view, b) == other
  require is_slight_tilt(one, other, scale)
  require covers(one, scale, across, up), covers(other, scale, across, up)

  claim if is_joined_to(model, a, b) {
    is_drawn_at(one.to, scale, across, up)
  } else if is_joined_to(model, b, a) {
    is_drawn_at(other.to, scale, across, up)
  } else {
    (every end in [one.from, one.to, other.from, other.to] {
      not is_drawn_at(end, scale, across, up)
    })
      and any crossing in seen.crossings {
        [(a, b), (b, a)].has((crossing.over, crossing.under))
          and is_spot_at(crossing.spot, scale, across, up)
      }
  }

  view_keeps_shape(model, seen.view, b, a, other, one)
  if is_joined_to(model, a, b) {
    // Joined rods meet only at their connector.
    every_corner_is_clean(one, other, scale, across, up)
  } else if is_joined_to(model, b, a) {
    // The same holds if the other rod comes first.
    every_corner_is_clean(other, one, scale, across, up)
  } else if one.axis() == :y and other.axis() == :x {
    every_view_is_clean(other, one, scale, across, up)
    is_recorded(model, seen, b, a, other, one)
  } else {
    every_view_is_clean(one, other, scale, across, up)
    is_recorded(model, seen, a, b, one, other)
  }
}

spec fn is_joined_to(model: Model, id: RodId, next: RodId) -> Bool {
  id.ring_index == next.ring_index
    and model.loops.get(id.ring_index) is some(ring)
    and next.rod == following(id.rod, ring.rods.size)
}

// The rod that an id names, in the page's own axes.
fn rod_in_view(model: Model, view: View, id: RodId) -> Rod? {
  ring = try model.loops.get(id.ring_index)
  view.of(try ring.rods.get(id.rod))
}

spec fn is_rod_of(model: Model, id: RodId) -> Bool {
  model.loops.get(id.ring_index) is some(ring) and id.rod < ring.rods.size
}

// Whether the two rods do cross at that spot, with that one on top and with that sign.
spec fn is_crossing(model: Model, view: View, crossing: Crossing) -> Bool {
  over = rod_in_view(model, view, crossing.over) else return false
  under = rod_in_view(model, view, crossing.under) else return false
  (meet_at(over, under, crossing.spot) or meet_at(under, over, crossing.spot))
    and over.from.z < under.from.z
    and crossing.sign == turn_between(over, under)
}

spec fn meet_at(level: Rod, upright: Rod, spot: Spot) -> Bool {
  level.axis() == :x and upright.axis() == :y and crossing_spot(level, upright) == spot
}

// The cross product of the rods' directions on the page: 1 for a left turn, and -1 for a right.
spec fn turn_between(a: Rod, b: Rod) -> Int { a.way(:x) * b.way(:y) - a.way(:y) * b.way(:x) }

// `no_crossing_is_missed` shows that no other pairs of rods can cross.
fn find_crossings(model: Model, view: View) -> List<Crossing> {
  claim every crossing: Crossing { result.has(crossing) == is_crossing(model, view, crossing) }
  claim result.all_distinct(crossing => crossing)
  claim shows_every_rod(model, view)

  (levels, uprights) = (rods_along(model, view, :x), rods_along(model, view, :y))
  var crossings = List<Crossing>()
  for i, (level_id, level) in levels {
    invariant every crossing: Crossing {
      crossings.has(crossing)
        == (is_crossing(model, view, crossing) and involves(crossing, levels[..i]))
    }

    for j, (upright_id, upright) in uprights {
      invariant crossings.all_distinct(crossing => crossing)
      invariant every crossing: Crossing {
        crossings.has(crossing)
          == (is_crossing(model, view, crossing)
            and (involves(crossing, levels[..i])
              or ([crossing.over, crossing.under].has(level_id)
                and involves(crossing, uprights[..j]))))
      }

      spot = crossing_spot(level, upright) else continue
      proof crossing_rods_differ_in_depth(model, view, level_id, upright_id, level, upright)
      turn = level.direction().sign * upright.direction().sign
      crossings.push(
        if level.from.z < upright.from.z {
          Crossing { over: level_id, under: upright_id, sign: turn, spot }
        } else {
          Crossing { over: upright_id, under: level_id, sign: -turn, spot }
        }
      )
    }
  }

  crossings
}

spec fn shows_every_rod(model: Model, view: View) -> Bool {
  every id: RodId {
    if is_rod_of(model, id) { rod_in_view(model, view, id) is not none }
  }
}

fn rods_along(model: Model, view: View, page_axis: Axis) -> List<(RodId, Rod)> {
  claim lists_rods_before(model, view, page_axis, result, model.loops.size, 0)

  var found = List<(RodId, Rod)>()
  for ring_index, ring in model.loops {
    for rod_index, rod in ring.rods {
      invariant lists_rods_before(model, view, page_axis, found, ring_index, rod_index)

      seen = view.of(rod)
      if seen.axis() == page_axis { found.push((RodId { ring_index, rod: rod_index }, seen)) }
    }
  }

  found
}
