// Stretches a model for a kit whose rods have a least length.
part proofs/stretch

import ./gaps { Places, have_same_layout, keeps_planes_in_order, move_planes, planes_across }
import ./grid { Axis, Rod }
import ./model { Loop, Model, has_fewer_units_then_rods, span }

pub type MinRod = Int where 1 <= it <= 100

pub spec fn has_no_rod_under(model: Model, min_rod: Int) -> Bool {
  every ring in model.loops {
    every rod in ring.rods { span(rod) >= min_rod }
  }
}

fn fits(model: Model, min_rod: MinRod) -> Bool {
  claim result == has_no_rod_under(model, min_rod)

  model.loops.all(ring => ring.rods.all(rod => rod.length() >= min_rod))
}

// Stretching can add more than tightening saved, so a given model that fits may be the better one.
pub fn best_for_kit(given: Model, tightened: Model, min_rod: MinRod) -> Model {
  stretched = stretch(tightened, min_rod)
  if fits(given, min_rod) and has_fewer_units_then_rods(given, stretched) {
    given
  } else {
    stretched
  }
}

pub fn stretch(model: Model, min_rod: MinRod) -> Model {
  claim has_no_rod_under(result, min_rod)
  claim if has_no_rod_under(model, min_rod) { result == model }

  // Only the widths of gaps change, so it's the same knot or link.
  claim have_same_layout(model, result)

  if fits(model, min_rod) { return model }

  places = Places {
    xs: places_along(model, :x, min_rod),
    ys: places_along(model, :y, min_rod),
    zs: places_along(model, :z, min_rod),
  }

  stretched = move_planes(model, places)
  prove every a, moved in stretched.loops {
    every i, rod in moved.rods { span(rod) >= min_rod }
  } by {
    rod_is_long_enough(places, model.loops[a], moved, i, min_rod)
  }

  stretched
}

// The two planes that a rod joins.
data Reach { low: Int, high: Int }

fn Reach.of(rod: Rod) -> Reach {
  Reach { low: rod.low(rod.axis()), high: rod.high(rod.axis()) }
}

fn reaches_along(model: Model, axis: Axis) -> List<Reach> {
  claim every ring in model.loops {
    every rod in ring.rods {
      if rod.axis() == axis { result.has(Reach.of(rod)) }
    }
  }

  model.loops.flat_map(ring => ring.rods.filter(rod => rod.axis() == axis).map(Reach.of))
}

// Returns where each plane square to the axis goes.
fn places_along(model: Model, axis: Axis, min_rod: MinRod) -> Map<Int, Int> {
  claim keeps_planes_in_order(model, axis, result)
  claim every ring in model.loops {
    every rod in ring.rods {
      if rod.axis() == axis { has_room(result, Reach.of(rod), min_rod) }
    }
  }

  planes = planes_across(model, axis).sorted()

  spread(planes, reaches_along(model, axis), min_rod)
}

fn spread(planes: [Int], rods: [Reach], min_rod: MinRod) -> Map<Int, Int> {
  proved require every j in 0..planes.size {
    every i in 0..j { planes[i] < planes[j] }
  }

  claim every plane: Int { result.has(plane) == planes.has(plane) }

  // Each plane moves at least as far as those below it, and far enough for its rods.
  claim narrows_no_gap(result)
  claim every rod in rods {
    if planes.has(rod.high) { has_room(result, rod, min_rod) }
  }

  // The lowest plane stays, and another goes further than the one before it only for a rod's sake.
  claim every i in 0..planes.size { moves_no_further(result, planes, i, rods, min_rod) }

  var places = Map<Int, Int>(), shift = 0
  for done, plane in planes {
    invariant every other: Int { places.has(other) == planes[..done].has(other) }
    invariant narrows_no_gap(places) and every other, place in places { place - other <= shift }
    invariant every rod in rods {
      if places.has(rod.high) { has_room(places, rod, min_rod) }
    }

    invariant shift == shift_before(places, planes, done)
    invariant every i in 0..done { moves_no_further(places, planes, i, rods, min_rod) }

    place = lowest_place(plane, plane + shift, rods, places, min_rod)
    places[plane] = place
    shift = place - plane
  }

  places
}

// The lowest place from `start` up that leaves room for every rod that reaches the plane from
// below.
fn lowest_place(
  plane: Int,
  start: Int,
  rods: [Reach],
  places: Map<Int, Int>,
  min_rod: MinRod,
) -> Int {
  claim result >= start
  claim every rod in rods {
    if rod.high == plane { places.get(rod.low) is some(low) and result >= low + min_rod }
  }

  claim result == start or any rod in rods {
    rod.high == plane and places.get(rod.low) is some(low) and result == low + min_rod
  }

  var place = start
  for rod in rods {
    if rod.high == plane { place = max(place, places[rod.low] + min_rod) }
  }

  place
}

spec fn shift_before(places: Map<Int, Int>, planes: [Int], i: Int) -> Int {
  if planes.get(i - 1) is some(plane) and places.get(plane) is some(place) {
    place - plane
  } else {
    0
  }
}

spec fn moves_no_further(
  places: Map<Int, Int>,
  planes: [Int],
  i: Int,
  rods: [Reach],
  min_rod: Int,
) -> Bool {
  planes.get(i) is some(plane)
    and places.get(plane) is some(place)
    and (place - plane == shift_before(places, planes, i)
      or (i > 0 and any rod in rods {
        rod.high == plane and places.get(rod.low) is some(low) and place - low == min_rod
      }))
}

spec fn has_room(places: Map<Int, Int>, rod: Reach, min_rod: Int) -> Bool {
  places.get(rod.low) is some(low) and places.get(rod.high) is some(high) and high - low >= min_rod
}

spec fn narrows_no_gap(places: Map<Int, Int>) -> Bool {
  every low, low_place in places {
    every high, high_place in places {
      if low < high { low_place - low <= high_place - high }
    }
  }
}
