// Closed loops of rods, and models made of loops that never touch.
part proofs/model

import ./grid { Point, Rod, lies_on }

// The rods are in the order of travel, and a right-angle connector joins each one to the next.
// `loop` is a keyword, so a Loop is called `ring` in the code, and its place in a model an index.
pub data Loop { name: Text, rods: List<Rod> }
  where rods.size >= 4 and every i in 0..rods.size { joins(rods[i], rods[following(i, rods.size)]) }

pub fn following(index: Size, count: Size) -> Int {
  if index + 1 == count { 0 } else { index + 1 }
}

fn joins(rod: Rod, next: Rod) -> Bool {
  rod.is_straight() and rod.to == next.from and rod.axis() != next.axis()
}

// The named loops share a point. A loop that touches itself is named twice.
pub data Touch { first: Text, second: Text, at: Point }

pub Touch is Shown {
  fn text(self) -> Text {
    other = if @first == @second { "itself" } else { @second }
    "{@first} touches {other} at {@at}"
  }
}

pub spec fn Loop.has_step(self, step: Rod) -> Bool {
  any rod in @rods { rod.has_step(step) }
}

// The way from a stop to the next, or from the last back to the first.
pub spec fn leg(stops: [Point], index: Int) -> Rod {
  require 0 <= index < stops.size

  Rod { from: stops[index], to: stops.get(index + 1) else stops[0] }
}

spec fn leg_before(stops: [Point], index: Int) -> Rod {
  require 0 <= index < stops.size

  leg(stops, if index == 0 { stops.size - 1 } else { index - 1 })
}

pub spec fn follows_axes(stops: [Point]) -> Bool {
  every i in 0..stops.size { leg(stops, i).is_straight() }
}

pub spec fn are_all_corners(stops: [Point]) -> Bool {
  every i in 0..stops.size { leg_before(stops, i).axis() != leg(stops, i).axis() }
}

// Returns the loop that visits the stops in turn and goes back to the first. Each leg has to follow
// an axis, and legs that carry straight on become one rod.
pub fn Loop.through(name: Str, stops: [Point]) -> Loop {
  claim fails == any i in 0..stops.size {
    leg(stops, i).direction() == leg_before(stops, i).direction().opposite()
  }

  claim if succeeds { result.name == name }

  // The rods run just where the legs did, and the same way.
  claim if succeeds and follows_axes(stops) {
    every step: Rod {
      result.has_step(step) == any i in 0..stops.size { leg(stops, i).has_step(step) }
    }
  }

  claim if succeeds and are_all_corners(stops) {
    result.rods.size == stops.size and every i, rod in result.rods { rod == leg(stops, i) }
  }

  var corners = List<Size>()
  for i, stop in stops {
    invariant lists_turns(stops, corners, i)
    invariant if are_all_corners(stops) {
      corners.size == i and every k, corner in corners { corner == k }
    }

    invariant every k in 0..i {
      leg(stops, k).direction() != leg_before(stops, k).direction().opposite()
    }

    arriving = Rod { from: stops[(i - 1).floor_mod(stops.size)], to: stop }.direction()
    leaving = Rod { from: stop, to: stops[following(i, stops.size)] }.direction()
    prove arriving == leg_before(stops, i).direction() and leaving == leg(stops, i).direction()
    if arriving == leaving { continue }
    if arriving.axis == leaving.axis { fail Touch { first: name, second: name, at: stop } }
    corners.push(i)
  }

  rods = List.filled_by(corners.size, i => {
    Rod { from: stops[corners[i]], to: stops[corners[following(i, corners.size)]] }
  })

  ring = Loop { name, rods }
  prove every step: Rod {
    if follows_axes(stops) {
      ring.has_step(step) == any i in 0..stops.size { leg(stops, i).has_step(step) }
    }
  } by {
    merging_keeps_steps(stops, corners, ring.rods, step)
  }

  ring
}

pub fn Loop.length(self) -> i128 { @rods.sum(rod => i128(rod.length())) }

pub fn Loop.is_simple_square(self) -> Bool {
  claim result == is_square(self)

  @rods is [first, second, _, _] and first.length() == second.length()
}

pub spec fn is_square(ring: Loop) -> Bool {
  ring.rods is [a, b, c, d]
    and a.axis() != b.axis()
    and c.direction() == a.direction().opposite()
    and d.direction() == b.direction().opposite()
    and every side in [b, c, d] { span(side) == span(a) }
}

// No loop is shorter than this one, and no strand can pass through it.
pub fn Loop.is_one_by_one_square(self) -> Bool {
  claim result == is_unit_square(self)

  @is_simple_square() and @rods[0].length() == 1
}

pub spec fn is_unit_square(ring: Loop) -> Bool {
  is_square(ring) and every rod in ring.rods { span(rod) == 1 }
}

pub spec fn span(rod: Rod) -> Int {
  (rod.to.x - rod.from.x).abs() + (rod.to.y - rod.from.y).abs() + (rod.to.z - rod.from.z).abs()
}

pub type Model { pub readonly loops: List<Loop> }
  claim never_touch(@loops)

// No two rods share a point, unless a connector joins them.
spec fn never_touch(loops: [Loop]) -> Bool {
  every a in 0..loops.size {
    avoids_itself(loops[a].rods)
      and every b in 0..a { avoid_each_other(loops[a].rods, loops[b].rods) }
  }
}

spec fn avoids_itself(rods: [Rod]) -> Bool {
  every i in 0..rods.size {
    every j in 0..i {
      j == i - 1 or i - j == rods.size - 1 or are_apart(rods[i], rods[j])
    }
  }
}

spec fn avoid_each_other(rods: [Rod], others: [Rod]) -> Bool {
  every rod in rods {
    every other in others { are_apart(rod, other) }
  }
}

spec fn are_apart(rod: Rod, other: Rod) -> Bool {
  every point: Point { not (lies_on(point, rod) and lies_on(point, other)) }
}

pub fn Model.of(take loops: List<Loop>) -> Model {
  claim succeeds == never_touch(old loops)
  claim if succeeds { result.loops == old loops }

  for a, later in loops {
    if self_contact(later.rods) is some(at) {
      fail Touch { first: later.name, second: later.name, at }
    }

    for b in 0..a {
      if mutual_contact(later.rods, loops[b].rods) is some(at) {
        fail Touch { first: loops[b].name, second: later.name, at }
      }
    }
  }

  Model { loops }
}

fn self_contact(rods: [Rod]) -> Point? {
  claim (result is none) == avoids_itself(rods)

  for i in 0..rods.size {
    for j in 0..i {
      are_joined = following(j, rods.size) == i or following(i, rods.size) == j
      if not are_joined and rods[i].contact(rods[j]) is some(point) { return point }
    }
  }

  none
}

fn mutual_contact(rods: [Rod], others: [Rod]) -> Point? {
  claim (result is none) == avoid_each_other(rods, others)

  for rod in rods {
    for other in others {
      if rod.contact(other) is some(point) { return point }
    }
  }

  none
}

// Whether these are indexes of loops, and none is repeated.
pub spec fn Model.has_each_once(self, indexes: [Int]) -> Bool {
  every i, index in indexes {
    0 <= index < @loops.size and every j in 0..i { indexes[j] != index }
  }
}

// The loops at these indexes, with the others taken away.
pub fn Model.only(self, indexes: [Int]) -> Model {
  proved require @has_each_once(indexes)

  claim result.loops.size == indexes.size
  claim every i, index in indexes { result.loops[i] == @loops[index] }

  Model { loops: indexes.map(index => @loops[index]) }
}

pub fn Model.length(self) -> i128 { @loops.sum(ring => ring.length()) }
pub fn Model.rod_count(self) -> Int { @loops.sum(ring => ring.rods.size) }

// Whether the model has fewer units than the other, or as many in fewer rods.
pub fn has_fewer_units_then_rods(model: Model, other: Model) -> Bool {
  (model.length(), model.rod_count()) < (other.length(), other.rod_count())
}
