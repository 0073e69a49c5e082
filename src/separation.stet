// Splits a model's loops into parts that plainly come apart. Loops are named by their positions.
import ./grid { Axis }
import ./model { Loop, Model, is_square, span }

// A way to take some loops away from the rest.
type Cut =
  | unit_square(ring: Int)        // No strand can pass through it, so it slips out.
  | wall(axis: Axis, plane: Int)  // It stands between this plane of the grid and the next.

// Whether the cut takes some of these loops and leaves some, and no strand is in its way.
spec fn Cut.splits(self, model: Model, rings: [Int]) -> Bool {
  (any ring in rings { @removes(model, ring) })
    and (any ring in rings { @leaves(model, ring) })
    and every ring in rings { @removes(model, ring) or @leaves(model, ring) }
}

spec fn Cut.removes(self, model: Model, ring: Int) -> Bool {
  each = model.loops.get(ring) else return false
  match self {
    :unit_square(square) => ring == square and is_unit_square(each)
    :wall(axis, plane) => every rod in each.rods { rod.high(axis) <= plane }
  }
}

spec fn Cut.leaves(self, model: Model, ring: Int) -> Bool {
  each = model.loops.get(ring) else return false
  match self {
    :unit_square(square) => ring != square
    :wall(axis, plane) => every rod in each.rods { rod.low(axis) > plane }
  }
}

spec fn is_unit_square(ring: Loop) -> Bool {
  is_square(ring) and every rod in ring.rods { span(rod) == 1 }
}

spec fn has_no_cut(model: Model, rings: [Int]) -> Bool {
  every cut: Cut { not cut.splits(model, rings) }
}

// This is so of any loops that can't be pulled apart, however they're bent.
spec fn stay_together(given: Model, tightened: Model, rings: [Int]) -> Bool {
  has_no_cut(given, rings) and has_no_cut(tightened, rings)
}

spec fn is_within(rings: [Int], others: [Int]) -> Bool {
  every ring in rings { others.has(ring) }
}

// Whether the part has all or none of any loops that stay together.
spec fn breaks_no_link(given: Model, tightened: Model, piece: [Int]) -> Bool {
  every rings: List<Int> {
    if stay_together(given, tightened, rings) and are_loops_of(given, rings) {
      is_within(rings, piece) or every ring in rings { not piece.has(ring) }
    }
  }
}

spec fn are_loops_of(model: Model, rings: [Int]) -> Bool {
  every ring in rings { 0 <= ring < model.loops.size }
}

// The models are two shapes of the same loops. Each part is in order, and so are their first loops.
pub fn parts_of(given: Model, tightened: Model) -> List<List<Int>> {
  require given.loops.size == tightened.loops.size > 0

  // Every loop is in exactly one part.
  claim every ring: Int {
    result.count(rings => rings.has(ring)) == Int(0 <= ring < given.loops.size)
  }

  claim every rings in result { given.has_each_once(rings) }

  // Loops that no cut divides are never parted, and no part has a cut left.
  claim every rings in result { breaks_no_link(given, tightened, rings) }
  claim every rings in result { stay_together(given, tightened, rings) }

  whole = List.filled_by(given.loops.size, ring => ring)
  prove every ring in 0..whole.size { whole[ring] == ring and whole.has(ring) }
  var parts: List<List<Int>> = [whole], done = 0
  while done < parts.size {
    invariant done <= parts.size and every rings in parts { given.has_each_once(rings) }
    invariant every rings in parts { breaks_no_link(given, tightened, rings) }

    if (split(given, parts[done]) else split(tightened, parts[done])) is some((removed, left)) {
      parts[done] = removed
      parts.push(left)
    } else {
      done += 1
    }
  }

  parts.sort_by(rings => rings[0])
  parts
}

fn split(model: Model, rings: [Int]) -> (List<Int>, List<Int>)? {
  proved require are_loops_of(model, rings)

  claim (result is none) == has_no_cut(model, rings)
  claim if model.has_each_once(rings) and result is some((removed, left)) {
    model.has_each_once(removed) and model.has_each_once(left)
  }

  claim if result is some((removed, left)) {
    every ring: Int {
      Int(removed.has(ring)) + Int(left.has(ring)) == Int(rings.has(ring))
    }
  }

  claim if result is some((removed, left)) {
    every others: List<Int> {
      if is_within(others, rings) and has_no_cut(model, others) {
        is_within(others, removed) or is_within(others, left)
      }
    }
  }

  cut = try find_cut(model, rings)
  (rings.filter(ring => cut.takes(model, ring)), rings.filter(ring => not cut.takes(model, ring)))
}

fn Cut.takes(self, model: Model, ring: Int) -> Bool {
  match self {
    :unit_square(square) => ring == square
    :wall(axis, plane) => extent(model.loops[ring], axis).high <= plane
  }
}

fn find_cut(model: Model, rings: [Int]) -> Cut? {
  proved require are_loops_of(model, rings)

  claim if result is some(cut) { cut.splits(model, rings) } else { has_no_cut(model, rings) }

  if rings.all(ring => ring == rings[0]) { return none }
  for ring in rings {
    each = model.loops[ring]
    if each.is_simple_square() and each.rods[0].length() == 1 { return Cut.unit_square(ring) }
  }

  find_wall(model, rings, :x) else find_wall(model, rings, :y) else find_wall(model, rings, :z)
}

fn find_wall(model: Model, rings: [Int], axis: Axis) -> Cut? {
  proved require are_loops_of(model, rings)

  claim if result is some(cut) { cut.splits(model, rings) }
  claim if result is none {
    every plane: Int { not Cut.wall(axis, plane).splits(model, rings) }
  }

  extents = rings.map(ring => extent(model.loops[ring], axis))
  prove every plane: Int {
    is_gap(extents, plane) == Cut.wall(axis, plane).splits(model, rings)
  }

  Cut.wall(axis, try find_gap(extents))
}

data Extent { low: Int, high: Int } where low <= high

fn extent(ring: Loop, axis: Axis) -> Extent {
  claim every rod in ring.rods {
    result.low <= rod.low(axis) and rod.high(axis) <= result.high
  }

  claim any rod in ring.rods { rod.low(axis) == result.low }
  claim any rod in ring.rods { rod.high(axis) == result.high }

  var low = ring.rods[0].low(axis), high = ring.rods[0].high(axis)
  for rod in ring.rods {
    low = min(low, rod.low(axis))
    high = max(high, rod.high(axis))
  }

  Extent { low, high }
}

spec fn is_gap(extents: [Extent], plane: Int) -> Bool {
  (any each in extents { each.high <= plane })
    and (any each in extents { each.low > plane })
    and every each in extents { each.high <= plane or each.low > plane }
}

fn find_gap(extents: [Extent]) -> Int? {
  claim if result is some(plane) { is_gap(extents, plane) }
  claim if result is none {
    every plane: Int { not is_gap(extents, plane) }
  }

  in_order = extents.sorted_by(each => each.low)
  var reach = (try in_order.first()).high
  for i, each in in_order {
    invariant every earlier in in_order[..i] { earlier.high <= reach }
    invariant every plane: Int {
      if is_gap(extents, plane) { plane >= reach }
    }

    if each.low > reach { return reach }
    reach = max(reach, each.high)
  }

  none
}
