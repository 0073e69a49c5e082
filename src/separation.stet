// Splits a model's loops into parts that plainly come apart. Loops are named by their indexes.
import ./grid { Axis }
import ./model { Loop, Model, is_unit_square }

// A way to take some loops away from the rest.
type Cut =
  | unit_square(index: Int)       // No strand can pass through it, so it slips out.
  | wall(axis: Axis, plane: Int)  // It stands between this plane of the grid and the next.

// Whether the cut takes some of these loops and leaves some, and no strand is in its way.
spec fn Cut.splits(self, model: Model, indexes: [Int]) -> Bool {
  (any index in indexes { @removes(model, index) })
    and (any index in indexes { @leaves(model, index) })
    and every index in indexes { @removes(model, index) or @leaves(model, index) }
}

spec fn Cut.removes(self, model: Model, index: Int) -> Bool {
  ring = model.loops.get(index) else return false
  match self {
    :unit_square(square) => index == square and is_unit_square(ring)
    :wall(axis, plane) => every rod in ring.rods { rod.high(axis) <= plane }
  }
}

spec fn Cut.leaves(self, model: Model, index: Int) -> Bool {
  ring = model.loops.get(index) else return false
  match self {
    :unit_square(square) => index != square
    :wall(axis, plane) => every rod in ring.rods { rod.low(axis) > plane }
  }
}

spec fn has_no_cut(model: Model, indexes: [Int]) -> Bool {
  every cut: Cut { not cut.splits(model, indexes) }
}

// This is so of any loops that can't be pulled apart, however they're bent.
spec fn stay_together(given: Model, tightened: Model, indexes: [Int]) -> Bool {
  has_no_cut(given, indexes) and has_no_cut(tightened, indexes)
}

spec fn is_within(indexes: [Int], others: [Int]) -> Bool {
  every index in indexes { others.has(index) }
}

// Whether the part has all or none of any loops that stay together.
spec fn breaks_no_link(given: Model, tightened: Model, piece: [Int]) -> Bool {
  every indexes: List<Int> {
    if stay_together(given, tightened, indexes) and are_loops_of(given, indexes) {
      is_within(indexes, piece) or every index in indexes { not piece.has(index) }
    }
  }
}

spec fn are_loops_of(model: Model, indexes: [Int]) -> Bool {
  every index in indexes { 0 <= index < model.loops.size }
}

// The models are two shapes of the same loops. Each part is in order, and so are their first loops.
pub fn parts_of(given: Model, tightened: Model) -> List<List<Int>> {
  require given.loops.size == tightened.loops.size > 0

  // Every loop is in exactly one part.
  claim every index: Int {
    result.count(indexes => indexes.has(index)) == Int(0 <= index < given.loops.size)
  }

  claim every indexes in result { given.has_each_once(indexes) }

  // Loops that no cut divides are never parted, and no part has a cut left.
  claim every indexes in result { breaks_no_link(given, tightened, indexes) }
  claim every indexes in result { stay_together(given, tightened, indexes) }

  whole = List.filled_by(given.loops.size, index => index)
  prove every index in 0..whole.size { whole[index] == index and whole.has(index) }
  var parts: List<List<Int>> = [whole], done = 0
  while done < parts.size {
    invariant done <= parts.size and every indexes in parts { given.has_each_once(indexes) }
    invariant every indexes in parts { breaks_no_link(given, tightened, indexes) }

    if (split(given, parts[done]) else split(tightened, parts[done])) is some((removed, left)) {
      parts[done] = removed
      parts.push(left)
    } else {
      done += 1
    }
  }

  parts.sort_by(indexes => indexes[0])
  parts
}

fn split(model: Model, indexes: [Int]) -> (List<Int>, List<Int>)? {
  proved require are_loops_of(model, indexes)

  claim (result is none) == has_no_cut(model, indexes)
  claim if model.has_each_once(indexes) and result is some((removed, left)) {
    model.has_each_once(removed) and model.has_each_once(left)
  }

  claim if result is some((removed, left)) {
    every index: Int {
      Int(removed.has(index)) + Int(left.has(index)) == Int(indexes.has(index))
    }
  }

  claim if result is some((removed, left)) {
    every others: List<Int> {
      if is_within(others, indexes) and has_no_cut(model, others) {
        is_within(others, removed) or is_within(others, left)
      }
    }
  }

  cut = try find_cut(model, indexes)
  (
    indexes.filter(index => cut.takes(model, index)),
    indexes.filter(index => not cut.takes(model, index)),
  )
}

fn Cut.takes(self, model: Model, index: Int) -> Bool {
  match self {
    :unit_square(square) => index == square
    :wall(axis, plane) => extent(model.loops[index], axis).high <= plane
  }
}

fn find_cut(model: Model, indexes: [Int]) -> Cut? {
  proved require are_loops_of(model, indexes)

  claim if result is some(cut) { cut.splits(model, indexes) } else { has_no_cut(model, indexes) }

  if indexes.all(index => index == indexes[0]) { return none }
  for index in indexes {
    if model.loops[index].is_one_by_one_square() { return Cut.unit_square(index) }
  }

  find_wall(model, indexes, :x)
    else find_wall(model, indexes, :y)
    else find_wall(model, indexes, :z)
}

fn find_wall(model: Model, indexes: [Int], axis: Axis) -> Cut? {
  proved require are_loops_of(model, indexes)

  claim if result is some(cut) { cut.splits(model, indexes) }
  claim if result is none {
    every plane: Int { not Cut.wall(axis, plane).splits(model, indexes) }
  }

  extents = indexes.map(index => extent(model.loops[index], axis))
  prove every plane: Int {
    is_gap(extents, plane) == Cut.wall(axis, plane).splits(model, indexes)
  }

  Cut.wall(axis, try find_gap(extents))
}

data Extent { low: Int, high: Int } where low <= high

fn extent(ring: Loop, axis: Axis) -> Extent {
  claim every rod in ring.rods {
    result.low <= rod.low(axis) and rod.high(axis) <= result.high
  }

  claim any rod in ring.rods { rod.low(axis) == result.low }
  claim any rod in ring.rods { rod.high(axis) == result.high }

  var low = ring.rods[0].low(axis), high = ring.rods[0].high(axis)
  for rod in ring.rods {
    low = min(low, rod.low(axis))
    high = max(high, rod.high(axis))
  }

  Extent { low, high }
}

spec fn is_gap(extents: [Extent], plane: Int) -> Bool {
  (any each in extents { each.high <= plane })
    and (any each in extents { each.low > plane })
    and every each in extents { each.high <= plane or each.low > plane }
}

fn find_gap(extents: [Extent]) -> Int? {
  claim if result is some(plane) { is_gap(extents, plane) }
  claim if result is none {
    every plane: Int { not is_gap(extents, plane) }
  }

  in_order = extents.sorted_by(each => each.low)
  var reach = (try in_order.first()).high
  for i, each in in_order {
    invariant every earlier in in_order[..i] { earlier.high <= reach }
    invariant every plane: Int {
      if is_gap(extents, plane) { plane >= reach }
    }

    if each.low > reach { return reach }
    reach = max(reach, each.high)
  }

  none
}
