import ./braids { Braid, closure, strand_count }
import ./model { Model }
import ./projection { clearest, project }
import ./view { views }

fn summary(braid: Braid) -> (List<Int>, List<Int>, Int) {
  found = Invariants.of(clearest(closure(braid)))
  counts = found.loop_colorings.map(each => 3.pow(each.exponent))
  (found.linking_numbers.values(), counts, 3.pow(found.model_colorings.exponent))
}

test "well-known knots and links have their published values" {
  expect summary([]) == ([], [3], 3)
  expect summary(braids.trefoil) == ([], [9], 9)
  expect summary(braids.figure_eight) == ([], [3], 3)
  expect summary([1, 1, 1, 2, 2, 2]) == ([], [27], 27)  // The granny knot.
  expect summary([1, -1]) == ([], [3, 3], 9)            // Two separate rings.
  expect summary(braids.hopf_link) == ([1], [3, 3], 3)
  expect summary([-1, -1, -1, -1]) == ([-2], [3, 3], 3)  // Solomon's link.
  expect summary([1, 1, -2, 1, -2]) == ([], [3, 3], 3)   // The Whitehead link.
  expect summary(braids.borromean_rings) == ([], [3, 3, 3], 3)
}

// Tries every way to color the strands' starts, and counts those that come back the same.
fn plain_coloring_count(braid: Braid) -> Int {
  var count = 0
  for digits in 0..3.pow(strand_count(braid)) {
    start = List.filled_by(strand_count(braid), lane => digits / 3.pow(lane) % 3)
    var colors = copy start
    for twist in braid {
      (left, right) = (twist.abs() - 1, twist.abs())
      colors.swap(left, right)
      if colors[left] != colors[right] {
        colors[if twist > 0 { left } else { right }] = 3 - colors[left] - colors[right]
      }
    }

    if colors == start { count += 1 }
  }

  count
}

// Adds up the signs of the twists in which one loop goes over a later one.
fn plain_linking_numbers(braid: Braid) -> Map<(Int, Int), Int> {
  var origins = List.filled_by(strand_count(braid), lane => lane)
  for twist in braid { origins.swap(twist.abs() - 1, twist.abs()) }

  var ring_indexes = List.filled(origins.size, -1), ring_count = 0
  for first in 0..origins.size {
    if ring_indexes[first] >= 0 { continue }
    var lane = first
    while ring_indexes[lane] < 0 {
      ring_indexes[lane] = ring_count
      lane = origins[lane]
    }

    ring_count += 1
  }

  var numbers = Map<(Int, Int), Int>()
  for twist in braid {
    (left, right) = (ring_indexes[twist.abs() - 1], ring_indexes[twist.abs()])
    (over, under) = if twist > 0 { (left, right) } else { (right, left) }
    if over < under { numbers.get_or_insert((over, under), 0) += twist.sign() }
    ring_indexes.swap(twist.abs() - 1, twist.abs())
  }

  numbers.filter((_, number) => number != 0)
}

test "every view gives the values that the braid's own twists do" (braid: Braid) {
  model = closure(braid)
  found = Invariants.of(clearest(model))
  expect 3.pow(found.model_colorings.exponent) == plain_coloring_count(braid)
  expect found.linking_numbers == plain_linking_numbers(braid)
  for view in views { expect Invariants.of(project(model, view)) == found }
}

test "a loop's own colorings are those of a model with just that loop" (braid: Braid) {
  model = closure(braid)
  expect Invariants.of(clearest(model)).loop_colorings
    == model.loops.map(ring => Invariants.of(clearest(Model.of([ring]))).model_colorings)
}
