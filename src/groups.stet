// Finds which of a part's loops are held together. Loops are named by their indexes in the part.
import ./alexander { polynomial_of }
import ./divisions { indivisible_sets }
import ./invariants { Invariants, linking_numbers }
import ./model { Model }
import ./projection { Projection, clearest }

// In a part of up to this many loops, the colorings of every set of them are counted.
const max_loops_for_every_set = 8

// Whether any of the four tests shows that these loops can't be pulled apart.
spec fn pass_some_test(part: Model, indexes: [Int]) -> Bool {
  indexes.size >= 2
    and part.has_each_once(indexes)
    and ((indexes is [a, b] and linking_numbers(clearest(part)).has((a, b)))
      or is_pair_linked_by_colorings(clearest(part.only(indexes)))
      or polynomial_of(clearest(part.only(indexes))).coefficients.size > 0
      or (part.loops.size <= max_loops_for_every_set
        and indivisible_sets(part).any(held => held == indexes)))
}

// Whether the numbers allow that the loops on this side might come away from the rest.
spec fn might_come_away(part: Model, side: SpecSet<Int>) -> Bool {
  every indexes: List<Int> {
    if pass_some_test(part, indexes) {
      every index in indexes { side.has(index) == side.has(indexes[0]) }
    }
  }
}

// Whether every way of dividing a group is ruled out by the numbers.
spec fn are_sound(part: Model, labels: [Int]) -> Bool {
  labels.size == part.loops.size and every side: SpecSet<Int> {
    if might_come_away(part, side) {
      every a, one in labels {
        every b, other in labels { one != other or side.has(a) == side.has(b) }
      }
    }
  }
}

// Returns a label for each loop. Loops with the same label are one group. The cheaper passes come
// first, since a set that's already one group isn't tested.
pub fn groups_of(part: Model) -> List<Int> {
  claim are_sound(part, result)

  seen = clearest(part)
  var labels = List.filled_by(part.loops.size, index => index)
  for (a, b), _ in linking_numbers(seen) { join(edit labels, part, [a, b]) }

  // Loops that don't cross in this view come apart, so no number can show that they're held. That
  // leaves the pairs that cross, and the threes in which one loop crosses both the others.
  crossed = crossed_loops(seen)
  try_pairs(edit labels, part, crossed)
  try_threes(edit labels, part, crossed)
  try_whole_part(edit labels, part)
  try_every_set(edit labels, part)
  labels
}

fn try_pairs(edit labels: List<Int>, part: Model, crossed: [Set<Int>]) {
  proved require are_sound(part, labels), lists_other_loops(crossed, part.loops.size)

  claim are_sound(part, labels)

  for index, others in crossed {
    for other in others {
      if index < other { try_set(edit labels, part, [index, other]) }
    }
  }
}

fn try_threes(edit labels: List<Int>, part: Model, crossed: [Set<Int>]) {
  proved require are_sound(part, labels), lists_other_loops(crossed, part.loops.size)

  claim are_sound(part, labels)

  for index, others in crossed {
    for a in others {
      for b in others {
        // If all three cross each other, they're only tried from the first.
        if a < b and (index < a or not crossed[a].has(b)) {
          try_set(edit labels, part, [a, index, b])
        }
      }
    }
  }
}

fn try_whole_part(edit labels: List<Int>, part: Model) {
  proved require are_sound(part, labels)

  claim are_sound(part, labels)

  // A smaller part has already been tried as a pair or a three, if its loops cross at all.
  if part.loops.size > 3 {
    try_set(edit labels, part, List.filled_by(part.loops.size, index => index))
  }
}

fn try_every_set(edit labels: List<Int>, part: Model) {
  proved require are_sound(part, labels)

  claim are_sound(part, labels)

  // The time grows too fast for a larger part, and a single group has nothing left to join.
  if part.loops.size > max_loops_for_every_set or labels.all(label => label == labels[0]) { return }

  for indexes in indivisible_sets(part) { join(edit labels, part, indexes) }
}

spec fn lists_other_loops(crossed: [Set<Int>], loop_count: Int) -> Bool {
  crossed.size == loop_count and every index, others in crossed {
    every other in others { other != index and 0 <= other < loop_count }
  }
}

// For each loop, the others that it goes over or under.
fn crossed_loops(seen: Projection) -> List<Set<Int>> {
  claim lists_other_loops(result, seen.passes.size)

  var crossed = List.filled(seen.passes.size, Set<Int>())
  for crossing in seen.crossings {
    (a, b) = (crossing.over.ring_index, crossing.under.ring_index)
    if a != b {
      crossed[a].add(b)
      crossed[b].add(a)
    }
  }

  crossed
}

// Joins these loops if their polynomial as a link isn't 0, or they're a pair that colorings link.
fn try_set(edit labels: List<Int>, part: Model, indexes: [Int]) {
  proved require are_sound(part, labels), indexes.size >= 2, part.has_each_once(indexes)

  claim are_sound(part, labels)

  spec alone = clearest(part.only(indexes))
  claim if is_pair_linked_by_colorings(alone) or polynomial_of(alone).coefficients.size > 0 {
    every index in indexes { labels[index] == labels[indexes[0]] }
  }

  if indexes.all(index => labels[index] == labels[indexes[0]]) { return }

  seen = clearest(part.only(indexes))
  if is_pair_linked_by_colorings(seen) or not polynomial_of(seen).is_zero() {
    join(edit labels, part, indexes)
  }
}

// `indivisible_sets` finds these pairs too, but isn't run on a part of over eight loops. Such a
// part needs this test for a pair whose linking number and polynomial are both 0.
fn is_pair_linked_by_colorings(seen: Projection) -> Bool {
  claim result
    == (seen.passes.size == 2
      and Invariants.of(seen) is Invariants { loop_colorings: [a, b], model_colorings: both, .. }
      and both.exponent != a.exponent + b.exponent)

  if seen.passes.size != 2 { return false }
  Invariants { loop_colorings: own, model_colorings: together, .. } = Invariants.of(seen)
  together.exponent != own[0].exponent + own[1].exponent
}

fn join(edit labels: List<Int>, part: Model, indexes: [Int]) {
  proved require are_sound(part, labels), pass_some_test(part, indexes)

  claim are_sound(part, labels)
  claim every index in indexes { labels[index] == labels[indexes[0]] }

  joined = indexes.map(index => labels[index])
  labels = labels.map(label => if joined.has(label) { joined[0] } else { label })
}
