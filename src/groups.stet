// Finds which of a part's loops are held together. Loops are named by their positions in the part.
import ./alexander { polynomial_of }
import ./divisions { held_by_colorings }
import ./invariants { Invariants, linking_numbers }
import ./model { Model }
import ./projection { Projection, clearest }

// In a part of up to this many loops, the colorings of every set of them are counted.
const max_loops_for_every_set = 8

// Whether the numbers show that these loops can't be pulled apart.
spec fn are_shown_held(part: Model, rings: [Int]) -> Bool {
  rings.size >= 2
    and part.has_each_once(rings)
    and ((rings is [a, b] and linking_numbers(clearest(part)).has((a, b)))
      or are_held(part.only(rings))
      or (part.loops.size <= max_loops_for_every_set
        and held_by_colorings(part).any(held => held == rings)))
}

// Whether the numbers allow that the loops on this side might come away from the rest.
spec fn might_come_away(part: Model, side: SpecSet<Int>) -> Bool {
  every rings: List<Int> {
    if are_shown_held(part, rings) {
      every ring in rings { side.has(ring) == side.has(rings[0]) }
    }
  }
}

// Whether every way of dividing a group is ruled out by the numbers.
spec fn are_sound(part: Model, labels: [Int]) -> Bool {
  labels.size == part.loops.size and every side: SpecSet<Int> {
    if might_come_away(part, side) {
      every a, one in labels {
        every b, other in labels { one != other or side.has(a) == side.has(b) }
      }
    }
  }
}

// Returns a label for each loop. Loops with the same label are one group.
pub fn groups_of(part: Model) -> List<Int> {
  claim are_sound(part, result)

  seen = clearest(part)
  var labels = List.filled_by(part.loops.size, ring => ring)
  for (a, b), _ in linking_numbers(seen) { join(edit labels, part, [a, b]) }

  // Loops that don't cross in this view come apart, so no number can show that they're held. That
  // leaves the pairs that cross, and the threes in which one loop crosses both the others.
  crossed = crossed_loops(seen)
  for ring, others in crossed {
    for other in others {
      if ring < other { join_if_held(edit labels, part, [ring, other]) }
    }
  }

  for ring, others in crossed {
    for a in others {
      for b in others {
        // If all three cross each other, they're only tried from the first.
        if a < b and (ring < a or not crossed[a].has(b)) {
          join_if_held(edit labels, part, [a, ring, b])
        }
      }
    }
  }

  if part.loops.size > 3 {
    join_if_held(edit labels, part, List.filled_by(part.loops.size, ring => ring))
  }

  if part.loops.size <= max_loops_for_every_set and labels.any(label => label != labels[0]) {
    for rings in held_by_colorings(part) {
      invariant are_sound(part, labels)

      join(edit labels, part, rings)
    }
  }

  labels
}

// For each loop, the others that it goes over or under.
fn crossed_loops(seen: Projection) -> List<Set<Int>> {
  claim result.size == seen.passes.size
  claim every ring, others in result {
    every other in others { other != ring and 0 <= other < result.size }
  }

  var crossed = List.filled(seen.passes.size, Set<Int>())
  for crossing in seen.crossings {
    (a, b) = (crossing.over.ring, crossing.under.ring)
    if a != b {
      crossed[a].add(b)
      crossed[b].add(a)
    }
  }

  crossed
}

fn join_if_held(edit labels: List<Int>, part: Model, rings: [Int]) {
  proved require are_sound(part, labels), rings.size >= 2, part.has_each_once(rings)

  claim are_sound(part, labels)

  is_one_group = rings.all(ring => labels[ring] == labels[rings[0]])
  if not is_one_group and are_held(part.only(rings)) { join(edit labels, part, rings) }
}

// Whether colorings or the polynomial show that none of the model's loops come apart from the rest.
fn are_held(model: Model) -> Bool {
  claim if model.loops.size == 2
      and Invariants.of(clearest(model))
        is Invariants { loop_colorings: [a, b], model_colorings: both, .. }
      and both.exponent != a.exponent + b.exponent {
    result
  } else {
    result == (polynomial_of(clearest(model)).coefficients.size > 0)
  }

  seen = clearest(model)
  if model.loops.size == 2 {
    Invariants { loop_colorings: own, model_colorings: together, .. } = Invariants.of(seen)
    if together.exponent != own[0].exponent + own[1].exponent { return true }
  }

  not polynomial_of(seen).is_zero()
}

fn join(edit labels: List<Int>, part: Model, rings: [Int]) {
  proved require are_sound(part, labels), are_shown_held(part, rings)

  claim are_sound(part, labels)

  joined = rings.map(ring => labels[ring])
  labels = labels.map(label => if joined.has(label) { joined[0] } else { label })
}
