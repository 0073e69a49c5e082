// Linking numbers and three-color counts, which no bending of the loops can change.
part proofs/invariants

import ./mod3 { Equations, Residue, add_up_to_zero, assignments, value_of }
import ./projection { Crossing, Pass, Projection }

// A count of colorings, which is always a power of 3. It includes the three that use one color.
pub data Colorings { exponent: Size }

pub data Invariants {
  // By the positions of two loops, the earlier first. Pairs whose number is 0 are left out.
  linking_numbers: Map<(Int, Int), Int>,
  loop_colorings: List<Colorings>,  // Of each loop, with the others taken away.
  model_colorings: Colorings,
}

// Whether these are exactly the numbers that the diagram has.
pub spec fn Invariants.are_those_of(self, seen: Projection) -> Bool {
  are_linking_numbers(@linking_numbers, seen.crossings)
    and 3.power(@model_colorings.exponent) == coloring_count(seen.passes)
    and @loop_colorings.size == seen.passes.size
    and every ring_index, own in @loop_colorings {
      3.power(own.exponent) == coloring_count([trip_alone(seen, ring_index)])
    }
}

// A linking number is half the sum of the signs of the crossings between two loops.
spec fn are_linking_numbers(numbers: Map<(Int, Int), Int>, crossings: [Crossing]) -> Bool {
  every pair: (Int, Int) {
    match numbers.get(pair) {
      some(number) =>
        pair.0 < pair.1 and number != 0 and 2 * number == sum_of_signs(crossings, pair)
      none => pair.0 >= pair.1 or sum_of_signs(crossings, pair) == 0
    }
  }
}

spec fn sum_of_signs(crossings: [Crossing], pair: (Int, Int)) -> Int {
  crossings.sum(each => {
    (over, under) = (each.over.ring_index, each.under.ring_index)
    if pair == (over, under) or pair == (under, over) { each.sign } else { 0 }
  })
}

// What's left of a loop's trip when the other loops are taken away.
spec fn trip_alone(seen: Projection, ring_index: Int) -> List<Pass> {
  trip = seen.passes.get(ring_index) else return []
  trip.filter(
    pass => seen.crossings.get(pass.crossing) is some(each)
      and each.over.ring_index == ring_index
      and each.under.ring_index == ring_index
  )
}

// An arc is an unbroken line of the diagram. This tries every way to give each one of three colors.
spec fn coloring_count(trips: [List<Pass>]) -> Int {
  assignments(total_arcs(trips)).count(colors => is_coloring(trips, colors))
}

// A place on a loop, just before the pass with that index.
spec data Place { ring_index: Int, index: Int }

// The three arcs at each crossing must be all alike or all different.
spec fn is_coloring(trips: [List<Pass>], colors: [Residue]) -> Bool {
  every over: Place {
    every under: Place {
      if goes_over(trips, over, under) { obeys_rule(trips, colors, over, under) }
    }
  }
}

spec fn obeys_rule(trips: [List<Pass>], colors: [Residue], over: Place, under: Place) -> Bool {
  a = value_of(colors, arc_at(trips, over.ring_index, over.index))
  b = value_of(colors, arc_at(trips, under.ring_index, under.index))
  c = value_of(colors, arc_at(trips, under.ring_index, under.index + 1))
  (a == b and b == c) or (a != b and b != c and a != c)
}

spec fn goes_over(trips: [List<Pass>], over: Place, under: Place) -> Bool {
  (some(upper), some(lower)) = (pass_at(trips, over), pass_at(trips, under)) else return false
  upper.crossing == lower.crossing and upper.is_over and not lower.is_over
}

spec fn pass_at(trips: [List<Pass>], place: Place) -> Pass? {
  (try trips.get(place.ring_index)).get(place.index)
}

// Arcs are numbered loop by loop. A new one starts at each underpass, and a loop ends on the one
// that it started on.
spec fn arc_at(trips: [List<Pass>], ring_index: Int, index: Int) -> Int {
  if not (0 <= ring_index < trips.size and 0 <= index <= trips[ring_index].size) { return 0 }
  total_arcs(trips[..ring_index])
    + underpasses(trips[ring_index][..index]) % arcs_of(trips[ring_index])
}

spec fn total_arcs(trips: [List<Pass>]) -> Int { trips.sum(trip => arcs_of(trip)) }
spec fn arcs_of(trip: [Pass]) -> Int { max(underpasses(trip), 1) }
spec fn underpasses(trip: [Pass]) -> Int { trip.count(pass => not pass.is_over) }

pub fn Invariants.of(seen: Projection) -> Invariants {
  claim result.are_those_of(seen)

  proof all_passes_are_paired(seen)
  Invariants {
    linking_numbers: linking_numbers(seen),
    loop_colorings: List.filled_by(seen.passes.size, ring_index => own_colorings(seen, ring_index)),
    model_colorings: count_colorings(seen.passes),
  }
}

pub fn linking_numbers(seen: Projection) -> Map<(Int, Int), Int> {
  claim are_linking_numbers(result, seen.crossings)

  var sums = Map<(Int, Int), Int>()
  for index, crossing in seen.crossings {
    invariant every pair: (Int, Int) {
      (sums.get(pair) else 0)
        == if pair.0 < pair.1 { sum_of_signs(seen.crossings[..index], pair) } else { 0 }
    }

    (a, b) = (crossing.over.ring_index, crossing.under.ring_index)
    if a != b {
      sums.get_or_insert((min(a, b), max(a, b)), 0) += crossing.sign
    }
  }

  if sums.any((_, sum) => sum % 2 != 0) { panic("two closed loops cross an even number of times") }
  nonzero_halves(sums)
}

fn nonzero_halves(sums: Map<(Int, Int), Int>) -> Map<(Int, Int), Int> {
  claim every pair: (Int, Int) {
    if sums.get(pair) is some(sum) and sum != 0 {
      result.get(pair) == sum / 2
    } else {
      not result.has(pair)
    }
  }

  var halves = Map<(Int, Int), Int>()
  for pair, sum in sums {
    if sum != 0 { halves[pair] = sum / 2 }
  }

  halves
}

fn own_colorings(seen: Projection, ring_index: Size) -> Colorings {
  claim 3.power(result.exponent) == coloring_count([trip_alone(seen, ring_index)])

  own_passes = seen.passes[ring_index].filter(pass => {
    crossing = seen.crossings[pass.crossing]
    crossing.over.ring_index == crossing.under.ring_index
  })

  prove own_passes == trip_alone(seen, ring_index)
  proof own_passes_are_paired(seen, ring_index)
  count_colorings([own_passes])
}

// Three colors are all alike or all different just when they add up to 0 modulo 3.
fn count_colorings(trips: [List<Pass>]) -> Colorings {
  proved require are_paired(trips)

  claim 3.power(result.exponent) == coloring_count(trips)

  (arcs_at, arc_count) = number_arcs(trips)
  var equations = Equations(arc_count)
  for _, arcs in arcs_at {
    invariant equations.unknown_count() == arc_count
    invariant every colors in assignments(arc_count) {
      equations.are_solved_by(colors)
        == every crossing, met in arcs_at { _rest.has(crossing) or add_up_to_zero(met, colors) }
    }

    equations.add(arcs)
  }

  prove every colors in assignments(arc_count) {
    equations.are_solved_by(colors) == is_coloring(trips, colors)
  } by {
    sums_decide_colorings(trips, arcs_at, colors)
  }

  Colorings { exponent: equations.free_count() }
}

// Returns the three arcs at each crossing, and how many arcs there are.
fn number_arcs(trips: [List<Pass>]) -> (Map<Int, List<Int>>, Int) {
  claim has_arcs_before(trips, result.0, trips.size, 0) and result.1 == total_arcs(trips)

  var arcs_at = Map<Int, List<Int>>(), arc_count = 0
  for ring_index, trip in trips {
    invariant has_arcs_before(trips, arcs_at, ring_index, 0)
      and arc_count == total_arcs(trips[..ring_index])

    own_arcs = max(trip.count(pass => not pass.is_over), 1)
    var arc = 0
    for index, pass in trip {
      invariant arc == underpasses(trip[..index]) % own_arcs
      invariant has_arcs_before(trips, arcs_at, ring_index, index)

      prove arc_count + arc == arc_at(trips, ring_index, index)
      edit arcs = arcs_at.get_or_insert(pass.crossing, [])
      arcs.push(arc_count + arc)
      if not pass.is_over {
        arc = (arc + 1) % own_arcs
        prove arc == underpasses(trip[..index + 1]) % own_arcs
        prove arc_count + arc == arc_at(trips, ring_index, index + 1)
        arcs.push(arc_count + arc)
      }
    }

    arc_count += own_arcs
  }

  (arcs_at, arc_count)
}
