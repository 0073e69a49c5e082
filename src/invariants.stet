// Linking numbers and three-color counts, which no bending of the loops can change.
import ./mod3 { Equations }
import ./projection { Crossing, Pass, Projection }

// A count of colorings, which is always a power of 3. It includes the three that use one color.
pub data Colorings { exponent: Size }

pub data Invariants {
  // By the positions of two loops, the earlier first. Pairs whose number is 0 are left out.
  linking_numbers: Map<(Int, Int), Int>,
  loop_colorings: List<Colorings>,  // Of each loop, with the others taken away.
  model_colorings: Colorings,
}

// Whether these are exactly the numbers that the diagram has.
pub spec fn Invariants.are_those_of(self, seen: Projection) -> Bool {
  are_linking_numbers(@linking_numbers, seen.crossings)
}

// A linking number is half the sum of the signs of the crossings between two loops.
spec fn are_linking_numbers(numbers: Map<(Int, Int), Int>, crossings: [Crossing]) -> Bool {
  every pair: (Int, Int) {
    match numbers.get(pair) {
      some(number) =>
        pair.0 < pair.1 and number != 0 and 2 * number == sum_of_signs(crossings, pair)
      none => pair.0 >= pair.1 or sum_of_signs(crossings, pair) == 0
    }
  }
}

spec fn sum_of_signs(crossings: [Crossing], pair: (Int, Int)) -> Int {
  crossings.sum(each => {
    (over, under) = (each.over.ring, each.under.ring)
    if pair == (over, under) or pair == (under, over) { each.sign } else { 0 }
  })
}

pub fn Invariants.of(seen: Projection) -> Invariants {
  claim result.are_those_of(seen)

  Invariants {
    linking_numbers: linking_numbers(seen),
    loop_colorings: seen.passes.map(trip => count_colorings([own_passes(seen, trip)])),
    model_colorings: count_colorings(seen.passes),
  }
}

fn linking_numbers(seen: Projection) -> Map<(Int, Int), Int> {
  claim are_linking_numbers(result, seen.crossings)

  var sums = Map<(Int, Int), Int>()
  for index, crossing in seen.crossings {
    invariant every pair: (Int, Int) {
      (sums.get(pair) else 0)
        == if pair.0 < pair.1 { sum_of_signs(seen.crossings[..index], pair) } else { 0 }
    }

    (a, b) = (crossing.over.ring, crossing.under.ring)
    if a != b {
      sums.get_or_insert((min(a, b), max(a, b)), 0) += crossing.sign
    }
  }

  if sums.any((_, sum) => sum % 2 != 0) { panic("two closed loops cross an even number of times") }
  nonzero_halves(sums)
}

fn nonzero_halves(sums: Map<(Int, Int), Int>) -> Map<(Int, Int), Int> {
  claim every pair: (Int, Int) {
    if sums.get(pair) is some(sum) and sum != 0 {
      result.get(pair) == sum / 2
    } else {
      not result.has(pair)
    }
  }

  var halves = Map<(Int, Int), Int>()
  for pair, sum in sums {
    if sum != 0 { halves[pair] = sum / 2 }
  }

  halves
}

fn own_passes(seen: Projection, trip: [Pass]) -> List<Pass> {
  trip.filter(pass => {
    crossing = seen.crossings[pass.crossing]
    crossing.over.ring == crossing.under.ring
  })
}

// An arc is an unbroken line of the diagram, and gets one of three colors. The three arcs at a
// crossing must be all alike or all different, which is when their colors add up to 0 modulo 3.
fn count_colorings(trips: [List<Pass>]) -> Colorings {
  var arcs_at = Map<Int, List<Int>>(), arc_count = 0
  for trip in trips {
    own_arcs = max(trip.count(pass => not pass.is_over), 1)
    var arc = 0
    for pass in trip {
      edit arcs = arcs_at.get_or_insert(pass.crossing, [])
      arcs.push(arc_count + arc)
      if not pass.is_over {
        arc = (arc + 1) % own_arcs
        arcs.push(arc_count + arc)
      }
    }

    arc_count += own_arcs
  }

  var equations = Equations(arc_count)
  for _, arcs in arcs_at { equations.add(arcs) }
  Colorings { exponent: equations.free_count() }
}
