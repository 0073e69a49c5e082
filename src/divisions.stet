// Finds the sets of loops that colorings hold together. Loops that lie apart are colored
// independently, so if a set comes apart, its count is the product of the two sides' counts.
import ./invariants { Invariants }
import ./model { Model }
import ./projection { clearest }

// Whether the counts rule out every way of dividing these loops into two sides.
spec fn resist_every_division(part: Model, rings: [Int]) -> Bool {
  every (one, other) in divisions(rings) {
    if is_product(part, rings, one, other) { one.is_empty() or other.is_empty() }
  }
}

spec fn is_product(part: Model, rings: [Int], one: [Int], other: [Int]) -> Bool {
  part.has_each_once(rings)
    and part.has_each_once(one)
    and part.has_each_once(other)
    and exponent(part, one) + exponent(part, other) == exponent(part, rings)
}

// With the others taken away, these loops have 3 to this power of colorings.
fn exponent(part: Model, rings: [Int]) -> Size {
  proved require part.has_each_once(rings)

  Invariants.of(clearest(part.only(rings))).model_colorings.exponent
}

// The sets of two or more loops whose colorings rule out every way of dividing them. This tries
// every set, so each further loop makes it take two or three times as long.
pub fn indivisible_sets(part: Model) -> List<List<Int>> {
  claim every rings in result {
    rings.size >= 2 and part.has_each_once(rings) and resist_every_division(part, rings)
  }

  sets = subsets(List.filled_by(part.loops.size, ring => ring))
  prove every rings in sets { part.has_each_once(rings) }
  exponents = Map.of(sets, rings => (rings, exponent(part, rings)))
  prove every rings, found in exponents {
    part.has_each_once(rings) and found == exponent(part, rings)
  }

  sets.filter(rings => {
    rings.size >= 2 and divisions(rings).all(((one, other)) => {
      one.is_empty() or other.is_empty() or exponents[one] + exponents[other] != exponents[rings]
    })
  })
}

// Each subset is the first side of just one division.
fn subsets(rings: [Int]) -> List<List<Int>> { divisions(rings).map(((one, _)) => one) }

// Every way to put each loop on one side or the other. The sides keep the loops' order.
fn divisions(rings: [Int]) -> List<(List<Int>, List<Int>)> {
  claim every side: SpecSet<Int> { result.has(divided(rings, side)) }
  claim if rings.all_distinct(ring => ring) {
    every (one, _) in result { are_some_of(one, rings) }
  }

  var found: List<(List<Int>, List<Int>)> = [([], [])]
  for done, ring in rings {
    invariant every side: SpecSet<Int> { found.has(divided(rings[..done], side)) }
    invariant if rings.all_distinct(each => each) {
      every (one, _) in found { are_some_of(one, rings[..done]) }
    }

    found = found.map(((one, other)) => (one + [ring], other))
      + found.map(((one, other)) => (one, other + [ring]))
  }

  found
}

spec fn divided(rings: [Int], side: SpecSet<Int>) -> ([Int], [Int]) {
  (rings.filter(ring => side.has(ring)), rings.filter(ring => not side.has(ring)))
}

spec fn are_some_of(chosen: [Int], rings: [Int]) -> Bool {
  chosen.all_distinct(ring => ring) and every ring in chosen { rings.has(ring) }
}
