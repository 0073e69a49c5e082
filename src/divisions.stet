// Finds the sets of loops that colorings hold together. Loops that lie apart are colored
// independently, so if a set comes apart, its count is the product of the two sides' counts.
import ./invariants { Invariants }
import ./model { Model }
import ./projection { clearest }

// Whether the counts rule out every way of dividing these loops into two sides.
spec fn resist_every_division(part: Model, indexes: [Int]) -> Bool {
  every (one, other) in divisions(indexes) {
    if is_product(part, indexes, one, other) { one.is_empty() or other.is_empty() }
  }
}

spec fn is_product(part: Model, indexes: [Int], one: [Int], other: [Int]) -> Bool {
  part.has_each_once(indexes)
    and part.has_each_once(one)
    and part.has_each_once(other)
    and exponent(part, one) + exponent(part, other) == exponent(part, indexes)
}

// With the others taken away, these loops have 3 to this power of colorings.
fn exponent(part: Model, indexes: [Int]) -> Size {
  proved require part.has_each_once(indexes)

  Invariants.of(clearest(part.only(indexes))).model_colorings.exponent
}

// The sets of two or more loops whose colorings rule out every way of dividing them. This tries
// every set, so each further loop makes it take two or three times as long.
pub fn indivisible_sets(part: Model) -> List<List<Int>> {
  claim every indexes in result {
    indexes.size >= 2 and part.has_each_once(indexes) and resist_every_division(part, indexes)
  }

  sets = subsets(List.filled_by(part.loops.size, index => index))
  prove every indexes in sets { part.has_each_once(indexes) }
  exponents = Map.of(sets, indexes => (indexes, exponent(part, indexes)))
  prove every indexes, found in exponents {
    part.has_each_once(indexes) and found == exponent(part, indexes)
  }

  sets.filter(indexes => {
    indexes.size >= 2 and divisions(indexes).all(((one, other)) => {
      one.is_empty() or other.is_empty() or exponents[one] + exponents[other] != exponents[indexes]
    })
  })
}

// Each subset is the first side of just one division.
fn subsets(indexes: [Int]) -> List<List<Int>> { divisions(indexes).map(((one, _)) => one) }

// Every way to put each loop on one side or the other. The sides keep the loops' order.
fn divisions(indexes: [Int]) -> List<(List<Int>, List<Int>)> {
  claim every side: SpecSet<Int> { result.has(divided(indexes, side)) }
  claim if indexes.all_distinct(index => index) {
    every (one, _) in result { are_some_of(one, indexes) }
  }

  var found: List<(List<Int>, List<Int>)> = [([], [])]
  for done, index in indexes {
    invariant every side: SpecSet<Int> { found.has(divided(indexes[..done], side)) }
    invariant if indexes.all_distinct(each => each) {
      every (one, _) in found { are_some_of(one, indexes[..done]) }
    }

    found = found.map(((one, other)) => (one + [index], other))
      + found.map(((one, other)) => (one, other + [index]))
  }

  found
}

spec fn divided(indexes: [Int], side: SpecSet<Int>) -> ([Int], [Int]) {
  (indexes.filter(index => side.has(index)), indexes.filter(index => not side.has(index)))
}

spec fn are_some_of(chosen: [Int], indexes: [Int]) -> Bool {
  chosen.all_distinct(index => index) and every index in chosen { indexes.has(index) }
}
