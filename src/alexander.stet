// Alexander's polynomial of a knot, and its one-variable form for a link.
import big { Integer }
import ./determinant { Term, determinant }
import ./model { Model }
import ./polynomial { Polynomial }
import ./projection { Projection, clearest }

// The coefficients of a model's only loop, with the signs that make them add up to 1.
pub fn knot_coefficients(knot: Model) -> List<Integer> {
  require knot.loops.size == 1

  found = polynomial_of(clearest(knot))
  match found.at_one().to_int() {
    some(1) => found.coefficients
    some(-1) => found.negated().coefficients
    else => panic("a knot's polynomial is 1 or -1 at t = 1")
  }
}

// Another view of the same loops can only change the result's sign, or multiply it by a power of t.
// It's 0 if the loops come apart.
pub fn polynomial_of(seen: Projection) -> Polynomial {
  arc_counts = seen.passes.map(trip => trip.count(pass => not pass.is_over))
  if arc_counts.has(0) {
    // A loop that never goes under lifts off the page as a plain ring.
    return Polynomial.of(if seen.passes.size == 1 { [1] } else { [] })
  }

  // Each crossing has a row, and each arc between two underpasses has a column. The row says that
  // the arc on the upper strand's left is t times the one on its right, plus 1 - t times its own.
  var terms = List<Term>(), first_arc = 0
  for ring_index, trip in seen.passes {
    var arc = first_arc
    for pass in trip {
      row = pass.crossing
      if pass.is_over {
        terms.push(Term { row, column: arc, value: Polynomial.of([1, -1]) })
      } else {
        comes_from_right = seen.crossings[row].sign > 0
        terms.push(Term { row, column: arc, value: lower_term(comes_from_right) })
        arc = first_arc + (arc - first_arc + 1) % arc_counts[ring_index]
        terms.push(Term { row, column: arc, value: lower_term(not comes_from_right) })
      }
    }

    first_arc += arc_counts[ring_index]
  }

  // Any one row and any one column follow from the others.
  size = seen.crossings.size - 1
  determinant(size, terms.filter(term => term.row < size and term.column < size))
}

fn lower_term(is_on_right: Bool) -> Polynomial {
  if is_on_right { Polynomial.of([0, 1]) } else { Polynomial.of([-1]) }
}
