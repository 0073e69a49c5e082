import ./braids { Braid, closure, crumpled, strand_count }
import ./determinant { plain_determinant }
import ./projection { project }
import ./view { views }

fn written(braid: Braid) -> Text {
  knot_coefficients(closure(braid)).map(each => "{each}").join(" ")
}

test "the prime knots with up to six crossings have their published polynomials" {
  expect written([]) == "1"
  expect written(braids.trefoil) == "1 -1 1"
  expect written(braids.figure_eight) == "-1 3 -1"
  expect written([1, 1, 1, 1, 1]) == "1 -1 1 -1 1"
  expect written([1, 1, 1, 2, -1, 2]) == "2 -3 2"
  expect written([1, 1, 2, -1, -3, 2, -3]) == "-2 5 -2"
  expect written([1, 1, 1, -2, 1, -2]) == "-1 3 -3 3 -1"
  expect written([1, 1, -2, 1, -2, -2]) == "1 -3 5 -3 1"
}

test "zeros between the coefficients are kept" {
  expect written([1, 2, 1, 2, 1, 2, 1, 2]) == "1 -1 0 1 0 -1 1"
}

test "coefficients too large for 64 bits are still exact" {
  // The sizes of this Turk's head's coefficients add up to 2 less than the 124th Lucas number.
  found = knot_coefficients(closure(List.filled_by(124, i => if i % 2 == 0 { 1 } else { -2 })))
  var sum = Integer.from_int(0)
  for each in found { sum = sum.add(each.abs()) }
  expect sum.decimal() == "82123488809519507169850805"
  expect found.any(each => each.to_int() is none) and found == found.reversed()
}

test "a link's polynomial can show what its linking numbers don't" {
  expect not polynomial_of(clearest(closure(braids.borromean_rings))).is_zero()
  expect polynomial_of(clearest(closure(each([1, -1], [2, 2], [1, 1, 1, 3, 3, 3])))).is_zero()
}

// Burau's way, which needs no diagram. Each twist mixes two rows of a matrix.
fn plain_polynomial(braid: Braid) -> Polynomial {
  (one, t, size) = (Polynomial.of([1]), Polynomial.of([0, 1]), strand_count(braid))
  identity = List.filled_by(size, i => List.filled_by(size, j => Polynomial.of([Int(i == j)])))
  var rows = copy identity
  for twist in braid {
    (left, right) = (twist.abs() - 1, twist.abs())
    (over, under) = if twist > 0 { (left, right) } else { (right, left) }
    share = if twist > 0 { t } else { one.divided_by(t) else panic("t has an inverse") }
    rows[under] = List.filled_by(size, j => {
      rows[under][j].times(share).plus(rows[over][j].times(one.plus(share.negated())))
    })

    rows.swap(left, right)
  }

  plain_determinant(List.filled_by(size - 1, i => {
    List.filled_by(size - 1, j => rows[i][j].plus(identity[i][j].negated()))
  }))
}

test "every view of a crumpled link gives what its braid does" (braid: Braid, seed: u32) {
  expected = plain_polynomial(braid)
  model = crumpled(braid, seed)
  for view in views {
    found = polynomial_of(project(model, view))
    expect [expected.coefficients, expected.negated().coefficients].has(found.coefficients)
  }
}
