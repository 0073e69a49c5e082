import random

// Expands along the first row.
pub fn plain_determinant(rows: [List<Polynomial>]) -> Polynomial {
  first = rows.first() else return Polynomial.of([1])
  var sum = Polynomial.of([])
  for column, entry in first {
    minor = plain_determinant(rows[1..].map(row => row[..column] + row[column + 1..]))
    sum = sum.plus(entry.times(if column % 2 == 0 { minor } else { minor.negated() }))
  }

  sum
}

type Side = Size where it <= 5
type TermCount = Size where it <= 30

test "agrees with expanding along rows" (size: Side, count: TermCount, seed: u32) {
  var rng = random.new(seed), terms = List<Term>()
  var rows = List.filled(size, List.filled(size, Polynomial.of([])))
  for _ in 0..if size == 0 { 0 } else { size + count } {
    (row, column) = (rng.below(size), rng.below(size))
    value = Polynomial.of(List.filled_by(1 + rng.below(3), _ => rng.below(5) - 2))
    terms.push(Term { row, column, value })
    rows[row][column] = rows[row][column].plus(value)
  }

  expected = plain_determinant(rows)
  expect [expected, expected.negated()].has(determinant(size, terms))
}

test "rows that cancel give 0" {
  (a, b) = (Polynomial.of([1, -1]), Polynomial.of([2, 0, 3]))
  terms = [(0, 0, a), (0, 1, b), (1, 0, a.times(b)), (1, 1, b.times(b))]
  expect determinant(2, terms.map(((row, column, value)) => Term { row, column, value })).is_zero()
}
