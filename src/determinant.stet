// Determinants of sparse matrices of polynomials, by Bareiss's elimination, which needs no
// fractions.
import ./polynomial { Polynomial }

// The terms in each column of a row are added up.
pub data Term { row: Size, column: Size, value: Polynomial }

// Bareiss rescales every row at every step. Here that waits until a step uses the row, so each row
// remembers the pivot that it was last scaled for. Entries that are 0 are left out.
data Row { entries: Map<Int, Polynomial>, scale: Polynomial }

type Matrix {
  rows: List<Row>,
  rows_with: List<Set<Int>>,  // For each column, the rows that have an entry in it.
  last_pivot: Polynomial,     // The determinant of the rows and columns that have been eliminated.
}

// How many coefficients a pivot has, and how many entries it would change. Short pivots come first,
// because a longer one lengthens every row that's used after it.
type Cost = (Int, Int)

const least_cost: Cost = (0, 0)

// Returns the determinant of a square matrix, or its negative.
pub fn determinant(size: Size, terms: [Term]) -> Polynomial {
  var matrix = Matrix(size, terms)

  // A column whose cost may have changed goes to the front of the queue, to be priced again.
  var queue = Heap.of(List.filled_by(size, column => (least_cost, column)), is_cheaper)
  var is_done = List.filled(size, false)
  while queue.pop(is_cheaper) is some((queued_cost, column)) {
    if is_done[column] { continue }
    (cost, row) = matrix.best_pivot(column) else return Polynomial.of([])
    if cost > queued_cost {
      queue.push((cost, column), is_cheaper)
    } else {
      is_done[column] = true
      for changed in matrix.eliminate(row, column) { queue.push((least_cost, changed), is_cheaper) }
    }
  }

  matrix.last_pivot
}

fn is_cheaper(a: (Cost, Int), b: (Cost, Int)) -> Bool { a < b }

fn Matrix.new(size: Size, terms: [Term]) -> Matrix {
  one = Polynomial.of([1])
  var matrix = Matrix {
    rows: List.filled(size, Row { entries: Map(), scale: one }),
    rows_with: List.filled(size, Set<Int>()),
    last_pivot: one,
  }

  for term in terms { matrix.add(term.row, term.column, term.value) }
  matrix
}

fn Matrix.add(edit self, row: Int, column: Int, value: Polynomial) {
  sum = @rows[row].entries.get(column)?.plus(value) else value
  if sum.is_zero() {
    @rows[row].entries.swap_remove(column)
    @rows_with[column].swap_remove(row)
  } else {
    @rows[row].entries[column] = sum
    @rows_with[column].add(row)
  }
}

// Returns a row and its cost, or none if the column is all zeros.
fn Matrix.best_pivot(self, column: Int) -> (Cost, Int)? {
  choices = @rows_with[column].map(row => {
    entries = @rows[row].entries
    changes = (entries.size - 1) * (@rows_with[column].size - 1)
    ((entries[column].coefficients.size, changes), row)
  })

  choices.min()
}

// Takes out a row and a column, and returns the other columns that the row had entries in.
fn Matrix.eliminate(edit self, row: Int, column: Int) -> List<Int> {
  Row { entries, scale } = @rows[row]
  var rest = Map.of_pairs(
    entries.map((each, value) => (each, exact_quotient(value.times(@last_pivot), scale)))
  )
  @rows[row].entries = Map()
  for each, _ in rest { @rows_with[each].swap_remove(row) }

  pivot = rest.swap_remove(column) else panic("the pivot is in its row")
  for other in @rows_with[column].keys() {
    factor = @rows[other].entries.swap_remove(column) else panic("the column lists just its rows")
    for _, edit value in @rows[other].entries { value = value.times(pivot) }
    for each, value in rest { @add(other, each, value.times(factor.negated())) }

    edit changed = @rows[other]
    for _, edit value in changed.entries { value = exact_quotient(value, changed.scale) }
    changed.scale = pivot
  }

  @rows_with[column] = Set()
  @last_pivot = pivot
  rest.keys()
}

fn exact_quotient(value: Polynomial, scale: Polynomial) -> Polynomial {
  value.divided_by(scale) else panic("every entry is a smaller determinant, so it has no fractions")
}
