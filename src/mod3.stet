// Sparse linear equations modulo 3.

type Coefficient = Int where 1 <= it <= 2

pub type Equations {
  rows: List<Map<Int, Coefficient>>,  // Each says that a sum of unknowns is 0.
  rows_with: List<Set<Int>>,          // For each unknown, the rows that it's in.
}

pub fn Equations.new(unknown_count: Size) -> Equations {
  Equations { rows: [], rows_with: List.filled(unknown_count, Set<Int>()) }
}

// Adds the equation that these unknowns add up to 0. An unknown may be repeated.
pub fn Equations.add(edit self, unknowns: [Int]) {
  @rows.push(Map())
  for unknown in unknowns { @add_term(@rows.size - 1, unknown, 1) }
}

fn Equations.add_term(edit self, row: Int, unknown: Int, amount: Size) {
  total = ((@rows[row].get(unknown) else 0) + amount) % 3
  if total == 0 {
    @rows[row].swap_remove(unknown)
    @rows_with[unknown].swap_remove(row)
  } else {
    @rows[row][unknown] = total
    @rows_with[unknown].add(row)
  }
}

// Returns how many unknowns can be chosen freely, so that there are 3^result solutions.
pub fn Equations.free_count(take self) -> Size {
  // Eliminating the rarest unknown first keeps the rows short. An unknown is queued again whenever
  // its rows change, and entries that are out of date are skipped.
  var queue =
    Heap.of(List.filled_by(@rows_with.size, each => (@rows_with[each].size, each)), is_rarer)
  var free = @rows_with.size
  while queue.pop(is_rarer) is some((row_count, unknown)) {
    if row_count == 0 or row_count != @rows_with[unknown].size { continue }
    for changed in @eliminate(unknown) { queue.push((@rows_with[changed].size, changed), is_rarer) }
    free -= 1
  }

  free
}

fn is_rarer(a: (Int, Int), b: (Int, Int)) -> Bool { a < b }

// Cancels the unknown from every row by adding a multiple of the shortest, which empties that one.
// Returns the unknowns that were in it.
fn Equations.eliminate(edit self, unknown: Int) -> List<Int> {
  affected = @rows_with[unknown].keys()
  shortest = affected.min_by(row => @rows[row].size) else panic("the unknown is in a row")
  pivot = copy @rows[shortest]
  for row in affected {
    // Modulo 3, each coefficient is its own inverse, and 2 is -1.
    factor = 2 * @rows[row][unknown] * pivot[unknown]
    for other, coefficient in pivot { @add_term(row, other, factor * coefficient) }
  }

  @rows[shortest].shrink_to_fit()
  @rows_with[unknown].shrink_to_fit()
  pivot.keys()
}
