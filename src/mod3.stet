// Sparse linear equations modulo 3.
part proofs/mod3

pub type Residue = Int where 0 <= it <= 2
type Coefficient = Int where 1 <= it <= 2

pub type Equations {
  rows: List<Map<Int, Coefficient>>,  // Each says that a sum of unknowns is 0.
  rows_with: List<Set<Int>>,          // For each unknown, the rows that it's in.
}
  claim every row: Int {
    every unknown: Int {
      (@rows.get(row) is some(terms) and terms.has(unknown))
        == (@rows_with.get(unknown) is some(listed) and listed.has(row))
    }
  }

// Every way to give each of that many unknowns a value.
pub spec fn assignments(count: Int) -> [List<Residue>] {
  claim every values in result { values.size == max(count, 0) }

  variations(range_list(0, count).map(_ => Residue(0)), count)
}

// Every way to change the first `count` of these values.
spec fn variations(values: [Residue], count: Int) -> [List<Residue>] {
  decreases count
  claim every each in result { each.size == values.size }

  if not (0 < count <= values.size) { return [values] }
  variations(values.with_item_at(count - 1, 0), count - 1)
    + variations(values.with_item_at(count - 1, 1), count - 1)
    + variations(values.with_item_at(count - 1, 2), count - 1)
}

pub spec fn add_up_to_zero(unknowns: [Int], values: [Residue]) -> Bool {
  unknowns.sum(unknown => value_of(values, unknown)) % 3 == 0
}

pub spec fn value_of(values: [Residue], unknown: Int) -> Int {
  claim 0 <= result <= 2

  values.get(unknown) else 0
}

pub spec fn Equations.unknown_count(self) -> Int { @rows_with.size }

pub spec fn Equations.solution_count(self) -> Int {
  assignments(@unknown_count()).count(values => @are_solved_by(values))
}

pub spec fn Equations.are_solved_by(self, values: [Residue]) -> Bool {
  every row in 0..@rows.size { @total(row, values, @unknown_count()) % 3 == 0 }
}

// The sum of a row's terms in the first `count` unknowns.
spec fn Equations.total(self, row: Int, values: [Residue], count: Int) -> Int {
  decreases count
  claim result >= 0

  if count <= 0 { return 0 }
  @total(row, values, count - 1) + @coefficient(row, count - 1) * value_of(values, count - 1)
}

spec fn Equations.coefficient(self, row: Int, unknown: Int) -> Int {
  claim 0 <= result <= 2

  terms = @rows.get(row) else return 0
  terms.get(unknown) else 0
}

pub fn Equations.new(unknown_count: Size) -> Equations {
  claim result.unknown_count() == unknown_count
  claim every values in assignments(unknown_count) { result.are_solved_by(values) }

  Equations { rows: [], rows_with: List.filled(unknown_count, Set<Int>()) }
}

// Adds the equation that these unknowns add up to 0. An unknown may be repeated.
pub fn Equations.add(edit self, unknowns: [Int]) {
  claim @unknown_count() == (old self).unknown_count()
  claim every values in assignments(@unknown_count()) {
    @are_solved_by(values)
      == ((old self).are_solved_by(values) and add_up_to_zero(unknowns, values))
  }

  @rows.push(Map())
  for index, unknown in unknowns {
    invariant has_new_row(old self, self, unknowns[..index])

    @add_term(@rows.size - 1, unknown, 1)
  }

  prove every values in assignments(@unknown_count()) {
    @are_solved_by(values)
      == ((old self).are_solved_by(values) and add_up_to_zero(unknowns, values))
  } by {
    new_row_is_its_equation(old self, self, unknowns, values)
  }
}

fn Equations.add_term(edit self, row: Int, unknown: Int, amount: Size) {
  claim have_same_size(old self, self) and 0 <= unknown < @unknown_count()
  claim @coefficient(row, unknown) == ((old self).coefficient(row, unknown) + amount) % 3
  claim every other_row: Int {
    every other: Int {
      (other_row == row and other == unknown)
        or @coefficient(other_row, other) == (old self).coefficient(other_row, other)
    }
  }

  claim every other, listed in @rows_with {
    other == unknown or listed.size == (old @rows_with)[other].size
  }

  total = ((@rows[row].get(unknown) else 0) + amount) % 3
  if total == 0 {
    @rows[row].swap_remove(unknown)
    @rows_with[unknown].swap_remove(row)
  } else {
    @rows[row][unknown] = total
    @rows_with[unknown].add(row)
  }
}

// Returns how many unknowns can be chosen freely.
pub fn Equations.free_count(take self) -> Size {
  claim 3.power(result) == (old self).solution_count()

  // Eliminating the rarest unknown first keeps the rows short. An unknown is queued again whenever
  // its rows change, and entries that are out of date are skipped.
  var queue =
    Heap.of(List.filled_by(@rows_with.size, each => (@rows_with[each].size, each)), is_rarer)
  var free = @rows_with.size
  while queue.pop(is_rarer) is some((row_count, unknown)) {
    invariant free <= @unknown_count() and @unknown_count() == (old self).unknown_count()
    invariant @solution_count() == (old self).solution_count() * 3.power(@unknown_count() - free)
    invariant every each, listed in @rows_with {
      listed.size == 0 or queue.items().has((listed.size, each))
    }

    if row_count == 0 or row_count != @rows_with[unknown].size { continue }
    prove every each, listed in @rows_with {
      each == unknown or listed.size == 0 or queue.items().has((listed.size, each))
    }

    changed = @eliminate(unknown)
    for index, other in changed {
      invariant every each, listed in @rows_with {
        listed.size == 0 or queue.items().has((listed.size, each)) or changed[index..].has(each)
      }

      queue.push((@rows_with[other].size, other), is_rarer)
    }

    free -= 1
  }

  proof empty_rows_allow_everything(self)
  proof powers_cancel((old self).solution_count(), @unknown_count(), free)
  free
}

fn is_rarer(a: (Int, Int), b: (Int, Int)) -> Bool { a < b }

// Cancels the unknown from every row by adding a multiple of the shortest, which empties that one.
// Returns the unknowns that were in it.
fn Equations.eliminate(edit self, unknown: Int) -> List<Int> {
  // The other unknowns used to decide this one's value, and now it can have any.
  claim have_same_size(old self, self) and @solution_count() == 3 * (old self).solution_count()
  claim result.has(unknown)
  claim every other, listed in @rows_with {
    result.has(other) or listed.size == (old @rows_with)[other].size
  }

  spec was = old self
  affected = @rows_with[unknown].keys()
  shortest = affected.min_by(row => @rows[row].size) else panic("the unknown is in a row")
  pivot = copy @rows[shortest]
  for index, row in affected {
    invariant have_same_size(was, self)
    invariant every other, listed in @rows_with {
      pivot.has(other) or listed.size == was.rows_with[other].size
    }

    invariant every each: Int {
      every other: Int {
        @coefficient(each, other)
          == if affected[..index].has(each) {
            canceled(was, shortest, unknown, each, other)
          } else {
            was.coefficient(each, other)
          }
      }
    }

    // Modulo 3, each coefficient is its own inverse, and 2 is -1.
    @add_multiple(row, pivot, factor: 2 * @rows[row][unknown] * pivot[unknown])
  }

  prove every row in 0..@rows.size {
    affected.has(row) or factor_for(was, shortest, unknown, row) == 0
  }

  prove Elimination { was, now: self, pivot: shortest, unknown }.is_valid()
  spec roomy = self
  @rows[shortest].shrink_to_fit()
  @rows_with[unknown].shrink_to_fit()
  prove every row in 0..@rows.size {
    every other in 0..@unknown_count() { @coefficient(row, other) == roomy.coefficient(row, other) }
  }

  proof eliminating_triples_solutions(Elimination { was, now: self, pivot: shortest, unknown })
  pivot.keys()
}

fn Equations.add_multiple(edit self, row: Int, terms: Map<Int, Coefficient>, factor: Size) {
  claim has_added(old self, self, row, terms, factor, _ => true)

  for unknown, coefficient in terms {
    invariant has_added(old self, self, row, terms, factor, other => not _rest.has(other))

    @add_term(row, unknown, factor * coefficient)
  }
}
