// Why adding a row adds its equation, and why each elimination triples the number of solutions.
part of mod3

spec fn have_same_size(was: Equations, now: Equations) -> Bool {
  now.rows.size == was.rows.size and now.unknown_count() == was.unknown_count()
}

spec fn has_new_row(was: Equations, now: Equations, unknowns: [Int]) -> Bool {
  now.rows.size == was.rows.size + 1
    and now.unknown_count() == was.unknown_count()
    and (every unknown in unknowns { 0 <= unknown < was.unknown_count() })
    and every row in 0..now.rows.size {
      every unknown in 0..now.unknown_count() {
        now.coefficient(row, unknown)
          == if row == was.rows.size {
            unknowns.count_of(unknown) % 3
          } else {
            was.coefficient(row, unknown)
          }
      }
    }
}

proof fn new_row_is_its_equation(
  was: Equations,
  now: Equations,
  unknowns: [Int],
  values: [Residue],
) {
  require has_new_row(was, now, unknowns)

  claim now.are_solved_by(values)
    == (was.are_solved_by(values) and add_up_to_zero(unknowns, values))

  new_row_total(was, now, unknowns, values, now.unknown_count())
}

spec fn sum_below(unknowns: [Int], values: [Residue], limit: Int) -> Int {
  claim result >= 0

  unknowns.sum(unknown => if unknown < limit { value_of(values, unknown) } else { 0 })
}

proof fn sum_below_next(unknowns: [Int], values: [Residue], limit: Int) {
  claim sum_below(unknowns, values, limit + 1)
    == sum_below(unknowns, values, limit) + unknowns.count_of(limit) * value_of(values, limit)

  if unknowns.size > 0 { sum_below_next(unknowns[..unknowns.size - 1], values, limit) }
}

proof fn new_row_total(
  was: Equations,
  now: Equations,
  unknowns: [Int],
  values: [Residue],
  count: Int,
) {
  require has_new_row(was, now, unknowns), count <= now.unknown_count()
  decreases count

  claim now.total(was.rows.size, values, count) % 3 == sum_below(unknowns, values, count) % 3

  if count > 0 {
    new_row_total(was, now, unknowns, values, count - 1)
    sum_below_next(unknowns, values, count - 1)
  }
}

proof fn remainders_add(a: Int, b: Int, coefficient: Int, value: Int) {
  require a >= 0, b >= 0, a % 3 == b % 3, coefficient >= 0, 0 <= value <= 2

  claim (a + (coefficient % 3) * value) % 3 == (b + coefficient * value) % 3
}

// Whether the only change is that the row has gained a multiple of the terms that are done.
spec fn has_added(
  was: Equations,
  now: Equations,
  row: Int,
  terms: Map<Int, Coefficient>,
  factor: Int,
  is_done: fn(Int) -> Bool,
) -> Bool {
  have_same_size(was, now)
    and (every unknown, listed in now.rows_with {
      terms.has(unknown) or listed.size == was.rows_with[unknown].size
    })
    and every each: Int {
      every unknown: Int {
        now.coefficient(each, unknown)
          == if each == row and terms.get(unknown) is some(term) and is_done(unknown) {
            (was.coefficient(each, unknown) + factor * term) % 3
          } else {
            was.coefficient(each, unknown)
          }
      }
    }
}

// How many times the pivot row is added to this one.
spec fn factor_for(was: Equations, pivot: Int, unknown: Int, row: Int) -> Int {
  claim result is 0 | 2 | 4 | 8

  2 * was.coefficient(row, unknown) * was.coefficient(pivot, unknown)
}

spec fn canceled(was: Equations, pivot: Int, unknown: Int, row: Int, other: Int) -> Int {
  (
    was.coefficient(row, other)
      + factor_for(was, pivot, unknown, row) * was.coefficient(pivot, other)
  ) % 3
}

// The equations before and after an unknown is canceled by the row `pivot`.
spec data Elimination { was: Equations, now: Equations, pivot: Int, unknown: Int }

spec fn Elimination.factor(self, row: Int) -> Int { factor_for(@was, @pivot, @unknown, row) }

spec fn Elimination.is_valid(self) -> Bool {
  have_same_size(@was, @now)
    and 0 <= @unknown < @was.unknown_count()
    and @was.coefficient(@pivot, @unknown) != 0
    and every row in 0..@was.rows.size {
      every other in 0..@was.unknown_count() {
        @now.coefficient(row, other) == canceled(@was, @pivot, @unknown, row, other)
      }
    }
}

proof fn totals_combine(step: Elimination, row: Int, values: [Residue], count: Int) {
  require step.is_valid(), 0 <= row < step.was.rows.size, count <= step.was.unknown_count()
  decreases count

  claim step.now.total(row, values, count) % 3
    == (
      step.was.total(row, values, count)
        + step.factor(row) * step.was.total(step.pivot, values, count)
    ) % 3

  if count > 0 {
    (last, factor) = (count - 1, step.factor(row))
    totals_combine(step, row, values, last)
    remainders_add(
      step.now.total(row, values, last),
      step.was.total(row, values, last) + factor * step.was.total(step.pivot, values, last),
      step.was.coefficient(row, last) + factor * step.was.coefficient(step.pivot, last),
      value_of(values, last),
    )
  }
}

proof fn total_with_value(
  equations: Equations,
  row: Int,
  values: [Residue],
  unknown: Int,
  value: Residue,
  count: Int,
) {
  require 0 <= unknown < values.size
  decreases count

  claim equations.total(row, values.with_item_at(unknown, value), count)
      - equations.total(row, values, count)
    == if unknown < count {
      equations.coefficient(row, unknown) * (value - values[unknown])
    } else {
      0
    }

  if count > 0 {
    total_with_value(equations, row, values, unknown, value, count - 1)
  }
}

// The old equations say just what the new ones and the pivot row do.
proof fn only_pivot_is_lost(step: Elimination, values: [Residue]) {
  require step.is_valid()

  claim step.was.are_solved_by(values)
    == (step.now.are_solved_by(values)
      and step.was.total(step.pivot, values, step.was.unknown_count()) % 3 == 0)

  count = step.was.unknown_count()
  if step.was.total(step.pivot, values, count) % 3 == 0 {
    prove every row in 0..step.was.rows.size {
      step.now.total(row, values, count) % 3 == step.was.total(row, values, count) % 3
    } by {
      totals_combine(step, row, values, count)
    }
  }
}

proof fn unknown_is_free(step: Elimination, values: [Residue], value: Residue) {
  require step.is_valid(), values.size == step.was.unknown_count()

  claim step.now.are_solved_by(values.with_item_at(step.unknown, value))
    == step.now.are_solved_by(values)

  prove every row in 0..step.now.rows.size {
    step.now.total(row, values.with_item_at(step.unknown, value), values.size)
      == step.now.total(row, values, values.size)
  } by {
    prove step.now.coefficient(row, step.unknown) == 0
  }
}

// How many solutions come from changing the first `count` of these values.
spec fn solutions_from(equations: Equations, values: [Residue], count: Int) -> Int {
  decreases count
  claim result == variations(values, count).count(each => equations.are_solved_by(each))

  if not (0 < count <= values.size) { return Int(equations.are_solved_by(values)) }
  solutions_from(equations, values.with_item_at(count - 1, 0), count - 1)
    + solutions_from(equations, values.with_item_at(count - 1, 1), count - 1)
    + solutions_from(equations, values.with_item_at(count - 1, 2), count - 1)
}

// Whether the old equations have as many solutions over all three values of the unknown as the new
// ones have for each.
spec fn is_shared_out(step: Elimination, values: [Residue], count: Int) -> Bool {
  if not (0 <= step.unknown < values.size) { return false }
  (zero, one, two) = (
    values.with_item_at(step.unknown, 0),
    values.with_item_at(step.unknown, 1),
    values.with_item_at(step.unknown, 2),
  )
  total = solutions_from(step.was, zero, count)
    + solutions_from(step.was, one, count)
    + solutions_from(step.was, two, count)
  solutions_from(step.now, zero, count) == total
    and solutions_from(step.now, one, count) == total
    and solutions_from(step.now, two, count) == total
}

proof fn pivot_allows_one_value(step: Elimination, values: [Residue]) {
  require step.is_valid(), values.size == step.was.unknown_count()

  claim is_shared_out(step, values, 0)

  solved_with_value(step, values, 0)
  solved_with_value(step, values, 1)
  solved_with_value(step, values, 2)
}

proof fn solved_with_value(step: Elimination, values: [Residue], value: Residue) {
  require step.is_valid(), values.size == step.was.unknown_count()

  claim solutions_from(step.now, values.with_item_at(step.unknown, value), 0)
    == solutions_from(step.now, values, 0)
  claim solutions_from(step.was, values.with_item_at(step.unknown, value), 0)
    == if value
        == (
          values[step.unknown]
            + 2 * step.was.coefficient(step.pivot, step.unknown)
              * step.was.total(step.pivot, values, values.size)
        ) % 3 {
          solutions_from(step.now, values, 0)
        } else {
          0
        }

  unknown_is_free(step, values, value)
  only_pivot_is_lost(step, values.with_item_at(step.unknown, value))
  total_with_value(step.was, step.pivot, values, step.unknown, value, values.size)
}

proof fn shared_out_below(step: Elimination, values: [Residue], count: Int) {
  require step.is_valid(), values.size == step.was.unknown_count(), 0 <= count <= step.unknown
  decreases count

  claim is_shared_out(step, values, count)

  if count == 0 {
    pivot_allows_one_value(step, values)
  } else {
    last = count - 1
    shared_out_below(step, values.with_item_at(last, 0), last)
    shared_out_below(step, values.with_item_at(last, 1), last)
    shared_out_below(step, values.with_item_at(last, 2), last)
    split_below(step.was, values, step.unknown, 0, last)
    split_below(step.was, values, step.unknown, 1, last)
    split_below(step.was, values, step.unknown, 2, last)
    split_below(step.now, values, step.unknown, 0, last)
    split_below(step.now, values, step.unknown, 1, last)
    split_below(step.now, values, step.unknown, 2, last)
  }
}

// Two unknowns can be given their values in either order.
proof fn split_below(
  equations: Equations,
  values: [Residue],
  unknown: Int,
  value: Residue,
  last: Int,
) {
  require 0 <= last < unknown < values.size

  claim solutions_from(equations, values.with_item_at(unknown, value), last + 1)
    == solutions_from(equations, values.with_item_at(last, 0).with_item_at(unknown, value), last)
      + solutions_from(equations, values.with_item_at(last, 1).with_item_at(unknown, value), last)
      + solutions_from(equations, values.with_item_at(last, 2).with_item_at(unknown, value), last)
}

proof fn tripled_above(step: Elimination, values: [Residue], count: Int) {
  require step.is_valid(),
    values.size == step.was.unknown_count(),
    step.unknown < count <= values.size
  decreases count

  claim solutions_from(step.now, values, count) == 3 * solutions_from(step.was, values, count)

  last = count - 1
  if last == step.unknown {
    shared_out_below(step, values, last)
  } else {
    tripled_above(step, values.with_item_at(last, 0), last)
    tripled_above(step, values.with_item_at(last, 1), last)
    tripled_above(step, values.with_item_at(last, 2), last)
  }
}

proof fn eliminating_triples_solutions(step: Elimination) {
  require step.is_valid()

  claim step.now.solution_count() == 3 * step.was.solution_count()

  count = step.was.unknown_count()
  tripled_above(step, range_list(0, count).map(_ => Residue(0)), count)
}

proof fn empty_rows_allow_everything(equations: Equations) {
  require every listed in equations.rows_with { listed.size == 0 }

  claim equations.solution_count() == 3.power(equations.unknown_count())

  count = equations.unknown_count()
  all_are_solutions(equations, range_list(0, count).map(_ => Residue(0)), count)
}

proof fn all_are_solutions(equations: Equations, values: [Residue], count: Int) {
  require every listed in equations.rows_with { listed.size == 0 }
  require count <= values.size
  decreases count

  claim solutions_from(equations, values, count) == 3.power(count)

  if count > 0 {
    all_are_solutions(equations, values.with_item_at(count - 1, 0), count - 1)
    all_are_solutions(equations, values.with_item_at(count - 1, 1), count - 1)
    all_are_solutions(equations, values.with_item_at(count - 1, 2), count - 1)
  } else {
    prove every row in 0..equations.rows.size {
      equations.total(row, values, equations.unknown_count()) == 0
    } by {
      prove every end in 0..=equations.unknown_count() { equations.total(row, values, end) == 0 }
    }
  }
}

proof fn powers_cancel(count: Int, whole: Int, rest: Int) {
  require rest <= whole, count * 3.power(whole - rest) == 3.power(whole)

  claim rest < 0 or count == 3.power(rest)
}
