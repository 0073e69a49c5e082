type Unknown = Int where 0 <= it < 5

test "the number of solutions matches trying every assignment" (sums: List<[Unknown; 3]>) {
  var equations = Equations(5)
  for unknowns in sums { equations.add(unknowns.map(each => Int(each))) }

  var solutions = 0
  for digits in 0..3.pow(5) {
    if sums.all(unknowns => unknowns.sum(each => digits / 3.pow(each) % 3) % 3 == 0) {
      solutions += 1
    }
  }

  expect 3.pow(equations.free_count()) == solutions
}
