pub type Coefficients = List<Int> where it.size <= 6

// The value at t, times t^8 so that a few negative powers still give a whole number.
fn scaled_value(polynomial: Polynomial, t: i8) -> Integer {
  var sum = Integer.from_int(0)
  for i, each in polynomial.coefficients {
    sum = sum.add(each.mul(Integer.from_int(t).pow(8 + polynomial.lowest + i)))
  }

  sum
}

test "zeros at either end are dropped" {
  expect Polynomial.of([0, 2, 0, -1, 0]).coefficients.map(each => "{each}") == ["2", "0", "-1"]
  expect Polynomial.of([0, 0]) == Polynomial.of([])
  expect Polynomial.of([1, 2, 3]).plus(Polynomial.of([-1, 0, -3])) == Polynomial.of([0, 2])
}

test "sums and products agree with those of the values" (a: Coefficients, b: Coefficients, t: i8) {
  (one, other) = (Polynomial.of(a), Polynomial.of(b))
  (x, y) = (scaled_value(one, t), scaled_value(other, t))
  expect scaled_value(one.plus(other), t) == x.add(y)
  expect scaled_value(one.negated(), t) == x.neg()
  expect scaled_value(one.times(other), t).mul(Integer.from_int(t).pow(8)) == x.mul(y)
  expect one.at_one() == scaled_value(one, 1)
}

test "division undoes multiplication" (a: Coefficients, b: Coefficients) {
  (one, other) = (Polynomial.of(a), Polynomial.of(b))
  expect one.times(other).divided_by(other) == if other.is_zero() { none } else { one }
}

test "dividing by t gives negative powers" {
  (one, t) = (Polynomial.of([1]), Polynomial.of([0, 1]))
  expect one.divided_by(t)?.times(t) == one
}

test "a division that leaves a remainder has no result" {
  (dividend, divisor) = each(([1, 0, 1], [1, 1]), ([3], [2]), ([1], [1, 1]), ([1], [1, 1, 1]))
  expect Polynomial.of(dividend).divided_by(Polynomial.of(divisor)) is none
}
