// Polynomials in t, whose coefficients are whole numbers of any size. Powers may be negative.
import big { Integer }

// The coefficients are those of t^lowest and up. Each polynomial can be written in only one way.
pub type Polynomial { lowest: Int, pub readonly coefficients: List<Integer> }
  where coefficients.is_empty()
    or not (coefficients[0].is_zero() or coefficients[coefficients.size - 1].is_zero())

// The first coefficient is the constant.
pub fn Polynomial.of(coefficients: [Int]) -> Polynomial {
  trimmed(0, coefficients.map(each => Integer.from_int(each)))
}

fn trimmed(lowest: Int, take coefficients: List<Integer>) -> Polynomial {
  first = coefficients.find_where(each => not each.is_zero())
    else return Polynomial { lowest: 0, coefficients: [] }

  coefficients.remove_range(0, first)
  while coefficients[coefficients.size - 1].is_zero() { _ = coefficients.pop() }
  Polynomial { lowest: lowest + first, coefficients }
}

fn zeros(count: Size) -> List<Integer> { List.filled(count, Integer.from_int(0)) }

pub fn Polynomial.is_zero(self) -> Bool { @coefficients.is_empty() }

pub fn Polynomial.negated(self) -> Polynomial {
  Polynomial { lowest: @lowest, coefficients: @coefficients.map(each => each.neg()) }
}

pub fn Polynomial.plus(self, other: Polynomial) -> Polynomial {
  if @is_zero() { return other }
  if other.is_zero() { return self }

  lowest = min(@lowest, other.lowest)
  end = max(@lowest + @coefficients.size, other.lowest + other.coefficients.size)
  var sums = zeros(end - lowest)
  for i, each in @coefficients { sums[@lowest - lowest + i] = each }
  for i, each in other.coefficients {
    edit sum = sums[other.lowest - lowest + i]
    sum = sum.add(each)
  }

  trimmed(lowest, sums)
}

pub fn Polynomial.times(self, other: Polynomial) -> Polynomial {
  var sums = zeros(@coefficients.size + other.coefficients.size)
  for i, factor in @coefficients { add_multiple(edit sums[i..], other.coefficients, factor) }
  trimmed(@lowest + other.lowest, sums)
}

// Returns none if the divisor is 0, or leaves a remainder.
pub fn Polynomial.divided_by(self, divisor: Polynomial) -> Polynomial? {
  leading = try divisor.coefficients.first()
  var rest = copy @coefficients, quotient = List<Integer>()
  for i in 0..=rest.size - divisor.coefficients.size {
    factor = (try rest[i].div_rem_truncated(leading)).quotient
    add_multiple(edit rest[i..], divisor.coefficients, factor.neg())
    quotient.push(factor)
  }

  if rest.all(each => each.is_zero()) { trimmed(@lowest - divisor.lowest, quotient) } else { none }
}

fn add_multiple(edit sums: [Integer], terms: [Integer], factor: Integer) {
  for i, term in terms { sums[i] = sums[i].add(term.mul(factor)) }
}

pub fn Polynomial.at_one(self) -> Integer {
  var sum = Integer.from_int(0)
  for each in @coefficients { sum = sum.add(each) }
  sum
}
