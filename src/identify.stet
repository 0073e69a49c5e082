// What --identify prints.
import big { Integer }
import ./alexander { knot_coefficients }
import ./groups { groups_of }
import ./model { Model, is_square }
import ./notation { group_separator }
import ./search { tighten }
import ./separation { parts_of }

type PolynomialVerdict = unknotted | knotted | undecided

// `tightened` has to be the search's result for the given model, with these rounds and this seed.
pub fn lines(given: Model, tightened: Model, rounds: Size, seed: Int) -> List<Text> {
  require given.loops.size == tightened.loops.size

  var found = List.filled_by(given.loops.size, index => {
    polynomial = own_polynomial(given, tightened, index)
    verdict = judge_by_polynomial(given, tightened, index, polynomial, rounds, seed)
    numbers = polynomial.map(each => each.decimal()).join(" ")
    "{given.loops[index].name}: {verdict.name}, polynomial {numbers}"
  })

  if given.loops.size > 1 {
    for indexes in parts_of(given, tightened) { found.push(part_line(tightened.only(indexes))) }
  }

  found
}

fn part_line(part: Model) -> Text {
  if part.loops is [ring] { return "free: {ring.name}" }

  var names = Map<Int, List<Text>>()
  for index, label in groups_of(part) {
    names.get_or_insert(label, []).push(part.loops[index].name)
  }

  verdict = if names.size == 1 { "held together" } else { "undecided" }
  "{verdict}: {names.map((_, group) => group.join(" ")).join(" {group_separator} ")}"
}

fn own_polynomial(given: Model, tightened: Model, index: Size) -> List<Integer> {
  proved require index < given.loops.size == tightened.loops.size

  // Tightening doesn't change it.
  claim result == knot_coefficients(given.only([index]))
  claim result == knot_coefficients(tightened.only([index]))

  polynomial = knot_coefficients(given.only([index]))
  if polynomial != knot_coefficients(tightened.only([index])) {
    panic("tightening changed a polynomial")
  }

  polynomial
}

// This decides more loops than the report's `judge_by_colorings`, and takes longer. The polynomial
// shows every knot that colorings do, and a loop that others hold open may become a square alone.
// The polynomial is looked at first, so that no time goes on tightening a known knot again.
fn judge_by_polynomial(
  given: Model,
  tightened: Model,
  index: Size,
  polynomial: [Integer],
  rounds: Size,
  seed: Int,
) -> PolynomialVerdict {
  proved require index < given.loops.size == tightened.loops.size

  claim (result == :knotted) == not (polynomial is [only] and only.value() == 1)

  // A loop is called unknotted only when it has been reduced to a simple square.
  claim if result != :knotted {
    (result == :unknotted)
      == (is_square(tightened.loops[index])
        or (given.loops.size > 1
          and is_square(tighten(given.only([index]), rounds, seed).loops[0])))
  }

  if not (polynomial is [only] and only.to_int() == 1) { return :knotted }
  if tightened.loops[index].is_simple_square() { return :unknotted }

  // A model's only loop has already been tightened alone.
  if given.loops.size == 1 { return :undecided }
  alone = tighten(given.only([index]), rounds, seed)
  if alone.loops[0].is_simple_square() { :unknotted } else { :undecided }
}
