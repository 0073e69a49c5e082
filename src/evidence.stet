// What the invariants show about a model, in a table and in words.
import big { Nat }
import unicode
import ./invariants { Colorings, Invariants }
import ./model { Loop, Model, is_square }
import ./stretch { MinRod }

// The report's verdict on a loop rests only on the shapes that the search has already found, and on
// the colorings in the report's own table, so that a reader can check it. `judge_by_polynomial` in
// identify.stet does more work, and decides more loops.
table ColoringVerdict | wording: Str {
  unknotted           | "is unknotted: it has been reduced to a simple square."
  was_square          | "is unknotted: it was a simple square in the tightened model."
  knotted             | "is knotted: it has more than the 3 colorings of a plain ring."
  undecided           | "is undecided: it didn't become a square, and its colorings show no knot."
}

fn judge_by_colorings(printed: Loop, tightened: Loop, colorings: Colorings) -> ColoringVerdict {
  // A loop is called unknotted only when it has been reduced to a simple square.
  claim (result == :unknotted) == is_square(printed)
  claim (result == :was_square) == (not is_square(printed) and is_square(tightened))
  claim (result == :knotted)
    == (not is_square(printed) and not is_square(tightened) and colorings.exponent > 1)

  if printed.is_simple_square() { return :unknotted }
  if tightened.is_simple_square() { return :was_square }
  if colorings.exponent > 1 { :knotted } else { :undecided }
}

// The invariants have to be those of the printed model.
pub fn conclusions(
  printed: Model,
  tightened: Model,
  found: Invariants,
  min_rod: MinRod,
) -> List<Text> {
  require printed.loops.size == tightened.loops.size

  spec judged = verdicts_on(printed, tightened, found)
  claim result
    == loop_lines(printed, judged) + link_lines(printed, found) + advice_lines(judged, min_rod)

  verdicts = verdicts_on(printed, tightened, found)
  loop_lines(printed, verdicts) + link_lines(printed, found) + advice_lines(verdicts, min_rod)
}

fn verdicts_on(printed: Model, tightened: Model, found: Invariants) -> List<ColoringVerdict> {
  proved require printed.loops.size == tightened.loops.size

  // Each loop has a verdict, which rests on that loop's own shapes and colorings.
  claim result.size == printed.loops.size
  claim every i, ring in printed.loops {
    found.loop_colorings.get(i) is some(own)
      and result[i] == judge_by_colorings(ring, tightened.loops[i], own)
  }

  List.filled_by(
    printed.loops.size,
    i => judge_by_colorings(printed.loops[i], tightened.loops[i], found.loop_colorings[i]),
  )
}

fn loop_lines(model: Model, verdicts: [ColoringVerdict]) -> List<Text> {
  proved require verdicts.size == model.loops.size

  claim result.size == model.loops.size
  claim every i, ring in model.loops { result[i] == "{ring.name} {verdicts[i].wording}" }

  List.filled_by(verdicts.size, i => "{model.loops[i].name} {verdicts[i].wording}")
}

const no_link_shown = "Neither count shows a link, which doesn't prove that the loops come apart."

fn link_lines(model: Model, found: Invariants) -> List<Text> {
  // Loops are called linked just when their numbers aren't those of loops that lie apart.
  claim if model.loops.size > 1 and found.linking_numbers.is_empty() {
    result is [line]
      and (line == no_link_shown)
        == (found.model_colorings.exponent == found.loop_colorings.sum(each => each.exponent))
  } else {
    result.size == found.linking_numbers.size
      and every i, pair in found.linking_numbers.keys().sorted() {
        result[i] == linked_pair(model, pair)
      }
  }

  if model.loops.size > 1 and found.linking_numbers.is_empty() {
    return [link_by_colorings(found, model.loops.size)]
  }

  found.linking_numbers.keys().sorted().map(pair => linked_pair(model, pair))
}

fn linked_pair(model: Model, pair: (Int, Int)) -> Text {
  "{pair_name(model, pair)} are linked: loops that come apart have linking number 0."
}

fn link_by_colorings(found: Invariants, loop_count: Size) -> Text {
  // Loops that lie apart are colored independently, so their counts multiply.
  if_apart = Colorings { exponent: found.loop_colorings.sum(each => each.exponent) }
  if found.model_colorings == if_apart { return no_link_shown }

  reason = "if they all came apart, they would have {count(if_apart)} colorings."
  if loop_count == 2 {
    "The loops are linked: {reason}"
  } else {
    "Some or all of the loops are linked: {reason}"
  }
}

table stronger_tests(min_rod: MinRod) -> Str {
  1    => "For stronger tests, use --identify."
  else => "For stronger tests, use --identify without --min-rod."
}

fn advice_lines(verdicts: [ColoringVerdict], min_rod: MinRod) -> List<Text> {
  claim if verdicts.has(:undecided) {
    result is [line] and line == stronger_tests(min_rod)
  } else {
    result.is_empty()
  }

  if verdicts.has(:undecided) { [stronger_tests(min_rod)] } else { [] }
}

pub fn comparison(model: Model, of_given: Invariants, of_printed: Invariants) -> Text {
  var rows: List<List<Text>> = [["", "before", "after"]]
  for i, ring in model.loops {
    rows.push([
      "colorings of {ring.name}",
      count(of_given.loop_colorings[i]),
      count(of_printed.loop_colorings[i]),
    ])
  }

  if model.loops.size > 1 {
    rows.push([
      "colorings of all loops together",
      count(of_given.model_colorings),
      count(of_printed.model_colorings),
    ])
  }

  linked = of_given.linking_numbers.keys() + of_printed.linking_numbers.keys()
  pairs = Set.of(linked).keys().sorted()
  for pair in pairs {
    (was, now) =
      (of_given.linking_numbers.get(pair) else 0, of_printed.linking_numbers.get(pair) else 0)
    rows.push(["linking number of {pair_name(model, pair)}", "{was}", "{now}"])
  }

  if pairs.size < model.loops.size * (model.loops.size - 1) / 2 {
    rest = if pairs.is_empty() { "every pair" } else { "all other pairs" }
    rows.push(["linking number of {rest}", "0", "0"])
  }

  unicode.format_table(rows, [:left, :right, :right])
}

fn pair_name(model: Model, pair: (Int, Int)) -> Text {
  "{model.loops[pair.0].name} and {model.loops[pair.1].name}"
}

fn count(colorings: Colorings) -> Text { Nat.from_u64(3).pow(colorings.exponent).decimal() }
