// What the invariants show about a model, in a table and in words.
import big { Nat }
import unicode
import ./invariants { Colorings, Invariants }
import ./model { Loop, Model, is_square }
import ./stretch { MinRod }

table Verdict | wording: Str {
  unknotted   | "is unknotted: it has been reduced to a simple square."
  was_square  | "is unknotted: it was a simple square in the tightened model."
  knotted     | "is knotted: it has more than the 3 colorings of a plain ring."
  undecided   | "is undecided: it didn't become a square, and its colorings show no knot."
}

fn judge(printed: Loop, tightened: Loop, colorings: Colorings) -> Verdict {
  // A loop is called unknotted only when it has been reduced to a simple square.
  claim (result == :unknotted) == is_square(printed)
  claim (result == :was_square) == (not is_square(printed) and is_square(tightened))
  claim (result == :knotted)
    == (not is_square(printed) and not is_square(tightened) and colorings.exponent > 1)

  if printed.is_simple_square() { return :unknotted }
  if tightened.is_simple_square() { return :was_square }
  if colorings.exponent > 1 { :knotted } else { :undecided }
}

const no_link_shown = "Neither count shows a link, which doesn't prove that the loops come apart."

table stronger_tests(min_rod: MinRod) -> Str {
  1    => "For stronger tests, use --identify."
  else => "For stronger tests, use --identify without --min-rod."
}

// The invariants have to be those of the printed model.
pub fn conclusions(
  printed: Model,
  tightened: Model,
  found: Invariants,
  min_rod: MinRod,
) -> List<Text> {
  require printed.loops.size == tightened.loops.size

  // Each loop has a line, whose verdict rests on that loop's own shapes and colorings.
  claim result.size >= printed.loops.size
  claim every i, ring in printed.loops {
    found.loop_colorings.get(i) is some(own)
      and result[i] == "{ring.name} {judge(ring, tightened.loops[i], own).wording}"
  }

  // Loops are called linked just when their numbers aren't those of loops that lie apart.
  spec has_only_colorings = printed.loops.size > 1 and found.linking_numbers.is_empty()
  spec has_undecided = any i, ring in printed.loops {
    found.loop_colorings.get(i) is some(own) and judge(ring, tightened.loops[i], own) == :undecided
  }

  claim result.size
    == printed.loops.size
      + found.linking_numbers.size
      + Int(has_only_colorings)
      + Int(has_undecided)
  claim every i, pair in found.linking_numbers.keys().sorted() {
    result[printed.loops.size + i] == linked_pair(printed, pair)
  }

  claim if has_only_colorings {
    (result[printed.loops.size] == no_link_shown)
      == (found.model_colorings.exponent == found.loop_colorings.sum(each => each.exponent))
  }

  claim if has_undecided { result.last() == stronger_tests(min_rod) }

  verdicts = List.filled_by(
    printed.loops.size,
    i => judge(printed.loops[i], tightened.loops[i], found.loop_colorings[i]),
  )
  var lines = List<Text>()
  for i, ring in printed.loops { lines.push("{ring.name} {verdicts[i].wording}") }

  lines.append(found.linking_numbers.keys().sorted().map(pair => linked_pair(printed, pair)))

  if printed.loops.size > 1 and found.linking_numbers.is_empty() {
    // Loops that lie apart are colored independently, so their counts multiply.
    if_apart = Colorings { exponent: found.loop_colorings.sum(each => each.exponent) }
    reason = "if they all came apart, they would have {count(if_apart)} colorings."
    lines.push(
      if found.model_colorings == if_apart {
        no_link_shown
      } else if printed.loops.size == 2 {
        "The loops are linked: {reason}"
      } else {
        "Some or all of the loops are linked: {reason}"
      }
    )
  }

  if verdicts.has(:undecided) { lines.push(stronger_tests(min_rod)) }
  lines
}

fn linked_pair(model: Model, pair: (Int, Int)) -> Text {
  "{pair_name(model, pair)} are linked: loops that come apart have linking number 0."
}

pub fn comparison(model: Model, of_given: Invariants, of_printed: Invariants) -> Text {
  var rows: List<List<Text>> = [["", "before", "after"]]
  for i, ring in model.loops {
    rows.push([
      "colorings of {ring.name}",
      count(of_given.loop_colorings[i]),
      count(of_printed.loop_colorings[i]),
    ])
  }

  if model.loops.size > 1 {
    rows.push([
      "colorings of all loops together",
      count(of_given.model_colorings),
      count(of_printed.model_colorings),
    ])
  }

  linked = of_given.linking_numbers.keys() + of_printed.linking_numbers.keys()
  pairs = Set.of(linked).keys().sorted()
  for pair in pairs {
    (was, now) =
      (of_given.linking_numbers.get(pair) else 0, of_printed.linking_numbers.get(pair) else 0)
    rows.push(["linking number of {pair_name(model, pair)}", "{was}", "{now}"])
  }

  if pairs.size < model.loops.size * (model.loops.size - 1) / 2 {
    rest = if pairs.is_empty() { "every pair" } else { "all other pairs" }
    rows.push(["linking number of {rest}", "0", "0"])
  }

  unicode.format_table(rows, [:left, :right, :right])
}

fn pair_name(model: Model, pair: (Int, Int)) -> Text {
  "{model.loops[pair.0].name} and {model.loops[pair.1].name}"
}

fn count(colorings: Colorings) -> Text { Nat.from_u64(3).pow(colorings.exponent).decimal() }
