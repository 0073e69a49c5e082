// What the invariants show about a model, in a table and in words.
import big { Nat }
import unicode
import ./invariants { Colorings, Invariants }
import ./model { Loop, Model, is_square }
import ./stretch { MinRod }

table Verdict | wording: Str {
  unknotted   | "is unknotted: it has been reduced to a simple square."
  was_square  | "is unknotted: it was a simple square in the tightened model."
  knotted     | "is knotted: it has more than the 3 colorings of a plain ring."
  undecided   | "is undecided: it didn't become a square, and its colorings show no knot."
}

fn judge(ring: Loop, tight: Loop, colorings: Colorings) -> Verdict {
  // A loop is called unknotted only when it has been reduced to a simple square.
  claim (result == :unknotted) == is_square(ring)
  claim (result == :was_square) == (not is_square(ring) and is_square(tight))
  claim (result == :knotted)
    == (not is_square(ring) and not is_square(tight) and colorings.exponent > 1)

  if ring.is_simple_square() { return :unknotted }
  if tight.is_simple_square() { return :was_square }
  if colorings.exponent > 1 { :knotted } else { :undecided }
}

const no_link_shown = "Neither count shows a link, which doesn't prove that the loops come apart."

table stronger_tests(min_rod: MinRod) -> Str {
  1    => "For stronger tests, use --identify."
  else => "For stronger tests, use --identify without --min-rod."
}

// The invariants have to be those of this model. `tight` has the same loops as the search left
// them.
pub fn conclusions(model: Model, tight: Model, found: Invariants, min_rod: MinRod) -> List<Text> {
  require model.loops.size == tight.loops.size

  // Each loop has a line, whose verdict rests on that loop's own shapes and colorings.
  claim result.size >= model.loops.size
  claim every i, ring in model.loops {
    found.loop_colorings.get(i) is some(own)
      and result[i] == "{ring.name} {judge(ring, tight.loops[i], own).wording}"
  }

  // Loops are called linked just when their numbers aren't those of loops that lie apart.
  spec has_only_colorings = model.loops.size > 1 and found.linking_numbers.is_empty()
  spec has_undecided = any i, ring in model.loops {
    found.loop_colorings.get(i) is some(own) and judge(ring, tight.loops[i], own) == :undecided
  }

  claim result.size
    == model.loops.size + found.linking_numbers.size + Int(has_only_colorings) + Int(has_undecided)
  claim every i, pair in found.linking_numbers.keys().sorted() {
    result[model.loops.size + i] == linked_pair(model, pair)
  }

  claim if has_only_colorings {
    (result[model.loops.size] == no_link_shown)
      == (found.model_colorings.exponent == found.loop_colorings.sum(each => each.exponent))
  }

  claim if has_undecided { result.last() == stronger_tests(min_rod) }

  verdicts = List.filled_by(
    model.loops.size,
    i => judge(model.loops[i], tight.loops[i], found.loop_colorings[i]),
  )
  var lines = List<Text>()
  for i, ring in model.loops { lines.push("{ring.name} {verdicts[i].wording}") }

  lines.append(found.linking_numbers.keys().sorted().map(pair => linked_pair(model, pair)))

  if model.loops.size > 1 and found.linking_numbers.is_empty() {
    // Loops that lie apart are colored independently, so their counts multiply.
    if_apart = Colorings { exponent: found.loop_colorings.sum(each => each.exponent) }
    reason = "if they all came apart, they would have {count(if_apart)} colorings."
    lines.push(
      if found.model_colorings == if_apart {
        no_link_shown
      } else if model.loops.size == 2 {
        "The loops are linked: {reason}"
      } else {
        "Some or all of the loops are linked: {reason}"
      }
    )
  }

  if verdicts.has(:undecided) { lines.push(stronger_tests(min_rod)) }
  lines
}

fn linked_pair(model: Model, pair: (Int, Int)) -> Text {
  "{pair_name(model, pair)} are linked: loops that come apart have linking number 0."
}

pub fn comparison(model: Model, before: Invariants, after: Invariants) -> Text {
  var rows: List<List<Text>> = [["", "before", "after"]]
  for i, ring in model.loops {
    rows.push([
      "colorings of {ring.name}",
      count(before.loop_colorings[i]),
      count(after.loop_colorings[i]),
    ])
  }

  if model.loops.size > 1 {
    rows.push([
      "colorings of all loops together",
      count(before.model_colorings),
      count(after.model_colorings),
    ])
  }

  linked = before.linking_numbers.keys() + after.linking_numbers.keys()
  pairs = Set.of(linked).keys().sorted()
  for pair in pairs {
    (was, now) = (before.linking_numbers.get(pair) else 0, after.linking_numbers.get(pair) else 0)
    rows.push(["linking number of {pair_name(model, pair)}", "{was}", "{now}"])
  }

  if pairs.size < model.loops.size * (model.loops.size - 1) / 2 {
    rest = if pairs.is_empty() { "every pair" } else { "all other pairs" }
    rows.push(["linking number of {rest}", "0", "0"])
  }

  unicode.format_table(rows, [:left, :right, :right])
}

fn pair_name(model: Model, pair: (Int, Int)) -> Text {
  "{model.loops[pair.0].name} and {model.loops[pair.1].name}"
}

fn count(colorings: Colorings) -> Text { Nat.from_u64(3).pow(colorings.exponent).decimal() }
