// The report on a model: the evidence, the building instructions and the diagram.
import unicode
import ./diagram
import ./evidence
import ./identify
import ./invariants { Invariants }
import ./model { Loop, Model }
import ./notation
import ./projection { Projection, RodId, clearest }
import ./stretch { MinRod }

type Study { model: Model, seen: Projection, invariants: Invariants }
  claim @seen.shows(@model) and @invariants.are_those_of(@seen)

fn Study.of(take model: Model) -> Study {
  seen = clearest(model)
  invariants = Invariants.of(seen)
  Study { model, seen, invariants }
}

pub type Report {
  given: Study,      // The model that came in.
  tightened: Model,  // The search's result for it, which the verdicts draw on.
  printed: Study,    // The model to build. Only --min-rod makes it differ from the tightened one.
}
  // Linking numbers and coloring counts are exactly the same before and after.
  claim @given.invariants == @printed.invariants

// Works out the given and printed models' invariants from scratch, as a check on the moves between
// them.
pub fn Report.new(take given: Model, take tightened: Model, take printed: Model) -> Report {
  claim result.given.model == old given
  claim result.tightened == old tightened
  claim result.printed.model == old printed

  (given_study, printed_study) = (Study.of(given), Study.of(printed))
  if given_study.invariants != printed_study.invariants { panic("tightening changed an invariant") }
  Report { given: given_study, tightened, printed: printed_study }
}

// The printed model, in the form that the command reads.
pub fn Report.steps(self) -> List<Text> { notation.write_model(@printed.model) }

pub fn Report.identification(self, rounds: Size, seed: Int) -> List<Text> {
  claim before identify.lines(given, tightened, _, _) {
    given == @given.model and tightened == @tightened
  }

  identify.lines(@given.model, @tightened, rounds, seed)
}

pub fn Report.write(self, min_rod: MinRod, print: fn(Str)) {
  Study { model: printed, seen, invariants } = @printed
  print("Before: {@given.summary()}")
  print("After:  {@printed.summary()}")

  comparison = evidence.comparison(printed, @given.invariants, invariants)
  write_section("Evidence", lines_of(comparison), print)
  conclusions = evidence.conclusions(printed, @tightened, invariants, min_rod)
  write_section("Conclusions", conclusions, print)
  write_section("Steps", @steps(), print)
  write_section("Parts", parts(printed), print)
  for ring in printed.loops {
    write_section("To build {ring.name}, start at {ring.rods[0].from}", instructions(ring), print)
  }

  write_section("Diagram", legend(seen), print)
  diagram.draw(printed, seen, line => print(indented(line)))
  if not seen.crossings.is_empty() {
    write_section("Crossings", crossing_table(printed, seen), print)
  }
}

fn write_section(title: Str, body: [Text], print: fn(Str)) {
  print("")
  print(title)
  for line in body { print(indented(line)) }
}

fn indented(line: Str) -> Text {
  if line.is_empty() { "" } else { "  {line}" }
}

fn lines_of(text: Str) -> List<Text> { text.lines().map(line => "{line}") }

fn Study.summary(self) -> Text {
  crossings = @seen.crossings.size.with_noun("crossing")
  "{@model.length().text().with_commas()} units, {@model.rod_count().with_noun("rod")}, {crossings}"
}

fn parts(model: Model) -> List<Text> {
  var counts = Map<Int, Int>()
  for ring in model.loops {
    for rod in ring.rods { counts.increment(rod.length()) }
  }

  var lines =
    counts.keys().sorted().map(length => "{counts[length].with_noun("rod")} of length {length}")
  lines.push(model.rod_count().with_noun("right-angle connector"))
  lines
}

fn instructions(ring: Loop) -> List<Text> {
  var rows: List<List<Text>> = [["rod", "direction", "length", "ends at"]]
  for index, rod in ring.rods {
    rows.push(["{index + 1}", rod.direction().label, "{rod.length()}", "{rod.to}"])
  }

  lines_of(unicode.format_table(rows, [:right, :left, :right, :left]))
}

fn legend(seen: Projection) -> List<Text> {
  (right, up, away) = (seen.view.right.label, seen.view.up.label, seen.view.away.label)
  [
    "{right} is to the right, {up} is up, and {away} goes into the page, up the / lines.",
    "o is a connector and * is a loop's start. The unbroken line is in front.",
    "",
  ]
}

fn crossing_table(model: Model, seen: Projection) -> List<Text> {
  var rows: List<List<Text>> = [["crossing", "sign", "over", "under"]]
  for index, crossing in seen.crossings {
    sign = if crossing.sign > 0 { "+" } else { "-" }
    rows.push([
      "{index + 1}",
      sign,
      rod_name(model, crossing.over),
      rod_name(model, crossing.under),
    ])
  }

  lines_of(unicode.format_table(rows, [:right, :left, :left, :left]))
}

fn rod_name(model: Model, id: RodId) -> Text {
  "{model.loops[id.ring_index].name} rod {id.rod + 1}"
}
