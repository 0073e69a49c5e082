import sim
import tasks
import ./braids { Braid, closure }
import ./grid { Direction, Point, Rod }
import ./projection { project }
import ./search { tighten }
import ./view { View, views }

// The report that there is without --min-rod, when the tightened model is the one that's printed.
fn unstretched(given: Model, tightened: Model) -> Report { Report(given, tightened, tightened) }

test "no report is made on a model whose knot has changed" {
  sim.allow_panics(1)
  expect tasks.isolated(
    () => unstretched(closure(braids.trefoil), closure([1])).steps()
  ) fails tasks.StopReport { .. }
}

test "the parts list counts the rods of every loop, shortest first" {
  model = notation.read_model("a: x+3 y+1 x-2 z+1 x-1 y-1 z-1\nb at 9,9,9: x+1 y+1 x-1 y-1")
  expect parts(model)
    == ["9 rods of length 1", "1 rod of length 2", "1 rod of length 3", "11 right-angle connectors"]
}

fn written(report: Report) -> List<Text> {
  var lines = List<Text>()
  report.write(1, line => lines.push(line))
  lines
}

// The report on a model that wasn't improved, as if this were its clearest view.
fn written_in(model: Model, view: View) -> List<Text> {
  seen = project(model, view)
  study = Study { model, seen, invariants: Invariants.of(seen) }
  written(Report { given: study, tightened: model, printed: study })
}

// The words of each line below a title. A missing section has none.
fn section(lines: [Text], title: Str) -> List<List<Text>> {
  start = lines.find_where(line => line == title) else return []
  rest = lines[start + 1..]
  body = rest[..rest.find_where(line => line.is_empty()) else rest.size]
  body.map(line => line.words().map(word => "{word}"))
}

fn direction_labeled(label: Str) -> Direction {
  Direction.all.first_where(each => each.label == label) else panic("that's no direction")
}

fn view_in_legend(lines: [Text]) -> View {
  [right, "is", "to", "the", "right,", up, "is", "up,", "and", away, "goes", "into", ..] =
    section(lines, "Diagram")[0] else panic("the legend names three directions")

  View { right: direction_labeled(right), up: direction_labeled(up), away: direction_labeled(away) }
}

// Follows a loop's building instructions.
fn built(lines: [Text], ring: Loop) -> List<Rod> {
  var rods = List<Rod>(), from = ring.rods[0].from
  for row in section(lines, "To build {ring.name}, start at {from}")[1..] {
    [number, label, length, end] = row else panic("a rod has four columns")
    to = from.moved(direction_labeled(label), length.to_int() else panic("that's no length"))
    rods.push(Rod { from, to })
    expect number == "{rods.size}" and end == "{to}"
    from = to
  }

  rods
}

fn numbered_rod(model: Model, name: Str, number: Str) -> Rod {
  ring = model.loops.first_where(each => each.name == name) else panic("that's no loop")
  ring.rods[(number.to_int() else panic("that's no number")) - 1]
}

test "the summary describes the model that came in, and then the one that's printed" {
  loose = notation.read_model("x+2000 y+1 z+1 x-1000 y-2 z-1 x-1000 y+1")
  expect written(unstretched(loose, notation.read_model("x+1 y+1 x-1 y-1")))[..2]
    == ["Before: 4,006 units, 8 rods, 0 crossings", "After:  4 units, 4 rods, 0 crossings"]
}

test "the verdicts and the steps are those of the printed model" {
  square = notation.read_model("x+1 y+1 x-1 y-1")
  oblong = notation.read_model("x+2 y+1 x-2 y-1")
  expect section(written(unstretched(oblong, square)), "Conclusions")[0][2] == "unknotted:"
  expect written(unstretched(square, oblong))[1..] == written(unstretched(oblong, oblong))[1..]
}

test "--identify looks at the tightened model, whichever is printed" {
  square = notation.read_model("x+1 y+1 x-1 y-1")
  oblong = notation.read_model("x+2 y+1 x-2 y-1")
  expect Report(oblong, square, oblong).identification(0, 1) == ["loop: unknotted, polynomial 1"]
  expect Report(oblong, oblong, square).identification(0, 1) == ["loop: undecided, polynomial 1"]
}

test "the legend names the view that's drawn" {
  view = each(views)
  expect view_in_legend(written_in(closure(braids.hopf_link), view)) == view
}

test "following the instructions builds the model" (braid: Braid) {
  model = closure(braid)
  lines = written(unstretched(model, model))
  for ring in model.loops { expect built(lines, ring) == ring.rods }
}

// Checks each row as a reader would, from the rods that it names and the legend.
fn check_crossing_table(model: Model, view: View) {
  lines = written_in(model, view)
  away = view_in_legend(lines).away
  rows = section(lines, "Crossings").filter(row => row != ["crossing", "sign", "over", "under"])
  expect rows.size == project(model, view).crossings.size
  for index, row in rows {
    [number, sign, over_name, "rod", over_number, under_name, "rod", under_number] =
      row else panic("a crossing names two rods")

    over = numbered_rod(model, over_name, over_number)
    under = numbered_rod(model, under_name, under_number)
    expect number == "{index + 1}" and over.from.toward(away) < under.from.toward(away)

    // Curl the right hand from the upper rod to the lower. At a `+`, its thumb points at the
    // reader.
    (a, b) = (Point(0, 0, 0).moved(over.direction()), Point(0, 0, 0).moved(under.direction()))
    thumb = Point(a.y * b.z - a.z * b.y, a.z * b.x - a.x * b.z, a.x * b.y - a.y * b.x)
    expect (sign, thumb.toward(away)) is ("+", -1) | ("-", 1)
  }
}

test "a knot with crossings of both signs has the right table in every view" {
  check_crossing_table(closure(braids.figure_eight), each(views))
}

test "the table of crossings follows the right-hand rule" (braid: Braid, pick: u8) {
  check_crossing_table(closure(braid), views[Int(pick) % views.size])
}

test "a whole run on stacked rings takes a few KB for each, whichever way they face" {
  (direction, steps) = each(
    (Direction.east, "y+1 z+2 y-1 z-2"),
    (Direction.north, "z+1 x+2 z-1 x-2"),
    (Direction.up, "x+1 y+2 x-1 y-2"),
  )

  rings =
    List.filled_by(each(200, 400), i => "ring{i} at {Point(0, 0, 0).moved(direction, i)}: {steps}")
  lines = tasks.isolated(limits: tasks.Limits { memory: 8000 * rings.size }, () => {
    stack = notation.read_model(rings.join("\n"))
    written(unstretched(stack, tighten(stack, 0, seed: 1)))
  })

  expect lines.count(line => line.contains("is unknotted")) == rings.size
}
