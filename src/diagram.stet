// Draws a projection in text. A large model's page wouldn't fit in memory, so it's made row by row.
import ./grid { Axis, Rod }
import ./model { Model }
import ./projection { Projection }
import ./view { Offset, Spot, spot_of }

// Lines are drawn this many rows apart, which leaves room for a label between them.
const row_spacing = 2

// Rows count from the bottom of the page.
data Cell { row: Int, column: Int }

// A rod on the page, from its lower or left end.
data Stroke { axis: Axis, start: Cell, end: Cell }

// Text that's written over the rods, and a note on it for the margin.
data Mark { column: Int, text: Text, note: Text = "" }

pub fn draw(model: Model, seen: Projection, print: fn(Str)) {
  rods = model.loops.flat_map(ring => ring.rods.map(rod => seen.view.of(rod)))
  page = Page(rods, label_width: "{seen.crossings.size}".size)

  // Nearer rods are drawn later, and so cover the deeper ones.
  strokes = rods.sorted_by(rod => -rod.from.z).map(rod => page.stroke(rod))
  for row, marks in reverse page.marks_by_row(model, seen) {
    var cells = List.filled(page.width(), Char(' '))
    for stroke in strokes { stroke.draw(row, edit cells) }
    for mark in marks {
      for i, symbol in mark.text.bytes { cells[mark.column + i] = Char(symbol) }
    }

    var line = ""
    for cell in cells { line.push_char(cell) }
    for mark in marks.sorted_by(each => each.column) { line.add(mark.note) }
    print(line.trim_end())
  }
}

// A page with a column and a row for each offset that's in use. Spacing those evenly keeps their
// order, and so keeps the crossings.
type Page { columns: List<Offset>, rows: List<Offset>, column_spacing: Int }

fn Page.new(rods: [Rod], label_width: Int) -> Page {
  // A rod that runs into the page gets an offset for each unit, so that all have the same slope.
  spots = rods.flat_map(rod => {
    count = if rod.axis() == :z { rod.length() } else { 1 }
    List.filled_by(count, distance => spot_of(rod.from.moved(rod.direction(), distance)))
  })

  Page {
    columns: Set.of(spots.map(spot => spot.across)).keys().sorted(),
    rows: Set.of(spots.map(spot => spot.up)).keys().sorted(),
    column_spacing: max(label_width + 1, 4).round_up(row_spacing),
  }
}

fn Page.width(self) -> Int { (@columns.size - 1) * @column_spacing + 1 }
fn Page.height(self) -> Int { (@rows.size - 1) * row_spacing + 1 }

fn Page.locate(self, spot: Spot) -> Cell {
  Cell {
    row: @rows.partition_point(offset => offset < spot.up) * row_spacing,
    column: @columns.partition_point(offset => offset < spot.across) * @column_spacing,
  }
}

fn Page.stroke(self, rod: Rod) -> Stroke {
  (from, to) = (@locate(spot_of(rod.from)), @locate(spot_of(rod.to)))
  (start, end) = if rod.direction().sign > 0 { (from, to) } else { (to, from) }
  Stroke { axis: rod.axis(), start, end }
}

fn Page.marks_by_row(self, model: Model, seen: Projection) -> List<List<Mark>> {
  var marks = List.filled(@height(), List<Mark>())
  for ring in model.loops {
    for index, rod in ring.rods {
      Cell { row, column } = @locate(spot_of(seen.view.of(rod).from))
      if index == 0 {
        marks[row].push(Mark { column, text: "*", note: "   * {ring.name}" })
      } else {
        marks[row].push(Mark { column, text: "o" })
      }
    }
  }

  // No rod can be just above and to the right of a crossing, so its number goes there.
  for index, crossing in seen.crossings {
    Cell { row, column } = @locate(crossing.spot)
    marks[row + 1].push(Mark { column: column + 1, text: "{index + 1}" })
  }

  marks
}

// Draws the part of the stroke that's in this row.
fn Stroke.draw(self, row: Int, edit cells: [Char]) {
  if not (@start.row <= row <= @end.row) { return }
  left = @start.column
  match @axis {
    :x => for column in left..@end.column { cells[column] = '─' }
    :y => {
      if @start.row < row < @end.row and cells[left] == '─' {
        cells[left - 1] = ' '
        cells[left + 1] = ' '
      }

      cells[left] = '│'
    }
    :z => cells[left + (row - @start.row) * (@end.column - left) / (@end.row - @start.row)] = '/'
  }
}
