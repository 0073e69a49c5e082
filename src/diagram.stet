// Draws a projection in text.
import ./grid { Point, Rod }
import ./model { Model }
import ./projection { Projection }
import ./view { Offset, Spot, spot_of }

// Lines are drawn this many rows apart, which leaves room for a label between them.
const row_spacing = 2

// A page with a column and a row for each offset that's in use. Spacing those evenly keeps their
// order, and so keeps the crossings.
type Page {
  columns: List<Offset>,
  rows: List<Offset>,
  column_spacing: Int,
  cells: List<List<Char>>,  // From the bottom row up.
}

pub fn draw(model: Model, seen: Projection) -> List<Text> {
  rods = model.loops.flat_map(ring => ring.rods.map(rod => seen.view.of(rod)))
  var page = Page(rods, label_width: "{seen.crossings.size}".size)

  // Nearer rods are drawn later, and so cover the deeper ones.
  for rod in rods.sorted_by(rod => -rod.from.z) { page.draw_rod(rod) }
  for rod in rods { page.mark(rod.from, 'o') }
  for index, crossing in seen.crossings { page.label(crossing.spot, "{index + 1}") }

  var margins: List<Text> = List.filled(page.cells.size, "")
  starts = model.loops.map(ring => (seen.view.of(ring.rods[0]).from, ring.name))
  for (start, name) in starts.sorted_by(each => spot_of(each.0).across) {
    page.mark(start, '*')
    margins[page.locate(spot_of(start)).0].add("   * {name}")
  }

  List.filled_by(page.cells.size, row => page.line(row, margins[row])).reversed()
}

fn Page.new(rods: [Rod], label_width: Int) -> Page {
  // A rod that runs into the page gets an offset for each unit, so that it's drawn at a fixed
  // slope.
  spots = rods.flat_map(rod => {
    count = if rod.axis() == :z { rod.length() } else { 1 }
    List.filled_by(count, distance => spot_of(rod.from.moved(rod.direction(), distance)))
  })

  columns = Set.of(spots.map(spot => spot.across)).keys().sorted()
  rows = Set.of(spots.map(spot => spot.up)).keys().sorted()
  column_spacing = max(label_width + 1, 4).round_up(row_spacing)
  blank_row = List.filled((columns.size - 1) * column_spacing + 1, Char(' '))
  Page {
    columns,
    rows,
    column_spacing,
    cells: List.filled((rows.size - 1) * row_spacing + 1, blank_row),
  }
}

// Returns the row and column of a spot's cell.
fn Page.locate(self, spot: Spot) -> (Int, Int) {
  row = @rows.partition_point(offset => offset < spot.up)
  column = @columns.partition_point(offset => offset < spot.across)
  (row * row_spacing, column * @column_spacing)
}

fn Page.draw_rod(edit self, rod: Rod) {
  (start, end) = (@locate(spot_of(rod.from)), @locate(spot_of(rod.to)))
  ((bottom, left), (top, right)) = if start < end { (start, end) } else { (end, start) }
  match rod.axis() {
    :x => for column in left..right { @cells[bottom][column] = '─' }
    :y => for row in bottom..top {
      if row > bottom and @is_level_rod(row, left) {
        @cells[row][left - 1] = ' '
        @cells[row][left + 1] = ' '
      }

      @cells[row][left] = '│'
    }
    :z => for rise in 0..top - bottom {
      @cells[bottom + rise][left + rise * @column_spacing / row_spacing] = '/'
    }
  }
}

fn Page.is_level_rod(self, row: Int, column: Int) -> Bool { @cells[row][column] == '─' }

fn Page.mark(edit self, point: Point, symbol: Char) {
  (row, column) = @locate(spot_of(point))
  @cells[row][column] = symbol
}

// Writes above and to the right of a crossing, where no rod can be.
fn Page.label(edit self, spot: Spot, digits: Str) {
  (row, column) = @locate(spot)
  for i, digit in digits.bytes { @cells[row + 1][column + 1 + i] = Char(digit) }
}

fn Page.line(self, row: Int, margin: Str) -> Text {
  var text = ""
  for cell in @cells[row] { text.push_char(cell) }
  text.add(margin)
  text.trim_end()
}
