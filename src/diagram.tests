import ./braids { Braid, closure, crumpled }
import ./grid { Direction }
import ./model { Model }
import ./notation { read_model }
import ./projection { Projection, project }
import ./stretch { stretch }
import ./view { views }

fn drawn(model: Model, seen: Projection) -> List<Text> {
  var lines = List<Text>()
  draw(model, seen, line => lines.push(line))
  lines
}

test "two linked rings" {
  rings = read_model("a: x+2 y+2 x-2 y-2\nb at 1,1,-1: z+2 y+2 z-2 y-2")
  expect drawn(rings, project(rings, views[0])) == [
    "            o",
    "          / │",
    "        /   │",
    "      /     │",
    "    o       │",
    "    │1      │2",
    "o── │ ──────────o",
    "│   │       │   │",
    "│   │       *   │   * b",
    "│   │     /     │",
    "│   │   /       │",
    "│   │ /         │",
    "│   o           │",
    "│               │",
    "*───────────────o   * a",
  ]
}

// Reads the picture as a person would. For each place where lines cross, returns its label and
// whether the upright line is on top.
fn crossings_in(picture: [List<Char>]) -> List<(Int, Bool)> {
  var found = List<(Int, Bool)>()
  for row in 1..picture.size - 1 {
    for column, cell in picture[row] {
      is_upright = picture[row - 1].get(column) == '│' and picture[row + 1].get(column) == '│'
      is_level = picture[row].get(column - 2) == '─' and picture[row].get(column + 2) == '─'
      if not (is_upright and is_level) { continue }

      var label = 0
      for symbol in picture[row - 1][column + 1..] {
        digit = symbol.to_digit(10) else break
        label = 10 * label + digit
      }

      found.push((label, cell == '│'))
    }
  }

  found
}

// Follows a rod from one connector to the next, where rows count from the top.
fn far_end(picture: [List<Char>], start: Cell, direction: Direction, slope: Int) -> Cell {
  (rise, run, symbols) = match direction.axis {
    :x => (0, 1, "─ │")
    :y => (1, 0, "│─")
    :z => (1, slope, "/")
  }

  var cell = start
  loop {
    cell = Cell {
      row: cell.row - direction.sign * rise,
      column: cell.column + direction.sign * run,
    }

    symbol = picture[cell.row][cell.column]
    if symbol is 'o' | '*' { return cell }
    expect symbols.char_list().has(symbol)
  }
}

// Matches the names in each row's margin with its stars, from left to right.
fn starts_in(lines: [Text]) -> Map<Text, Cell> {
  var starts = Map<Text, Cell>()
  for row, line in lines {
    parts = line.split_text("   * loop").list()
    var stars = 0
    for column, symbol in parts[0].char_list() {
      if symbol != '*' { continue }
      stars += 1
      starts["loop{parts[stars]}"] = Cell { row, column }
    }
  }

  starts
}

fn check_picture(model: Model, seen: Projection, slope: Int = 2) {
  lines = drawn(model, seen)
  picture = lines.map(line => line.cut_text("   * loop").0.char_list())
  expect picture.sum(row => row.count(cell => cell is 'o' | '*')) == model.rod_count()
  expect picture.sum(row => row.count(cell => cell == '*')) == model.loops.size
  expect crossings_in(picture) == List.filled_by(seen.crossings.size, index => {
    over = seen.crossings[index].over
    (index + 1, model.loops[over.ring_index].rods[over.rod].axis() == seen.view.up.axis)
  })

  starts = starts_in(lines)
  var visited = Set<Cell>()
  for ring in model.loops {
    var cell = starts[ring.name]
    for rod in ring.rods {
      cell = far_end(picture, cell, seen.view.of(rod).direction(), slope)
      visited.add(cell)
    }

    expect cell == starts[ring.name]
  }

  expect visited.size == model.rod_count()
}

test "the picture shows every rod and connector, and just the recorded crossings" (
  braid: Braid,
  seed: u32,
  pick: u8,
) {
  for model in [closure(braid), crumpled(braid, seed)] {
    check_picture(model, project(model, views[Int(pick) % views.size]))
  }
}

test "a stretched knot is drawn as truly, in every view" {
  model = stretch(closure(braids.figure_eight), 5)
  check_picture(model, project(model, each(views)))
}

test "loops that start in the same row are named from left to right" {
  model = read_model("loop1 at 5,0,0: x+1 y+1 x-1 y-1\nloop2: x+1 y+1 z+1 x-1 y-1 z-1")
  check_picture(model, project(model, each(views)))
}

test "labels of four digits cover no rod" {
  var text = ""
  for i in 0..16 {
    text.add("loop{2 * i} at 0,{2 * i + 1},0: x+33 y+1 x-33 y-1\n")
    text.add("loop{2 * i + 1} at {2 * i + 1},0,1: y+33 x+1 y-33 x-1\n")
  }

  grating = read_model(text)
  seen = project(grating, views[0])
  expect seen.crossings.size == 1024
  check_picture(grating, seen, slope: 3)
}
