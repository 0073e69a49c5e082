import ./braids { Braid, closure }
import ./model { Model }
import ./notation { read_model }
import ./projection { Projection, project }
import ./view { views }

fn drawn(model: Model, seen: Projection) -> List<Text> {
  var lines = List<Text>()
  draw(model, seen, line => lines.push(line))
  lines
}

test "two linked rings" {
  rings = read_model("a: x+2 y+2 x-2 y-2\nb at 1,1,-1: z+2 y+2 z-2 y-2")
  expect drawn(rings, project(rings, views[0])) == [
    "            o",
    "          / │",
    "        /   │",
    "      /     │",
    "    o       │",
    "    │1      │2",
    "o── │ ──────────o",
    "│   │       │   │",
    "│   │       *   │   * b",
    "│   │     /     │",
    "│   │   /       │",
    "│   │ /         │",
    "│   o           │",
    "│               │",
    "*───────────────o   * a",
  ]
}

// Reads the picture as a person would. For each place where lines cross, returns its label and
// whether the upright line is on top.
fn crossings_in(picture: [List<Char>]) -> List<(Int, Bool)> {
  var found = List<(Int, Bool)>()
  for row in 1..picture.size - 1 {
    for column, cell in picture[row] {
      is_upright = picture[row - 1].get(column) == '│' and picture[row + 1].get(column) == '│'
      is_level = picture[row].get(column - 2) == '─' and picture[row].get(column + 2) == '─'
      if not (is_upright and is_level) { continue }

      var label = 0
      for symbol in picture[row - 1][column + 1..] {
        digit = symbol.to_digit(10) else break
        label = 10 * label + digit
      }

      found.push((label, cell == '│'))
    }
  }

  found
}

test "the picture shows every connector, and just the recorded crossings" (braid: Braid, pick: u8) {
  model = closure(braid)
  seen = project(model, views[Int(pick) % views.size])
  picture = drawn(model, seen).map(line => line.cut_text("   * loop").0.char_list())
  expect picture.sum(row => row.count(cell => cell is 'o' | '*')) == model.rod_count()
  expect crossings_in(picture) == List.filled_by(seen.crossings.size, index => {
    over = seen.crossings[index].over
    (index + 1, model.loops[over.ring].rods[over.rod].axis() == seen.view.up.axis)
  })
}
