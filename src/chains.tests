// Builds links that come wholly apart if any one loop is taken away (Milnor's chains).
import random
import ./grid { Point }
import ./model { Loop, Model }

pub type ChainSize<least, most> = Int where least <= it <= most

// Two loops make the Hopf link, and three the Borromean rings. With more, the polynomial is 0. The
// seed chooses the order of the loops.
pub fn brunnian_chain(count: Int, seed: u32) -> Model {
  var loops: List<Loop> = [rectangle("top", Point(-count, 0, 2), Point(count, 0, 2), depth: 2)]
  for place in 1..count - 1 { loops.push(folded_band(place, half_width: count - place)) }

  z = fold_height(count - 1)
  loops.push(rectangle("bottom", Point(0, -count, z), Point(0, count, z), depth: 3))

  var rng = random.new(seed)
  rng.shuffle(edit loops)
  Model.of(loops)
}

fn fold_height(place: Int) -> Int { 3 - 2 * place }

fn rectangle(name: Str, from: Point, to: Point, depth: Int) -> Loop {
  Loop.through(name, [from, to, to.moved(:down, depth), from.moved(:down, depth)])
}

// Its fold runs along y through the loop above, and its two ends hang down for the next to go
// through.
fn folded_band(place: Int, half_width: Int) -> Loop {
  (x, y, high, low) = (half_width, place, fold_height(place), fold_height(place) - 3)
  Loop.through("band{place}", [
    Point(-x, -y, low),
    Point(x, -y, low),
    Point(x, -y, high),
    Point(x, y, high),
    Point(x, y, low),
    Point(-x, y, low),
    Point(-x, y, high),
    Point(-x, -y, high),
  ])
}
