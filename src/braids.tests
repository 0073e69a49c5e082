// Builds knots and links for the tests by closing braids. Every knot and link is a closed braid.
import random
import ./grid { Direction, Point }
import ./model { Loop, Model }
import ./tangle { Tangle }

// Swaps strands n and n + 1, counting from 1. Its sign is the crossing's sign.
pub type Twist = Int where -3 <= it <= 3 and it != 0
pub type Braid = List<Twist> where it.size <= 10

// For tests that would be too slow on the longest braids.
pub type BraidUpTo<twists> = Braid where it.size <= twists

pub const trefoil: Braid = [1, 1, 1]
pub const figure_eight: Braid = [1, -2, 1, -2]
pub const hopf_link: Braid = [1, 1]
pub const borromean_rings: Braid = [1, -2, 1, -2, 1, -2]

pub fn strand_count(braid: [Twist]) -> Int { (braid.map(twist => twist.abs()).max() else 0) + 1 }

// The strands run along y. Each goes back below the rest, to start again in the lane that it ended
// in.
pub fn closure(braid: [Twist]) -> Model {
  var loops = List<Loop>(), used = Set<Int>()
  for first_lane in 0..strand_count(braid) {
    var stops = List<Point>(), lane = first_lane
    while not used.has(lane) {
      used.add(lane)
      lane = add_strand(edit stops, braid, lane)
    }

    if not stops.is_empty() { loops.push(Loop.through("loop{loops.size + 1}", stops)) }
  }

  Model.of(loops)
}

fn add_strand(edit stops: List<Point>, braid: [Twist], first_lane: Int) -> Int {
  var lane = first_lane
  stops.push(Point(2 * lane, 0, 0))
  for row, twist in braid {
    (x, y, z) = (2 * lane, 4 * row, twist.sign())
    if lane == twist.abs() - 1 {
      stops.extend([Point(x, y + 1, 0), Point(x, y + 1, z), Point(x + 1, y + 1, z)])
      stops.extend([Point(x + 1, y + 3, z), Point(x + 2, y + 3, z), Point(x + 2, y + 3, 0)])
      lane += 1
    } else if lane == twist.abs() {
      stops.extend([Point(x, y + 2, 0), Point(x - 2, y + 2, 0)])
      lane -= 1
    }
  }

  top = 4 * braid.size + 1
  stops.extend([Point(2 * lane, top, 0), Point(2 * lane, top, -2), Point(2 * lane, 0, -2)])
  lane
}

// A closure is nearly flat. Random pushes give it depth, and rods that line up behind each other.
pub fn crumpled(braid: Braid, seed: u32) -> Model {
  var tangle = Tangle.of(closure(braid))
  push_at_random(edit tangle, tries: 100, seed)
  tangle.to_model()
}

pub fn push_at_random(edit tangle: Tangle, tries: Size, seed: u32) {
  var rng = random.new(seed)
  for _ in 0..tries {
    point = tangle.joints.key_at(rng.below(tangle.joints.size))
    _ = tangle.push(point, Direction.all[rng.below(6)])
  }
}
