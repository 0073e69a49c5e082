// Views of the grid that are always clean.
//
// Seen straight down an axis, rods hide each other. So a view is tilted very slightly, which shifts
// what's deeper up and to the right. The shift is less than any distance on the grid, so depth only
// breaks ties, and places on the page can be compared exactly, as pairs of whole numbers.
import ./grid { Direction, Point, Rod, is_between }

// The directions that point right and up on the page, and into it.
pub data View { right: Direction, up: Direction, away: Direction }
  where is_true_to_life(right, up, away)

// Whether right × up points out of the page. A mirror image would have all its signs wrong.
fn is_true_to_life(right: Direction, up: Direction, away: Direction) -> Bool {
  signs = right.sign * up.sign * away.sign
  match (right.axis, up.axis, away.axis) {
    (:x, :y, :z) | (:y, :z, :x) | (:z, :x, :y) => signs == -1
    (:y, :x, :z) | (:z, :y, :x) | (:x, :z, :y) => signs == 1
    else => false
  }
}

// Each axis with each of its four tilts. The view from behind has the same crossings.
pub const views: List<View> = [
  View { right: :east, up: :north, away: :down },
  View { right: :east, up: :up, away: :north },
  View { right: :north, up: :up, away: :west },
].flat_map(view => [view, view.turned(), view.turned().turned(), view.turned().turned().turned()])

fn View.turned(self) -> View { View { right: @up, up: @right.opposite(), away: @away } }

// Returns the rod in the page's own axes: x to the right, y up and z for depth.
pub fn View.of(self, rod: Rod) -> Rod { Rod { from: @place(rod.from), to: @place(rod.to) } }

fn View.place(self, point: Point) -> Point {
  Point(point.toward(@right), point.toward(@up), point.toward(@away))
}

// What the legend says of a view is true of the rods that are drawn in it.
pub proof fn view_keeps_directions(view: View, rod: Rod) {
  require rod.is_straight()

  claim if view.of(rod) returns seen {
    (seen.direction() == :east) == (rod.direction() == view.right)
      and (seen.direction() == :north) == (rod.direction() == view.up)
      and (seen.direction() == :up) == (rod.direction() == view.away)
  }
}

// A position along one side of the page: a grid coordinate, and then the depth that shifts it.
pub type Offset = (Int, Int)
pub data Spot { across: Offset, up: Offset }

pub fn spot_of(point: Point) -> Spot { Spot { across: (point.x, point.z), up: (point.y, point.z) } }

// Returns where a rod that runs across the page crosses one that runs up it.
pub fn crossing_spot(level: Rod, upright: Rod) -> Spot? {
  spot = Spot { across: spot_of(upright.from).across, up: spot_of(level.from).up }
  is_crossing = (level.low(:x), level.from.z) < spot.across < (level.high(:x), level.from.z)
    and (upright.low(:y), upright.from.z) < spot.up < (upright.high(:y), upright.from.z)

  if is_crossing { spot } else { none }
}

// Whether a rod covers (across, up) on a real page, where a grid unit is `scale` long and each unit
// of depth shifts a point by 1 both ways.
pub spec fn covers(rod: Rod, scale: Int, across: Int, up: Int) -> Bool {
  is_between(across, scale * rod.from.x + rod.from.z, scale * rod.to.x + rod.to.z)
    and is_between(up, scale * rod.from.y + rod.from.z, scale * rod.to.y + rod.to.z)
    and (rod.from.z == rod.to.z or across - scale * rod.from.x == up - scale * rod.from.y)
}

pub spec fn is_drawn_at(point: Point, scale: Int, across: Int, up: Int) -> Bool {
  across == scale * point.x + point.z and up == scale * point.y + point.z
}

pub spec fn is_spot_at(spot: Spot, scale: Int, across: Int, up: Int) -> Bool {
  across == scale * spot.across.0 + spot.across.1 and up == scale * spot.up.0 + spot.up.1
}

// Whether every difference in depth between the two rods is less than the scale.
pub spec fn is_slight_tilt(a: Rod, b: Rod, scale: Int) -> Bool {
  a.high(:z) - b.low(:z) < scale and b.high(:z) - a.low(:z) < scale
}

// At any scale above the model's depth, two rods that don't touch meet on the page exactly where
// `crossing_spot` says. That's always at a right angle, and never at a rod's end.
pub proof fn every_view_is_clean(a: Rod, b: Rod, scale: Int, across: Int, up: Int) {
  require a.is_straight(), b.is_straight(), a.contact(b) is none
  require is_slight_tilt(a, b, scale)
  require not (a.axis() == :y and b.axis() == :x)  // That case is this one with a and b swapped.

  claim (covers(a, scale, across, up) and covers(b, scale, across, up))
    == (a.axis() == :x
      and b.axis() == :y
      and crossing_spot(a, b) is some(spot)
      and is_spot_at(spot, scale, across, up))
  claim if covers(a, scale, across, up) and covers(b, scale, across, up) {
    every end in [a.from, a.to, b.from, b.to] { not is_drawn_at(end, scale, across, up) }
  }
}

// Two rods that a connector joins meet on the page only at that connector.
pub proof fn every_corner_is_clean(a: Rod, b: Rod, scale: Int, across: Int, up: Int) {
  require a.is_straight(), b.is_straight(), a.to == b.from, a.axis() != b.axis()
  require is_slight_tilt(a, b, scale)

  claim (covers(a, scale, across, up) and covers(b, scale, across, up))
    == is_drawn_at(a.to, scale, across, up)
}
