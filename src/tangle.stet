// A model as unit steps between grid points, and the one move that may change it.
part proofs/tangle

import ./grid { Direction, Point, Rod, lies_on }
import ./model { Loop, Model, follows_axes, leg }

// A strand's way through one grid point. `ring_index` says which loop the strand is part of.
pub data Joint { previous: Point, next: Point, ring_index: Size }

// A point has at most one joint, so strands can't touch.
pub type Tangle { names: List<Text>, pub readonly joints: Map<Point, Joint> }
  claim every point, _ in @joints { is_unbroken_at(@joints, point) }
  claim every _, joint in @joints { joint.ring_index < @names.size }
  claim are_in_one_piece(@joints)

// No set of points can have just part of a loop, unless a strand runs into it or out of it.
spec fn are_in_one_piece(joints: Map<Point, Joint>) -> Bool {
  opaque

  every side: SpecSet<Point> {
    if cuts_no_strand(joints, side) { divides_no_loop(joints, side) }
  }
}

spec fn cuts_no_strand(joints: Map<Point, Joint>, side: SpecSet<Point>) -> Bool {
  every point, joint in joints { side.has(point) == side.has(joint.next) }
}

spec fn divides_no_loop(joints: Map<Point, Joint>, side: SpecSet<Point>) -> Bool {
  every a, one in joints {
    every b, other in joints {
      one.ring_index != other.ring_index or side.has(a) == side.has(b)
    }
  }
}

fn is_unbroken_at(joints: Map<Point, Joint>, point: Point) -> Bool {
  joint = joints.get(point) else return true
  carries_on(point, joint, joints.get(joint.previous), joints.get(joint.next))
}

// The strand goes on by a unit step, without ending, doubling back or changing to another loop.
fn carries_on(point: Point, joint: Joint, previous: Joint?, next: Joint?) -> Bool {
  (some(behind), some(ahead)) = (previous, next) else return false
  are_neighbors(point, joint.next)
    and joint.next != joint.previous
    and ahead.previous == point
    and behind.next == point
    and ahead.ring_index == joint.ring_index
}

fn are_neighbors(a: Point, b: Point) -> Bool {
  (i128(a.x) - b.x).abs() + (i128(a.y) - b.y).abs() + (i128(a.z) - b.z).abs() == 1
}

// Whether the tangle has just the model's loops, and each takes just the same unit steps.
pub spec fn Tangle.matches(self, model: Model) -> Bool {
  @names == model.loops.map(ring => ring.name) and traces(@joints, model)
}

spec fn traces(joints: Map<Point, Joint>, model: Model) -> Bool {
  (every _, joint in joints { joint.ring_index < model.loops.size })
    and every ring_index, ring in model.loops { traces_loop(joints, ring_index, ring) }
}

spec fn traces_loop(joints: Map<Point, Joint>, ring_index: Int, ring: Loop) -> Bool {
  every step: Rod { ring.has_step(step) == takes_step(joints, ring_index, step) }
}

spec fn takes_step(joints: Map<Point, Joint>, ring_index: Int, step: Rod) -> Bool {
  joints.get(step.from) is some(joint) and joint.ring_index == ring_index and joint.next == step.to
}

pub fn Tangle.of(model: Model) -> Tangle {
  claim result.matches(model) and result.comes_from(model)

  var joints = Map<Point, Joint>()
  for ring_index, ring in model.loops {
    invariant adds_no_step(joints, model)
    invariant every done in 0..ring_index { has_laid(joints, model.loops[done].rods) }

    for i, rod in ring.rods {
      invariant adds_no_step(joints, model) and has_laid(joints, ring.rods[..i])
      invariant every done in 0..ring_index { has_laid(joints, model.loops[done].rods) }

      arriving = ring.rods[(i - 1).floor_mod(ring.rods.size)].direction()
      lay_rod(edit joints, rod, arriving, ring_index)
    }
  }

  for point, _ in joints {
    if not is_unbroken_at(joints, point) { panic("a model's loops are closed and never touch") }
  }

  proof laid_rods_trace_model(joints, model)
  proof traced_loops_are_in_one_piece(joints, model)
  prove History { stages: [joints], squares: [] }.leads(model, joints)
  Tangle { names: model.loops.map(ring => ring.name), joints }
}

// Adds a joint at each of the rod's points but its last, where the next rod starts.
fn lay_rod(edit joints: Map<Point, Joint>, rod: Rod, arriving: Direction, ring_index: Size) {
  proved require rod.is_straight()

  claim is_laid_up_to(old joints, joints, rod, ring_index, rod.to)

  var previous = rod.from.moved(arriving.opposite()), point = rod.from
  while point != rod.to {
    invariant lies_on(point, rod) and is_laid_up_to(old joints, joints, rod, ring_index, point)

    next = point.moved(rod.direction())
    joints[point] = Joint { previous, next, ring_index }
    previous = point
    point = next
  }
}

// Each loop starts at its least point, and keeps its direction of travel.
pub fn Tangle.to_model(self) -> Model {
  claim @matches(result)

  var stops = List.filled(@names.size, List<Point>())
  for start in @joints.keys().sorted_by(point => (point.x, point.y, point.z)) {
    invariant stops.size == @names.size
    invariant every ring_index, route in stops { is_route(@joints, ring_index, route) }

    ring_index = @joints[start].ring_index
    if stops[ring_index].is_empty() { stops[ring_index] = @route_from(start) }
  }

  loops = List.filled_by(stops.size, ring_index => @loop_along(ring_index, stops[ring_index]))
  Model.of(loops) catch _ { panic("a tangle's strands never touch") }
}

fn Tangle.route_from(self, start: Point) -> List<Point> {
  require @joints.has(start)

  spec ring_index = @joints[start].ring_index
  claim is_route(@joints, ring_index, result)

  var route: List<Point> = [start], point = @joints[start].next
  while point != start {
    invariant every i, from in route {
      takes_step(@joints, ring_index, Rod { from, to: route.get(i + 1) else point })
    }

    prove is_unbroken_at(@joints, route[route.size - 1])
    route.push(point)
    point = @joints[point].next
  }

  route
}

fn Tangle.loop_along(self, ring_index: Size, route: [Point]) -> Loop {
  proved require ring_index < @names.size, is_route(@joints, ring_index, route)

  claim result.name == @names[ring_index] and traces_loop(@joints, ring_index, result)

  whole = Loop.through(@names[ring_index], route) catch _ { panic("a strand never doubles back") }
  proof route_is_whole_loop(self, ring_index, route)
  whole
}

// The step that leaves `from` would sweep a unit square if it were pushed sideways. Strands follow
// grid lines, so one can only reach that square by way of a corner. The way is clear if each far
// corner is empty, or is where this same strand has just come from or is about to go.
spec fn is_clear(joints: Map<Point, Joint>, from: Point, far_from: Point, far_to: Point) -> Bool {
  joints.get(from) is some(start)
    and joints.get(start.next) is some(end)
    and (not joints.has(far_from) or far_from == start.previous)
    and (not joints.has(far_to) or far_to == end.next)
}

// Whether the strand runs around all four sides of the square, which leaves it nowhere to go.
spec fn encircles(joints: Map<Point, Joint>, far_from: Point, far_to: Point) -> Bool {
  joints.get(far_to) is some(joint) and joint.next == far_from
}

// Whether the only change is that a step has been pushed across this unit square, which was clear.
spec fn is_safe_move(was: Map<Point, Joint>, now: Map<Point, Joint>, square: Square) -> Bool {
  Square { from, to, far_from, far_to } = square
  has_four_corners(square)
    and are_neighbors(from, to)
    and are_neighbors(from, far_from)
    and are_neighbors(far_from, far_to)
    and are_neighbors(far_to, to)
    and was.get(from) is some(start)
    and start.next == to
    and is_clear(was, from, far_from, far_to)
    and not encircles(was, far_from, far_to)
    and every point: Point { now.get(point) == rerouted(was, square, point) }
}

spec data History { stages: List<Map<Point, Joint>>, squares: List<Square> }

// Whether some run of safe moves leads from the model to this tangle.
pub spec fn Tangle.comes_from(self, origin: Model) -> Bool {
  @names == origin.loops.map(ring => ring.name) and can_reach(origin, @joints)
}

spec fn can_reach(origin: Model, joints: Map<Point, Joint>) -> Bool {
  opaque

  any history: History { history.leads(origin, joints) }
}

spec fn History.leads(self, origin: Model, end: Map<Point, Joint>) -> Bool {
  @stages.size == @squares.size + 1
    and traces(@stages[0], origin)
    and identical(@stages[@squares.size], end)
    and every i, square in @squares { is_safe_move(@stages[i], @stages[i + 1], square) }
}

// Pushes the step that leaves `from` sideways across a unit square, if that's safe. The strand
// gives up the sides of the square that it ran along, and takes the others. So a straight step
// grows a bump, a corner flips over, and a bump is flattened.
pub fn Tangle.push(edit self, from: Point, direction: Direction) -> Bool {
  require @joints.has(from)

  spec was = old @joints
  spec end = was[from].next
  spec far_start = from.moved(direction)
  spec far_end = end.moved(direction)

  // A move is accepted only if it sweeps through no other strand.
  claim result
    == (is_clear(was, from, far_start, far_end) and not encircles(was, far_start, far_end))
  claim if result {
    @joints.get(far_start) is some(moved) and moved.next == far_end
  }

  claim result or identical(self, old self)
  claim every origin: Model {
    if (old self).comes_from(origin) { @comes_from(origin) }
  }

  // No other loop is disturbed, and nothing changes beyond the square.
  claim every point, other in was {
    other.ring_index == was[from].ring_index or @joints.get(point) == other
  }

  claim every point: Point {
    [from, end, far_start, far_end].has(point) or @joints.get(point) == was.get(point)
  }

  Joint { previous, next: to, .. } = @joints[from]
  (far_from, far_to) = (from.moved(direction), to.moved(direction))
  (trims_start, trims_end) = (previous == far_from, @joints[to].next == far_to)
  if not trims_start and @joints.has(far_from) { return false }
  if not trims_end and @joints.has(far_to) { return false }
  if trims_start and trims_end and @joints[far_to].next == far_from { return false }

  square = Square { from, to, far_from, far_to }
  reroute(edit @joints, square)
  prove every point, _ in @joints { is_unbroken_at(@joints, point) } by {
    rerouting_breaks_nothing(was, square, point)
  }

  prove is_safe_move(was, @joints, square)
  proof rerouting_splits_no_loop(was, @joints, square)
  proof history_goes_on(was, @joints, square)
  true
}

// A step, and the opposite side of a unit square that it's pushed to.
data Square { from: Point, to: Point, far_from: Point, far_to: Point }

// A far corner that has a joint belongs to this strand, which then skips the near corner.
fn reroute(edit joints: Map<Point, Joint>, square: Square) {
  require joints.has(square.from), joints.has(square.to)
  proved require has_four_corners(square)

  claim every point: Point { joints.get(point) == rerouted(old joints, square, point) }

  Square { from, to, far_from, far_to } = square
  ring_index = joints[from].ring_index
  if edit joints.get(far_from) is some(joint) {
    joint.next = far_to
    joints.swap_remove(from)
  } else {
    joints[from].next = far_from
    joints[far_from] = Joint { previous: from, next: far_to, ring_index }
  }

  if edit joints.get(far_to) is some(joint) {
    joint.previous = far_from
    joints.swap_remove(to)
  } else {
    joints[to].previous = far_to
    joints[far_to] = Joint { previous: far_from, next: to, ring_index }
  }
}

spec fn has_four_corners(square: Square) -> Bool {
  Square { from, to, far_from, far_to } = square
  from != to
    and from != far_from
    and from != far_to
    and to != far_from
    and to != far_to
    and far_from != far_to
}

// The joint that a point has once the step has been pushed across the square.
spec fn rerouted(was: Map<Point, Joint>, square: Square, point: Point) -> Joint? {
  Square { from, to, far_from, far_to } = square
  (start, end) = (try was.get(from), try was.get(to))
  if point == from {
    return if was.has(far_from) { none } else { Joint { ..start, next: far_from } }
  }

  if point == to {
    return if was.has(far_to) { none } else { Joint { ..end, previous: far_to } }
  }

  if point == far_from {
    return Joint { ..(was.get(point) else Joint { ..start, previous: from }), next: far_to }
  }

  if point == far_to {
    return Joint { ..(was.get(point) else Joint { ..start, next: to }), previous: far_from }
  }

  was.get(point)
}
