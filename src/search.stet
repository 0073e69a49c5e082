// Looks for a shorter model. This only proposes moves, and `Tangle.push` decides which are safe.
import random
import ./gaps { close_gaps, have_same_layout }
import ./grid { Direction, Point, Rod }
import ./model { Model, has_fewer_units_then_rods }
import ./tangle { Tangle }

// How many moves each stage of a round tries, for each unit of the model's length.
const shakes_per_unit = 1000
const straightenings_per_unit = 200

// The chance that a move which adds length is tried, at the start of a round. Above about 0.046,
// loops grow faster than they shrink.
const loosening_chance = 0.06

// The chance that a flip which adds a rod is tried, at the start of straightening. Such a flip can
// make room for others that save more. The value isn't delicate: on small knots, 0 and 1 give about
// as many rods.
const extra_rod_chance = 0.3

// A knot that's simply pulled tight usually jams, so each round loosens it and pulls it tight
// again. The same seed always gives the same result.
pub fn tighten(given: Model, rounds: Size, seed: Int) -> Model {
  claim result == given
    or (result.length(), result.rod_count()) < (given.length(), given.rod_count())

  // The search never does worse than just closing the gaps.
  spec closed = close_gaps(given)
  claim (result.length(), result.rod_count()) <= (closed.length(), closed.rod_count())

  // No strand has passed through another.
  claim result == given or bends_into(given, result)

  start = close_gaps(given)
  var best = if has_fewer_units_then_rods(start, given) { start } else { given }
  var search = Search { tangle: Tangle.of(start), rng: random.new(seed), origin: proof_only(start) }
  prove Bending { start, tangle: search.tangle, end: start }.leads(given, start)
  for round in 0..=rounds {
    // Every round goes on with the same tangle, so one run of moves leads to each candidate.
    invariant search.origin == start and (best == given or bends_into(given, best))

    if round > 0 { search.shake() }
    search.pull_tight()
    search.straighten()

    bent = search.tangle.to_model()
    candidate = close_gaps(bent)
    prove Bending { start, tangle: search.tangle, end: bent }.leads(given, candidate)
    if has_fewer_units_then_rods(candidate, best) { best = candidate }

    if best.loops.all(ring => ring.is_one_by_one_square()) { break }
  }

  best
}

// Whether the second model comes from the first by just safe moves, and changing the widths of
// gaps.
spec fn bends_into(given: Model, tightened: Model) -> Bool {
  any bending: Bending { bending.leads(given, tightened) }
}

spec data Bending { start: Model, tangle: Tangle, end: Model }

spec fn Bending.leads(self, given: Model, tightened: Model) -> Bool {
  have_same_layout(given, @start)
    and @tangle.comes_from(@start)
    and @tangle.matches(@end)
    and have_same_layout(@end, tightened)
}

type Search { tangle: Tangle, rng: random.Rng, origin: ProofOnly<Model> }
  claim @tangle.comes_from(@origin)

fn Search.random_point(edit self) -> Point {
  @tangle.joints.key_at(@rng.below(@tangle.joints.size))
}

// The directions of the steps into and out of a point.
fn Search.steps_at(self, point: Point) -> (Direction, Direction) {
  joint = @tangle.joints[point]
  (
    Rod { from: joint.previous, to: point }.direction(),
    Rod { from: point, to: joint.next }.direction(),
  )
}

// Makes random moves, and allows fewer and fewer of those that add length (simulated annealing).
fn Search.shake(edit self) {
  tries = shakes_per_unit * @tangle.joints.size
  for left in reverse 0..tries {
    from = @random_point()
    direction = Direction.all[@rng.below(Direction.all.size)]
    if @rng.chance(loosening_chance * F64(left) / F64(tries)) or not @adds_length(from, direction) {
      _ = @tangle.push(from, direction)
    }
  }
}

fn Search.adds_length(self, from: Point, direction: Direction) -> Bool {
  joint = @tangle.joints[from]
  joint.previous != from.moved(direction)
    and @tangle.joints[joint.next].next != joint.next.moved(direction)
}

// Slides every corner along its loop, until that stops making the model shorter.
fn Search.pull_tight(edit self) {
  loop {
    points = @tangle.joints.keys()
    for point in points {
      if @tangle.joints.has(point) { @slide(point) }
    }

    if @tangle.joints.size == points.size { return }
  }
}

// Pushes step after step back the way that the strand came into `start`, like closing a zipper.
// That shortens the loop if it gets as far as a step that goes that way.
fn Search.slide(edit self, start: Point) {
  back = @steps_at(start).0.opposite()
  var point = start
  while @tangle.joints.get(point)?.next is some(next) and @tangle.push(point, back) { point = next }
}

// Flips corners to line steps up into fewer, longer rods. At first a few flips may add rods.
fn Search.straighten(edit self) {
  tries = straightenings_per_unit * @tangle.joints.size
  for left in reverse 0..tries {
    corner = @random_point()
    (arriving, leaving) = @steps_at(corner)
    if arriving == leaving { continue }

    joint = @tangle.joints[corner]
    (before, after) = (@steps_at(joint.previous).0, @steps_at(joint.next).1)
    added = turns([before, leaving, arriving, after]) - turns([before, arriving, leaving, after])
    if added <= 0 or @rng.chance((extra_rod_chance * F64(left) / F64(tries)).powi(added)) {
      _ = @tangle.push(corner, arriving.opposite())
    }
  }
}

fn turns(steps: [Direction]) -> Int {
  var count = 0
  for i in 1..steps.size {
    if steps[i] != steps[i - 1] { count += 1 }
  }

  count
}
