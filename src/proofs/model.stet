// Why merging straight legs into rods keeps every step. The last rod may run past the first stop,
// so indexes here go on for a second lap.
part of model

spec fn in_first_lap(stops: [Point], index: Int) -> Int {
  if index < stops.size { index } else { index - stops.size }
}

spec fn stop_at(stops: [Point], index: Int) -> Point {
  stops.get(in_first_lap(stops, index)) else Point(0, 0, 0)
}

spec fn chord(stops: [Point], start: Int, end: Int) -> Rod {
  Rod { from: stop_at(stops, start), to: stop_at(stops, end) }
}

spec fn turns_at(stops: [Point], index: Int) -> Bool {
  0 <= index < stops.size and leg_before(stops, index).direction() != leg(stops, index).direction()
}

// Whether the corners are in order, and include every turn before `end`.
spec fn lists_turns(stops: [Point], corners: [Size], end: Int) -> Bool {
  (every corner in corners { corner < end })
    and (every j in 0..corners.size {
      every i in 0..j { corners[i] < corners[j] }
    })
    and every index in 0..end {
      if turns_at(stops, index) {
        any corner in corners { corner == index }
      }
    }
}

// Whether one of the legs in start..end has the step.
spec fn walks(stops: [Point], start: Int, end: Int, step: Rod) -> Bool {
  any i in 0..stops.size {
    (start <= i < end or start <= i + stops.size < end) and leg(stops, i).has_step(step)
  }
}

proof fn straight_run_is_one_rod(stops: [Point], start: Int, end: Int, step: Rod) {
  require follows_axes(stops), 0 <= start < end < 2 * stops.size
  require every i in start + 1..end { not turns_at(stops, in_first_lap(stops, i)) }
  decreases end

  spec whole = chord(stops, start, end)
  spec last = leg(stops, in_first_lap(stops, end - 1))
  claim whole.is_straight() and whole.direction() == last.direction()
  claim whole.has_step(step) == walks(stops, start, end, step)

  prove last == chord(stops, end - 1, end)
  if start < end - 1 { straight_run_is_one_rod(stops, start, end - 1, step) }
}

// The stop at which that many rods end.
spec fn end_of_rods(stops: [Point], corners: [Size], count: Int) -> Int {
  if corners.get(count) is some(corner) { corner } else { (corners.first() else 0) + stops.size }
}

spec fn join_turns(stops: [Point], corners: [Size], rods: [Rod]) -> Bool {
  follows_axes(stops)
    and lists_turns(stops, corners, stops.size)
    and rods.size == corners.size
    and rods.size > 0
    and every i, rod in rods {
      rod == chord(stops, end_of_rods(stops, corners, i), end_of_rods(stops, corners, i + 1))
    }
}

proof fn first_rods_keep_steps(
  stops: [Point],
  corners: [Size],
  rods: [Rod],
  count: Int,
  step: Rod,
) {
  require join_turns(stops, corners, rods), 0 <= count <= rods.size
  decreases count

  claim (any i in 0..count { rods[i].has_step(step) })
    == walks(stops, end_of_rods(stops, corners, 0), end_of_rods(stops, corners, count), step)

  if count > 0 {
    first_rods_keep_steps(stops, corners, rods, count - 1, step)
    straight_run_is_one_rod(
      stops,
      end_of_rods(stops, corners, count - 1),
      end_of_rods(stops, corners, count),
      step,
    )
  }
}

proof fn merging_keeps_steps(stops: [Point], corners: [Size], rods: [Rod], step: Rod) {
  require join_turns(stops, corners, rods)

  claim (any rod in rods { rod.has_step(step) })
    == any i in 0..stops.size { leg(stops, i).has_step(step) }

  first_rods_keep_steps(stops, corners, rods, rods.size, step)
}
