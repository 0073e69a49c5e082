// Why the equations that are solved have just the diagram's colorings as their solutions.
part of invariants

// Whether each crossing that's passed at all is passed once above and once below.
spec fn are_paired(trips: [List<Pass>]) -> Bool { has_no_repeats(trips) and has_partners(trips) }

spec fn has_no_repeats(trips: [List<Pass>]) -> Bool {
  every a: Place {
    every b: Place {
      pass_at(trips, a) is none or pass_at(trips, a) != pass_at(trips, b) or a == b
    }
  }
}

spec fn has_partners(trips: [List<Pass>]) -> Bool {
  every trip in trips {
    every pass in trip { is_crossed(trips, pass.crossing) }
  }
}

spec fn is_crossed(trips: [List<Pass>], crossing: Int) -> Bool {
  any over: Place {
    any under: Place { meet_at(trips, over, under, crossing) }
  }
}

spec fn meet_at(trips: [List<Pass>], over: Place, under: Place, crossing: Int) -> Bool {
  goes_over(trips, over, under) and pass_at(trips, over) is some(pass) and pass.crossing == crossing
}

proof fn passes_make_crossing(trips: [List<Pass>], crossing: Size, upper: Int, lower: Int) {
  require trips.get(upper) is some(trip) and trip.has(Pass { crossing, is_over: true })
  require trips.get(lower) is some(other) and other.has(Pass { crossing, is_over: false })

  claim is_crossed(trips, crossing)

  over = Place {
    ring_index: upper,
    index: trips[upper].find_where(pass => pass == Pass { crossing, is_over: true }) else 0,
  }

  under = Place {
    ring_index: lower,
    index: trips[lower].find_where(pass => pass == Pass { crossing, is_over: false }) else 0,
  }

  prove meet_at(trips, over, under, crossing)
}

proof fn all_passes_are_paired(seen: Projection) {
  claim are_paired(seen.passes)

  prove every index, crossing in seen.crossings { is_crossed(seen.passes, index) } by {
    passes_make_crossing(seen.passes, index, crossing.over.ring_index, crossing.under.ring_index)
  }
}

proof fn own_passes_are_paired(seen: Projection, ring_index: Size) {
  require ring_index < seen.passes.size

  claim are_paired([trip_alone(seen, ring_index)])

  trip = trip_alone(seen, ring_index)
  prove every pass in trip { is_crossed([trip], pass.crossing) } by {
    passes_make_crossing([trip], pass.crossing, 0, 0)
  }
}

// The arcs that have been met at the crossing before this place.
spec fn arcs_met(trips: [List<Pass>], crossing: Int, ring_index: Int, index: Int) -> [Int] {
  decreases (ring_index, index)

  if index <= 0 {
    earlier = trips.get(ring_index - 1) else return []
    return arcs_met(trips, crossing, ring_index - 1, earlier.size)
  }

  pass = pass_at(trips, Place { ring_index, index: index - 1 }) else return []
  met = arcs_met(trips, crossing, ring_index, index - 1)
  if pass.crossing != crossing { return met }
  (arriving, leaving) = (arc_at(trips, ring_index, index - 1), arc_at(trips, ring_index, index))
  if pass.is_over { met + [arriving] } else { met + [arriving] + [leaving] }
}

spec fn has_arcs_before(
  trips: [List<Pass>],
  arcs_at: Map<Int, List<Int>>,
  ring_index: Int,
  index: Int,
) -> Bool {
  every crossing: Int {
    (arcs_at.get(crossing) else []) == arcs_met(trips, crossing, ring_index, index)
  }
}

spec fn is_place(trips: [List<Pass>], place: Place) -> Bool {
  place == Place { ring_index: trips.size, index: 0 }
    or (trips.get(place.ring_index) is some(trip) and 0 <= place.index <= trip.size)
}

spec fn Place.is_before(self, other: Place) -> Bool {
  (@ring_index, @index) < (other.ring_index, other.index)
}

proof fn sum_of_arcs_met(
  trips: [List<Pass>],
  colors: [Residue],
  crossing: Int,
  over: Place,
  under: Place,
  end: Place,
) {
  require has_no_repeats(trips), meet_at(trips, over, under, crossing), is_place(trips, end)
  decreases (end.ring_index, end.index)

  spec above = value_of(colors, arc_at(trips, over.ring_index, over.index))
  spec below = value_of(colors, arc_at(trips, under.ring_index, under.index))
    + value_of(colors, arc_at(trips, under.ring_index, under.index + 1))
  claim arcs_met(trips, crossing, end.ring_index, end.index).sum(arc => value_of(colors, arc))
    == (if over.is_before(end) { above } else { 0 })
      + (if under.is_before(end) { below } else { 0 })

  if end.index > 0 {
    last = Place { ..end, index: end.index - 1 }
    sum_of_arcs_met(trips, colors, crossing, over, under, last)
  } else if end.ring_index > 0 {
    sum_of_arcs_met(trips, colors, crossing, over, under, Place {
      ring_index: end.ring_index - 1,
      index: trips[end.ring_index - 1].size,
    })
  }
}

proof fn only_crossings_have_arcs(trips: [List<Pass>], crossing: Int, ring_index: Int, index: Int) {
  require has_partners(trips), not is_crossed(trips, crossing)
  decreases (ring_index, index)

  claim arcs_met(trips, crossing, ring_index, index).size == 0

  if index <= 0 {
    if trips.get(ring_index - 1) is some(earlier) {
      only_crossings_have_arcs(trips, crossing, ring_index - 1, earlier.size)
    }
  } else if ring_index >= 0 {
    only_crossings_have_arcs(trips, crossing, ring_index, index - 1)
  }
}

proof fn sum_decides_crossing(
  trips: [List<Pass>],
  colors: [Residue],
  crossing: Int,
  over: Place,
  under: Place,
) {
  require has_no_repeats(trips), meet_at(trips, over, under, crossing)

  claim obeys_rule(trips, colors, over, under)
    == add_up_to_zero(arcs_met(trips, crossing, trips.size, 0), colors)

  sum_of_arcs_met(trips, colors, crossing, over, under, Place { ring_index: trips.size, index: 0 })
}

proof fn sums_decide_colorings(
  trips: [List<Pass>],
  arcs_at: Map<Int, List<Int>>,
  colors: [Residue],
) {
  require are_paired(trips), has_arcs_before(trips, arcs_at, trips.size, 0)

  claim is_coloring(trips, colors) == every _, arcs in arcs_at { add_up_to_zero(arcs, colors) }

  if is_coloring(trips, colors) {
    prove every crossing, arcs in arcs_at { add_up_to_zero(arcs, colors) } by {
      if not is_crossed(trips, crossing) {
        only_crossings_have_arcs(trips, crossing, trips.size, 0)
      }
    }
  } else if every _, arcs in arcs_at { add_up_to_zero(arcs, colors) } {
    prove every over: Place {
      every under: Place {
        if goes_over(trips, over, under) { obeys_rule(trips, colors, over, under) }
      }
    } by {
      sum_decides_crossing(trips, colors, trips[over.ring_index][over.index].crossing, over, under)
    }
  }
}
