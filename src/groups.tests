import ./braids { Braid, BraidUpTo, closure, crumpled }
import ./chains { ChainSize, brunnian_chain }
import ./model { Loop }
import ./notation { read_model }
import ./samples { four_held_whole, pair_of_trefoils, three_beside_trefoil }

fn grouped(model: Model) -> List<List<Int>> {
  labels = groups_of(model)
  List.filled_by(labels.size, index => index).group_by(index => labels[index]).values()
}

test "links that share a loop are one group, and others aren't" {
  expect grouped(closure([1, 1, 2, 2, 3, 3])) == [[0, 1, 2, 3]]
  expect grouped(closure([1, 1, 2, -2, 3, 3])) == [[0, 1], [2, 3]]
  expect grouped(closure([1, -1, 2, 2])) == [[0], [1, 2]]
}

test "polynomials show links whose linking numbers are 0, beside a loop that's loose" {
  expect grouped(closure([1, 1, -2, 1, -2, 3, -3])) == [[0, 1], [2]]  // Whitehead's link.
  expect grouped(closure(braids.borromean_rings + [3, -3])) == [[0, 1, 2], [3]]
}

test "colorings can hold a pair whose polynomial is 0" {
  pair = read_model(pair_of_trefoils)
  expect polynomial_of(clearest(pair)).is_zero() and grouped(pair) == [[0, 1]]
}

test "colorings can hold a whole part where no two or three of its loops show it" {
  part = closure([-2, -2, 3, 3, 2, 2, 1, -2, -2, -1, -2, -2, -3, -3, 2, 2, 3, 3, 1, 2, 2, -1])
  expect grouped(part.only([0, 1, 2])) == [[0], [1], [2]]
  expect grouped(part.only([each(0, 1), 2, 3])) == [[0], [1, 2]]
  expect grouped(part.only([0, 1, 3])) == [[0], [1], [2]]
  expect grouped(part) == [[0, 1, 2, 3]]
}

test "the polynomial of a whole part of four holds loops that nothing else does" {
  part = read_model(four_held_whole)

  // Only b and d are held by colorings, or in any set of three.
  expect indivisible_sets(part) == [[1, 3]]
  expect grouped(part.only([each(0, 2), 1, 3])) == [[0], [1, 2]]
  expect grouped(part.only([0, 2, each(1, 3)])) == [[0], [1], [2]]
  expect grouped(part) == [[0, 1, 2, 3]]
}

test "colorings hold three loops, whichever of them is in the middle" {
  model = closure([1, 1, 2, 2, -1, -1, -2, -2, 3, -3])
  order = each([0, 1, 2, 3], [1, 0, 2, 3], [0, 2, 1, 3], [2, 1, 0, 3])
  expect grouped(model.only(order)) == [[0, 1, 2], [3]]
}

test "the polynomial of three loops is tried even if two don't cross, in any order" {
  model = read_model(three_beside_trefoil)
  order = each([0, 1, 2], [0, 2, 1], [1, 0, 2], [1, 2, 0], [2, 0, 1], [2, 1, 0])
  part = model.only(order + [3])

  // Colorings hold none of them, and just one of the three crosses both the others.
  crossed = crossed_loops(clearest(part))
  expect indivisible_sets(part).is_empty()
  expect crossed[..3].map(others => others.count(other => other < 3)).sorted() == [1, 1, 2]
  expect grouped(part) == [[0, 1, 2], [3]]
}

// The loops whose bits are set.
fn indexes_in(bits: Int, model: Model) -> List<Int> {
  List.filled_by(model.loops.size, index => index).filter(index => ((bits >> index) & 1) == 1)
}

fn view_of(bits: Int, model: Model) -> Projection {
  clearest(Model.of(indexes_in(bits, model).map(index => model.loops[index])))
}

// The sets, as bits, whose colorings aren't the product of their two sides' for any division.
fn plain_indivisible_sets(model: Model) -> List<Int> {
  if model.loops.size > 8 { return [] }

  sets = List.filled_by(1 << model.loops.size, bits => bits)
  counts = sets.map(bits => 3.pow(Invariants.of(view_of(bits, model)).model_colorings.exponent))
  sets.filter(bits => sets.all(side => {
    side == 0
      or side == bits
      or (side & bits) != side
      or counts[side] * counts[bits - side] != counts[bits]
  }))
}

fn is_plainly_linked(seen: Projection) -> Bool {
  Invariants { linking_numbers: numbers, loop_colorings, model_colorings } = Invariants.of(seen)
  is_linked_pair = loop_colorings is [a, b]
    and (numbers.size > 0 or model_colorings.exponent != a.exponent + b.exponent)

  is_linked_pair or not polynomial_of(seen).is_zero()
}

// Tries every set that the rules name, and joins groups until none share a loop.
fn plain_groups(model: Model) -> List<List<Int>> {
  count = model.loops.size
  var groups = List.filled_by(count, index => Set.of([index]))
  by_colorings = plain_indivisible_sets(model)
  for bits in 0..(1 << count) {
    indexes = indexes_in(bits, model)
    if indexes.size < 2 { continue }

    is_tried = indexes.size <= 3 or indexes.size == count
    if by_colorings.has(bits) or (is_tried and is_plainly_linked(view_of(bits, model))) {
      met = groups.filter(group => group.has_any(Set.of(indexes))).flat_map(group => group.keys())
      groups.retain(group => not group.has_any(Set.of(indexes)))
      groups.push(Set.of(met))
    }
  }

  groups.map(group => group.keys().sorted()).sorted()
}

test "the groups are those that trying every set gives" (braid: Braid, seed: u32) {
  // A braid that's followed by its own twists undone in the same order has few linking numbers.
  undone = braid.first_items(5) + braid.first_items(5).map(twist => -twist)
  for model in [crumpled(braid, seed), crumpled(undone, seed)] {
    expect grouped(model) == plain_groups(model)
  }
}

fn lifted(ring: Loop) -> Loop {
  Loop.through(ring.name, ring.rods.map(rod => rod.from.moved(:up, 20)))
}

// The chain's loops, and then the braid's, which lie far above them.
fn beside(chain: Model, braid: Braid) -> Model {
  Model.of(chain.loops + closure(braid).loops.map(lifted))
}

test "a chain among other loops has the groups that trying every set gives" (
  count: ChainSize<4, 5>,
  braid: BraidUpTo<6>,
  seed: u32,
) {
  model = beside(brunnian_chain(count, seed), braid)
  expect grouped(model) == plain_groups(model)
}

test "every set is tried in a part of eight loops, and not in one of nine" {
  expect grouped(brunnian_chain(8, seed: 1)) == [[0, 1, 2, 3, 4, 5, 6, 7]]
  expect grouped(beside(brunnian_chain(7, seed: 1), [])) == [[0, 1, 2, 3, 4, 5, 6], [7]]
  expect grouped(beside(brunnian_chain(8, seed: 1), [])).size == 9
}

test "colorings hold a pair in a part of nine loops, where not every set is tried" {
  squares = List.filled_by(7, i => "square{i} at 0,0,{i}: x+1 y+1 x-1 y-1").join("\n")
  expect grouped(read_model("{pair_of_trefoils}\n{squares}"))
    == [[0, 1], [2], [3], [4], [5], [6], [7], [8]]
}

test "colorings hold no loops of a chain that has lost one" (count: ChainSize<4, 5>, seed: u32) {
  rest = brunnian_chain(count + 1, seed).only(List.filled_by(count, index => index))
  expect grouped(rest).size == count
}

test "two chains side by side are two groups" {
  other = brunnian_chain(4, seed: 2).loops
  expect grouped(Model.of(brunnian_chain(4, seed: 1).loops + other.map(lifted)))
    == [[0, 1, 2, 3], [4, 5, 6, 7]]
}
