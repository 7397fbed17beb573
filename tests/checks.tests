// What all three models ask of a plan and its advice, and how they compare two chains.

import stones { Gap, Plan, Request, Variety }
import ./spaces {
  Space, anchor_steps, anchors_of, eligible, groups_of, is_varied, jumps_of, largest_jump,
  roughness, rows_of, unsteadiness,
}

const no_limits = Variety { groups: [] }

pub fn expect_forward(space: Space, request: Request, chain: [Int]) {
  (anchors, rows) = (anchors_of(request), rows_of(space, request, []))
  expect chain.size == request.steps + 1 and Set.of(chain).size == chain.size
  expect chain[0] == request.from and chain[request.steps] == request.to
  expect chain.filter(item => anchors.has(item)) == anchors

  ends = anchor_steps(request, chain)
  for leg, row in rows {
    items = chain[ends[leg] + 1..ends[leg + 1]]
    expect items.all(item => row.has(item))
    expect items.map(item => space.along(anchors[leg], anchors[leg + 1], item)).is_sorted()
  }
}

// Places are rounded to 12 decimal places, so smaller differences than this don't count.
fn is_steadier(space: Space, request: Request, rival: [Int], chain: [Int]) -> Bool {
  unsteadiness(space, request, rival) < unsteadiness(space, request, chain) - 1e-10
}

// Equal sums of squares may be told apart by the rounding of their jumps, unless the jumps are the
// same ones or are whole numbers.
fn ties(space: Space, a: [Int], b: [Int]) -> Bool {
  (ours, theirs) = (jumps_of(space, a), jumps_of(space, b))
  ours.max() == theirs.max()
    and roughness(space, a) == roughness(space, b)
    and (ours.sorted() == theirs.sorted() or (ours + theirs).all(jump => jump == jump.floor()))
}

pub fn expect_described(space: Space, request: Request, found: Plan) {
  expect found.chain.map(stone => stone.jump) == [0.0] + jumps_of(space, found.indexes())
  expect found.largest_jump == largest_jump(space, found.indexes())

  anchors = anchors_of(request)
  for at, stone in found.chain {
    expect stone.leg == found.chain[..at].count(earlier => request.waypoints.has(earlier.item))
    progress = space.progress(anchors[stone.leg], anchors[stone.leg + 1], stone.item)
    expect (stone.progress - progress).abs() <= 4e-9
  }
}

// Judges two chains by their parts from the first of these steps to the last.
pub fn is_better(
  space: Space,
  request: Request,
  rival: [Int],
  chain: [Int],
  first: Int,
  last: Int,
) -> Bool {
  (theirs, ours) = (rival[first..=last], chain[first..=last])
  if ties(space, theirs, ours) { return is_steadier(space, request, rival, chain) }
  (largest_jump(space, theirs), roughness(space, theirs))
    < (largest_jump(space, ours), roughness(space, ours))
}

pub fn has_smaller_leg(space: Space, request: Request, a: [Int], b: [Int]) -> Bool {
  (ours, theirs) = (anchor_steps(request, a), anchor_steps(request, b))
  for leg in 1..ours.size {
    if largest_jump(space, a[ours[leg - 1]..=ours[leg]])
        < largest_jump(space, b[theirs[leg - 1]..=theirs[leg]]) {
      return true
    }
  }

  false
}

// Returns the unused items on this leg whose progress is from one item's to another's, in the fixed
// order.
fn spares(space: Space, request: Request, chain: [Int], leg: Int, from: Int, to: Int) -> List<Int> {
  (start, end) = (anchors_of(request)[leg], anchors_of(request)[leg + 1])
  eligible(space, request, start, end).filter(item => {
    not chain.has(item)
      and space.progress(start, end, from)
        <= space.progress(start, end, item)
        <= space.progress(start, end, to)
  })
}

// Returns every substitute for a step that isn't on an endpoint or a waypoint, best first.
pub fn ranked_substitutes(
  space: Space,
  request: Request,
  chain: [Int],
  at: Int,
  variety: Variety,
) -> List<Int> {
  leg = chain[..at].count(earlier => request.waypoints.has(earlier))
  (start, end) = (anchors_of(request)[leg], anchors_of(request)[leg + 1])
  (before, after) = (chain[at - 1], chain[at + 1])
  fitting = spares(space, request, chain, leg, before, after).filter(item => {
    is_varied(variety, groups_of(variety, chain[..at] + [item] + chain[at + 1..]))
  })

  fitting.sorted_by(item => {
    (into, onward) = (space.squares[before][item], space.squares[item][after])
    shift = space.along(start, end, item) - space.along(start, end, chain[at])
    (max(into, onward), min(into, onward), shift.abs())
  })
}

pub fn expect_substitutes(
  space: Space,
  request: Request,
  found: Plan,
  variety: Variety = no_limits,
) {
  (chain, anchors) = (found.indexes(), anchors_of(request))
  for at, stone in found.chain {
    if anchors.has(stone.item) {
      expect stone.substitutes == []
      continue
    }

    ranked = ranked_substitutes(space, request, chain, at, variety)
    offers = ranked.map(item => (item, largest_jump(space, [chain[at - 1], item, chain[at + 1]])))
    expect stone.substitutes.map(given => (given.item, given.larger_jump))
      == offers.first_items(request.max_substitutes)
  }
}

// A spare lies in a gap if it's like neither end. If it's level with one, it also has to split it.
pub fn expect_gap(space: Space, request: Request, found: Plan, variety: Variety = no_limits) {
  (chain, anchors) = (found.indexes(), anchors_of(request))
  gaps = List.filled_by(chain.size - 1, after => {
    (from, to, leg) = (chain[after], chain[after + 1], found.chain[after + 1].leg)
    groups = groups_of(variety, chain)
    barred = Set.of(variety.groups.filter_map(group => group)).keys().sorted().filter(group => {
      not is_varied(variety, groups[..=after] + [some(group)] + groups[after + 1..])
    })

    spare_items = spares(space, request, chain, leg, from, to).count(item => {
      if groups_of(variety, [item])[0] is some(group) and barred.has(group) { return false }
      progress = [from, item, to].map(each => space.progress(anchors[leg], anchors[leg + 1], each))
      is_level = progress[1] == progress[0] or progress[1] == progress[2]
      splits = largest_jump(space, [from, item, to]) < space.distance(from, to)
      (splits or not is_level) and not [from, to].any(end => space.are_alike(end, item))
    })

    Gap { after, from, to, size: space.distance(from, to), spare_items, barred }
  })

  widest = gaps.filter(gap => gap.size == found.largest_jump)
  expect widest.has(found.gap) and widest.all(gap => gap.spare_items >= found.gap.spare_items)
}
