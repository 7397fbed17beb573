// Compares the package with a model that lists every forward chain. Items are points on a small
// grid, where ties are common and the model can work out progress exactly, from the coordinates.

import stones { Gap, Plan, Request, plan }

type Coordinate = Int where 0 <= it <= 5
data Point { x: Coordinate, y: Coordinate }

const ample_effort = 1_000_000_000

fn dot(origin: Point, a: Point, b: Point) -> Int {
  (a.x - origin.x) * (b.x - origin.x) + (a.y - origin.y) * (b.y - origin.y)
}

fn distance(a: Point, b: Point) -> F64 { F64(dot(a, b, b)).sqrt() }

// Returns the items that are eligible between two others, in forward order.
fn eligible(points: [Point], request: Request, from: Int, to: Int) -> List<Int> {
  (start, end) = (points[from], points[to])
  length = dot(start, end, end)
  taken = anchors_of(request) + request.excluded
  items = List.filled_by(points.size, item => item).filter(item => {
    point = points[item]
    is_between = if length == 0 { point == start } else { 0 <= dot(start, end, point) <= length }
    is_between and not taken.has(item)
  })

  items.sorted_by(item => {
    along = dot(start, end, points[item])
    (along, (length - 2 * along).sign() * dot(start, points[item], points[item]), item)
  })
}

fn anchors_of(request: Request) -> List<Int> { [request.from] + request.waypoints + [request.to] }

// Returns the forward chains of every length.
fn every_chain(points: [Point], request: Request) -> List<List<Int>> {
  var chains: List<List<Int>> = [[request.from]], from = request.from
  for to in request.waypoints + [request.to] {
    for item in eligible(points, request, from, to) {
      chains += chains.filter(chain => not chain.has(item)).map(chain => chain + [item])
    }

    for edit chain in chains { chain.push(to) }
    from = to
  }

  chains
}

fn jumps_of(points: [Point], chain: [Int]) -> List<F64> {
  List.filled_by(chain.size - 1, at => distance(points[chain[at]], points[chain[at + 1]]))
}

fn largest_jump(points: [Point], chain: [Int]) -> F64 {
  jumps_of(points, chain).max() else panic("a chain has a step")
}

fn roughness(points: [Point], chain: [Int]) -> Int {
  List
    .filled_by(chain.size - 1, at => {
      dot(points[chain[at]], points[chain[at + 1]], points[chain[at + 1]])
    })
    .sum()
}

// Returns the sum of squared differences between the items' places and a perfectly steady chain's.
fn unsteadiness(points: [Point], request: Request, chain: [Int]) -> F64 {
  anchors = anchors_of(request)
  lengths = jumps_of(points, anchors)
  whole = lengths.sum()
  if whole == 0.0 { return 0.0 }

  var total = 0.0
  for step, item in chain {
    leg = chain[..step].count(earlier => request.waypoints.has(earlier))
    (start, end) = (points[anchors[leg]], points[anchors[leg + 1]])
    along = if start == end { 0.0 } else { F64(dot(start, end, points[item])) / lengths[leg] }
    place = (lengths[..leg].sum() + along) / whole
    total += (place - F64(step) / F64(chain.size - 1)).powi(2)
  }

  total
}

// Progress is rounded to 12 decimal places, so smaller differences than this don't count.
fn is_steadier(points: [Point], request: Request, rival: [Int], chain: [Int]) -> Bool {
  unsteadiness(points, request, rival) < unsteadiness(points, request, chain) - 1e-10
}

// Equal sums of squares may be told apart by the rounding of their jumps, unless the jumps are the
// same ones or are whole numbers.
fn ties(points: [Point], a: [Int], b: [Int]) -> Bool {
  (ours, theirs) = (jumps_of(points, a), jumps_of(points, b))
  ours.max() == theirs.max()
    and roughness(points, a) == roughness(points, b)
    and (ours.sorted() == theirs.sorted() or (ours + theirs).all(jump => jump == jump.floor()))
}

fn expect_described(points: [Point], request: Request, found: Plan) {
  expect found.chain.map(stone => stone.jump) == [0.0] + jumps_of(points, found.indexes())
  expect found.largest_jump == largest_jump(points, found.indexes())

  anchors = anchors_of(request)
  for at, stone in found.chain {
    expect stone.leg == found.chain[..at].count(earlier => request.waypoints.has(earlier.item))
    (start, end) = (points[anchors[stone.leg]], points[anchors[stone.leg + 1]])
    progress = if start == end {
      if stone.item == anchors[stone.leg + 1] { 1.0 } else { 0.0 }
    } else {
      F64(dot(start, end, points[stone.item])) / F64(dot(start, end, end))
    }

    expect (stone.progress - progress).abs() <= 1e-12
  }
}

// Judges two chains by their parts from the first of these steps to the last.
fn is_better(
  points: [Point],
  request: Request,
  rival: [Int],
  chain: [Int],
  first: Int,
  last: Int,
) -> Bool {
  (theirs, ours) = (rival[first..=last], chain[first..=last])
  if ties(points, theirs, ours) { return is_steadier(points, request, rival, chain) }
  (largest_jump(points, theirs), roughness(points, theirs))
    < (largest_jump(points, ours), roughness(points, ours))
}

// Returns the rivals that differ from the chain on just one leg, and are better there.
fn better_reroutings(
  points: [Point],
  request: Request,
  chain: [Int],
  rivals: [List<Int>],
) -> List<List<Int>> {
  ends = anchor_steps(request, chain)
  var better = List<List<Int>>()
  for leg in 1..ends.size {
    (first, last) = (ends[leg - 1], ends[leg])
    better += rivals.filter(rival => {
      rival[..=first] == chain[..=first]
        and rival[last..] == chain[last..]
        and is_better(points, request, rival, chain, first, last)
    })
  }

  better
}

fn legs_overlap(points: [Point], request: Request) -> Bool {
  anchors = anchors_of(request)
  items = List
    .filled_by(anchors.size - 1, leg => eligible(points, request, anchors[leg], anchors[leg + 1]))
    .flat_map(leg => leg)

  Set.of(items).size < items.size
}

// Returns the steps at which the chain is on an endpoint or a waypoint.
fn anchor_steps(request: Request, chain: [Int]) -> List<Int> {
  anchors_of(request).filter_map(anchor => chain.find(anchor))
}

fn has_smaller_leg(points: [Point], request: Request, a: [Int], b: [Int]) -> Bool {
  (ours, theirs) = (anchor_steps(request, a), anchor_steps(request, b))
  for leg in 1..ours.size {
    if largest_jump(points, a[ours[leg - 1]..=ours[leg]])
        < largest_jump(points, b[theirs[leg - 1]..=theirs[leg]]) {
      return true
    }
  }

  false
}

// No other way to share out the steps is better. But a leg's own largest jump comes first, so the
// evenest chains may be given up if one of them has a leg on which that could be smaller.
fn expect_best_steps(points: [Point], request: Request, chain: [Int], rivals: [List<Int>]) {
  as_even = rivals.filter(rival => {
    largest_jump(points, rival) <= largest_jump(points, chain)
      and roughness(points, rival) <= roughness(points, chain)
  })

  if as_even.any(rival => is_better(points, request, rival, chain, 0, request.steps)) {
    expect as_even.any(even => rivals.any(other => {
      anchor_steps(request, other) == anchor_steps(request, even)
        and has_smaller_leg(points, request, other, even)
    }))
  }
}

// A substitute is the one item by which another forward chain differs from the plan's.
fn expect_substitutes(points: [Point], request: Request, found: Plan, rivals: [List<Int>]) {
  chain = found.indexes()
  for at, stone in found.chain {
    swaps = rivals.filter(rival => {
      rival[at] != stone.item and rival[..at] == chain[..at] and rival[at + 1..] == chain[at + 1..]
    })

    offers = swaps.map(swap => (swap[at], largest_jump(points, swap[at - 1..=at + 1])))
    expect stone.substitutes.all(given => offers.has((given.item, given.larger_jump)))
    expect Set.of(stone.substitutes.map(given => given.item)).size == stone.substitutes.size
    expect stone.substitutes.map(given => given.larger_jump)
      == offers.map(offer => offer.1).sorted().first_items(request.max_substitutes)
  }
}

// An item lies in a gap if putting it there makes a forward chain.
fn expect_gap(points: [Point], found: Plan, chains: [List<Int>]) {
  chain = found.indexes()
  longer = chains.filter(other => other.size == chain.size + 1)
  gaps = List.filled_by(chain.size - 1, after => {
    (from, to) = (chain[after], chain[after + 1])
    spare_items = longer.count(other => other[..=after] + other[after + 2..] == chain)
    Gap { after, from, to, size: distance(points[from], points[to]), spare_items }
  })

  widest = gaps.filter(gap => gap.size == found.largest_jump)
  expect widest.has(found.gap) and widest.all(gap => gap.spare_items >= found.gap.spare_items)
}

fn expect_like_model(points: [Point], base: Request) {
  for sharing_effort in [0, 15_000, ample_effort] {
    expect_every_length(points, Request { ..base, sharing_effort })
  }
}

fn expect_every_length(points: [Point], base: Request) {
  chains = every_chain(points, base)
  lengths = chains.map(chain => chain.size - 1)
  for steps in 0..=points.size {
    request = Request { ..base, steps }
    rivals = chains.filter(chain => chain.size == steps + 1)
    found = plan(points, request, distance) catch refusal {
      expect rivals.is_empty()
      expect match refusal {
        :too_few_steps(fewest) => steps < fewest and lengths.min() == fewest
        :too_many_steps(most) => steps > most and lengths.max() == most
        else => false
      }

      continue
    }

    expect rivals.has(found.indexes())
    expect_described(points, request, found)
    expect better_reroutings(points, request, found.indexes(), rivals) == []
    if not legs_overlap(points, request) {
      // Among the chains whose legs jump no further than the plan's, that excuse is a narrower one.
      within = rivals.filter(rival => not has_smaller_leg(points, request, found.indexes(), rival))
      expect_best_steps(points, request, found.indexes(), rivals)
      expect_best_steps(points, request, found.indexes(), within)
    }

    expect_substitutes(points, request, found, rivals)
    expect_gap(points, found, chains)

    expect rivals.all(rival => largest_jump(points, rival) >= found.lower_bound)
    expect found.lower_bound <= found.largest_jump
    if request.waypoints.is_empty() or request.sharing_effort == ample_effort {
      expect found.lower_bound == found.largest_jump
    }
  }
}

type WaypointCount = Int where 0 <= it <= 3

fn request_with(waypoint_count: WaypointCount, excluded: List<Int>) -> Request {
  waypoints = List.filled_by(waypoint_count, at => 2 + at)
  Request { from: 0, to: 1, steps: 0, waypoints, excluded }
}

test "it agrees with the model" (points: [Point; 9], waypoints: WaypointCount, excludes: Bool) {
  expect_like_model(points, request_with(waypoints, if excludes { [6] } else { [] }))
}

// With its anchors in opposite corners, nearly every item is eligible for every leg.
test "it agrees with the model when legs overlap" (others: [Point; 6], count: WaypointCount) {
  corners: List<Point> = [Point { x: 0, y: 0 }, Point { x: 5, y: 5 }, Point { x: 5, y: 4 }]
  points = corners + [Point { x: 1, y: 0 }] + others.list()
  expect_like_model(points, request_with(count, []))
}

// On a line, items share levels and every jump is a whole number, so steadiness often decides.
test "it agrees with the model on graded items" (levels: [Coordinate; 9], count: WaypointCount) {
  expect_like_model(levels.list().map(x => Point { x, y: 0 }), request_with(count, []))
}

// The route never turns back and no item is level with a waypoint, so legs only compete for steps.
test "it agrees with the model when legs are apart" (levels: [Coordinate; 7], turn: Coordinate) {
  anchors: List<Coordinate> = [0, 5, turn]
  others = levels.list().filter(level => level != turn)
  expect_like_model((anchors + others).map(x => Point { x, y: 0 }), request_with(1, []))
}
