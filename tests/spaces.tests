// What the models know of items and chains. Each distance is the square root of a small whole
// number, so ties are common and a model can work out progress exactly.

import stones { Plan, Request, Variety, plan_by_index }
import ./measures { Point, square_between }

// Holds the square of the distance from each item to each other one.
pub data Space { squares: List<List<Int>> }

pub fn plane(points: [Point]) -> Space {
  Space { squares: points.map(from => points.map(to => square_between(from, to))) }
}

pub fn Space.distance(self, from: Int, to: Int) -> F64 { F64(@squares[from][to]).sqrt() }

pub fn Space.are_alike(self, a: Int, b: Int) -> Bool { @squares[a][b] == 0 and @squares[b][a] == 0 }

// An item's progress is this, divided by twice the square of the leg's length.
pub fn Space.along(self, start: Int, end: Int, item: Int) -> Int {
  @squares[start][item] - @squares[item][end] + @squares[start][end]
}

pub fn Space.progress(self, start: Int, end: Int, item: Int) -> F64 {
  if item == end { return 1.0 }
  if item == start or @squares[start][end] == 0 { return 0.0 }
  F64(@along(start, end, item)) / F64(2 * @squares[start][end])
}

fn Space.is_between(self, start: Int, end: Int, item: Int) -> Bool {
  length = @squares[start][end]
  if length == 0 {
    return @squares[start][item] == 0 and @squares[item][end] == 0
  }

  0 <= @along(start, end, item) <= 2 * length
}

// Round trips aren't roots of whole numbers, so this allows for progress being rounded.
fn Space.is_between_both_ways(self, start: Int, end: Int, item: Int) -> Bool {
  (a, b, d) = (@round_trip(start, item), @round_trip(item, end), @round_trip(start, end))
  -5e-13 <= (a * a - b * b + d * d) / (2.0 * d * d) <= 1.0 + 5e-13
}

fn Space.round_trip(self, a: Int, b: Int) -> F64 { @distance(a, b) + @distance(b, a) }

// Returns the items that are eligible between two others, in the fixed order.
pub fn eligible(space: Space, request: Request, start: Int, end: Int) -> List<Int> {
  length = space.squares[start][end]
  taken = anchors_of(request) + request.excluded
  items = List.filled_by(space.squares.size, item => item).filter(item => {
    is_near = max(space.squares[start][item], space.squares[item][end]) <= length
    space.is_between(start, end, item)
      and (is_near or space.is_between_both_ways(start, end, item))
      and not taken.has(item)
  })

  items.sorted_by(item => {
    along = space.along(start, end, item)
    (along, (length - along).sign() * space.squares[start][item], item)
  })
}

// Returns each leg's eligible items in the fixed order, except that the chain's own trade places to
// come as it takes them.
pub fn rows_of(space: Space, request: Request, chain: [Int]) -> List<List<Int>> {
  (anchors, ends) = (anchors_of(request), anchor_steps(request, chain))
  List.filled_by(anchors.size - 1, leg => {
    row = eligible(space, request, anchors[leg], anchors[leg + 1])
    if chain.is_empty() { return row }
    own = chain[ends[leg] + 1..ends[leg + 1]]
    List.filled_by(row.size, at => {
      if own.has(row[at]) { own[row[..at].count(item => own.has(item))] } else { row[at] }
    })
  })
}

pub fn anchors_of(request: Request) -> List<Int> {
  [request.from] + request.waypoints + [request.to]
}

pub fn jumps_of(space: Space, chain: [Int]) -> List<F64> {
  List.filled_by(chain.size - 1, at => space.distance(chain[at], chain[at + 1]))
}

pub fn largest_jump(space: Space, chain: [Int]) -> F64 {
  jumps_of(space, chain).max() else panic("a chain has a step")
}

pub fn roughness(space: Space, chain: [Int]) -> Int {
  List.filled_by(chain.size - 1, at => space.squares[chain[at]][chain[at + 1]]).sum()
}

// Returns the sum of squared differences between the items' places and a perfectly steady chain's.
pub fn unsteadiness(space: Space, request: Request, chain: [Int]) -> F64 {
  anchors = anchors_of(request)
  lengths = jumps_of(space, anchors)
  whole = lengths.sum()
  if whole == 0.0 { return 0.0 }

  var total = 0.0
  for step, item in chain {
    leg = chain[..step].count(earlier => request.waypoints.has(earlier))
    along = space.progress(anchors[leg], anchors[leg + 1], item) * lengths[leg]
    place = (lengths[..leg].sum() + along) / whole
    total += (place - F64(step) / F64(chain.size - 1)).powi(2)
  }

  total
}

// Returns the steps at which the chain is on an endpoint or a waypoint.
pub fn anchor_steps(request: Request, chain: [Int]) -> List<Int> {
  anchors_of(request).filter_map(anchor => chain.find(anchor))
}

pub fn plan_in(space: Space, request: Request) -> Plan {
  plan_by_index(space.squares.size, request, (from, to) => space.distance(from, to))
}

pub fn groups_of(variety: Variety, chain: [Int]) -> List<Int?> {
  chain.map(item => if variety.groups.is_empty() { none } else { variety.groups[item] })
}

// Says whether a chain whose items have these groups keeps both limits.
pub fn is_varied(variety: Variety, groups: [Int?]) -> Bool {
  for later, group in groups {
    if group is none { continue }
    if variety.cap is some(cap) and groups.count(other => other == group) > cap { return false }
    for earlier in 0..later {
      if groups[earlier] == group and later - earlier - 1 < variety.spacing { return false }
    }
  }

  true
}

// Returns the substitutes that would lower the plan's largest jump.
pub fn lowering_substitutes(found: Plan) -> List<Int> {
  jumps = found.chain.map(stone => stone.jump)
  List.filled_by(jumps.size - 1, step => step).flat_map(step => {
    others = jumps[..step] + jumps[step + 2..]
    found.chain[step].substitutes
      .filter(other => (others + [other.larger_jump]).all(jump => jump < found.largest_jump))
      .map(other => other.item)
  })
}
