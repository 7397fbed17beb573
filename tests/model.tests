// Compares the package with a model that tries every forward chain through a few items.

import random
import stones { Plan, Request }
import ./checks {
  expect_described, expect_forward, expect_gap, expect_substitutes, has_smaller_leg, is_better,
}
import ./drawn_spaces {
  Column, Coordinate, GridPoint, Square, WaypointCount, graded, in_columns, overlapping, scattered,
  without_geometry,
}
import ./measures { ample_effort }
import ./spaces {
  Space, anchor_steps, anchors_of, largest_jump, plan_in, plane, roughness, rows_of,
}

// Returns the chains of every length that take each leg's items in the order of its row.
fn every_chain(request: Request, rows: [List<Int>]) -> List<List<Int>> {
  var chains: List<List<Int>> = [[request.from]]
  for leg, to in request.waypoints + [request.to] {
    for item in rows[leg] {
      chains += chains.filter(chain => not chain.has(item)).map(chain => chain + [item])
    }

    for edit chain in chains { chain.push(to) }
  }

  chains
}

// Returns the smallest largest jump of any chain whose progress never falls. It knows no order of
// ties, and tries every item at every step.
fn least_jump(space: Space, request: Request, may_repeat: Bool = false) -> F64 {
  (anchors, rows) = (anchors_of(request), rows_of(space, request, []))

  // A key is the next jump's leg, the item that it leaves from, and a bit for each item so far.
  var ways = Map.of_pairs([((0, request.from, 0), 0.0)])
  for _ in 0..request.steps {
    var longer = Map<(Int, Int, Int), F64>()
    for (leg, from, used), largest in ways {
      if leg == rows.size { continue }
      (start, end) = (anchors[leg], anchors[leg + 1])
      for to in rows[leg] + [end] {
        if to == from or (used >> to) % 2 == 1 { continue }
        if space.progress(start, end, to) < space.progress(start, end, from) { continue }
        key = (leg + Int(to == end), to, if may_repeat { 0 } else { used + (1 << to) })
        size = max(largest, space.distance(from, to))
        longer[key] = min(size, longer.get(key) else size)
      }
    }

    ways = longer
  }

  ways.filter_map((key, size) => if key.0 == rows.size { some(size) } else { none }).min()
    else panic("the request has a chain")
}

// Returns the rivals that differ from the chain on just one leg, keep to its row, and are better.
fn better_reroutings(
  space: Space,
  request: Request,
  chain: [Int],
  rows: [List<Int>],
) -> List<List<Int>> {
  ends = anchor_steps(request, chain)
  var better = List<List<Int>>()
  for leg, row in rows {
    (first, last) = (ends[leg], ends[leg + 1])
    alone = leg_request(request, chain, first, last)
    better += every_chain(alone, [row.filter(item => not alone.excluded.has(item))])
      .filter(way => way.size == alone.steps + 1)
      .map(way => chain[..first] + way + chain[last + 1..])
      .filter(rival => is_better(space, request, rival, chain, first, last))
  }

  better
}

// Asks for the leg between these two steps, without the items that the other legs have.
fn leg_request(request: Request, chain: [Int], first: Int, last: Int) -> Request {
  excluded = request.excluded + chain[..first] + chain[last + 1..]
  Request { from: chain[first], to: chain[last], steps: last - first, excluded }
}

fn legs_overlap(space: Space, request: Request) -> Bool {
  items = rows_of(space, request, []).flat_map(row => row)
  Set.of(items).size < items.size
}

fn has_ties(space: Space, request: Request) -> Bool {
  anchors = anchors_of(request)
  for leg, row in rows_of(space, request, []) {
    levels = row.map(item => space.along(anchors[leg], anchors[leg + 1], item))
    if Set.of(levels).size < levels.size { return true }
  }

  false
}

// No other way to share out the steps is better. But a leg's own largest jump comes first, so the
// evenest chains may be given up if one of them has a leg on which that could be smaller.
fn expect_best_steps(space: Space, request: Request, chain: [Int], rivals: [List<Int>]) {
  as_even = rivals.filter(rival => {
    largest_jump(space, rival) <= largest_jump(space, chain)
      and roughness(space, rival) <= roughness(space, chain)
  })

  if not as_even.any(rival => is_better(space, request, rival, chain, 0, request.steps)) { return }

  // With some effort, it may be another order of ties that makes it smaller.
  if request.sharing_effort > 0 {
    expect as_even.any(even => not has_smoothest_legs(space, request, even))
  } else {
    expect as_even.any(even => rivals.any(other => {
      anchor_steps(request, other) == anchor_steps(request, even)
        and has_smaller_leg(space, request, other, even)
    }))
  }
}

fn expect_like_model(space: Space, base: Request) {
  for sharing_effort in [0, 15_000, ample_effort] {
    expect_every_length(space, Request { ..base, sharing_effort })
  }
}

fn expect_every_length(space: Space, base: Request) {
  fixed_rows = rows_of(space, base, [])
  chains = every_chain(base, fixed_rows)
  lengths = chains.map(chain => chain.size - 1)
  for steps in 0..=space.squares.size {
    request = Request { ..base, steps }
    rivals = chains.filter(chain => chain.size == steps + 1)
    found = plan_in(space, request) catch refusal {
      expect rivals.is_empty()
      expect match refusal {
        :too_few_steps(fewest) => steps < fewest and lengths.min() == fewest
        :too_many_steps(most) => steps > most and lengths.max() == most
        else => false
      }

      continue
    }

    chain = found.indexes()
    expect_forward(space, request, chain)
    expect_described(space, request, found)

    own_rows = rows_of(space, request, chain)
    expect better_reroutings(space, request, chain, fixed_rows) == []
    expect better_reroutings(space, request, chain, own_rows) == []
    if request.sharing_effort == ample_effort { expect has_smoothest_legs(space, request, chain) }
    if not legs_overlap(space, request) {
      expect rivals.all(rival => largest_jump(space, rival) >= found.largest_jump)
      own = every_chain(request, own_rows).filter(rival => rival.size == steps + 1)
      expect_best_steps(space, request, chain, own)

      // Among the chains whose legs jump no further than the plan's, that excuse is a narrower one.
      within = own.filter(rival => not has_smaller_leg(space, request, chain, rival))
      expect_best_steps(space, request, chain, within)
    }

    expect_substitutes(space, request, found)
    expect_gap(space, request, found)
    expect_bound(space, request, found)
  }
}

fn expect_bound(space: Space, request: Request, found: Plan) {
  expect least_jump(space, request, may_repeat: true)
    <= found.lower_bound
    <= least_jump(space, request)
    <= found.largest_jump

  is_easy = not legs_overlap(space, request) and not has_ties(space, request)
  if is_easy or request.sharing_effort == ample_effort {
    expect found.lower_bound == found.largest_jump
  }
}

fn has_smoothest_legs(space: Space, request: Request, chain: [Int]) -> Bool {
  ends = anchor_steps(request, chain)
  for leg in 1..ends.size {
    (first, last) = (ends[leg - 1], ends[leg])
    least = least_jump(space, leg_request(request, chain, first, last))
    if largest_jump(space, chain[first..=last]) != least { return false }
  }

  true
}

fn dot(origin: GridPoint, a: GridPoint, b: GridPoint) -> Int {
  (a.x - origin.x) * (b.x - origin.x) + (a.y - origin.y) * (b.y - origin.y)
}

test "in a plane, the model's progress is where a point's shadow falls" (points: [GridPoint; 3]) {
  expect scattered(points).along(0, 1, 2) == 2 * dot(points[0], points[1], points[2])
}

// Goes from item 0 to item 1, by way of the next few. The items are then numbered afresh, so that
// any of them may be an endpoint, a waypoint or excluded.
fn expect_route(space: Space, waypoint_count: WaypointCount, excluded: [Int], seed: u64) {
  var old_numbers = List.filled_by(space.squares.size, item => item), rng = random.new(seed)
  rng.shuffle(edit old_numbers)
  numbers = List.filled_by(old_numbers.size, item => item).sorted_by(item => old_numbers[item])
  squares = old_numbers.map(from => old_numbers.map(to => space.squares[from][to]))
  expect_like_model(
    Space { squares },
    Request {
      from: numbers[0],
      to: numbers[1],
      steps: 0,
      waypoints: numbers[2..2 + waypoint_count],
      excluded: excluded.map(item => numbers[item]),
      max_substitutes: 1 + rng.below(4),
    },
  )
}

test "it agrees with the model" (
  points: [GridPoint; 9],
  count: WaypointCount,
  excludes: Bool,
  seed: u64,
) {
  expect_route(scattered(points), count, if excludes { [6] } else { [] }, seed)
}

// In 5 steps, reordering the first leg leads to a chain that's in the fixed order after all. A
// steadier one with the same jumps is given up, as its first leg could be smaller.
test "it agrees with the model when a lowered leg gives up a step" {
  points = [(3, 5), (5, 1), (3, 2), (2, 3), (2, 0), (0, 0), (3, 0), (0, 0), (3, 3)].list()
  expect_route(plane(points), 1, [], 0)
}

test "it agrees with the model when legs overlap" (
  others: [GridPoint; 6],
  count: WaypointCount,
  seed: u64,
) {
  expect_route(overlapping(others), count, [], seed)
}

test "it agrees with the model when different items tie" (
  others: [(Column, Coordinate); 6],
  count: WaypointCount,
  seed: u64,
) {
  expect_route(in_columns(others, count), count, [], seed)
}

test "it agrees with the model on graded items" (
  levels: [Coordinate; 9],
  count: WaypointCount,
  seed: u64,
) {
  expect_route(graded(levels), count, [], seed)
}

// The route never turns back and no item is level with a waypoint, so legs only compete for steps.
test "it agrees with the model when legs are apart" (
  levels: [Coordinate; 7],
  turn: Coordinate,
  seed: u64,
) {
  anchors: List<Coordinate> = [0, 5, turn]
  expect_route(graded(anchors + levels.list().filter(level => level != turn)), 1, [], seed)
}

test "it agrees with the model when going up feels twice as large as going down" (
  levels: [Coordinate; 9],
  count: WaypointCount,
  seed: u64,
) {
  squares =
    levels.list().map(from => levels.list().map(to => { max(2 * (to - from), from - to).pow(2) }))

  expect_route(Space { squares }, count, [], seed)
}

test "it agrees with the model on distances that follow no geometry" (
  drawn: [[Square; 9]; 9],
  count: WaypointCount,
  seed: u64,
) {
  expect_route(without_geometry(drawn, count), count, [8], seed)
}
