// Compares long chains with a plain search, where there are far too many to list. It tries each
// limit on the jumps in turn, and takes none of the package's shortcuts.

import random
import stones { Request }
import ./spaces {
  Space, anchor_steps, anchors_of, jumps_of, largest_jump, plan_in, plane, roughness, rows_of,
  unsteadiness,
}

const item_count = 60

// A way from a leg's start to one of its items.
data Route { items: List<Int>, roughness: Int, unsteadiness: F64 }

// Returns the best way along the row in this many steps, where no jump's square is over the limit.
fn best_within(
  space: Space,
  row: [Int],
  steps: Int,
  limit: Int,
  off_pace: pure fn(Int, Int) -> F64,
) -> Route? {
  var routes = List<Route?>.filled(row.size, none)
  routes[0] = Route { items: [row[0]], roughness: 0, unsteadiness: 0.0 }
  for step in 1..=steps {
    routes = List.filled_by(row.size, to => {
      var ways = List<Route>()
      for from in 0..to {
        square = space.squares[row[from]][row[to]]
        if square <= limit and routes[from] is some(route) {
          ways.push(Route {
            items: route.items + [row[to]],
            roughness: route.roughness + square,
            unsteadiness: route.unsteadiness + off_pace(row[to], step).powi(2),
          })
        }
      }

      ways.sorted_by(way => (way.roughness, way.unsteadiness)).first()
    })
  }

  routes[row.size - 1]
}

// Returns the chain with this leg made the best that it can be, from the items that others leave,
// taken in this order.
fn with_best_leg(
  space: Space,
  request: Request,
  chain: [Int],
  leg: Int,
  order: [Int],
) -> List<Int> {
  (anchors, ends) = (anchors_of(request), anchor_steps(request, chain))
  (start, end, first, last) = (anchors[leg], anchors[leg + 1], ends[leg], ends[leg + 1])
  others = chain[..first] + chain[last + 1..]
  row = [start] + order.filter(item => not others.has(item)) + [end]
  lengths = jumps_of(space, anchors)
  whole = max(lengths.sum(), 1.0)  // Unless every leg has length 0, that's the sum.

  limits = Set.of(row.flat_map(from => row.map(to => space.squares[from][to]))).keys().sorted()
  for limit in limits {
    best = best_within(space, row, last - first, limit, (item, step) => {
      place = (lengths[..leg].sum() + space.progress(start, end, item) * lengths[leg]) / whole
      place - F64(first + step) / F64(request.steps)
    })

    if best is some(route) { return chain[..first] + route.items + chain[last + 1..] }
  }

  panic("the plan's own leg isn't a way along the row")
}

fn expect_best_legs(space: Space, request: Request) {
  chain = plan_in(space, request).indexes() catch :too_many_steps(most) {
    items = rows_of(space, request, []).flat_map(row => row) + anchors_of(request)
    expect most < request.steps and most == Set.of(items).size - 1
    return expect_best_legs(space, Request { ..request, steps: most })
  }

  // Other sums of squares that are equal may be told apart by the rounding of their jumps.
  is_exact = space.squares.all(row => row.all(square => square.isqrt().pow(2) == square))
  ends = anchor_steps(request, chain)
  fixed_rows = rows_of(space, request, [])
  for leg, own_row in rows_of(space, request, chain) {
    best = with_best_leg(space, request, chain, leg, own_row)
    (ours, theirs) = (chain[ends[leg]..=ends[leg + 1]], best[ends[leg]..=ends[leg + 1]])
    expect largest_jump(space, ours) == largest_jump(space, theirs)
    expect roughness(space, ours) == roughness(space, theirs)
    if is_exact {
      expect (unsteadiness(space, request, chain) - unsteadiness(space, request, best)).abs()
        < 1e-10
    }

    if own_row == fixed_rows[leg] { continue }
    fixed = with_best_leg(space, request, chain, leg, fixed_rows[leg])[ends[leg]..=ends[leg + 1]]
    expect (largest_jump(space, ours), roughness(space, ours))
      <= (largest_jump(space, fixed), roughness(space, fixed))
  }
}

fn expect_best_route(space: Space, edit rng: random.Rng) {
  var items = List.filled_by(item_count, item => item)
  rng.shuffle(edit items)
  waypoints = items[2..2 + rng.below(4)]
  expect_best_legs(space, Request {
    from: items[0],
    to: items[1],
    steps: 4 + rng.below(27),
    waypoints,
    excluded: items.last_items(rng.below(6)),
    sharing_effort: rng.below(2) * 5_000_000,
  })
}

test "long chains in a plane have the best legs" (seed: u64) {
  var rng = random.new(seed)
  points = List.filled_by(item_count, _ => (rng.below(16), rng.below(16)))
  expect_best_route(plane(points), edit rng)
}

test "long graded courses have the best legs, however hard it is to go up" (seed: u64) {
  var rng = random.new(seed)
  (level_count, climb) = (2 + rng.below(11), 1 + rng.below(2))
  levels = List.filled_by(item_count, _ => rng.below(level_count))
  squares = levels.map(from => levels.map(to => max(climb * (to - from), from - to).pow(2)))
  expect_best_route(Space { squares }, edit rng)
}

// These chains need most of their steps just to get there, so many items are out of their way.
test "long chains from one end of a line to the other are the best" (seed: u64) {
  var rng = random.new(seed)
  values = [0, 60] + List.filled_by(item_count - 2, _ => rng.below(61))
  squares = values.map(from => values.map(to => (to - from).pow(2)))
  expect_best_legs(Space { squares }, Request { from: 0, to: 1, steps: 10 + rng.below(21) })
}
