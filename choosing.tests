// Checks that steadiness and other orders of ties cost nothing, where legs want the same items. No
// search can say what the best whole chain is there, so a plan is compared with the chain that it
// would be without them.

import random
import ./layout
import ./pace { pace_of }
import ./tests/spaces { Space, anchor_steps, largest_jump, plan_in, plane, roughness }

fn unsteadied(space: Space, request: Request) -> List<Int> {
  track = layout.lay_out(space.squares.size, request, (from, to) => space.distance(from, to))
  even =
    choose_by_jumps(track, request, (from, to) => space.distance(track[from].item, track[to].item))
  even.chain.positions.map(position => track[position].item)
}

fn in_fixed_order(space: Space, request: Request) -> (List<Int>, F64) {
  track = layout.lay_out(space.squares.size, request, (from, to) => space.distance(from, to))
  items = track.map(stop => stop.item)
  pace = pace_of(track, request.steps, (a, b) => space.distance(items[a], items[b]))
  found = choose_in_order(track, request, pace, (a, b) => space.distance(items[a], items[b]))
  (found.chain.positions.map(position => items[position]), found.lower_bound)
}

fn largest_jumps(space: Space, request: Request, chain: [Int]) -> List<F64> {
  ends = anchor_steps(request, chain)
  List.filled_by(ends.size - 1, leg => largest_jump(space, chain[ends[leg]..=ends[leg + 1]]))
}

fn expect_no_cost(space: Space, request: Request) {
  (chain, even) = (plan_in(space, request).indexes(), unsteadied(space, request))
  (steady, _) = in_fixed_order(space, request)
  expect largest_jump(space, chain) <= largest_jump(space, steady) <= largest_jump(space, even)
  expect_paid_for(space, request, steady, even)
  expect_paid_for(space, request, chain, steady)
}

// Only a smaller largest jump on some leg can be worth a larger sum of squares.
fn expect_paid_for(space: Space, request: Request, chain: [Int], before: [Int]) {
  if roughness(space, chain) > roughness(space, before) {
    (ours, theirs) = (largest_jumps(space, request, chain), largest_jumps(space, request, before))
    expect any leg in 0..ours.size { ours[leg] < theirs[leg] }
  }
}

// The first five items are at alternate ends of a narrow strip, and the route goes through them.
fn expect_no_cost_back_and_forth(seed: u64) {
  var rng = random.new(seed)
  (length, width) = (3 + rng.below(8), 1 + rng.below(6))
  points = List.filled_by(7 + rng.below(14), item => {
    x = if item < 5 { item % 2 * (length - 1) + rng.below(2) } else { rng.below(length + 1) }
    (x, rng.below(width))
  })

  waypoints = List.filled_by(1 + rng.below(3), at => 1 + at)
  sharing_effort = rng.below(2) * 200_000
  for steps in waypoints.size + 1..points.size {
    request = Request { from: 0, to: waypoints.size + 1, steps, waypoints, sharing_effort }
    expect_no_cost(plane(points), request) catch :too_many_steps(_) { return }
  }
}

test "steadiness costs nothing when a route goes back and forth" (seed: u64) {
  expect_no_cost_back_and_forth(seed)
}

// Few seeds draw such a route, so this one is kept.
test "a rival that smoothing makes rougher than the chain isn't taken" {
  expect_no_cost_back_and_forth(17_679_111)
}

// Here steadying moves a step and lowers the sum, and another order then lowers that leg's jump.
test "a leg's own largest jump comes first in another order too" {
  expect_no_cost_back_and_forth(11_466_325_583_839_382_918)
}

fn points_at(xs: [Int], ys: [Int]) -> Space { plane(List.filled_by(xs.size, i => (xs[i], ys[i]))) }

test "a leg's own largest jump comes before the sum of squares" {
  // Steadying the second leg frees item 7, with which the first leg's largest jump is 3 and not
  // √10.
  space = points_at([1, 6, 1, 6, 0, 4, 3, 4, 7], [2, 0, 4, 3, 0, 1, 2, 2, 3])
  request = Request { from: 0, to: 2, steps: 4, waypoints: [1], sharing_effort: 0 }
  (steady, even) = (plan_in(space, request).indexes(), unsteadied(space, request))
  expect even == [0, 5, 1, 7, 2] and roughness(space, even) == 36
  expect steady == [0, 7, 1, 6, 2] and roughness(space, steady) == 38
}

// Here too, steadying lowers a leg's largest jump and adds to the sum of squares. Sharing the steps
// out again would give that lowering up, and win back only some of the sum.
test "a rougher chain isn't kept without the smaller jump that paid for it" {
  expect_no_cost(
    points_at([1, 4, 1, 3, 1, 4, 1, 1, 0, 1, 0, 3], [1, 0, 0, 2, 1, 2, 1, 2, 1, 1, 2, 2]),
    Request { from: 0, to: 2, steps: 8, waypoints: [1], sharing_effort: 0 },
  )

  expect_no_cost(
    points_at([1, 5, 0, 6, 1, 2, 3, 2, 2, 4, 3, 5], [5, 2, 0, 0, 0, 5, 5, 5, 4, 3, 3, 2]),
    Request { from: 0, to: 3, steps: 10, waypoints: [1, 2] },
  )
}

// Efforts are drawn at every scale, so that some run out at each stage of the search.
fn drawn_request(edit rng: random.Rng, item_count: Size) -> Request {
  waypoints = List.filled_by(rng.below(3), at => 2 + at)
  steps = 3 + rng.below(item_count - 3)
  Request { from: 0, to: 1, steps, waypoints, sharing_effort: rng.below(1 << rng.below(23)) }
}

test "whatever the effort, a chain only changes from the fixed order's to lower a jump" (
  seed: u64,
) {
  var rng = random.new(seed)
  for _ in 0..20 {
    space = plane(List.filled_by(16, _ => (rng.below(4), rng.below(5))))
    request = drawn_request(edit rng, 16)
    chain = plan_in(space, request).indexes() catch :too_many_steps(_) { continue }
    (fixed, _) = in_fixed_order(space, request)
    if chain == fixed or largest_jump(space, chain) < largest_jump(space, fixed) { continue }

    (ours, theirs) = (largest_jumps(space, request, chain), largest_jumps(space, request, fixed))
    expect ours != theirs and every leg in 0..ours.size { ours[leg] <= theirs[leg] }
  }
}

test "whatever the effort, duplicates on a line change neither the chain nor its bound" (
  seed: u64,
) {
  var rng = random.new(seed)
  for _ in 0..20 {
    space = plane(List.filled_by(16, _ => (rng.below(12), 0)))
    request = drawn_request(edit rng, 16)
    found = plan_in(space, request) catch :too_many_steps(_) { continue }
    expect (found.indexes(), found.lower_bound) == in_fixed_order(space, request)
  }
}
