// Checks that steadiness costs nothing, where legs want the same items. No search can say what the
// best whole chain is there, so a plan is compared with the chain that its jumps alone would give.

import random
import ./tests/spaces { Space, anchor_steps, largest_jump, plan_in, roughness }

fn unsteadied(space: Space, request: Request) -> List<Int> {
  track = tracks.lay_out(space.squares.size, request, (from, to) => space.distance(from, to))
  even =
    choose_by_jumps(track, request, (from, to) => space.distance(track[from].item, track[to].item))
  even.chain.positions.map(position => track[position].item)
}

fn largest_jumps(space: Space, request: Request, chain: [Int]) -> List<F64> {
  ends = anchor_steps(request, chain)
  List.filled_by(ends.size - 1, leg => largest_jump(space, chain[ends[leg]..=ends[leg + 1]]))
}

fn expect_no_cost(space: Space, request: Request) {
  (steady, even) = (plan_in(space, request).indexes(), unsteadied(space, request))
  expect largest_jump(space, steady) <= largest_jump(space, even)

  // Only a smaller largest jump on some leg can be worth a larger sum of squares.
  if roughness(space, steady) > roughness(space, even) {
    (ours, theirs) = (largest_jumps(space, request, steady), largest_jumps(space, request, even))
    expect any leg in 0..ours.size { ours[leg] < theirs[leg] }
  }
}

fn plane(points: [(Int, Int)]) -> Space {
  Space {
    squares: points.map(from => points.map(to => (from.0 - to.0).pow(2) + (from.1 - to.1).pow(2))),
  }
}

// The first five items are at alternate ends of a narrow strip, and the route goes through them.
test "steadiness costs nothing when a route goes back and forth" (seed: u64) {
  var rng = random.new(seed)
  (length, width) = (3 + rng.below(8), 1 + rng.below(6))
  points = List.filled_by(7 + rng.below(14), item => {
    x = if item < 5 { item % 2 * (length - 1) + rng.below(2) } else { rng.below(length + 1) }
    (x, rng.below(width))
  })

  waypoints = List.filled_by(1 + rng.below(3), at => 1 + at)
  sharing_effort = rng.below(2) * 200_000
  for steps in waypoints.size + 1..points.size {
    request = Request { from: 0, to: waypoints.size + 1, steps, waypoints, sharing_effort }
    expect_no_cost(plane(points), request) catch :too_many_steps(_) { return }
  }
}
