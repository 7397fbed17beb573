// Tries what the model's small grid can't: many items, and distances that follow no geometry.

import random
import stones { Plan, Request, plan, plan_by_index }

fn expect_sound(found: Plan, request: Request) {
  chain = found.indexes()
  anchors = [request.from] + request.waypoints + [request.to]
  expect chain.size == request.steps + 1 and Set.of(chain).size == chain.size
  expect chain.first() == request.from and chain.last() == request.to
  expect chain.filter(item => anchors.has(item)) == anchors
  expect found.lower_bound <= found.largest_jump
  expect found.chain.map(stone => stone.jump).max() == found.largest_jump
  expect found.gap.size == found.largest_jump
  expect found.chain.all(stone => stone.substitutes.all(other => not chain.has(other.item)))
}

table Magnitude | size: F64 {
  zero          | 0.0
  least         | 5e-324
  tiny          | 1e-200
  one           | 1.0
  two           | 2.0
  huge          | 1e200
  most          | 1.7976931348623157e308
}

type WaypointCount = Int where 0 <= it <= 3

test "any table of distances gives a chain" (sizes: [[Magnitude; 8]; 8], count: WaypointCount) {
  waypoints = List.filled_by(count, at => 2 + at)
  for steps in count + 1..=8 {
    request = Request { from: 0, to: 1, steps, waypoints }
    found = plan_by_index(8, request, (from, to) => sizes[from][to].size) catch refusal {
      expect refusal is :too_many_steps(most) and most == steps - 1
      return
    }

    expect_sound(found, request)
  }
}

test "no request or distance causes a panic" (sizes: [[F64; 4]; 4], request: Request) {
  found = plan_by_index(4, request, (from, to) => sizes[from][to]) catch _ { return }
  expect_sound(found, request)
}

test "the one even chain is found among a thousand items" {
  var values = List.filled_by(1_001, i => i), rng = random.new(1)
  rng.shuffle(edit values[1..1_000])
  found = plan(values, Request { from: 0, to: 1_000, steps: 40 }, (a, b) => F64((a - b).abs()))
  expect found.indexes().map(item => values[item]) == List.filled_by(41, step => 25 * step)
}

test "a chain can zigzag through every item" {
  values = List.filled_by(120, i => i)
  request = Request {
    from: 0,
    to: 117,
    steps: 119,
    waypoints: [119, 1, 118, 2],
    sharing_effort: 50_000_000,
  }

  expect_sound(plan(values, request, (a, b) => F64((a - b).abs())), request)
}

test "no substitute is smoother than its song, in playlists that rise and come back down" {
  for seed in 0..200 {
    var rng = random.new(u64(seed))
    songs = List.filled_by(80, _ => rng.below(1_000)).sorted()
    request = Request { from: 0, to: 1, steps: 16, waypoints: [79], sharing_effort: 0 }
    found = plan(songs, request, (a, b) => F64((a - b).abs()))
    expect_sound(found, request)

    // On a line, an item that makes a smaller jump with its neighbors also makes a smaller sum.
    for step in 1..16 {
      larger_jump = max(found.chain[step].jump, found.chain[step + 1].jump)
      expect found.chain[step].substitutes.all(other => other.larger_jump >= larger_jump)
    }
  }
}
