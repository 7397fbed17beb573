// Tries what the model's small grid can't: many items, and distances that follow no geometry.

import random
import stones {
  Plan, Refusal, Request, SkipRefusal, Variety, VarietyRefusal, plan_by_index,
  plan_skipping_by_index, plan_varied_by_index,
}
import ./drawn_spaces { WaypointCount, waypoints_of }
import ./measures { on_line }
import ./spaces { groups_of, is_varied }

fn expect_sound(found: Plan, request: Request) {
  chain = found.indexes()
  anchors = [request.from] + request.waypoints + [request.to]
  expect chain.size == request.steps + 1 and Set.of(chain).size == chain.size
  expect chain.first() == request.from and chain.last() == request.to
  expect chain.filter(item => anchors.has(item)) == anchors
  expect found.lower_bound <= found.largest_jump
  expect found.chain.map(stone => stone.jump).max() == found.largest_jump
  expect found.gap.size == found.largest_jump
  expect found.chain.all(stone => stone.substitutes.all(other => not chain.has(other.item)))
}

table Magnitude | size: F64 {
  zero          | 0.0
  least         | 5e-324
  tiny          | 1e-200
  one           | 1.0
  two           | 2.0
  huge          | 1e200
  most          | 1.7976931348623157e308
}

test "any table of distances gives a chain" (sizes: [[Magnitude; 8]; 8], count: WaypointCount) {
  waypoints = waypoints_of(count)
  for steps in count + 1..=8 {
    request = Request { from: 0, to: 1, steps, waypoints }
    found = plan_by_index(8, request, (from, to) => sizes[from][to].size) catch refusal {
      expect refusal is :too_many_steps(most) and most == steps - 1
      return
    }

    expect_sound(found, request)
  }
}

test "any table of distances and any limits give a varied chain, or a refusal" (
  sizes: [[Magnitude; 8]; 8],
  count: WaypointCount,
  groups: [Int?; 8],
  limits: (Int, Int?),
  sharing_effort: Size,
) {
  waypoints = waypoints_of(count)
  (spacing, cap) = each(limits, (1, limits.1), (0, some(1)))
  variety = Variety { groups: groups.list(), spacing, cap }
  for steps in count + 1..=8 {
    request = Request { from: 0, to: 1, steps, waypoints, sharing_effort }
    found = plan_varied_by_index(
      8,
      request,
      variety,
      (from, to) => sizes[from][to].size,
    ) catch refusal {
      expect refusal is Refusal(:too_many_steps(_)) | VarietyRefusal(_)
      continue
    }

    expect_sound(found, request)
    expect is_varied(variety, groups_of(variety, found.indexes()))
  }
}

test "any table of distances gives a chain without a skipped item, or a refusal" (
  sizes: [[Magnitude; 8]; 8],
  count: WaypointCount,
) {
  waypoints = waypoints_of(count)
  for steps in count + 2..8 {
    request = Request { from: 0, to: 1, steps, waypoints }
    settled = plan_by_index(
      8,
      request,
      (from, to) => sizes[from][to].size,
    ) catch :too_many_steps(_) {
      return
    }

    for at, stone in settled.chain {
      if stone.item < 2 + count { continue }
      found = plan_skipping_by_index(
        8,
        request,
        [stone.item],
        (from, to) => sizes[from][to].size,
      ) catch refusal {
        expect refusal is SkipRefusal(:no_substitute(_)) and stone.substitutes.is_empty()
        continue
      }

      expect_sound(found, request)
      expect found.chain[at].item == stone.substitutes[0].item
    }
  }
}

// Expects either a sound plan, or a refusal whose reason is true.
fn expect_answer(count: Size, request: Request, distance: pure fn(Int, Int) -> F64) {
  found = plan_by_index(count, request, distance) catch refusal {
    expect is_true(refusal, count, request, distance)
    return
  }

  expect_sound(found, request)
}

fn is_true(
  refusal: Refusal,
  count: Size,
  request: Request,
  distance: pure fn(Int, Int) -> F64,
) -> Bool {
  anchors = [request.from] + request.waypoints + [request.to]
  match refusal {
    :no_such_item(item) => (anchors + request.excluded).has(item) and not 0 <= item < count
    :repeated_item(item) => anchors.count(anchor => anchor == item) > 1
    :excluded_item(item) => anchors.has(item) and request.excluded.has(item)
    :too_few_steps(fewest) => request.steps < fewest and fewest == anchors.size - 1
    :too_many_steps(most) => request.steps > most and anchors.size - 1 <= most < count
    :bad_distance(from, to) => not request.excluded.has(from)
      and not request.excluded.has(to)
      and not 0.0 <= distance(from, to) < F64.infinity()
  }
}

test "no request or distance causes a panic" (sizes: [[F64; 4]; 4], request: Request) {
  expect_answer(4, request, (from, to) => sizes[from][to])
}

type Item = Int where 0 <= it < 7

// Most of the requests above are refused at once. These make sense, and have at most one bad
// distance, so they reach the search.
test "no sound request causes a panic" (
  sizes: [[F64; 7]; 7],
  odd: (Item, Item, F64),
  seed: u64,
  limits: (Size, Size),
) {
  var items = List.filled_by(7, item => item), rng = random.new(seed)
  rng.shuffle(edit items)

  // Distances that are all over the place leave few items eligible, unless the legs are long.
  anchors = items[..2 + rng.below(3)]
  excluded = items[7 - rng.below(2)..]
  stretches = rng.below(2) == 0
  longest = sizes.list().flat_map(row => row.list()).map(as_distance).max() else 0.0
  for steps in anchors.size - 1..=7 {
    request = Request {
      from: anchors[0],
      to: anchors[anchors.size - 1],
      steps,
      waypoints: anchors[1..anchors.size - 1],
      excluded,
      max_substitutes: limits.0,
      sharing_effort: limits.1,
    }

    expect_answer(7, request, (from, to) => {
      if (from, to) == (odd.0, odd.1) { return odd.2 }
      if stretches and anchors.has(from) and anchors.has(to) { return longest }
      as_distance(sizes[from][to])
    })
  }
}

fn as_distance(size: F64) -> F64 {
  if size.is_finite() { size.abs() } else { F64.max_value() }
}

test "the one even chain is found among a thousand items" {
  var values = List.filled_by(1_001, i => i), rng = random.new(1)
  rng.shuffle(edit values[1..1_000])
  found = on_line(values, Request { from: 0, to: 1_000, steps: 40 })
  expect found.indexes().map(item => values[item]) == List.filled_by(41, step => 25 * step)
}

test "a chain can zigzag through every item" {
  values = List.filled_by(120, i => i)
  request = Request {
    from: 0,
    to: 117,
    steps: 119,
    waypoints: [119, 1, 118, 2],
    sharing_effort: 50_000_000,
  }

  expect_sound(on_line(values, request), request)
}

test "no substitute is smoother than its song, in playlists that rise and come back down" {
  for seed in 0..200 {
    var rng = random.new(u64(seed))
    songs = List.filled_by(80, _ => rng.below(1_000)).sorted()
    request = Request { from: 0, to: 1, steps: 16, waypoints: [79], sharing_effort: 0 }
    found = on_line(songs, request)
    expect_sound(found, request)

    // On a line, an item that makes a smaller jump with its neighbors also makes a smaller sum.
    for step in 1..16 {
      larger_jump = max(found.chain[step].jump, found.chain[step + 1].jump)
      expect found.chain[step].substitutes.all(other => other.larger_jump >= larger_jump)
    }
  }
}
