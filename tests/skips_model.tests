// Compares plans that skip items with a model that makes the replacements in the plan that skips
// nothing, or else tries every filling, with and without limits on variety.

import random
import stones {
  Plan, Request, SkipRefusal, Variety, plan_skipping_by_index, plan_varied_by_index,
  plan_varied_skipping_by_index,
}
import ./checks {
  expect_described, expect_forward, expect_gap, expect_substitutes, is_better, ranked_substitutes,
}
import ./drawn_spaces {
  Column, Coordinate, GridPoint, Square, WaypointCount, graded_end_to_end, in_columns, overlapping,
  scattered, waypoints_of, without_geometry,
}
import ./measures { ample_effort }
import ./spaces {
  Space, anchors_of, groups_of, is_varied, largest_jump, plan_in, roughness, rows_of,
}

// Once the chain is chosen, a skipped item is as good as excluded.
fn excluding(request: Request, skipped: [Int]) -> Request {
  Request { ..request, excluded: request.excluded + skipped }
}

fn replaced(
  space: Space,
  request: Request,
  variety: Variety,
  settled: [Int],
  skipped: [Int],
) -> List<Int> fails SkipRefusal {
  for item in skipped.sorted() {
    if item < 0 or item >= space.squares.size { fail :unknown_item(item) }
  }

  for item in settled {
    if skipped.has(item) and anchors_of(request).has(item) { fail :required_item(item) }
  }

  var chain = copy settled
  for at, item in settled {
    if not skipped.has(item) { continue }
    ranked = ranked_substitutes(space, excluding(request, skipped), chain, at, variety)
    chain[at] = ranked.first() else fail :no_substitute(item)
  }

  chain
}

// Returns every forward, varied chain that has no skipped item, and has the others where they were.
fn fillings(
  space: Space,
  request: Request,
  variety: Variety,
  settled: [Int],
  skipped: [Int],
) -> List<List<Int>> {
  (anchors, rows) = (anchors_of(request), rows_of(space, excluding(request, skipped), []))
  var chains: List<List<Int>> = [[request.from]]
  for at in 1..settled.size {
    leg = settled[..at].count(earlier => request.waypoints.has(earlier))
    (start, end) = (anchors[leg], anchors[leg + 1])
    items: List<Int> = if skipped.has(settled[at]) { rows[leg] } else { [settled[at]] }
    chains = chains.flat_map(chain => {
      so_far = space.progress(start, end, chain[at - 1])
      items
        .filter(item => not chain.has(item) and space.progress(start, end, item) >= so_far)
        .map(item => chain + [item])
    })
  }

  chains.filter(chain => is_varied(variety, groups_of(variety, chain)))
}

// Limits that list no groups stand for a call that sets none.
fn plan_without(space: Space, request: Request, variety: Variety) -> Plan {
  if variety.groups.is_empty() { return plan_in(space, request) }
  plan_varied_by_index(space.squares.size, request, variety, (a, b) => space.distance(a, b))
}

fn plan_with(space: Space, request: Request, variety: Variety, skipped: [Int]) -> Plan {
  count = space.squares.size
  if variety.groups.is_empty() {
    return plan_skipping_by_index(count, request, skipped, (a, b) => space.distance(a, b))
  }

  plan_varied_skipping_by_index(count, request, variety, skipped, (a, b) => space.distance(a, b))
}

fn expect_answer(space: Space, request: Request, variety: Variety, settled: Plan, skipped: [Int]) {
  expected = replaced(space, request, variety, settled.indexes(), skipped) catch refusal {
    if refusal is :no_substitute(_) {
      expect_filling(space, request, variety, settled, skipped, refusal)
    } else {
      expect plan_with(space, request, variety, skipped) fails SkipRefusal(same) and same == refusal
    }

    return
  }

  found = plan_with(space, request, variety, skipped)
  expect found.indexes() == expected
  expect_plan(found, space, request, variety, settled, skipped)
}

// Replacing the skipped items in turn has ended with this refusal.
fn expect_filling(
  space: Space,
  request: Request,
  variety: Variety,
  settled: Plan,
  skipped: [Int],
  blocked: SkipRefusal,
) {
  rivals = fillings(space, request, variety, settled.indexes(), skipped)
  found = plan_with(space, request, variety, skipped) catch SkipRefusal(refusal) {
    if refusal is :out_of_filling_effort {
      // One skipped item needs no search.
      expect request.sharing_effort < ample_effort
      expect settled.indexes().count(item => skipped.has(item)) > 1
    } else {
      expect refusal == blocked and rivals.is_empty()
    }

    return
  }

  chain = found.indexes()
  expect rivals.has(chain)
  expect_plan(found, space, request, variety, settled, skipped)
  if request.sharing_effort < ample_effort { return }
  expect rivals.map(rival => (largest_jump(space, rival), roughness(space, rival))).min()
    == (largest_jump(space, chain), roughness(space, chain))
  expect not rivals.any(rival => is_better(space, request, rival, chain, 0, request.steps))
}

fn expect_plan(
  found: Plan,
  space: Space,
  request: Request,
  variety: Variety,
  settled: Plan,
  skipped: [Int],
) {
  chain = found.indexes()
  expect found.lower_bound == settled.lower_bound
  expect plan_with(space, request, variety, skipped.reversed() + skipped) == found
  for at, stone in settled.chain { expect (chain[at] == stone.item) != skipped.has(stone.item) }

  strict = excluding(request, skipped)
  expect_forward(space, strict, chain)
  expect is_varied(variety, groups_of(variety, chain))
  expect_described(space, strict, found)
  expect_substitutes(space, strict, found, variety)
  expect_gap(space, strict, found, variety)
}

// Skips every set of the chain's own items between its ends, and at times another item too.
fn expect_every_skip(space: Space, request: Request, variety: Variety, edit rng: random.Rng) {
  settled = plan_without(space, request, variety) catch refusal {
    expect plan_with(space, request, variety, [-1, request.from]) fails same
      and "{same}" == "{refusal}"
    return
  }

  var sets: List<List<Int>> = [[]]
  for item in settled.indexes()[1..request.steps] { sets += sets.map(set => set + [item]) }
  for set in sets {
    others = List.filled_by(rng.below(2), _ => rng.below(space.squares.size + 2) - 1)
    expect_answer(space, request, variety, settled, set + others)
  }
}

// Goes from item 0 to item 1, by way of the next few.
fn expect_like_model(space: Space, waypoint_count: WaypointCount, seed: u64) {
  var rng = random.new(seed)
  limits = Variety {
    groups: space.squares.map(_ => if rng.below(4) > 0 { rng.below(5) } else { none }),
    spacing: rng.below(3),
    cap: if rng.below(2) > 0 { 1 + rng.below(3) } else { none },
  }

  for chosen_count in 0..=4 {
    request = Request {
      from: 0,
      to: 1,
      steps: waypoint_count + 1 + chosen_count,
      waypoints: waypoints_of(waypoint_count),
      excluded: if rng.below(4) == 0 { [6] } else { [] },
      max_substitutes: rng.below(4),
      sharing_effort: [0, rng.below(5_000), 100_000, ample_effort][rng.below(4)],
    }

    expect_every_skip(space, request, Variety { groups: [] }, edit rng)
    expect_every_skip(space, request, limits, edit rng)
  }
}

test "it agrees with the model" (points: [GridPoint; 14], count: WaypointCount, seed: u64) {
  expect_like_model(scattered(points), count, seed)
}

test "it agrees with the model when legs overlap" (
  others: [GridPoint; 10],
  count: WaypointCount,
  seed: u64,
) {
  expect_like_model(overlapping(others), count, seed)
}

test "it agrees with the model when different items tie" (
  others: [(Column, Coordinate); 10],
  count: WaypointCount,
  seed: u64,
) {
  expect_like_model(in_columns(others, count), count, seed)
}

test "it agrees with the model on graded items" (
  levels: [Coordinate; 12],
  count: WaypointCount,
  seed: u64,
) {
  expect_like_model(graded_end_to_end(levels), count, seed)
}

test "it agrees with the model on distances that follow no geometry" (
  drawn: [[Square; 12]; 12],
  count: WaypointCount,
  seed: u64,
) {
  expect_like_model(without_geometry(drawn, count), count, seed)
}
