// Compares plans that have limits on variety with a model that tries every forward chain through a
// few items, with ties in every order.

import random
import stones { Plan, Refusal, Request, Variety, VarietyRefusal, plan_varied_by_index }
import ./checks {
  expect_described, expect_forward, expect_gap, expect_substitutes, has_smaller_leg, is_better,
}
import ./drawn_spaces {
  Column, Coordinate, GridPoint, Square, WaypointCount, graded_end_to_end, in_columns, overlapping,
  scattered, waypoints_of, without_geometry,
}
import ./measures { ample_effort }
import ./spaces {
  Space, anchor_steps, anchors_of, eligible, groups_of, is_varied, largest_jump,
  lowering_substitutes, plan_in, plane, roughness, rows_of,
}

// Returns the varied forward chains of every length.
fn every_chain(space: Space, request: Request, variety: Variety) -> List<List<Int>> {
  (anchors, rows) = (anchors_of(request), rows_of(space, request, []))
  var chains = List<List<Int>>(), unfinished: List<(Int, List<Int>)> = [(0, [request.from])]
  while unfinished.pop() is some((leg, chain)) {
    if not is_varied(variety, groups_of(variety, chain)) { continue }
    if leg == rows.size {
      chains.push(chain)
      continue
    }

    (start, end) = (anchors[leg], anchors[leg + 1])
    progress = space.progress(start, end, chain[chain.size - 1])
    for item in rows[leg] + [end] {
      if not chain.has(item) and space.progress(start, end, item) >= progress {
        unfinished.push((leg + Int(item == end), chain + [item]))
      }
    }
  }

  chains
}

// Returns how many of the endpoints, waypoints and eligible items the cap leaves.
fn items_left(space: Space, request: Request, variety: Variety) -> Int {
  items = Set.of(anchors_of(request) + rows_of(space, request, []).flat_map(row => row)).keys()
  groups = groups_of(variety, items)
  List.filled_by(groups.size, at => at).count(at => {
    cap = variety.cap else return true
    groups[at] is none or groups[..at].count(group => group == groups[at]) < cap
  })
}

// Says whether some way of sharing out the steps keeps the endpoints and waypoints apart. It tries
// each, with items of no group between them.
fn can_part_anchors(request: Request, variety: Variety) -> Bool {
  groups = groups_of(variety, anchors_of(request))
  var ways: List<List<Int?>> = [[groups[0]]]
  for group in groups[1..] {
    ways = ways.flat_map(way => {
      List.filled_by(request.steps + 1 - way.size, count => {
        way + List<Int?>.filled(count, none) + [group]
      })
    })
  }

  ways.any(way => is_varied(variety, way))
}

// Says whether the legs between any two endpoints or waypoints of one group have a spacing of
// items.
fn has_items_between_anchors(space: Space, request: Request, variety: Variety) -> Bool {
  (groups, rows) = (groups_of(variety, anchors_of(request)), rows_of(space, request, []))
  every last in 0..groups.size {
    every first in 0..last {
      groups[first] is none
        or groups[first] != groups[last]
        or rows[first..last].sum(row => row.size + 1) > variety.spacing
    }
  }
}

fn expect_refusal(
  refusal: VarietyRefusal,
  space: Space,
  request: Request,
  variety: Variety,
  rivals: [List<Int>],
) {
  groups = groups_of(variety, anchors_of(request)).filter_map(group => group)
  over = groups.filter(group => variety.cap is some(cap) and groups.count(g => g == group) > cap)
  if over.min() is some(lowest) {
    expect refusal == :over_cap(lowest)
  } else if refusal is :out_of_effort {
    expect request.sharing_effort < ample_effort
    expect items_left(space, request, variety) > request.steps
    expect can_part_anchors(request, variety) and has_items_between_anchors(space, request, variety)
  } else {
    expect refusal is :no_varied_chain and rivals.is_empty()
  }
}

fn expect_answer(space: Space, request: Request, variety: Variety, rivals: [List<Int>]) {
  free = plan_in(space, request) catch refusal {
    expect varied_plan(space, request, variety) fails Refusal(same) and same == refusal
    return
  }

  is_kept = is_varied(variety, groups_of(variety, free.indexes()))
  found = varied_plan(space, request, variety) catch VarietyRefusal(refusal) {
    expect not is_kept
    expect_refusal(refusal, space, request, variety, rivals)
    return
  }

  chain = found.indexes()
  expect rivals.has(chain)
  expect_forward(space, request, chain)
  expect_described(space, request, found)
  expect_substitutes(space, request, found, variety)
  expect_gap(space, request, found, variety)
  expect free.lower_bound <= found.lower_bound
  expect rivals.all(rival => found.lower_bound <= largest_jump(space, rival))
  expect if is_kept { chain == free.indexes() } else { lowering_substitutes(found) == [] }
  if request.sharing_effort < ample_effort { return }
  expect found.lower_bound == found.largest_jump
  if is_kept { return }
  expect better_reroutings(space, request, chain, rivals) == []
  expect_best_steps(space, request, chain, rivals)
}

// Returns the rivals that differ from the chain on just one leg, and are better there.
fn better_reroutings(
  space: Space,
  request: Request,
  chain: [Int],
  rivals: [List<Int>],
) -> List<List<Int>> {
  ends = anchor_steps(request, chain)
  List.filled_by(ends.size - 1, leg => (ends[leg], ends[leg + 1])).flat_map(((first, last)) => {
    rivals.filter(rival => {
      rival[..=first] == chain[..=first]
        and rival[last..] == chain[last..]
        and is_better(space, request, rival, chain, first, last)
    })
  })
}

// A better chain is only given up if it jumps further on some leg, and if one that's as even has a
// leg that could be better.
fn expect_best_steps(space: Space, request: Request, chain: [Int], rivals: [List<Int>]) {
  better = rivals.filter(rival => is_better(space, request, rival, chain, 0, request.steps))
  expect better.all(rival => has_smaller_leg(space, request, chain, rival))
  expect better.is_empty() or rivals.any(even => {
    largest_jump(space, even) <= largest_jump(space, chain)
      and roughness(space, even) <= roughness(space, chain)
      and better_reroutings(space, request, even, rivals) != []
  })
}

fn varied_plan(space: Space, request: Request, variety: Variety) -> Plan {
  plan_varied_by_index(space.squares.size, request, variety, (a, b) => space.distance(a, b))
}

// Goes from item 0 to item 1, by way of the next few, with groups and limits that are drawn.
fn expect_like_model(space: Space, waypoint_count: WaypointCount, seed: u64) {
  var rng = random.new(seed)
  group_count = 3 + rng.below(4)
  variety = Variety {
    groups: space.squares.map(_ => if rng.below(6) > 0 {
      rng.below(group_count) - 1
    } else {
      none
    }),
    spacing: rng.below(4),
    cap: if rng.below(3) > 0 { 1 + rng.below(3) } else { none },
  }

  base = Request {
    from: 0,
    to: 1,
    steps: 0,
    waypoints: waypoints_of(waypoint_count),
    excluded: if rng.below(4) == 0 { [6] } else { [] },
    max_substitutes: 1 + rng.below(3),
  }

  chains = every_chain(space, base, variety)
  for steps in 1..=space.squares.size {
    rivals = chains.filter(chain => chain.size == steps + 1)
    for sharing_effort in [0, rng.below(10_000), ample_effort] {
      expect_answer(space, Request { ..base, steps, sharing_effort }, variety, rivals)
    }
  }
}

test "it agrees with the model" (points: [GridPoint; 9], count: WaypointCount, seed: u64) {
  expect_like_model(scattered(points), count, seed)
}

test "it agrees with the model when legs overlap" (
  others: [GridPoint; 6],
  count: WaypointCount,
  seed: u64,
) {
  expect_like_model(overlapping(others), count, seed)
}

test "it agrees with the model when different items tie" (
  others: [(Column, Coordinate); 6],
  count: WaypointCount,
  seed: u64,
) {
  expect_like_model(in_columns(others, count), count, seed)
}

test "it agrees with the model on graded items" (
  levels: [Coordinate; 7],
  count: WaypointCount,
  seed: u64,
) {
  expect_like_model(graded_end_to_end(levels), count, seed)
}

test "it agrees with the model on distances that follow no geometry" (
  drawn: [[Square; 9]; 9],
  count: WaypointCount,
  seed: u64,
) {
  expect_like_model(without_geometry(drawn, count), count, seed)
}

// Returns the least sum of squares of any varied chain in the fixed order whose squares are within
// the limit. It merges chains that have the same future, so it can take more items.
fn least_roughness(space: Space, request: Request, variety: Variety, limit: Int) -> Int? {
  row = [request.from] + eligible(space, request, request.from, request.to) + [request.to]
  var ways: List<(Int, List<Int?>, Int)> = [(0, groups_of(variety, [request.from]), 0)]
  for _ in 0..request.steps {
    var longer = Map<(Int, List<Int?>, List<Int>), (Int, List<Int?>, Int)>()
    for (from, groups, total) in ways {
      for to in from + 1..row.size {
        square = space.squares[row[from]][row[to]]
        if square > limit { continue }
        next = groups + [variety.groups[row[to]]]
        if not is_varied(variety, next) { continue }
        key = (to, copy next.last_items(variety.spacing), next.filter_map(group => group).sorted())
        edit best = longer.get_or_insert(key, (to, next, total + square))
        best.2 = min(best.2, total + square)
      }
    }

    ways = longer.values()
  }

  ways.filter(way => way.0 == row.size - 1).map(way => way.2).min()
}

test "no chain in the fixed order is smoother or evener, among 30 items" {
  var rng = random.new(319 + each(0..12))  // The last of these has no varied chain.
  points = [(0, 15), (30, 15)] + List.filled_by(28, _ => (rng.below(31), rng.below(31)))
  space = plane(points)
  request = Request { from: 0, to: 1, steps: 9 }
  variety = Variety {
    groups: points.map(_ => some(rng.below(4))),
    spacing: 1 + rng.below(2),
    cap: 3,
  }

  found = varied_plan(space, request, variety) catch VarietyRefusal(:no_varied_chain) {
    expect least_roughness(space, request, variety, Int.max_value()) is none
    return
  }

  chain = found.indexes()
  expect_forward(space, request, chain)
  expect is_varied(variety, groups_of(variety, chain))
  largest = List.filled_by(9, at => space.squares[chain[at]][chain[at + 1]]).max()
    else panic("it has steps")
  expect least_roughness(space, request, variety, largest - 1) is none
  if least_roughness(space, request, variety, largest) is some(least) {
    expect roughness(space, chain) <= least
  }
}
