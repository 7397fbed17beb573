// Plans on grids, where different items have equal progress and the order of ties matters.

import random
import stones { Plan, Request, plan, plan_skipping }
import ./measures { Point, in_plane, on_line }

fn visited(found: Plan, points: [Point]) -> List<Point> {
  found.indexes().map(item => points[item])
}

fn expect_settled(found: Plan, size: Str) {
  expect found.largest_jump.to_fixed(2) == size and found.lower_bound == found.largest_jump
}

// The first two points are the ends. They're planned with all the points listed in many orders.
fn expect_chain(points: [Point], chain: [Point], size: Str) {
  var listed = copy points, rng = random.new(1)
  for _ in 0..200 {
    [from, to] = points[..2].filter_map(end => listed.find(end)) else panic("both are listed")
    found = in_plane(listed, Request { from, to, steps: chain.size - 1 })
    expect visited(found, listed) == chain
    expect_settled(found, size)
    rng.shuffle(edit listed)
  }
}

const exercises: List<Point> = [(1, 3), (5, 3), (3, 3), (3, 1), (2, 1), (3, 5), (4, 5)]
const smoothest: List<Point> = [(1, 3), (2, 1), (3, 1), (3, 3), (3, 5), (4, 5), (5, 3)]

test "tied items come in their best order, however they're listed" {
  expect_chain(exercises, smoothest, "2.24")
}

test "that may be an order that no listing gives" {
  points: List<Point> = [(4, 1), (2, 5), (4, 2), (4, 4), (2, 1)]
  expect_chain(points, [(4, 1), (2, 1), (4, 2), (4, 4), (2, 5)], "2.24")
}

test "with no effort, the lower bound is still true of every order" {
  found = in_plane(exercises, Request { from: 0, to: 1, steps: 6, sharing_effort: 0 })
  expect found.largest_jump <= 4.0 and 2.0 <= found.lower_bound <= 5.0.sqrt()
}

test "a leg takes its ties in their best order, though another leg has a larger jump" {
  points = exercises + [(15, 3)]
  found = in_plane(points, Request { from: 0, to: 7, steps: 7, waypoints: [1] })
  expect visited(found, points) == smoothest + [(15, 3)]
  expect_settled(found, "10.00")
}

test "ties are ordered and items are shared out together" {
  points: List<Point> = [(1, 3), (1, 3), (5, 3), (4, 1), (2, 4), (4, 3), (2, 5), (4, 4)]
  found = in_plane(points, Request { from: 0, to: 1, steps: 7, waypoints: [2] })
  expect_settled(found, "2.24")

  chain: List<Point> = [(1, 3), (2, 4), (4, 3), (4, 1), (5, 3), (4, 4), (2, 5), (1, 3)]
  expect [chain, chain.reversed()].has(visited(found, points))
}

test "a plan comes back when there are far too many orders to try" {
  points = List.filled_by(41, at => (1, at - 20)) + [(0, 0), (2, 0)]
  found = in_plane(points, Request { from: 41, to: 42, steps: 42 })
  expect found.lower_bound <= 2.0 and found.largest_jump <= 1.0.hypot(20.0)
}

test "a leg with too many orders to try doesn't use up the effort that a later one needs" {
  // The first leg is a column to cross, and needs all of its items.
  column = List.filled_by(41, at => (0, at - 17)) + [(-1, 3)]
  points = exercises + column
  request = Request { from: 48, to: 1, steps: 48, waypoints: [0], sharing_effort: 10_000_000 }
  expect visited(in_plane(points, request), points)[42..] == smoothest
}

test "the default effort settles 99 in 100 requests on three ratings, or on eight tags" {
  (measures, values) = each((3, 5), (8, 2))
  var rng = random.new(1), plans = 0, unsettled = 0
  while plans < 300 {
    items = List.filled_by(60, _ => List.filled_by(measures, _ => rng.below(values)))
    found = plan(items, Request { from: 0, to: 1, steps: 10 }, (a, b) => {
      F64(List.filled_by(measures, at => (a[at] - b[at]).pow(2)).sum()).sqrt()
    }) catch :too_many_steps(_) {
      continue
    }

    plans += 1
    if found.lower_bound < found.largest_jump { unsettled += 1 }
  }

  expect unsettled <= 3
}

test "a course that has to share a scarce level is settled with little effort" {
  // There are far too many ways to order the duplicates, and none of them helps.
  levels = List.filled_by(80, item => [1, 2, 4, 5][item % 4]) + [3]
  request = Request { from: 0, to: 4, steps: 30, waypoints: [3], sharing_effort: 10_000_000 }
  expect_settled(on_line(levels, request), "2.00")
}

test "items that are exactly level tie, though their distances are rounded" {
  points: List<Point> = [(0, 0), (1626, 0), (1626, 2300), (1626, -2300), (2521, 0)]
  found = in_plane(points, Request { from: 0, to: 4, steps: 4 })
  expect found.indexes() is [0, 2, 1, 3, 4] | [0, 3, 1, 2, 4]
  expect_settled(found, "2816.71")
}

fn between_ratings(a: (Int, Int, Int), b: (Int, Int, Int)) -> F64 {
  F64((a.0 - b.0).pow(2) + (a.1 - b.1).pow(2) + (a.2 - b.2).pow(2)).sqrt()
}

test "ratings that are exactly level can come in any order, and stand in for each other" {
  // The middle three all have progress 5791/13149.
  ratings = [(0, 0, 0), (93, 7, 15), (36, 53, 8), (40, 21, 32), (44, 67, 82)]
  found = plan(ratings, Request { from: 0, to: 4, steps: 4 }, between_ratings)
  expect found.indexes() == [0, 2, 1, 3, 4]
  expect_settled(found, "73.58")

  skipping = plan_skipping(ratings, Request { from: 0, to: 4, steps: 3 }, [2], between_ratings)
  expect skipping.indexes() == [0, 1, 3, 4] and skipping.largest_jump.to_fixed(2) == "94.46"
}
