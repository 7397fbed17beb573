// Checks plans against what anyone can see of items on a line. The claims and the other models take
// the formula for progress and the order of ties as given. These tests know neither.

import stones { Gap, Plan, Request, plan }
import ./drawn_spaces { WaypointCount, waypoints_of }
import ./spaces { anchors_of }

type Level = Int where 0 <= it <= 9

// How large it feels to go up a level, and to go down one.
type Weight = Int where 1 <= it <= 6
data Slope { up: Weight, down: Weight }

fn Slope.distance(self, from: Int, to: Int) -> F64 {
  F64(max(@up * (to - from), @down * (from - to)))
}

fn is_between(level: Int, a: Int, b: Int) -> Bool { min(a, b) <= level <= max(a, b) }

// Returns a plan of each length that isn't refused, from item 0 to item 1 by way of the next few.
fn plans_through(levels: [Int], slope: Slope, waypoint_count: WaypointCount) -> List<Plan> {
  var plans = List<Plan>()
  var request = route(waypoint_count)
  loop {
    plans.push(plan(levels, request, (a, b) => slope.distance(a, b)) catch :too_many_steps(_) {
      return plans
    })

    request.steps += 1
  }
}

fn route(waypoint_count: WaypointCount) -> Request {
  waypoints = waypoints_of(waypoint_count)
  Request { from: 0, to: 1, steps: waypoint_count + 1, waypoints, max_substitutes: 99 }
}

fn unused_by(chain: [Int], item_count: Size) -> List<Int> {
  List.filled_by(item_count, item => item).filter(item => not chain.has(item))
}

test "a chain never turns back within a leg, and can use every item on the way" (
  drawn: [Level; 9],
  slope: Slope,
  count: WaypointCount,
) {
  levels = drawn.list().map(level => Int(level))
  ends = anchors_of(route(count)).map(item => levels[item])
  plans = plans_through(levels, slope, count)
  for found in plans {
    visited = found.indexes().map(item => levels[item])
    for step in 1..visited.size {
      stone = found.chain[step]
      expect is_between(visited[step], visited[step - 1], ends[stone.leg + 1])
      expect stone.substitutes.all(other => {
        is_between(levels[other.item], visited[step - 1], visited[step + 1])
      })
    }
  }

  on_the_way =
    levels.count(level => any leg in 0..=count { is_between(level, ends[leg], ends[leg + 1]) })

  expect plans.last()?.chain.size == on_the_way
}

test "every unused item between a stone's neighbors is offered, however the items are numbered" (
  drawn: [Level; 9],
  slope: Slope,
  count: WaypointCount,
) {
  levels = drawn.list().map(level => Int(level))
  for found in plans_through(levels, slope, count) {
    chain = found.indexes()
    unused = unused_by(chain, levels.size)
    for step, stone in found.chain {
      offered = stone.substitutes.map(other => other.item).sorted()
      if anchors_of(route(count)).has(stone.item) {
        expect offered == []
        continue
      }

      (before, after) = (levels[chain[step - 1]], levels[chain[step + 1]])
      expect offered == unused.filter(item => is_between(levels[item], before, after))
      expect stone.substitutes.all(other => {
        level = levels[other.item]
        other.larger_jump == max(slope.distance(before, level), slope.distance(level, after))
      })
    }
  }
}

test "an item of a stone's own level is never passed over for one that jumps just as far" (
  drawn: [Level; 9],
  slope: Slope,
  count: WaypointCount,
) {
  levels = drawn.list().map(level => Int(level))
  for found in plans_through(levels, slope, count) {
    for stone in found.chain {
      for rank, own in stone.substitutes {
        if levels[own.item] != levels[stone.item] { continue }
        expect stone.substitutes[..rank].all(other => {
          levels[other.item] == levels[stone.item] or other.larger_jump < own.larger_jump
        })
      }
    }
  }
}

test "the gap is the largest jump with the fewest items strictly inside it" (
  drawn: [Level; 9],
  slope: Slope,
  count: WaypointCount,
) {
  levels = drawn.list().map(level => Int(level))
  for found in plans_through(levels, slope, count) {
    chain = found.indexes()
    unused = unused_by(chain, levels.size).map(item => levels[item])
    gaps = List.filled_by(chain.size - 1, after => {
      (from, to) = (levels[chain[after]], levels[chain[after + 1]])
      Gap {
        after,
        from: chain[after],
        to: chain[after + 1],
        size: slope.distance(from, to),
        spare_items: unused.count(level => min(from, to) < level < max(from, to)),
      }
    })

    expect found.gap == gaps.sorted_by(gap => (-gap.size, gap.spare_items, gap.after))[0]
  }
}
