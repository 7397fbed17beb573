// Steadies chains that take ties in an order other than the track's.

import ./layout
import ./pace { pace_of }
import ./request { Request }
import ./tests/measures { square_between }

// Steadies the chain through these points, which has waypoints at the given steps.
fn steadied(chain: [(Int, Int)], spares: [(Int, Int)], waypoints: [Int]) -> List<(Int, Int)> {
  points = chain + spares
  request = Request { from: 0, to: chain.size - 1, steps: chain.size - 1, waypoints }
  track = layout.lay_out(points.size, request, (a, b) => apart(points[a], points[b]))
  positions = List.filled_by(chain.size, step => {
    leg = waypoints.count(waypoint => waypoint < step)
    track.find_where(stop => stop.item == step and stop.leg == leg) else panic("it's eligible")
  })

  expect not positions.is_sorted()
  row = track.map(stop => points[stop.item])
  largest_jump = search.largest_jump(positions, (a, b) => apart(row[a], row[b]))
  pace = pace_of(track, request.steps, (a, b) => apart(row[a], row[b]))
  steady(
    Chain { positions, largest_jump },
    [],
    track,
    pace,
    (a, b) => apart(row[a], row[b]),
  ).positions.map(position => row[position])
}

fn apart(a: (Int, Int), b: (Int, Int)) -> F64 { F64(square_between(a, b)).sqrt() }

// In the track's order, (6, 1) comes before (6, -2).
const detour: List<(Int, Int)> = [
  (0, 0),
  (2, -2),
  (4, -2),
  (6, -2),
  (6, 1),
  (9, 1),
  (12, 1),
  (14, 0),
]

test "a chain is evened out in the order that it takes" {
  expect steadied(detour[..2] + [(5, -2)] + detour[3..], [(4, -2)], []) == detour
}

test "a leg goes back to the track's order if that's evener" {
  expect steadied([(0, 0), (4, 0), (6, -2), (6, 0), (7, -2), (13, 0)], [], [])
    == [(0, 0), (4, 0), (6, 0), (6, -2), (7, -2), (13, 0)]
}

test "steps are shared out in the order that the chain takes" {
  // The last leg has a step to spare, which does more good on the first.
  expect steadied(detour + [(15, 0), (15, 0)], [(1, -1)], [7])
    == detour[..1] + [(1, -1)] + detour[1..] + [(15, 0)]
}
