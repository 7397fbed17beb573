// Plans courses of graded exercises, where many chains have the same jumps and steadiness decides.

import stones { Request, plan }
import ./measures { difference, on_line, values_visited }

// Returns this many items at each level. The first ones are one of each level, in order.
fn graded(levels: [Int], count: Size) -> List<Int> {
  List.filled_by(levels.size * count, item => levels[item % levels.size])
}

test "a course climbs steadily" {
  expect values_visited(graded([1, 2, 3, 4, 5], 20), Request { from: 0, to: 4, steps: 14 })
    == [1, 1, 2, 2, 2, 2, 3, 3, 3, 4, 4, 4, 4, 5, 5]
}

test "a long course is always at the level nearest to its pace" {
  expect values_visited(graded([1, 2, 3, 4, 5, 6, 7, 8, 9, 10], 30), Request {
    from: 0,
    to: 9,
    steps: 29,
  }) == List.filled_by(30, step => 1 + (18 * step + 29) / 58)
}

test "a course comes down steadily" {
  expect values_visited(graded([1, 2, 3, 4, 5], 20), Request { from: 4, to: 0, steps: 9 })
    == [5, 5, 4, 4, 3, 3, 2, 2, 1, 1]
}

test "a waypoint on the way doesn't change the pace" {
  sharing_effort = each(0, 1_000_000_000)
  request = Request { from: 0, to: 4, steps: 14, waypoints: [1], sharing_effort }
  expect values_visited(graded([1, 2, 3, 4, 5], 20), request)
    == [1, 1, 2, 2, 2, 2, 3, 3, 3, 4, 4, 4, 4, 5, 5]
}

test "a course goes up and back at one pace" {
  sharing_effort = each(0, 1_000_000_000)
  request = Request { from: 0, to: 3, steps: 10, waypoints: [2], sharing_effort }
  expect values_visited(graded([1, 2, 3], 10), request) == [1, 1, 2, 2, 3, 3, 3, 2, 2, 1, 1]
}

test "every exercise in a course has substitutes, while its level has some to spare" {
  found = on_line(graded([1, 2, 3, 4, 5], 20), Request { from: 0, to: 4, steps: 14 })
  expect found.chain[1..14].map(stone => stone.substitutes.size) == List.filled(13, 3)
}

test "an exercise is offered others of its own level first" {
  items = graded([1, 2, 3, 4, 5], 20)
  for stone in on_line(items, Request { from: 0, to: 4, steps: 14 }).chain[1..14] {
    expect stone.substitutes.map(other => items[other.item]) == List.filled(3, items[stone.item])
  }
}

test "the levels around a scarce one make up for it" {
  expect values_visited(graded([1, 3, 4], 10) + [2], Request { from: 0, to: 2, steps: 11 })
    == [1, 1, 1, 1, 2, 3, 3, 3, 3, 3, 4, 4]
}

test "missing levels are crossed when the pace gets to them" {
  (items, request) = (graded([1, 2, 5], 10), Request { from: 0, to: 2, steps: 9 })
  expect values_visited(items, request) == [1, 1, 2, 2, 2, 2, 5, 5, 5, 5]

  gap = on_line(items, request).gap
  expect (items[gap.from], items[gap.to]) == (2, 5)
}

test "an even chain beats a steady one" {
  expect values_visited(graded([0, 10], 5) + [1, 2, 3], Request { from: 0, to: 1, steps: 4 })
    == [0, 1, 2, 3, 10]
}

test "a leg doesn't steady itself with items that another needs" {
  // The way up would be steadier with both 2s, but then the way down would jump from 3 to 1.
  sharing_effort = each(0, 1_000_000_000)
  request = Request { from: 0, to: 2, steps: 12, waypoints: [1], sharing_effort }
  visited = values_visited(graded([1, 3], 10) + [2, 2], request)
  expect visited == [1, 1, 1, 2, 3, 3, 3, 3, 3, 2, 1, 1, 1]
}

test "different jumps whose squares add up alike are a tie" {
  // A step saves as much by splitting 4 into 2 and 2 as by splitting 5 into 1 and 4.
  last = each(14..40)
  request = Request { from: 0, to: 1, steps: 4, waypoints: [2, 3] }
  expect values_visited([0, last, 4, 9, 2, 5], request) == [0, 4, 5, 9, last]
}

test "legs are paced even if their lengths are too large to add up" {
  items = graded([1, 2, 3], 10)
  request = Request { from: 0, to: 3, steps: 10, waypoints: [2] }
  found = plan(items, request, (a, b) => difference(a, b) * 8e307)
  expect found.indexes().map(item => items[item]) == [1, 1, 2, 2, 3, 3, 3, 2, 2, 1, 1]
}

test "steadiness isn't decided by the rounding that makes items tie" {
  // Both middles round to one progress, but they're on either side of two thirds of the way.
  (middle, second) = each((666_666_666, 666_666_666), (666_666_667, 0))
  expect values_visited([0, 1_000_000_000, 0, middle, middle], Request { from: 0, to: 1, steps: 3 })
    == [0, second, middle, 1_000_000_000]
}
