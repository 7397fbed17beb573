import ./tests/measures { difference, in_plane, on_line, values_visited }

test "a chain is made from unsorted items" {
  found = on_line([70, 0, 100, 45, 10, 30, 95], Request { from: 1, to: 2, steps: 3 })
  expect found.indexes() == [1, 5, 0, 2]
  expect found.chain.map(stone => stone.jump) == [0.0, 30.0, 40.0, 30.0]
  expect found.chain.map(stone => stone.progress) == [0.0, 0.3, 0.7, 1.0]
  expect found.largest_jump == 40.0
}

test "one step goes straight there" {
  expect values_visited([0, 5, 9], Request { from: 2, to: 0, steps: 1 }) == [9, 0]
}

test "an excluded item isn't used" {
  request = Request { from: 0, to: 3, steps: 2, excluded: [1, 1] }
  expect values_visited([0, 5, 7, 10], request) == [0, 7, 10]
}

test "items that are alike are still different items" {
  expect on_line([4, 4, 4, 4], Request { from: 3, to: 0, steps: 3 }).indexes() == [3, 1, 2, 0]
}

test "a distance may depend on the direction" {
  // Going up a level feels twice as large as going down one.
  levels = [0, 2, 4, -1, 5]
  found = plan(levels, Request { from: 0, to: 2, steps: 2 }, (a, b) => F64(max(2 * (b - a), a - b)))
  expect found.indexes() == [0, 1, 2] and found.largest_jump == 4.0
}

test "a way down doesn't climb past its start, just because climbing feels larger" {
  request = Request { from: 4, to: 0, steps: 6 }
  expect plan(
    counting_to(8),
    request,
    (a, b) => F64(max(2 * (b - a), a - b)),
  ) fails :too_many_steps(4)
}

test "an item that really is off to one side stays eligible, though it's a climb to get there" {
  points = [(0, 0), (0, 4), (2, 1)]
  found = plan(points, Request { from: 0, to: 1, steps: 2 }, (a, b) => {
    F64(max(2 * (b.0 - a.0), a.0 - b.0)).hypot(F64(a.1 - b.1))
  })

  expect found.indexes() == [0, 2, 1]
}

fn counting_to(last: Int) -> List<Int> { List.filled_by(last + 1, i => i) }

test "steps go to the leg that needs them" {
  found = on_line(counting_to(12), Request { from: 0, to: 12, steps: 4, waypoints: [3] })
  expect found.indexes() == [0, 3, 6, 9, 12]
  expect found.chain.map(stone => stone.leg) == [0, 0, 1, 1, 1]
}

test "a leg is as smooth as it can be, even if another has a larger jump" {
  // By way of item 1 the first leg's squares add up to less, but its largest jump is 7 and not 6.
  points = [(0.0, 0.0), (3.0, 0.0), (5.0, 11.0.sqrt()), (10.0, 0.0), (99.0, 0.0)]
  request = Request { from: 0, to: 4, steps: 3, waypoints: [3] }
  found = plan(points, request, (a, b) => (a.0 - b.0).hypot(a.1 - b.1))
  expect found.indexes() == [0, 2, 3, 4]
}

test "a chain that doubles back shares the items between its legs" {
  request = Request { from: 0, to: 1, steps: 10, waypoints: [10] }
  expect values_visited(counting_to(10), request) == [0, 2, 4, 6, 8, 10, 9, 7, 5, 3, 1]
}

test "a leg isn't left uneven while a better item lies unused" {
  sharing_effort = each(0, 1_000_000_000)
  request = Request { from: 0, to: 1, steps: 7, waypoints: [2], sharing_effort }
  visited = values_visited([0, 5, 30, 17, 7, 27, 18, 15, 10], request)
  expect visited == [0, 7, 17, 27, 30, 18, 10, 5] or visited == [0, 7, 18, 30, 27, 17, 10, 5]
}

test "a leg isn't evened out with an item that another needs for a smaller jump" {
  points = [(0, 2), (0, 7), (4, 5), (5, 4), (1, 9), (5, 7), (8, 4), (8, 5), (7, 7)]
  request = Request { from: 0, to: 1, steps: 6, waypoints: [8], sharing_effort: 0 }
  expect in_plane(points, request).largest_jump == 5.0
}

test "a spare step goes where it's steadiest once the legs' own jumps are lowered" {
  // Visiting (3, 4) twice or (0, 2) twice makes the same jumps.
  points = [(3, 5), (0, 2), (2, 3), (0, 2), (3, 3), (0, 3), (3, 4), (3, 4)]
  found = in_plane(points, Request { from: 0, to: 1, steps: 6, waypoints: [2] })
  expect found.indexes() == [0, 6, 7, 4, 2, 5, 1]
}

test "a plan says so if its effort ran out before it could rule out a better sharing" {
  // Both legs would like to cross by way of 50, and one has to make do with 60.
  values = [0, 100, 1, 50, 60]
  request = Request { from: 0, to: 2, steps: 4, waypoints: [1] }
  hurried = on_line(values, Request { ..request, sharing_effort: 0 })
  expect hurried.largest_jump == 59.0 and hurried.lower_bound == 50.0

  found = on_line(values, request)
  expect found.largest_jump == 59.0 and found.lower_bound == 59.0
}

test "an item counts once toward the length, however many legs it's on" {
  request = Request { from: 0, to: 1, steps: 11, waypoints: [10] }
  expect on_line(counting_to(10), request) fails :too_many_steps(10)
}

test "waypoints that make no sense are refused" {
  values = counting_to(5)
  base = Request { from: 0, to: 5, steps: 3 }
  expect on_line(values, Request { ..base, waypoints: [6] }) fails :no_such_item(6)
  expect on_line(values, Request { ..base, waypoints: [2, 2] }) fails :repeated_item(2)
  expect on_line(values, Request { ..base, waypoints: [5] }) fails :repeated_item(5)
  expect on_line(values, Request { ..base, waypoints: [2], excluded: [2] }) fails :excluded_item(2)
  expect on_line(values, Request { ..base, waypoints: [1, 2, 3] }) fails :too_few_steps(4)
}

test "substitutes come best first, up to the limit" {
  request = Request { from: 0, to: 10, steps: 2, excluded: [4], max_substitutes: 2 }
  expect on_line(counting_to(10), request).chain.map(stone => stone.substitutes) == [
    [],
    [Substitute { item: 6, larger_jump: 6.0 }, Substitute { item: 3, larger_jump: 7.0 }],
    [],
  ]

  expect on_line(counting_to(10), Request { ..request, max_substitutes: 0 }).chain[1].substitutes
    == []
}

test "of substitutes with the same larger jump, the one whose other jump is smaller comes first" {
  points = [(0, 0), (10, 0), (5, 0), (5, 1), (6, 0)]
  found = plan(points, Request { from: 0, to: 1, steps: 2 }, (a, b) => {
    F64((a.0 - b.0).abs() + (a.1 - b.1).abs())
  })

  expect found.indexes() == [0, 2, 1]
  expect found.chain[1].substitutes
    == [Substitute { item: 4, larger_jump: 6.0 }, Substitute { item: 3, larger_jump: 6.0 }]
}

test "substitutes that tie keep their forward order" {
  found = on_line([0, 10, 6, 5, 4], Request { from: 0, to: 1, steps: 2 })
  expect found.chain[1].substitutes.map(other => other.item) == [4, 2]
}

test "rounding doesn't decide between substitutes that are as near in progress" {
  last = each(3..30)
  found = on_line(counting_to(last) + counting_to(last), Request { from: 0, to: last, steps: last })
  for step in 1..last {
    expect found.chain[step].substitutes.map(other => other.item % (last + 1))
      == [step, step - 1, step + 1]
  }
}

const one_off_to_the_side: List<(Int, Int)> = [(0, 0), (10, 0), (2, 0), (4, 0), (4, 2)]

test "an item that's level with a neighbor is a substitute, whichever way they tie" {
  found = in_plane(one_off_to_the_side, Request { from: 0, to: 1, steps: 3 })
  expect found.indexes() == [0, 2, 3, 1]
  expect found.chain.map(stone => {
    stone.substitutes.map(other => "{other.item}: {other.larger_jump.to_fixed(2)}").join(", ")
  }) == ["", "4: 4.47", "4: 6.32", ""]
}

// Items 2, 3 and 4 are all halfway along, and 2 is like 4. The fixed order has 2 before 3.
fn substitutes_for_4(from_3_to_2: F64) -> List<Substitute> {
  found = plan_by_index(5, Request { from: 0, to: 1, steps: 3 }, (a, b) => match (a, b) {
    (3, 2) => from_3_to_2
    (2, 4) | (4, 2) => 0.0
    (0, 2) | (2, 1) => 3.0
    (0, 1) => 4.0
    else => 2.0
  })

  expect found.indexes() == [0, 3, 4, 1]
  found.chain[2].substitutes
}

test "a bad distance between tied items is refused, even against the fixed order" {
  expect substitutes_for_4(5.0) == [Substitute { item: 2, larger_jump: 5.0 }]
  expect substitutes_for_4(each(-1.0, F64.nan(), F64.infinity())) fails :bad_distance(3, 2)
}

test "the gap is the largest jump" {
  found = on_line([0, 2, 9, 10], Request { from: 0, to: 3, steps: 3 })
  expect found.gap == Gap { after: 1, from: 1, to: 2, size: 7.0, spare_items: 0 }
}

test "of equal jumps, the gap is the one with the fewest items in it" {
  found = on_line([0, 1, 2, 3, 4, 7, 8], Request { from: 0, to: 6, steps: 2 })
  expect found.gap == Gap { after: 1, from: 4, to: 6, size: 4.0, spare_items: 1 }
}

test "more items at a gap's own ends don't fill it" {
  // There's already a 2, and nothing between 3 and 5.
  found = on_line([1, 2, 3, 3, 3, 5], Request { from: 0, to: 5, steps: 2 })
  expect (found.gap.after, found.gap.spare_items) == (1, 0)
}

test "an item that's level with an end of a gap doesn't lie in it, if it wouldn't split it" {
  found = in_plane(one_off_to_the_side, Request { from: 0, to: 1, steps: 3 })
  expect found.gap == Gap { after: 2, from: 3, to: 1, size: 6.0, spare_items: 0 }
}

test "one that would split it does" {
  // Items 3 and 4 are both halfway along, but only 4 is in reach of item 2.
  found = plan_by_index(5, Request { from: 0, to: 1, steps: 3 }, (a, b) => match (a, b) {
    (0, 1) | (2, 1) | (2, 3) => 12.0
    (0, 4) | (4, 1) => 8.0
    (0, 3) | (3, 1) => 7.0
    else => 1.0
  })

  expect found.gap == Gap { after: 2, from: 4, to: 1, size: 8.0, spare_items: 1 }
}

test "an item that's level with a waypoint doesn't lie in the jump from there" {
  request = Request { from: 0, to: 1, steps: 2, waypoints: [2] }
  expect in_plane([(3, 1), (9, 1), (4, 1), (4, 0)], request).gap.spare_items == 0
}

test "of gaps that are alike, the first is reported" {
  expect on_line([0, 1, 5, 9], Request { from: 0, to: 3, steps: 3 }).gap.after == 1
}

test "a request that makes no sense is refused" {
  values = [0, 5, 10]
  expect on_line([], Request { from: 0, to: 1, steps: 1 }) fails :no_such_item(0)
  expect on_line(values, Request { from: -1, to: 2, steps: 1 }) fails :no_such_item(-1)
  expect on_line(values, Request { from: 0, to: 2, steps: 1, excluded: [3] }) fails :no_such_item(3)
  expect on_line(values, Request { from: 1, to: 1, steps: 1 }) fails :repeated_item(1)
  expect on_line(values, Request { from: 0, to: 2, steps: 1, excluded: [2] }) fails :excluded_item(
    2
  )

  steps = each(0, -1, Int.min_value())
  expect on_line(values, Request { from: 0, to: 2, steps }) fails :too_few_steps(1)
}

test "items outside the endpoints don't make up the length" {
  steps = each(3, Int.max_value())
  expect on_line([0, 5, 10, -1, 11], Request { from: 0, to: 2, steps }) fails :too_many_steps(2)
}

test "a bad distance is refused, and its items are named" {
  values = [9, 6, 3, 0]
  bad = each(-1.0, F64.nan(), F64.infinity())
  (from, to) = each((3, 0), (3, 1), (2, 0), (2, 1))
  expect plan_by_index(4, Request { from: 3, to: 0, steps: 2 }, (a, b) => {
    if (a, b) == (from, to) { bad } else { difference(values[a], values[b]) }
  }) fails :bad_distance(a, b) and (a, b) == (from, to)
}

test "the way back is only measured for an item that's far from an end" {
  // Item 2 is halfway along, and there's no going back.
  request = Request { from: 0, to: 1, steps: 2 }
  never_back = F64.infinity()
  near = [[0.0, 4.0, 4.0], [never_back, 0.0, never_back], [never_back, 4.0, 0.0]]
  expect plan_by_index(3, request, (a, b) => near[a][b]).indexes() == [0, 2, 1]

  far = [[0.0, 4.0, 5.0], [never_back, 0.0, never_back], [never_back, 5.0, 0.0]]
  expect plan_by_index(3, request, (a, b) => far[a][b]) fails :bad_distance(2, 0)
}

test "an excluded item is never measured" {
  request = Request { from: 0, to: 1, steps: 6, waypoints: each([], [8]), excluded: [4] }
  found = plan([0, 9, 2, 3, 4, 5, 6, 7, 10], request, (a, b) => {
    if a == 4 or b == 4 { panic("an excluded item was measured") }
    difference(a, b)
  })

  expect not found.indexes().has(4)
}

test "a refusal names the items at fault" {
  expect "{Refusal.no_such_item(7)}" == "there's no item 7"
  expect "{Refusal.repeated_item(2)}" == "the chain would visit item 2 twice"
  expect "{Refusal.excluded_item(2)}" == "the chain has to visit item 2, but it's excluded"
  expect "{Refusal.bad_distance(3, 1)}"
    == "the distance from item 3 to item 1 is negative, infinite or not a number"
}

test "a refusal says what would work" {
  expect "{Refusal.too_few_steps(1)}" == "the chain needs at least 1 step"
  expect "{Refusal.too_many_steps(4)}" == "there are only enough items for 4 steps"
}
