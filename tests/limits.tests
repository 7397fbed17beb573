// Shows the limits that README.md gives. On a line, an item is named by its number.

import stones { Gap, Refusal, Request, plan, plan_skipping }
import ./measures { difference, square_between, values_in }

test "skipping one more item can move an earlier replacement" {
  values: List<Int> = [0, 4, 10, 15, 20, 28, 30]
  request = Request { from: 0, to: 6, steps: 3 }
  expect values_in(plan(values, request, difference), values) == [0, 10, 20, 30]

  without_20 = plan_skipping(values, request, [4], difference)
  expect values_in(without_20, values) == [0, 10, 15, 30]
  expect without_20.largest_jump == 15.0 and without_20.lower_bound == 10.0

  without_both = plan_skipping(values, request, [2, 4], difference)
  expect values_in(without_both, values) == [0, 15, 28, 30]
  expect without_both.largest_jump == 15.0 and without_both.lower_bound == 10.0
}

test "with decimal measures, the last bit of a jump can decide the gap" {
  request = Request { from: 0, to: 4, steps: 3 }
  whole = plan([10, 20, 30, 35, 40], request, difference)
  expect whole.indexes() == [0, 1, 2, 4]
  expect whole.gap == Gap { after: 0, from: 0, to: 1, size: 10.0, spare_items: 0 }

  tenths = plan([0.1, 0.2, 0.3, 0.35, 0.4], request, (a, b) => (a - b).abs())
  expect tenths.indexes() == [0, 1, 2, 4]
  expect (tenths.gap.from, tenths.gap.to, tenths.gap.spare_items) == (2, 4, 1)
}

test "a distance that's worked out in F32 can lose an item that's level with an end" {
  (points, request) = ([(1, 3), (1, 5), (5, 3)], Request { from: 0, to: 2, steps: 2 })
  expect plan(points, request, (a, b) => F64(square_between(a, b)).sqrt()).indexes() == [0, 1, 2]
  expect plan(points, request, (a, b) => {
    F64(F32(square_between(a, b)).sqrt())
  }) fails Refusal.too_many_steps(1)
}

fn leveling_off(a: Int, b: Int) -> F64 { (1.0 + difference(a, b)).ln() }

test "a distance that levels off lets in an item that's behind the start" {
  values: List<Int> = [100, 20, 105, 110]
  short = plan(values, Request { from: 0, to: 3, steps: 2 }, leveling_off)
  expect values_in(short, values) == [100, 105, 110]
  expect short.chain[1].substitutes.map(other => values[other.item]) == [20]

  long = plan(values, Request { from: 0, to: 3, steps: 3 }, leveling_off)
  expect values_in(long, values) == [100, 20, 105, 110] and long.largest_jump.to_fixed(2) == "4.45"
}
