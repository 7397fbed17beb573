// Plans on a line that skip some items. An item is named by its number.

import stones { Plan, Refusal, Request, SkipRefusal, plan, plan_skipping }
import ./measures { difference, values_in }

const tempos: List<Int> = [0, 10, 13, 20, 22, 26, 30, 37, 40, 43, 50]
const five_steps = Request { from: 0, to: 10, steps: 5 }

fn index_of(value: Int, values: [Int]) -> Int { values.find(value) else panic("it's listed") }

fn skip(skipped: [Int], values: [Int] = tempos, request: Request = five_steps) -> Plan {
  found = plan_skipping(values, request, skipped.map(value => index_of(value, values)), difference)
  expect found.lower_bound == 10.0
  found
}

fn chain_of(found: Plan, values: [Int] = tempos) -> List<Int> { values_in(found, values) }

fn substitutes_at(step: Int, found: Plan, values: [Int] = tempos) -> List<Int> {
  found.chain[step].substitutes.map(other => values[other.item])
}

// Returns the gap's ends, and how many spare items it has.
fn gap_of(found: Plan, values: [Int] = tempos) -> (Int, Int, Int) {
  (values[found.gap.from], values[found.gap.to], found.gap.spare_items)
}

test "a skipped item is replaced, and the rest stay in place" {
  found = skip([10])
  expect chain_of(found) == [0, 13, 20, 30, 40, 50] and found.largest_jump == 13.0
  expect found.chain.map(stone => stone.jump) == [0.0, 13.0, 7.0, 10.0, 10.0, 10.0]
  expect found.chain.map(stone => stone.progress) == [0.0, 0.26, 0.4, 0.6, 0.8, 1.0]
  expect substitutes_at(1, found) == [] and gap_of(found) == (0, 13, 0)

  expect chain_of(plan(tempos, Request { ..five_steps, excluded: [1] }, difference))
    == [0, 13, 22, 30, 40, 50]
}

test "it's replaced though no substitutes were asked for" {
  found = skip([10], request: Request { ..five_steps, max_substitutes: 0 })
  expect chain_of(found) == [0, 13, 20, 30, 40, 50]
  expect found.chain.all(stone => stone.substitutes.is_empty())
}

test "the advice is about the chain after the replacement" {
  found = skip([20])
  expect chain_of(found) == [0, 10, 22, 30, 40, 50] and found.largest_jump == 12.0
  expect substitutes_at(2, found) == [26, 13] and gap_of(found) == (10, 22, 1)
}

test "a skipped item is never a replacement" {
  found = skip([20, 22])
  expect chain_of(found) == [0, 10, 26, 30, 40, 50] and found.largest_jump == 16.0
  expect substitutes_at(2, found) == [13]
}

test "the list's order and its repeats make no difference" {
  found = skip([10, 30])
  expect chain_of(found) == [0, 13, 20, 26, 40, 50] and found.largest_jump == 14.0
  expect gap_of(found) == (26, 40, 1)
  expect skip([30, 10, 30]) == found
}

test "a skipped item that wasn't in the chain is only left out of the advice" {
  found = skip([13, 22])
  expect chain_of(found) == [0, 10, 20, 30, 40, 50]
  expect substitutes_at(1, found) == [] and substitutes_at(2, found) == [26]
}

test "skipping nothing changes nothing" { expect skip([]) == plan(tempos, five_steps, difference) }

test "an item that can't be replaced is refused, and the first in the chain is named" {
  expect skip([10, 13]) fails SkipRefusal.no_substitute(1)

  backward = Request { from: 10, to: 0, steps: 5 }
  expect skip([10, 13, 37, 40, 43], request: backward) fails SkipRefusal.no_substitute(8)
}

test "the first endpoint that's skipped is named, ahead of an item that can't be replaced" {
  expect skip([50, 0]) fails SkipRefusal.required_item(0)
  expect skip([10, 13, 50]) fails SkipRefusal.required_item(10)

  backward = Request { from: 10, to: 0, steps: 5 }
  expect skip([0, 50], request: backward) fails SkipRefusal.required_item(10)
}

test "the lowest item that doesn't exist is named ahead of those" {
  expect plan_skipping(tempos, five_steps, [10, 0, 11], difference) fails SkipRefusal.unknown_item(
    11
  )
  expect plan_skipping(
    tempos,
    five_steps,
    [11, -1, -3, 12],
    difference,
  ) fails SkipRefusal.unknown_item(-3)
}

test "the other refusals come first" {
  expect plan_skipping(
    tempos,
    Request { ..five_steps, steps: 11 },
    [10, 0, 11],
    difference,
  ) fails Refusal.too_many_steps(10)

  // Only the search measures this jump.
  expect plan_skipping(tempos, five_steps, [1, 11], (a, b) => {
    if (a, b) == (10, 20) { -1.0 } else { difference(a, b) }
  }) fails Refusal.bad_distance(1, 3)
}

test "items on either side of a waypoint can be skipped, but it can't" {
  values: List<Int> = [0, 8, 10, 20, 27, 30, 34, 40]
  request = Request { from: 0, to: 7, steps: 4, waypoints: [3] }
  expect chain_of(skip([], values, request), values) == [0, 10, 20, 30, 40]

  found = skip([10, 30], values, request)
  expect chain_of(found, values) == [0, 8, 20, 27, 40] and found.largest_jump == 13.0
  expect substitutes_at(3, found, values) == [34]
  expect skip([20], values, request) fails SkipRefusal.required_item(3)
  expect skip([40, 20], values, request) fails SkipRefusal.required_item(3)
}

test "skipped neighbors don't take the same item, or pass each other" {
  // Each of 10 and 20 would take 14 or 17 by itself.
  values: List<Int> = [0, 10, 14, 17, 20, 30]
  request = Request { from: 0, to: 5, steps: 3 }
  expect chain_of(skip([20, 10], values, request), values) == [0, 14, 17, 30]
  expect skip([20, 10, 17], values, request) fails SkipRefusal.no_substitute(4)
}

fn skip_10_and_20(values: [Int], sharing_effort: Size = 1_000_000_000) -> List<Int> {
  request = Request { from: 0, to: values.size - 1, steps: 3, sharing_effort }
  expect chain_of(skip([], values, request), values) == [0, 10, 20, 30]
  chain_of(skip([10, 20], values, request), values)
}

test "an item does without its best substitute, if that would leave none for a later one" {
  expect skip_10_and_20([0, 4, 10, 13, 20, 30]) == [0, 4, 13, 30]
}

test "a skipped item doesn't stand in another's way, and the evenest filling is taken" {
  expect skip_10_and_20([0, 10, 20, 21, 22, 25, 30]) == [0, 21, 25, 30]
}

test "if there's no filling, the item that had no substitute in its turn is named" {
  expect skip_10_and_20(
    [0, 10, 15, 20, 30],
    each(0, 1_000_000_000),
  ) fails SkipRefusal.no_substitute(3)
}

test "a filling can be on both legs" {
  values: List<Int> = [0, 4, 10, 13, 20, 30, 37, 40, 44, 50]
  request = Request { from: 0, to: 9, steps: 5, waypoints: [5] }
  expect chain_of(skip([], values, request), values) == [0, 10, 20, 30, 40, 50]

  found = skip([10, 20, 40], values, request)
  expect chain_of(found, values) == [0, 4, 13, 30, 37, 50] and found.largest_jump == 17.0
  expect List.filled_by(6, step => substitutes_at(step, found, values))
    == [[], [], [], [], [44], []]
  expect gap_of(found, values) == (13, 30, 0)

  hurried = Request { ..request, sharing_effort: 0 }
  expect skip([10, 20, 40], values, hurried) fails SkipRefusal.out_of_filling_effort
}

test "only one leg can have the item that would replace a skipped one on either" {
  values: List<Int> = [0, 12, 20, 26, 40, 1]
  request = Request { from: 0, to: 5, steps: 4, waypoints: [4] }
  settled = plan(values, request, difference)
  expect chain_of(settled, values) == [0, 20, 40, 26, 1] and settled.largest_jump == 25.0

  (skipped, chain) = each((2, [0, 12, 40, 26, 1]), (3, [0, 20, 40, 12, 1]))
  found = plan_skipping(values, request, [skipped], difference)
  expect chain_of(found, values) == chain and found.largest_jump == 28.0
  expect plan_skipping(values, request, [2, 3], difference) fails SkipRefusal.no_substitute(3)
}

test "twenty skipped positions get their evenest filling, with a hundredth of the effort" {
  values = List.filled_by(301, value => value)
  request = Request { from: 0, to: 300, steps: 30, sharing_effort: 10_000_000 }

  // In turn, 280 would give way to 279, and leave nothing for 290.
  skipped = values.filter(value => value % 30 is 10 | 20 or 280 < value < 300)
  jumps = skip(skipped, values, request).chain[1..].map(stone => stone.jump)
  expect jumps[..27].chunks(3).all(three => three.sorted() == [9.0, 10.0, 11.0])
  expect jumps[27..].sorted() == [4.0, 5.0, 21.0]
}

test "too few duplicates for some skipped neighbors are refused, whatever the effort" {
  // There's one spare 5 too few, and the spare 3s can't come after the 5 that stays.
  levels = [0, 10] + List.filled(40, 3) + List.filled(40, 5)
  request = Request { from: 0, to: 1, steps: 50, sharing_effort: each(0, 1_000_000_000) }
  fives = plan(levels, request, difference).indexes().filter(item => levels[item] == 5)
  skipped = fives[1..][..41 - fives.size]
  expect plan_skipping(levels, request, skipped, difference) fails SkipRefusal.no_substitute(last)
    and skipped.last() == last
}

test "a refusal says if more effort might find a filling" {
  expect skip_10_and_20([0, 4, 10, 13, 20, 30], 0) fails SkipRefusal.out_of_filling_effort
}

test "items that can be replaced in turn are, though a filling would be smoother" {
  // The largest jump is 16, and would be 14 in 0 14 26 30.
  expect skip_10_and_20([0, 7, 10, 14, 20, 26, 30], each(0, 1_000_000_000)) == [0, 7, 14, 30]
}

test "an excluded item may be skipped too, and is never a replacement" {
  request = Request { ..five_steps, excluded: [4] }
  expect chain_of(skip([20], request: request)) == [0, 10, 26, 30, 40, 50]
  expect skip([20, 22], request: request) == skip([20], request: request)
}

test "a refusal says what's wrong with the skips" {
  expect "{SkipRefusal.unknown_item(11)}" == "there's no item 11 to skip"
  expect "{SkipRefusal.required_item(0)}" == "the chain has to visit item 0, but it's skipped"
  expect "{SkipRefusal.no_substitute(1)}" == "item 1 is skipped, but nothing can take its place"
  expect "{SkipRefusal.out_of_filling_effort}"
    == "the effort ran out before the skipped items were replaced, but more might find a way"
}
