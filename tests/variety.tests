// Plans on a line with limits on variety. rows.tests says how the items are written.

import random
import stones { Plan, Refusal, Request, Variety, VarietyRefusal, plan, plan_varied }
import ./measures { difference }
import ./rows { Row, row_of, tempos }
import ./spaces { groups_of, is_varied, lowering_substitutes }

// Returns the chain, with each item's substitutes after it.
fn Row.show(self, found: Plan) -> Text {
  expect found.lower_bound == found.largest_jump
  found.chain
    .map(stone => {
      others = stone.substitutes.map(other => @names[other.item]).join(" ")
      if others.is_empty() { @names[stone.item] } else { "{@names[stone.item]} ({others})" }
    })
    .join(" ")
}

const mostly_a = "0A 9B 10A 20A 22C 29 30A 40A"

test "groups change nothing while the limits are off" {
  row = row_of(tempos)
  found = row.plan(row.request(4))
  expect found == plan(row.values, row.request(4), difference) and found.gap.barred == []
  expect found.indexes().map(item => row.values[item]) == [60, 70, 80, 90, 100]
}

test "a chain that's varied already is kept" {
  row = row_of("0C 10A 13B 20D 29B 30A 40E")
  found = row.plan(Request { ..row.request(4), waypoints: [3] }, spacing: 1)
  expect row.show(found) == "0C 10A (13B) 20D 30A (29B) 40E"
}

test "spacing keeps a group's items apart" {
  row = row_of(tempos)
  (spacing, barred) = each((1, "[1, 2]"), (2, "[1, 2, 3]"))
  found = row.plan(row.request(4), spacing)
  expect row.show(found) == "60A 73B (80B) 84C (90C) 92A 100D" and found.largest_jump == 13.0
  expect row.show_gap(found) == "60A to 73B bars {barred} with 0 spare"
}

test "a spacing that's too wide leaves no chain" {
  row = row_of(tempos)
  expect row.plan(row.request(4), each(3, Int.max_value())) fails VarietyRefusal.no_varied_chain
}

test "a cap limits each group, but not the items that have none" {
  row = row_of(mostly_a)
  found = row.plan(row.request(4), cap: 3)
  expect row.show(found) == "0A 9B 20A (22C 10A) 29 (22C) 40A" and found.largest_jump == 11.0
  expect row.show_gap(found) == "9B to 20A bars [1] with 0 spare"
  expect row.show(row.plan(row.request(4), cap: 2)) == "0A 9B 22C 29 40A"
}

test "spacing runs through a waypoint" {
  row = row_of("0C 10A 13B 20D 29B 30A 40E")
  found = row.plan(Request { ..row.request(4), waypoints: [3] }, spacing: 2)
  expect row.show(found) == "0C 10A 20D 29B 40E"
  expect row.show_gap(found) == "29B to 40E bars [2, 4, 5] with 1 spare"
}

test "tied items come in the order that's varied, however they're listed" {
  middle = each("2A 2B 2C", "2A 2C 2B", "2B 2A 2C", "2B 2C 2A", "2C 2A 2B", "2C 2B 2A")
  row = row_of("1A {middle} 3C")
  expect row.show(row.plan(row.request(4), spacing: 2)) == "1A 2C 2B 2A 3C"
}

test "advice leaves out the groups of the neighbors" {
  row = row_of("0A 4B 8C 10A 11C 12D 13B 14E 20D")
  found = row.plan(row.request(2), spacing: 1)
  expect row.show(found) == "0A 11C (8C 13B 14E) 20D"
  expect row.show_gap(found) == "0A to 11C bars [1, 3] with 1 spare"
}

test "a group may be negative, and the gap bars groups in rising order" {
  row = Row { ..row_of("0 9 10 12 20"), groups: [3, -2, 3, -2, -7] }
  found = row.plan(row.request(2), cap: 1)
  expect row.show(found) == "0 9 (12) 20" and found.largest_jump == 11.0
  expect row.show_gap(found) == "9 to 20 bars [-7, -2, 3] with 0 spare"
}

fn counting(count: Int, group_of: fn(Int) -> Int) -> Row {
  values = List.filled_by(count, value => value)
  Row { names: [], values, groups: values.map(value => some(group_of(value))) }
}

test "a cap that leaves too few items is refused, whatever the effort" {
  row = counting(400, value => value % 10)
  request = Request { ..row.request(19), sharing_effort: each(0, 1_000_000_000) }
  found = row.plan(request, cap: 2)
  expect found.indexes() == List.filled_by(20, step => 21 * step) and found.lower_bound == 21.0
  expect row.plan(Request { ..request, steps: 20 }, cap: 2) fails VarietyRefusal.no_varied_chain
}

test "so is a spacing that there are too few groups for" {
  row = counting(400, value => value % 10)
  request = Request { ..row.request(30), sharing_effort: 0 }
  expect row.plan(request, spacing: 10) fails VarietyRefusal.no_varied_chain
}

test "so are endpoints and waypoints of one group that the steps can't keep apart" {
  row = counting(401, value => value % 20)
  request = Request { ..row.request(5), sharing_effort: each(0, 1_000_000_000) }
  expect row.plan(request, spacing: 5) fails VarietyRefusal.no_varied_chain

  by_way_of_200 = Request { ..request, to: 399, steps: 6, waypoints: [200] }
  expect row.plan(by_way_of_200, spacing: 5) fails VarietyRefusal.no_varied_chain
}

test "one more step is enough to keep those endpoints apart" {
  row = counting(401, value => value % 20)
  expect row.plan(row.request(6), spacing: 5).largest_jump == 67.0
}

test "a spacing is refused if too few items can stand between an endpoint and a waypoint" {
  row = row_of("0A 5B 10A 20C 30D 40E 50F")
  request = Request { ..row.request(6), waypoints: [2] }
  hurried = Request { ..request, sharing_effort: 0 }
  expect row.plan(each(hurried, request), spacing: 2) fails VarietyRefusal.no_varied_chain
  expect row.plan(hurried, spacing: 1).indexes() == [0, 1, 2, 3, 4, 5, 6]
}

// With this, a plan can't take more than a small part of a second.
const little_effort = 50_000_000

test "a wide spacing gets the smoothest chain with little effort" {
  row = counting(100, value => value % 20)
  found = row.plan(Request { ..row.request(10), sharing_effort: little_effort }, each(8, 9, 10))
  expect found.largest_jump == 11.0 and found.lower_bound == 11.0
}

test "so does a course with a wide spacing" {
  row = Row { ..counting(100, at => at % 20), values: List.filled_by(100, at => 1 + at / 20) }
  found = row.plan(Request { ..row.request(10), sharing_effort: little_effort }, each(9, 10))
  expect found.largest_jump == 1.0 and found.lower_bound == 1.0
}

test "so does a chain whose waypoint needs most of the steps to get clear of an endpoint" {
  row = counting(400, value => value % 20)
  (from, to) = each((0, 399), (399, 0))
  request = Request { from, to, steps: 7, waypoints: [200], sharing_effort: little_effort }
  found = row.plan(request, spacing: 5)
  expect found.largest_jump == 199.0 and found.lower_bound == 199.0
}

test "with less effort, no substitute would lower a wide spacing's largest jump" {
  row = counting(100, value => value % 20)
  request = Request { ..row.request(10), sharing_effort: 5_000 * each(0..200) }
  found = row.plan(request, each(8, 9, 10)) catch VarietyRefusal(:out_of_effort) { return }
  expect lowering_substitutes(found) == []
}

test "a chain is found though it needs one item of every group" {
  // Twenty of the groups only come early, and the smoothest chain would pass them by.
  row = counting(400, value => if value < 20 { value } else { 20 + value % 10 })
  expect row.plan(Request { ..row.request(29), sharing_effort: 10_000_000 }, cap: 1).chain.size
    == 30
}

test "topics are used evenly, so that enough are left to keep apart" {
  var rng = random.new(1)
  values = [1] + List.filled_by(1_000, _ => 1 + rng.below(5)) + [5]
  row = Row { names: [], values, groups: values.map(_ => some(rng.below(5))) }
  found = row.plan(Request { ..row.request(30), sharing_effort: 20_000_000 }, spacing: 2, cap: 7)
  expect found.largest_jump == 1.0
}

test "a course with varied topics still climbs steadily" {
  row = Row { ..counting(100, at => at / 2 % 4), values: List.filled_by(100, at => 1 + at / 20) }
  found = row.plan(Request { ..row.request(14), waypoints: each([], [20]) }, spacing: 2, cap: 4)
  expect found.lower_bound == found.largest_jump
  chain = found.indexes()
  expect is_varied(Variety { groups: [], spacing: 2, cap: 4 }, chain.map(item => row.groups[item]))
  expect chain.map(item => row.values[item]) == [1, 1, 2, 2, 2, 2, 3, 3, 3, 4, 4, 4, 4, 5, 5]
}

test "a varied leg is as smooth as it can be, even if another has a larger jump" {
  // By way of item 1 the first leg's squares add up to less, but its largest jump is 7 and not 6.
  points = [(0.0, 0.0), (3.0, 0.0), (5.0, 11.0.sqrt()), (5.0, 0.0), (10.0, 0.0), (99.0, 0.0)]
  variety = Variety { groups: [1, 2, 3, 4, 5, 4], spacing: 2 }
  request = Request { from: 0, to: 5, steps: 3, waypoints: [4] }
  found = plan_varied(points, request, variety, (a, b) => (a.0 - b.0).hypot(a.1 - b.1))
  expect found.indexes() == [0, 2, 4, 5]
}

test "a refusal says if more effort might find a chain" {
  row = row_of(tempos)
  request = Request { ..row.request(4), sharing_effort: 0 }
  expect row.plan(request, spacing: 1) fails VarietyRefusal.out_of_effort
}

// Plans between songs of two artists, whose songs are scattered around a point with four measures.
fn playlist(
  artists: Int,
  songs_each: Int,
  steps: Int,
  seed: Int,
  spacing: Int,
  cap: Int,
  sharing_effort: Size = 1_000_000_000,
) -> Plan {
  var rng = random.new(seed)
  centers = List.filled_by(artists, _ => List.filled_by(4, _ => rng.float()))
  songs = List.filled_by(artists * songs_each, song => {
    centers[song / songs_each].map(measure => measure + 0.08 * rng.normal())
  })

  groups = List.filled_by(songs.size, song => some(song / songs_each))
  variety = Variety { groups, spacing, cap }
  found = plan_varied(
    songs,
    Request { from: 0, to: songs_each, steps, sharing_effort },
    variety,
    (a, b) => {
      (a[0] - b[0]).hypot(a[1] - b[1]).hypot((a[2] - b[2]).hypot(a[3] - b[3]))
    },
  )

  expect is_varied(variety, groups_of(variety, found.indexes()))
  found
}

test "the default effort settles playlists from 20 artists" {
  set_time_limit(120s)
  for seed in 0..100 {
    found = playlist(20, 10, 12, seed, spacing: 2, cap: 3) catch refusal {
      expect refusal is Refusal(:too_many_steps(_)) | VarietyRefusal(:no_varied_chain)
      continue
    }

    expect found.lower_bound == found.largest_jump
  }
}

test "a playlist comes back from 2,000 songs" {
  expect playlist(100, 20, 20, each(0..3), spacing: 2, cap: 3).chain.size == 21
}

test "a long playlist comes back, though the smoothest way leads in among too few artists" {
  set_time_limit(120s)
  expect playlist(50, 20, 60, seed: 4, spacing: 3, cap: 4).chain.size == 61
}

test "a long playlist whose effort runs out offers no substitute that lowers its largest jump" {
  found = playlist(30, 10, 30, seed: 6, spacing: 3, cap: 3, sharing_effort: 10_000_000)
  expect found.lower_bound < found.largest_jump and lowering_substitutes(found) == []
}

test "nor does any other drawn playlist" {
  (seed, sharing_effort) = (each(0..40), each(1_000_000, 10_000_000))
  found = playlist(30, 10, 30, seed, spacing: 3, cap: 3, sharing_effort: sharing_effort) catch e {
    expect e is Refusal(:too_many_steps(_)) | VarietyRefusal(:no_varied_chain | :out_of_effort)
    return
  }

  expect lowering_substitutes(found) == []
}

test "substitutes that would break a limit don't use up the number that was asked for" {
  row = row_of("0A 4B 8C 9A 10C 11D 13B 14E 20D")
  expect row.show(row.plan(row.request(2), spacing: 1)) == "0A 10C (8C 13B 14E) 20D"
}

test "barred items don't count when choosing among equal gaps" {
  row = row_of("0A 3E 10B 13C 16C 20C")
  expect row.show_gap(row.plan(row.request(2))) == "0A to 10B bars [] with 1 spare"
  expect row.show_gap(row.plan(row.request(2), spacing: 1)) == "10B to 20C bars [2, 3] with 0 spare"
}

test "limits that make no sense are refused" {
  row = row_of(mostly_a)
  expect row.plan(row.request(4), cap: each(0, Int.min_value())) fails VarietyRefusal.cap_below_one
  expect row.plan(row.request(4), spacing: -1, cap: 1) fails VarietyRefusal.negative_spacing

  groups: List<Int?> = List.filled(each(0, 7, 9), none)
  expect Row { ..row, groups }.plan(row.request(4)) fails VarietyRefusal.wrong_group_count(8)
}

test "the lowest group that the endpoints and waypoints have too many of is named" {
  row = row_of(mostly_a)
  expect row.plan(row.request(4), cap: 1) fails VarietyRefusal.over_cap(1)

  pairs = row_of("0C 1B 2A 3B 4C")
  request = Request { ..pairs.request(4), waypoints: [1, 2, 3] }
  expect pairs.plan(request, cap: 1) fails VarietyRefusal.over_cap(2)
}

test "the other refusals come first" {
  row = row_of(mostly_a)
  expect row.plan(row.request(0), cap: 0) fails Refusal.too_few_steps(1)
  expect row.plan(row.request(8), cap: 0) fails Refusal.too_many_steps(7)

  // Only the search measures this jump.
  expect plan_varied(row.values, row.request(4), Variety { groups: [] }, (a, b) => {
    if (a, b) == (10, 20) { -1.0 } else { difference(a, b) }
  }) fails Refusal.bad_distance(2, 3)
}

test "a refusal says what's wrong with the limits" {
  expect "{VarietyRefusal.wrong_group_count(8)}" == "the groups don't match the 8 items"
  expect "{VarietyRefusal.over_cap(2)}"
    == "the endpoints and waypoints have more of group 2 than the cap"
}
