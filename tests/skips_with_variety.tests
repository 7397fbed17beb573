// Plans on a line that skip some items and have limits on variety. rows.tests says how the items
// are written.

import stones { Plan, SkipRefusal, Variety, VarietyRefusal, plan_skipping, plan_varied_skipping }
import ./measures { difference }
import ./rows { Row, row_of, tempos }

fn Row.skip(self, names: Str, steps: Int, spacing: Int = 0, cap: Int? = none) -> Plan {
  skipped =
    names.words().map(name => @names.find_where(own => own == name) else panic("it's listed"))
  variety = Variety { groups: @groups, spacing, cap }
  plan_varied_skipping(@values, @request(steps), variety, skipped, difference)
}

fn Row.values_in(self, found: Plan) -> List<Int> { found.indexes().map(item => @values[item]) }

test "a skipped item's replacement keeps the chain varied" {
  row = row_of("0A 10B 18B 20C 23C 25E 30D 40A")
  expect row.skip("", 4, spacing: 1) == row.plan(row.request(4), spacing: 1)
  expect row.values_in(row.skip("", 4, spacing: 1)) == [0, 10, 20, 30, 40]

  found = row.skip("20C", 4, spacing: 1)
  expect row.values_in(found) == [0, 10, 23, 30, 40] and found.lower_bound == 10.0
  expect found.chain[2].substitutes.map(other => row.names[other.item]) == ["25E"]
  expect row.show_gap(found) == "10B to 23C bars [2, 3] with 0 spare"

  free = plan_skipping(row.values, row.request(4), [3], difference)
  expect row.values_in(free) == [0, 10, 18, 30, 40] and free.lower_bound == 10.0
  expect row.skip("20C", 4) == free
  expect row.skip("20C 23C 25E", 4, spacing: 1) fails SkipRefusal.no_substitute(3)
}

test "two replacements don't break a limit between them" {
  row = row_of("0 10 11A 20 29A 30 33 40")
  expect row.values_in(row.skip("10 30", 4)) == [0, 11, 20, 29, 40]
  expect row.values_in(row.skip("10 30", 4, cap: 1)) == [0, 11, 20, 33, 40]
  expect row.values_in(row.skip("10 30", 4, spacing: 2)) == [0, 11, 20, 33, 40]
}

test "a skipped item counts toward the limits until it's replaced" {
  later = row_of("0 7 10 11A 20 30A 33 40")
  expect later.values_in(later.skip("10 30A", 4, cap: 1)) == [0, 7, 20, 33, 40]

  earlier = row_of("0 7 10A 20 29A 30 33 40")
  expect earlier.values_in(earlier.skip("10A 30", 4, cap: 1)) == [0, 7, 20, 29, 40]
}

test "skipped items don't count toward the limits when their positions are filled together" {
  row = row_of("0A 10B 11D 20C 30D 33E 40F")
  expect row.values_in(row.skip("", 4, cap: 1)) == [0, 10, 20, 30, 40]

  found = row.skip("10B 30D", 4, cap: 1)
  expect row.values_in(found) == [0, 11, 20, 33, 40]
  expect found.largest_jump == 13.0 and found.lower_bound == 10.0
  expect row.skip("10B", 4, cap: 1) fails SkipRefusal.no_substitute(1)
}

test "refusals about limits come before those about skips" {
  row = row_of(tempos)
  expect row.skip("60A", 4, spacing: -1) fails VarietyRefusal.negative_spacing
  expect row.skip("60A", 4, spacing: 3) fails VarietyRefusal.no_varied_chain
  expect row.skip("60A", 4, spacing: 2) fails SkipRefusal.required_item(0)
}
