// Writes items on a line as text. An item is its number and its group's letter, if it has one,
// where A is group 1.

import stones { Plan, Request, Variety, plan_varied }
import ./measures { difference }

pub data Row { names: List<Text>, values: List<Int>, groups: List<Int?> }

pub fn row_of(listed: Str) -> Row {
  names: List<Text> = listed.words().map(name => name)
  Row {
    names,
    values: names.map(name => name.trim_chars(letters).to_int() else panic("it has a number")),
    groups: names.map(name => name.find_in(letters).map(at => Int(name[at] - 'A') + 1)),
  }
}

const letters = ascii_set("ABCDEF")

pub fn Row.request(self, steps: Int) -> Request { Request { from: 0, to: @values.size - 1, steps } }

pub fn Row.plan(self, request: Request, spacing: Int = 0, cap: Int? = none) -> Plan {
  plan_varied(@values, request, Variety { groups: @groups, spacing, cap }, difference)
}

pub fn Row.show_gap(self, found: Plan) -> Text {
  gap = found.gap
  "{@names[gap.from]} to {@names[gap.to]} bars {gap.barred} with {gap.spare_items} spare"
}

pub const tempos = "60A 70A 73B 80B 84C 90C 92A 100D"
