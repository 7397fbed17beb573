// The distances that the tests plan by, and the calls that plan by them.

import stones { Plan, Request, plan }

// This is the default, and settles any request that's small enough for a model.
pub const ample_effort = 1_000_000_000

pub type Point = (Int, Int)

// This is the distance on a line.
pub fn difference(a: Int, b: Int) -> F64 { F64((a - b).abs()) }

pub fn square_between(a: Point, b: Point) -> Int { (a.0 - b.0).pow(2) + (a.1 - b.1).pow(2) }

pub fn on_line(values: [Int], request: Request) -> Plan { plan(values, request, difference) }

pub fn in_plane(points: [Point], request: Request) -> Plan {
  plan(points, request, (a, b) => F64(a.0 - b.0).hypot(F64(a.1 - b.1)))
}

// Returns the values that a chain on a line visits.
pub fn values_in(found: Plan, values: [Int]) -> List<Int> {
  found.indexes().map(item => values[item])
}

pub fn values_visited(values: [Int], request: Request) -> List<Int> {
  values_in(on_line(values, request), values)
}
