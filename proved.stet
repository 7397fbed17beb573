// This file is only here for the proofs, which cover the distances that the package's own code
// passes. A table can hold any distance at all, so these calls make them cover every one.

import ./stones {
  Plan, Request, Variety, plan, plan_by_index, plan_skipping, plan_skipping_by_index, plan_varied,
  plan_varied_by_index, plan_varied_skipping, plan_varied_skipping_by_index,
}

pub fn plan_from_table(distances: [List<F64>], request: Request) -> Plan {
  plan_by_index(distances.size, request, (from, to) => look_up(from, to, distances) else F64.nan())
}

// Each item is the number of a row and a column in the table, so any of them may be alike.
pub fn plan_from_items(items: [Int], distances: [List<F64>], request: Request) -> Plan {
  plan(items, request, (from, to) => look_up(from, to, distances) else F64.nan())
}

pub fn plan_varied_from_table(distances: [List<F64>], request: Request, variety: Variety) -> Plan {
  plan_varied_by_index(
    distances.size,
    request,
    variety,
    (from, to) => look_up(from, to, distances) else F64.nan(),
  )
}

pub fn plan_varied_from_items(
  items: [Int],
  distances: [List<F64>],
  request: Request,
  variety: Variety,
) -> Plan {
  plan_varied(items, request, variety, (from, to) => look_up(from, to, distances) else F64.nan())
}

pub fn plan_skipping_from_table(distances: [List<F64>], request: Request, skipped: [Int]) -> Plan {
  plan_skipping_by_index(
    distances.size,
    request,
    skipped,
    (from, to) => look_up(from, to, distances) else F64.nan(),
  )
}

pub fn plan_skipping_from_items(
  items: [Int],
  distances: [List<F64>],
  request: Request,
  skipped: [Int],
) -> Plan {
  plan_skipping(items, request, skipped, (from, to) => look_up(from, to, distances) else F64.nan())
}

pub fn plan_varied_skipping_from_table(
  distances: [List<F64>],
  request: Request,
  variety: Variety,
  skipped: [Int],
) -> Plan {
  plan_varied_skipping_by_index(
    distances.size,
    request,
    variety,
    skipped,
    (from, to) => look_up(from, to, distances) else F64.nan(),
  )
}

pub fn plan_varied_skipping_from_items(
  items: [Int],
  distances: [List<F64>],
  request: Request,
  variety: Variety,
  skipped: [Int],
) -> Plan {
  plan_varied_skipping(
    items,
    request,
    variety,
    skipped,
    (from, to) => look_up(from, to, distances) else F64.nan(),
  )
}

fn look_up(from: Int, to: Int, distances: [List<F64>]) -> F64? { (try distances.get(from)).get(to) }
