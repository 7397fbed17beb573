// This file is only here for the proofs, which cover the distances that the package's own code
// passes. A table can hold any distance at all, so this call makes them cover every one.

import ./stones { Plan, Request, plan_by_index }

pub fn plan_from_table(distances: [List<F64>], request: Request) -> Plan {
  plan_by_index(distances.size, request, (from, to) => distances[from][to])
}
