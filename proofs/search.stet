// Why no chain can beat the table of limits.

part of search

spec fn lowered(limit: F64, source_limit: F64, size: F64) -> F64 {
  by_source = if source_limit > size { source_limit } else { size }
  if by_source < limit { by_source } else { limit }
}

// Only the start is reached in no steps, and a closed position isn't reached at all.
spec fn is_row(course: Course, row: [F64], position: Int) -> Bool {
  row.size == course.steps + 1
    and course.start <= position <= course.end
    and row[0] == (if position == course.start { 0.0 } else { unreachable })
    and every limit in row {
      limit >= 0.0 and (course.roles[position] is not :closed or limit == unreachable)
    }
}

// The row is no worse than arriving from the source by a jump of this size.
spec fn is_lowered(row: [F64], source: [F64], measured: F64?) -> Bool {
  row.size == source.size
    and measured is some(size)
    and 0.0 <= size < unreachable
    and every step in 1..row.size { row[step] <= source[step - 1] or row[step] <= size }
}

spec fn are_limits(course: Course, limits: [List<F64>], jump: pure fn(Int, Int) -> F64) -> Bool {
  (every at, row in limits { is_row(course, row, course.start + at) })
    and every at in 0..limits.size {
      every source in 0..at {
        if course.allows_jump(course.start + source, course.start + at) {
          is_lowered(
            limits[at],
            limits[source],
            measure(course.start + source, course.start + at, jump),
          )
        }
      }
    }
}

// By induction on the steps, a chain that stays below a bound has limits that do too.
proof fn limits_bound_chain(
  course: Course,
  limits: [List<F64>],
  chain: [Int],
  step: Int,
  bound: F64,
  jump: pure fn(Int, Int) -> F64,
) {
  require limits.size == course.end + 1 - course.start, are_limits(course, limits, jump)
  require course.allows(chain), 0 <= step <= course.steps
  decreases step

  claim course.start <= chain[step] <= course.end
  claim if bound > 0.0 and (bound == unreachable or stays_below(chain, bound, jump)) {
    limits[chain[step] - course.start][step] < bound
  }

  if step > 0 {
    limits_bound_chain(course, limits, chain, step - 1, bound, jump)
    (from, to) = (chain[step - 1], chain[step])
    prove is_lowered(
      limits[to - course.start],
      limits[from - course.start],
      measure(from, to, jump),
    )
  }
}
