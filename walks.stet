// Bounds the chains that take ties in any order. A walk is like such a chain, but may come back to
// an item that it has left. That makes the best one quick to find, and no chain can beat it.

part proofs/walks

import ./chains { is_forward_jump, repeats_nothing }
import ./courses { runs_along }
import ./search { Course, lower_limits, measure, stays_below }
import ./timetable { Timetable }
import ./track { Stop, is_tie, last_tied }

// A tied position, and its limit a step sooner than the one that's being worked out.
data Source { position: Int, limit: F64 }

// Returns a table whose [position - start][step] is the smallest largest jump with which a walk can
// reach that position in exactly that many steps, or the cap if that's less. A walk keeps off what
// the timetable shuts.
internal fn limits_of(
  course: Course,
  timetable: Timetable,
  cap: F64,
  track: [Stop],
  jump: pure fn(Int, Int) -> F64,
) -> List<List<F64>> {
  proved require runs_along(course, track), cap >= 0.0

  claim result.size == course.end + 1 - course.start and are_rows(result, course, cap)
  claim every rival: List<Int> {
    if is_walk(rival, course, track) and timetable.shuts_none(rival, course.steps) {
      is_bounded(rival, result, course, jump)
    }
  }

  claim terminates

  var limits = List<List<F64>>(), first = Int(course.start)
  while first <= course.end {
    decreases course.end + 1 - first
    invariant course.start <= first <= course.end + 1 and limits.size == first - course.start
    invariant first == course.start or not is_tie(first - 1, first, track)
    invariant are_rows(limits, course, cap)
    invariant are_lowered(limits, first, first, course, timetable, track, jump)

    last = last_tied(first, track)
    for to in first..last + 1 {
      invariant limits.size == to - course.start and are_rows(limits, course, cap)
      invariant are_lowered(limits, first, to, course, timetable, track, jump)

      limits.push(row_in_order(to, course, timetable, limits, cap, jump))
    }

    spec before = limits
    if first < last {
      go_round(edit limits, first, last, course, timetable, cap, jump)
    }

    proof tie_is_lowered(limits, before, first, last, course, timetable, cap, track, jump)
    first = last + 1
  }

  prove every rival: List<Int> {
    if is_walk(rival, course, track) and timetable.shuts_none(rival, course.steps) {
      is_bounded(rival, limits, course, jump)
    }
  } by {
    prove every step in 0..rival.size {
      not stays_below(rival, limits[rival[step] - course.start][step], jump)
    } by {
      limits_bound_walk(rival, step, limits, course, timetable, cap, track, jump)
    }
  }

  limits
}

// Returns a position's limits for arriving from the ones before it.
fn row_in_order(
  to: Int,
  course: Course,
  timetable: Timetable,
  limits: [List<F64>],
  cap: F64,
  jump: pure fn(Int, Int) -> F64,
) -> List<F64> {
  proved require course.start <= to <= course.end, cap >= 0.0
  proved require limits.size == to - course.start, are_rows(limits, course, cap)

  claim is_row(result, to - course.start, course, cap)
  claim every from in course.start..to {
    if course.allows_jump(from, to) {
      is_lowered(
        result,
        to,
        limits[from - course.start],
        measure(from, to, jump),
        course,
        timetable,
      )
    }
  }

  var row = List.filled(course.steps + 1, cap)
  if to == course.start { row[0] = 0.0 }
  for from in course.earliest_source(to)..to {
    invariant is_row(row, to - course.start, course, cap)
    invariant every source in course.start..from {
      if course.allows_jump(source, to) {
        is_lowered(
          row,
          to,
          limits[source - course.start],
          measure(source, to, jump),
          course,
          timetable,
        )
      }
    }

    if course.roles[from] is :closed { continue }
    if measure(from, to, jump) is some(size) and size < cap {
      lower_limits(edit row, limits[from - course.start], size)
    }
  }

  List.filled_by(row.size, step => if timetable.shuts(to, step, course.steps) {
    cap
  } else {
    row[step]
  })
}

// Lowers the limits of these tied positions wherever it's better to arrive from another of them.
// They can be visited round and round, so here the steps have to be the outer loop.
fn go_round(
  edit limits: [List<F64>],
  first: Int,
  last: Int,
  course: Course,
  timetable: Timetable,
  cap: F64,
  jump: pure fn(Int, Int) -> F64,
) {
  proved require course.start <= first <= last <= course.end
  proved require limits.size == last + 1 - course.start, are_rows(limits, course, cap)

  claim are_rows(limits, course, cap) and only_fall(limits, old limits, first - course.start)
  claim goes_round(limits, first, last, course.steps + 1, course, timetable, jump)

  for step in 1..course.steps + 1 {
    invariant are_rows(limits, course, cap) and only_fall(limits, old limits, first - course.start)
    invariant goes_round(limits, first, last, step, course, timetable, jump)

    var sources = List.filled_by(last + 1 - first, at => {
      Source { position: first + at, limit: limits[first + at - course.start][step - 1] }
    })

    prove every from in first..last + 1 { sources[from - first].position == from }
    sources.sort_by(source => source.limit)
    for to in first..last + 1 {
      invariant are_rows(limits, course, cap)
        and only_fall(limits, old limits, first - course.start)
      invariant goes_round(limits, first, last, step, course, timetable, jump)
      invariant every from in first..last + 1 {
        any source in sources {
          source.position == from and source.limit == limits[from - course.start][step - 1]
        }
      }

      invariant every done in first..to {
        comes_round(limits, first, last, done, step, course, timetable, jump)
      }

      if course.roles[to] is :closed or timetable.shuts(to, step, course.steps) { continue }
      limits[to - course.start][step] = lowered(limits[to - course.start][step], to, sources, jump)
    }
  }
}

// Lowers a position's limit by way of the sources, whose limits rise.
fn lowered(limit: F64, to: Int, sources: [Source], jump: pure fn(Int, Int) -> F64) -> F64 {
  proved require limit >= 0.0, every source in sources { source.limit >= 0.0 }
  proved require every later in 0..sources.size {
    every earlier in 0..later { sources[earlier].limit <= sources[later].limit }
  }

  claim 0.0 <= result <= limit
  claim every source in sources { allows_for(result, to, source, jump) }

  var best = limit
  for at, source in sources {
    invariant 0.0 <= best <= limit
      and every done in sources[..at] { allows_for(best, to, done, jump) }

    // Duplicates nearly always stop here at once, which keeps a course on a few levels fast.
    if source.limit >= best { break }
    if source.position != to and measure(source.position, to, jump) is some(size) and size < best {
      best = max(source.limit, size)
    }
  }

  best
}

// The claims are written in these terms.

pub spec fn is_chain_of(positions: [Int], course: Course, track: [Stop]) -> Bool {
  is_walk(positions, course, track) and repeats_nothing(positions, track)
}

pub spec fn is_walk(positions: [Int], course: Course, track: [Stop]) -> Bool {
  positions.size == course.steps + 1
    and positions[0] == course.start
    and positions[course.steps] == course.end
    and (every position in positions { may_land(position, course) })
    and every step in 0..course.steps {
      is_forward_jump(positions[step], positions[step + 1], track)
    }
}

pub spec fn may_land(position: Int, course: Course) -> Bool {
  course.start <= position <= course.end and course.roles[position] is not :closed
}

// The walk has a jump that's at least the limit of each place where it lands.
pub spec fn is_bounded(
  walk: [Int],
  limits: [List<F64>],
  course: Course,
  jump: pure fn(Int, Int) -> F64,
) -> Bool {
  every step in 0..walk.size {
    0 <= walk[step] - course.start < limits.size
      and step < limits[walk[step] - course.start].size
      and not stays_below(walk, limits[walk[step] - course.start][step], jump)
  }
}

pub spec fn are_rows(limits: [List<F64>], course: Course, cap: F64) -> Bool {
  every at, row in limits { is_row(row, at, course, cap) }
}

// Only the start is reached in no steps.
pub spec fn is_row(row: [F64], at: Int, course: Course, cap: F64) -> Bool {
  row.size == course.steps + 1
    and row[0] == (if at == 0 { 0.0 } else { cap })
    and every limit in row { 0.0 <= limit <= cap }
}
