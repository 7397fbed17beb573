// Bounds the chains that take ties in any order. A walk is like such a chain, but may come back to
// an item that it has left. That makes the best one quick to find, and no chain can beat it.

import ./search { Course, lower_limits }
import ./track { Stop, last_tied }

// Returns a table whose [position - start][step] is the smallest largest jump with which a walk can
// reach that position in exactly that many steps, or the cap if that's less.
pub fn limits_of(
  course: Course,
  cap: F64,
  track: [Stop],
  jump: pure fn(Int, Int) -> F64,
) -> List<List<F64>> {
  var limits = List<List<F64>>(), first = Int(course.start)
  while first <= course.end {
    last = last_tied(first, track)
    for to in first..last + 1 { limits.push(row_in_order(to, course, limits, cap, jump)) }
    if first < last { go_round(edit limits, first, last, course, jump) }
    first = last + 1
  }

  limits
}

// Returns a position's limits for arriving from the ones before it.
fn row_in_order(
  to: Int,
  course: Course,
  limits: [List<F64>],
  cap: F64,
  jump: pure fn(Int, Int) -> F64,
) -> List<F64> {
  var row = List.filled(course.steps + 1, cap)
  if to == course.start { row[0] = 0.0 }
  for from in course.earliest_source(to)..to {
    if course.roles[from] is :closed { continue }
    size = jump(from, to)
    if size < cap { lower_limits(edit row, limits[from - course.start], size) }
  }

  row
}

// Lowers the limits of these tied positions wherever it's better to arrive from another of them.
// They can be visited round and round, so here the steps have to be the outer loop.
fn go_round(
  edit limits: [List<F64>],
  first: Int,
  last: Int,
  course: Course,
  jump: pure fn(Int, Int) -> F64,
) {
  for step in 1..course.steps + 1 {
    sources = List.filled_by(last + 1 - first, at => limits[first + at - course.start][step - 1])
    least = sources.min() else panic("a tie has stops")
    for to in first..last + 1 {
      if course.roles[to] is :closed { continue }
      var limit = limits[to - course.start][step]
      for from in first..last + 1 {
        // Duplicates nearly always stop here at once, which keeps a course on a few levels fast.
        if limit <= least { break }
        if from == to or sources[from - first] >= limit { continue }
        limit = min(limit, max(sources[from - first], jump(from, to)))
      }

      limits[to - course.start][step] = limit
    }
  }
}
