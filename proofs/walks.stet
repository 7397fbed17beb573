// Why no walk can beat the table of limits.

part of walks

// The limit is no worse than arriving from the source by a jump of this size.
spec fn is_no_worse(limit: F64, source: F64, measured: F64?) -> Bool {
  if measured is some(size) { limit <= source or limit <= size }
}

spec fn allows_for(limit: F64, to: Int, source: Source, jump: pure fn(Int, Int) -> F64) -> Bool {
  source.position == to or is_no_worse(limit, source.limit, measure(source.position, to, jump))
}

spec fn is_lowered(
  row: [F64],
  to: Int,
  source: [F64],
  measured: F64?,
  course: Course,
  timetable: Timetable,
) -> Bool {
  row.size == source.size and every step in 1..row.size {
    timetable.shuts(to, step, course.steps) or is_no_worse(row[step], source[step - 1], measured)
  }
}

// The table allows for each jump from before one position to before another.
spec fn are_lowered(
  limits: [List<F64>],
  sources_end: Int,
  end: Int,
  course: Course,
  timetable: Timetable,
  track: [Stop],
  jump: pure fn(Int, Int) -> F64,
) -> Bool {
  sources_end <= end <= course.start + limits.size and every to in course.start..end {
    every from in course.start..sources_end {
      if may_land(from, course) and may_land(to, course) and is_forward_jump(from, to, track) {
        is_lowered(
          limits[to - course.start],
          to,
          limits[from - course.start],
          measure(from, to, jump),
          course,
          timetable,
        )
      }
    }
  }
}

// No limit has risen, and the first few rows are as they were.
spec fn only_fall(limits: [List<F64>], before: [List<F64>], kept: Int) -> Bool {
  limits.size == before.size and every at in 0..limits.size {
    limits[at].size == before[at].size and every step in 0..limits[at].size {
      if at < kept {
        limits[at][step] == before[at][step]
      } else {
        limits[at][step] <= before[at][step]
      }
    }
  }
}

// Up to this step, the table allows for each jump among these positions.
spec fn goes_round(
  limits: [List<F64>],
  first: Int,
  last: Int,
  upto: Int,
  course: Course,
  timetable: Timetable,
  jump: pure fn(Int, Int) -> F64,
) -> Bool {
  every step in 1..upto {
    every to in first..last + 1 {
      comes_round(limits, first, last, to, step, course, timetable, jump)
    }
  }
}

spec fn comes_round(
  limits: [List<F64>],
  first: Int,
  last: Int,
  to: Int,
  step: Int,
  course: Course,
  timetable: Timetable,
  jump: pure fn(Int, Int) -> F64,
) -> Bool {
  every from in first..last + 1 {
    if from != to and may_land(to, course) and not timetable.shuts(to, step, course.steps) {
      is_no_worse(
        limit_at(limits, to - course.start, step),
        limit_at(limits, from - course.start, step - 1),
        measure(from, to, jump),
      )
    }
  }
}

spec fn limit_at(limits: [List<F64>], at: Int, step: Int) -> F64 {
  if 0 <= at < limits.size and 0 <= step < limits[at].size { limits[at][step] } else { 0.0 }
}

proof fn tie_is_lowered(
  limits: [List<F64>],
  before: [List<F64>],
  first: Int,
  last: Int,
  course: Course,
  timetable: Timetable,
  cap: F64,
  track: [Stop],
  jump: pure fn(Int, Int) -> F64,
) {
  require course.start <= first <= last <= course.end, limits.size == last + 1 - course.start
  require first == course.start or not is_tie(first - 1, first, track)
  require are_rows(limits, course, cap), only_fall(limits, before, first - course.start)
  require are_lowered(before, first, last + 1, course, timetable, track, jump)
  require goes_round(limits, first, last, course.steps + 1, course, timetable, jump)

  claim are_lowered(limits, last + 1, last + 1, course, timetable, track, jump)
}

// By induction on the steps, a walk that stays below a limit would have lowered it.
proof fn limits_bound_walk(
  walk: [Int],
  step: Int,
  limits: [List<F64>],
  course: Course,
  timetable: Timetable,
  cap: F64,
  track: [Stop],
  jump: pure fn(Int, Int) -> F64,
) {
  require limits.size == course.end + 1 - course.start, are_rows(limits, course, cap)
  require are_lowered(limits, course.end + 1, course.end + 1, course, timetable, track, jump)
  require is_walk(walk, course, track),
    timetable.shuts_none(walk, course.steps),
    0 <= step <= course.steps
  decreases step

  claim course.start <= walk[step] <= course.end
  claim not stays_below(walk, limits[walk[step] - course.start][step], jump)

  if step > 0 {
    limits_bound_walk(walk, step - 1, limits, course, timetable, cap, track, jump)
    (from, to) = (walk[step - 1], walk[step])
    prove is_lowered(
      limits[to - course.start],
      to,
      limits[from - course.start],
      measure(from, to, jump),
      course,
      timetable,
    )
  }
}
