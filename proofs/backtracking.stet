// Why the search misses no chain that's below its limit.

part of backtracking

spec fn is_rival(
  rival: [Int],
  limit: F64,
  course: Course,
  track: [Stop],
  jump: pure fn(Int, Int) -> F64,
) -> Bool {
  is_chain_of(rival, course, track) and stays_below(rival, limit, jump)
}

// No chain beats the limits, and they only let one set out from the start.
spec fn are_bounds(
  limits: [List<F64>],
  limit: F64,
  course: Course,
  track: [Stop],
  jump: pure fn(Int, Int) -> F64,
) -> Bool {
  limits.size == course.end + 1 - course.start
    and (every at, row in limits {
      row.size == course.steps + 1 and (at == 0 or row[0] >= limit)
    })
    and every rival: List<Int> {
      if is_chain_of(rival, course, track) { is_bounded(rival, limits, course, jump) }
    }
}

// A chain can arrive from any other open position that's left to try, and from none before those.
spec fn has_sources(landing: Landing, course: Course, track: [Stop]) -> Bool {
  may_land(landing.position, course)
    and course.start <= landing.earliest
    and landing.latest <= course.end
    and every from in course.start..course.end + 1 {
      if may_land(from, course) and from != landing.position and from <= landing.latest {
        is_forward_jump(from, landing.position, track) == (landing.earliest <= from)
      }
    }
}

// From this step on, the path is the end of a chain that's below the limit.
spec fn is_path(
  path: [Landing],
  step: Int,
  limit: F64,
  course: Course,
  track: [Stop],
  jump: pure fn(Int, Int) -> F64,
) -> Bool {
  path.size == course.steps + 1
    and 0 <= step <= course.steps
    and path[course.steps].position == course.end
    and (every at in step..path.size {
      has_sources(path[at], course, track) and at <= path[at].blocker < path.size
    })
    and (every at in step..course.steps {
      is_forward_jump(path[at].position, path[at + 1].position, track)
        and measure(path[at].position, path[at + 1].position, jump) is some(size)
        and size < limit
    })
    and every later in step..path.size {
      every earlier in step..later {
        not is_same_item(path[earlier].position, path[later].position, track)
      }
    }
}

// The rival meets the path at this step, and gets there without the items that have been in the
// way.
spec fn joins(rival: [Int], path: [Landing], at: Int, track: [Stop]) -> Bool {
  0 <= at < path.size == rival.size and rival[at] == path[at].position and every earlier in 0..at {
    every later in at + 1..path.size {
      later > path[at].blocker or not is_same_item(rival[earlier], path[later].position, track)
    }
  }
}

// Wherever the rival joins the path, it arrives by a jump that's being tried, or has yet to be.
spec fn is_ahead(rival: [Int], path: [Landing], step: Int, track: [Stop]) -> Bool {
  every at in 1..path.size {
    if at >= step and joins(rival, path, at, track) {
      rival[at - 1] <= path[at].latest or (at > step and rival[at - 1] == path[at - 1].position)
    }
  }
}

// A rival that arrived by the jump that's been given up would have joined the path a step sooner.
proof fn backs_up(
  rival: [Int],
  path: [Landing],
  before: [Landing],
  step: Int,
  limit: F64,
  course: Course,
  track: [Stop],
  jump: pure fn(Int, Int) -> F64,
) {
  require is_path(before, step, limit, course, track, jump), 0 < step < course.steps
  require is_chain_of(rival, course, track)
  require is_ahead(rival, before, step, track), not joins(rival, before, step, track)

  spec blocker = max(before[step + 1].blocker, before[step].blocker)

  require path == before.with_item_at(step + 1, Landing { ..before[step + 1], blocker })

  claim is_ahead(rival, path, step + 1, track)
}
