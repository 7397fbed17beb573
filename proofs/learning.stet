// Why the search only finds varied chains, and misses none that's below its limit.

part of learning

// A varied chain is in here if it's below the limit.
spec fn is_rival(
  rival: [Int],
  limit: F64,
  course: Course,
  timetable: Timetable,
  track: [Stop],
  variety: Variety,
  jump: pure fn(Int, Int) -> F64,
) -> Bool {
  is_solution(rival, course, timetable, track, variety) and stays_below(rival, limit, jump)
}

// No varied chain beats the limits, and they only let one set out from the start.
spec fn are_bounds(
  limits: [List<F64>],
  limit: F64,
  course: Course,
  timetable: Timetable,
  track: [Stop],
  variety: Variety,
  jump: pure fn(Int, Int) -> F64,
) -> Bool {
  limits.size == track.size
    and (every at, row in limits {
      row.size == course.steps + 1
        and (at == 0 or row[0] >= limit)
        and every bound in row { bound >= 0.0 }
    })
    and every rival: List<Int> {
      if is_solution(rival, course, timetable, track, variety) {
        is_bounded(rival, limits, course, jump)
      }
    }
}

spec fn are_anchors(anchors: [Int], track: [Stop]) -> Bool {
  anchors.all_distinct(anchor => anchor)
    and every anchor in anchors { 0 <= anchor < track.size and track[anchor].is_anchor }
}

// The chain lands on the position at this step, and has all of the obstacles from the first step
// on.
spec fn meets(
  chain: [Int],
  position: Int,
  step: Int,
  obstacles: [Obstacle],
  first: Int,
  track: [Stop],
  variety: Variety,
) -> Bool {
  0 <= step < chain.size
    and chain[step] == position
    and all_hold(obstacles, items_on(chain, track), first, variety)
}

// No rival lands here with the obstacles after it.
spec fn is_true(
  lesson: Lesson,
  position: Int,
  step: Int,
  limit: F64,
  course: Course,
  timetable: Timetable,
  track: [Stop],
  variety: Variety,
  jump: pure fn(Int, Int) -> F64,
) -> Bool {
  every rival: List<Int> {
    if is_rival(rival, limit, course, timetable, track, variety, jump) {
      not meets(rival, position, step, lesson.obstacles, step + 1, track, variety)
    }
  }
}

spec fn are_true(
  lessons: Map<(Int, Int), List<Lesson>>,
  limit: F64,
  course: Course,
  timetable: Timetable,
  track: [Stop],
  variety: Variety,
  jump: pure fn(Int, Int) -> F64,
) -> Bool {
  every key, learned in lessons {
    every lesson in learned {
      is_true(lesson, key.0, key.1, limit, course, timetable, track, variety, jump)
    }
  }
}

// A rival that meets the landing's obstacles arrives from a source that has yet to be ruled out.
spec fn misses_none(
  landing: Landing,
  step: Int,
  limit: F64,
  course: Course,
  timetable: Timetable,
  track: [Stop],
  variety: Variety,
  jump: pure fn(Int, Int) -> F64,
) -> Bool {
  every rival: List<Int> {
    if step > 0
        and is_rival(rival, limit, course, timetable, track, variety, jump)
        and meets(rival, landing.position, step, landing.tried.obstacles, step, track, variety) {
      any source in landing.untried { source.position == rival[step - 1] }
    }
  }
}

// A chain that's below the limit may arrive from here at this step.
spec fn may_arrive(
  from: Int,
  to: Int,
  step: Int,
  limit: F64,
  course: Course,
  timetable: Timetable,
  track: [Stop],
  jump: pure fn(Int, Int) -> F64,
) -> Bool {
  may_land(from, course)
    and not timetable.shuts(from, step - 1, course.steps)
    and is_forward_jump(from, to, track)
    and (step > 1 or from == 0)
    and measure(from, to, jump) is some(size)
    and size < limit
}

spec fn has_sources(
  landing: Landing,
  step: Int,
  limit: F64,
  course: Course,
  timetable: Timetable,
  track: [Stop],
  jump: pure fn(Int, Int) -> F64,
) -> Bool {
  every source in landing.untried {
    may_arrive(source.position, landing.position, step, limit, course, timetable, track, jump)
  }
}

// From this step on, the path is the end of a walk that's below the limit, and has these items.
spec fn is_path(
  path: [Landing],
  items: [Int],
  step: Int,
  limit: F64,
  course: Course,
  timetable: Timetable,
  track: [Stop],
  jump: pure fn(Int, Int) -> F64,
) -> Bool {
  path.size == items.size == course.steps + 1
    and 0 <= step <= course.steps
    and path[course.steps].position == course.end
    and (every at in step..path.size {
      may_land(path[at].position, course)
        and items[at] == track[path[at].position].item
        and has_sources(path[at], at, limit, course, timetable, track, jump)
    })
    and every at in step..course.steps {
      may_arrive(
        path[at].position,
        path[at + 1].position,
        at + 1,
        limit,
        course,
        timetable,
        track,
        jump,
      )
    }
}

// A varied chain never makes a jump that the spacing has made infinite.
proof fn spacing_keeps_bounds(
  rival: [Int],
  limits: [List<F64>],
  course: Course,
  timetable: Timetable,
  track: [Stop],
  variety: Variety,
  jump: pure fn(Int, Int) -> F64,
) {
  require is_solution(rival, course, timetable, track, variety), is_whole(course, track)

  claim if is_bounded(rival, limits, course, (a, b) => spaced(a, b, track, variety, jump)) {
    is_bounded(rival, limits, course, jump)
  }

  prove every step in 0..course.steps {
    not variety.parts(track[rival[step]].item, track[rival[step + 1]].item)
  }
}

proof fn rival_is_sound(
  rival: [Int],
  course: Course,
  timetable: Timetable,
  track: [Stop],
  variety: Variety,
) {
  require is_solution(rival, course, timetable, track, variety), is_whole(course, track)

  claim obstacles.is_sound(items_on(rival, track), variety)
}

// Up to any step, a chain has passed every anchor before it, and nothing beyond its tie.
proof fn knows_start(step: Int, rival: [Int], course: Course, track: [Stop]) {
  require is_whole(course, track), is_chain_of(rival, course, track), 0 <= step < rival.size

  claim every anchor in 0..rival[step] {
    if track[anchor].is_anchor { items_on(rival, track)[..step].has(track[anchor].item) }
  }

  claim every earlier in 0..step {
    rival[earlier] <= rival[step] or is_tie(rival[step], rival[earlier], track)
  }

  visits_anchors(rival, track, course.steps, step)
  prove every earlier in 0..step {
    rival[earlier] <= rival[step] or is_tie(rival[step], rival[earlier], track)
  } by {
    orders.forward_is_not_past(earlier, step, rival, track)
  }
}

// The lesson is about a price, was learned here, or is of an obstacle that bars the item.
spec fn Search.is_excuse(
  self,
  lesson: Lesson,
  position: Int,
  step: Int,
  track: [Stop],
  variety: Variety,
) -> Bool {
  @prices is not none
    or (@lessons.get((position, step)) is some(learned) and learned.has(lesson))
    or any obstacle in lesson.obstacles {
      0 <= position < track.size and obstacle.bars(track[position].item, variety)
    }
}

proof fn excuse_is_true(
  lesson: Lesson,
  position: Int,
  step: Int,
  search: Search,
  track: [Stop],
  variety: Variety,
  jump: pure fn(Int, Int) -> F64,
) {
  require is_whole(search.course, track), search.is_excuse(lesson, position, step, track, variety)

  claim if search.knows_truly(track, variety, jump) {
    is_true(
      lesson, position, step, search.limit, search.course, search.timetable, track, variety, jump,
    )
  }

  prove every rival: List<Int> {
    every obstacle in lesson.obstacles {
      if is_solution(rival, search.course, search.timetable, track, variety)
          and 0 <= step < rival.size
          and obstacle.bars(items_on(rival, track)[step], variety) {
        not obstacle.holds(items_on(rival, track), step + 1, variety)
      }
    }
  }
}

proof fn still_misses_none(
  landing: Landing,
  before: Landing,
  lesson: Lesson,
  step: Int,
  limit: F64,
  course: Course,
  timetable: Timetable,
  track: [Stop],
  variety: Variety,
  jump: pure fn(Int, Int) -> F64,
) {
  spec last = before.untried.size - 1

  require last >= 0,
    landing.position == before.position,
    identical(landing.untried, before.untried[..last])
  require every obstacle in before.tried.obstacles { landing.tried.obstacles.has(obstacle) }
  require every obstacle in lesson.obstacles { landing.tried.obstacles.has(obstacle) }

  claim if misses_none(before, step, limit, course, timetable, track, variety, jump)
      and is_true(
        lesson,
        before.untried[last].position,
        step - 1,
        limit,
        course,
        timetable,
        track,
        variety,
        jump,
      ) {
    misses_none(landing, step, limit, course, timetable, track, variety, jump)
  }
}

// This item, with the later obstacles after it, makes up all of the obstacles.
spec fn make_up(obstacles: [Obstacle], later: [Obstacle], item: Int, variety: Variety) -> Bool {
  every chain: List<Int> {
    every step in 0..chain.size {
      if chain[step] == item and all_hold(later, chain, step + 1, variety) {
        all_hold(obstacles, chain, step, variety)
      }
    }
  }
}

proof fn dead_end_is_true(
  landing: Landing,
  lesson: Lesson,
  step: Int,
  limit: F64,
  course: Course,
  timetable: Timetable,
  track: [Stop],
  variety: Variety,
  jump: pure fn(Int, Int) -> F64,
) {
  require landing.untried.is_empty(), step > 0, 0 <= landing.position < track.size
  require make_up(landing.tried.obstacles, lesson.obstacles, track[landing.position].item, variety)

  claim if misses_none(landing, step, limit, course, timetable, track, variety, jump) {
    is_true(lesson, landing.position, step, limit, course, timetable, track, variety, jump)
  }
}

proof fn has_varied_items(positions: [Int], items: [Int], track: [Stop], variety: Variety) {
  require items_on(positions, track) == items, variety.is_varied(items[0..])

  claim variety.is_varied(items_on(positions, track))
}
