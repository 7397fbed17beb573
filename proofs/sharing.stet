// Why the branches between them hold every chain that could beat the best so far.

part of sharing

// A sharing is a course along the whole track, which may have some of its stops closed.
spec fn is_sharing(course: Course, track: [Stop], steps: Int) -> Bool {
  is_whole(course, track) and course.steps == steps
}

// Both stops are in the chain, and have the same item.
spec fn Contest.is_in(self, positions: [Int], track: [Stop]) -> Bool {
  @keeper != @loser
    and is_same_item(@keeper, @loser, track)
    and positions.has(@keeper)
    and positions.has(@loser)
}

spec fn is_open(positions: [Int], course: Course) -> Bool {
  every position in positions {
    0 <= position < course.roles.size and course.roles[position] is not :closed
  }
}

// Each round of settling closes a stop, so this falls.
spec fn open_count(course: Course) -> Int { course.roles.count(role => role is not :closed) }

spec fn is_bounded(branch: Branch, jump: pure fn(Int, Int) -> F64) -> Bool {
  branch.lower_bound >= 0.0 and every rival: List<Int> {
    if branch.course.allows(rival) { not stays_below(rival, branch.lower_bound, jump) }
  }
}

spec fn is_covered(rival: [Int], branches: [Branch]) -> Bool {
  any branch in branches { branch.course.allows(rival) }
}

// These two say the same of a chain that takes ties in any order.
spec fn is_held(rival: [Int], courses: [Course]) -> Bool {
  any course in courses { is_open(rival, course) }
}

spec fn is_pending(rival: [Int], branches: [Branch]) -> Bool {
  any branch in branches { is_open(rival, branch.course) }
}

proof fn allowed_is_ordered(course: Course, track: [Stop], steps: Int, positions: [Int]) {
  require is_sharing(course, track, steps), course.allows(positions)

  claim is_ordered(positions, track, steps) and is_open(positions, course)
  claim every later in 0..positions.size {
    every earlier in 0..later { positions[earlier] < positions[later] }
  }
}

// A chain that repeats nothing can't use both of a contest's stops.
proof fn split_covers(
  others: [Branch],
  branch: Branch,
  first: Branch,
  second: Branch,
  contest: Contest,
  track: [Stop],
  steps: Int,
) {
  require contest.keeper != contest.loser, is_same_item(contest.keeper, contest.loser, track)
  require is_sharing(branch.course, track, steps),
    is_sharing(first.course, track, steps),
    is_sharing(second.course, track, steps)
  require first.course.roles == branch.course.roles.with_item_at(contest.keeper, :closed)
  require second.course.roles == branch.course.roles.with_item_at(contest.loser, :closed)

  claim every rival: List<Int> {
    if is_ordered_chain(rival, track, steps)
        and (is_covered(rival, others) or branch.course.allows(rival)) {
      is_covered(rival, others + [first] + [second])
    }
  } by {
    prove if branch.course.allows(rival) and not rival.has(contest.keeper) {
      first.course.allows(rival)
    }

    prove if branch.course.allows(rival) and not rival.has(contest.loser) {
      second.course.allows(rival)
    }
  }

  claim every rival: List<Int> {
    if is_chain(rival, track, steps)
        and (is_pending(rival, others) or is_open(rival, branch.course)) {
      is_pending(rival, others + [first] + [second])
    }
  } by {
    prove if is_open(rival, branch.course) and not rival.has(contest.keeper) {
      is_open(rival, first.course)
    }

    prove if is_open(rival, branch.course) and not rival.has(contest.loser) {
      is_open(rival, second.course)
    }
  }
}
