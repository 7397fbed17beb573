// Looks for a smoother chain among all the orders of tied stops. That's the traveling salesman's
// problem, so the search goes depth first, for as long as its effort lasts.

part proofs/backtracking

import ./chains { is_forward_jump, is_same_item }
import ./courses { runs_along }
import ./effort { Finding }
import ./search {
  Chain, Course, cost_of_measuring, largest_jump, measure, stays_below, stays_within,
}
import ./timetable { always_open }
import ./track { Stop, last_tied }
import ./walks { is_bounded, is_chain_of, may_land }

pub data Attempt {
  chain: Chain?,     // This is the smoothest that was found below the limit.
  lower_bound: F64,  // No chain is smoother than this, which is at most the limit.
}

// The search works back from the end, and has one of these for each step that it has filled.
data Landing {
  position: Int,

  // The positions that it has yet to try arriving from. It takes the latest first.
  earliest: Int,
  latest: Int,

  // The last step whose item has stood in the way of getting here, or else this one.
  blocker: Int,
}

// Looks for the smoothest of the course's chains that repeat no item and stay below the limit.
// Unless the effort runs out, the lower bound is that chain's largest jump, or else the limit. If
// it does, the bound is that of the best walk, which costs no effort.
internal fn beat(
  limit: F64,
  course: Course,
  edit effort: Size,
  track: [Stop],
  jump: pure fn(Int, Int) -> F64,
) -> Attempt {
  proved require runs_along(course, track), course.steps >= 1, limit >= 0.0

  claim if result.chain is some(chain) { beats(chain, limit, course, track, jump) }
  claim 0.0 <= result.lower_bound <= limit and every rival: List<Int> {
    if is_chain_of(rival, course, track) { not stays_below(rival, result.lower_bound, jump) }
  }

  claim effort <= old effort
  claim terminates

  var limits = walks.limits_of(course, always_open, limit, track, jump)
  floor = limits[course.end - course.start][course.steps]
  var best: Chain? = none, to_beat = limit
  while floor < to_beat {
    decreases effort
    invariant effort <= old effort and 0.0 <= to_beat <= limit
    invariant are_bounds(limits, to_beat, course, track, jump)
    invariant if best is some(chain) { beats(chain, limit, course, track, jump) }

    match find_below(to_beat, course, edit limits, edit effort, track, jump) {
      :found(positions) => {
        to_beat = largest_jump(positions, jump)
        best = Chain { positions, largest_jump: to_beat }
      }
      :impossible => break
      :gave_up => return Attempt { chain: best, lower_bound: floor }
    }
  }

  Attempt { chain: best, lower_bound: to_beat }
}

// Finds any chain whose jumps are all below the limit. It only lands where the limits say that a
// walk can, and it raises them at the dead ends that it finds.
fn find_below(
  limit: F64,
  course: Course,
  edit limits: [List<F64>],
  edit effort: Size,
  track: [Stop],
  jump: pure fn(Int, Int) -> F64,
) -> Finding {
  proved require runs_along(course, track), course.steps >= 1, limit > 0.0
  proved require are_bounds(limits, limit, course, track, jump)

  claim if result is :found(positions) {
    is_chain_of(positions, course, track)
      and stays_below(positions, limit, jump)
      and effort < old effort
  }

  claim if result is :impossible {
    every rival: List<Int> { not is_rival(rival, limit, course, track, jump) }
  }

  claim are_bounds(limits, limit, course, track, jump) and effort <= old effort
  claim terminates

  cost = course.steps + cost_of_measuring
  var step = Int(course.steps)
  var path = List.filled(step + 1, landing(course.end, step, course, track))
  while step > 0 {
    decreases effort
    invariant effort <= old effort and (step == course.steps or effort < old effort)
    invariant are_bounds(limits, limit, course, track, jump)
    invariant is_path(path, step, limit, course, track, jump)
    invariant step > 0 or path[0].position == course.start
    invariant every rival: List<Int> {
      if is_rival(rival, limit, course, track, jump) { is_ahead(rival, path, step, track) }
    }

    spec (before, was) = (path, step)
    if effort < cost { return :gave_up }
    effort -= cost

    here = path[step]
    if here.latest < here.earliest {
      prove every rival: List<Int> {
        if is_rival(rival, limit, course, track, jump) { not joins(rival, path, step, track) }
      }

      if step == course.steps { return :impossible }

      // If no later item was in the way, this is a dead end whatever comes after it.
      if here.blocker == step { limits[here.position - course.start][step] = limit }
      step += 1
      path[step].blocker = max(path[step].blocker, here.blocker)
      prove every rival: List<Int> {
        if is_rival(rival, limit, course, track, jump) { is_ahead(rival, path, step, track) }
      } by {
        backs_up(rival, path, before, was, limit, course, track, jump)
      }

      continue
    }

    from = here.latest
    path[step].latest -= 1
    if from == here.position or course.roles[from] is :closed { continue }
    if limits[from - course.start][step - 1] >= limit { continue }
    if not (measure(from, here.position, jump) is some(size) and size < limit) { continue }

    if step_with(track[from].item, step, path, track) is some(later) {
      path[step].blocker = max(here.blocker, later)
    } else {
      step -= 1
      path[step] = landing(from, step, course, track)
    }
  }

  :found(path.map(each => each.position))
}

fn landing(position: Int, step: Int, course: Course, track: [Stop]) -> Landing {
  proved require runs_along(course, track), may_land(position, course)

  claim result.position == position and result.blocker == step
  claim has_sources(result, course, track)
  claim every from in course.start..course.end + 1 {
    if may_land(from, course) and is_forward_jump(from, position, track) { from <= result.latest }
  }

  Landing {
    position,
    earliest: course.earliest_source(position),
    latest: last_tied(position, track),
    blocker: step,
  }
}

// Returns the step, from this one on, that already has the item.
fn step_with(item: Int, first: Size, path: [Landing], track: [Stop]) -> Int? {
  claim if result is some(step) {
    first <= step < path.size and track[path[step].position].item == item
  } else {
    every step in first..path.size { track[path[step].position].item != item }
  }

  for step in first..path.size {
    if track[path[step].position].item == item { return step }
  }

  none
}

// The claims are written in these terms.

pub spec fn beats(
  chain: Chain,
  limit: F64,
  course: Course,
  track: [Stop],
  jump: pure fn(Int, Int) -> F64,
) -> Bool {
  is_chain_of(chain.positions, course, track)
    and stays_within(chain.positions, chain.largest_jump, jump)
    and 0.0 <= chain.largest_jump < limit
}
