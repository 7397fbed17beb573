// Looks for a smoother chain among all the orders of tied stops. That's the traveling salesman's
// problem, so the search goes depth first, for as long as its effort lasts.

import ./search { Chain, Course, cost_of_measuring, largest_jump }
import ./track { Stop, last_tied }
import ./walks

pub data Attempt {
  chain: Chain?,     // This is the smoothest that was found below the limit.
  lower_bound: F64,  // No chain is smoother than this, which is at most the limit.
}

type Finding = found(List<Int>) | impossible | gave_up

// The search works back from the end, and has one of these for each step that it has filled.
data Landing {
  position: Int,

  // The positions that it has yet to try arriving from. It takes the latest first.
  earliest: Int,
  latest: Int,

  // The last step whose item has stood in the way of getting here, or else this one.
  blocker: Int,
}

// Looks for the smoothest of the course's chains that repeat no item and stay below the limit.
// Unless the effort runs out, the lower bound is that chain's largest jump, or else the limit. If
// it does, the bound is that of the best walk, which costs no effort.
pub fn beat(
  limit: F64,
  course: Course,
  edit effort: Size,
  track: [Stop],
  jump: pure fn(Int, Int) -> F64,
) -> Attempt {
  var limits = walks.limits_of(course, limit, track, jump)
  floor = limits[course.end - course.start][course.steps]
  var best: Chain? = none, to_beat = limit
  while floor < to_beat {
    match find_below(to_beat, course, edit limits, edit effort, track, jump) {
      :found(positions) => {
        to_beat = largest_jump(positions, jump)
        best = Chain { positions, largest_jump: to_beat }
      }
      :impossible => break
      :gave_up => return Attempt { chain: best, lower_bound: floor }
    }
  }

  Attempt { chain: best, lower_bound: to_beat }
}

// Finds any chain whose jumps are all below the limit. It only lands where the limits say that a
// walk can, and it raises them at the dead ends that it finds.
fn find_below(
  limit: F64,
  course: Course,
  edit limits: [List<F64>],
  edit effort: Size,
  track: [Stop],
  jump: pure fn(Int, Int) -> F64,
) -> Finding {
  cost = course.steps + cost_of_measuring
  var step = Int(course.steps)
  var path = List.filled(step + 1, landing(course.end, step, course, track))
  while step > 0 {
    if effort < cost { return :gave_up }
    effort -= cost

    here = path[step]
    if here.latest < here.earliest {
      if step == course.steps { return :impossible }

      // If no later item was in the way, this is a dead end whatever comes after it.
      if here.blocker == step { limits[here.position - course.start][step] = limit }
      step += 1
      path[step].blocker = max(path[step].blocker, here.blocker)
      continue
    }

    from = here.latest
    path[step].latest -= 1
    if from == here.position or course.roles[from] is :closed { continue }
    if limits[from - course.start][step - 1] >= limit { continue }
    if not jump(from, here.position) < limit { continue }

    if step_with(track[from].item, step, path, track) is some(later) {
      path[step].blocker = max(here.blocker, later)
    } else {
      step -= 1
      path[step] = landing(from, step, course, track)
    }
  }

  :found(path.map(each => each.position))
}

fn landing(position: Int, step: Int, course: Course, track: [Stop]) -> Landing {
  Landing {
    position,
    earliest: course.earliest_source(position),
    latest: last_tied(position, track),
    blocker: step,
  }
}

// Returns the step, from this one on, that already has the item.
fn step_with(item: Int, first: Int, path: [Landing], track: [Stop]) -> Int? {
  for step in first..path.size {
    if track[path[step].position].item == item { return step }
  }

  none
}
