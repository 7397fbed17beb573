// Keeps a chain from repeating an item. An item that's eligible for several legs has a stop on each
// of them, so the best chain along the track may land on it twice. One leg then has to give it up.

import ./search { Chain, Course, Role, best_chain }
import ./track { Stop }

// Measuring a pair of items is taken to cost as much as trying it at this many steps.
const cost_of_measuring = 50

// No chain along the track that repeats no item has a largest jump below lower_bound.
pub data Outcome { chain: Chain, lower_bound: F64 }

// Two positions in a chain that have the same item. The keeper would miss it more than the loser.
data Contest { keeper: Int, loser: Int, loser_need: F64 }

// The ways of sharing that leave some stops closed. None has a largest jump below lower_bound.
data Branch { course: Course, lower_bound: F64 }

// Returns the smoothest chain along the whole track that repeats no item, or the best that it found
// if the effort ran out. The track has to have enough different items for the steps, and there has
// to be a step for each leg.
pub fn share_out(
  track: [Stop],
  steps: Size,
  effort: Size,
  jump: pure fn(Int, Int) -> F64,
) -> Outcome {
  roles = track.map(stop => if stop.is_anchor { Role.required } else { Role.optional })
  whole = Course { roles, start: 0, end: track.size - 1, steps }
  ideal = solve(whole, jump)
  var best = settle_greedily(whole, ideal, track, jump)

  // This is a branch and bound. A course's best chain bounds all that's left in it, and if that
  // repeats an item, any chain that doesn't has to do without one of the two stops.
  var branches: List<Branch> = [Branch { course: whole, lower_bound: ideal.largest_jump }]
  for _ in 0..Int(effort / cost_of_try(track, steps)) {
    branch = branches.pop() else break
    if branch.lower_bound >= best.largest_jump { continue }
    chain = solve(branch.course, jump)
    if chain.largest_jump >= best.largest_jump { continue }

    // The hardest contest goes first, as it's the likeliest to rule out both of its branches.
    contests = contests_in(chain.positions, track, jump)
    if contests.max_by(contest => contest.loser_need) is some(contest) {
      lower_bound = chain.largest_jump
      branches.push(Branch { course: closing(branch.course, contest.keeper), lower_bound })
      branches.push(Branch { course: closing(branch.course, contest.loser), lower_bound })
    } else {
      best = chain
    }
  }

  var lower_bound = best.largest_jump
  for branch in branches {
    if branch.lower_bound < lower_bound { lower_bound = branch.lower_bound }
  }

  Outcome { chain: best, lower_bound }
}

// Gives each contested item to its keeper until the chain repeats nothing, which takes few rounds.
fn settle_greedily(
  whole: Course,
  ideal: Chain,
  track: [Stop],
  jump: pure fn(Int, Int) -> F64,
) -> Chain {
  var course = whole, chain = ideal
  loop {
    contests = contests_in(chain.positions, track, jump)
    if contests.is_empty() { return chain }
    for contest in contests {
      // A keeper may have lost its item to a third leg in this round.
      if course.roles[contest.keeper] is :closed { continue }
      for position, stop in track {
        if stop.item == track[contest.keeper].item and position != contest.keeper {
          course.roles[position] = :closed
        }
      }
    }

    chain = solve(course, jump)
  }
}

fn closing(take course: Course, position: Int) -> Course {
  course.roles[position] = :closed
  course
}

fn solve(course: Course, jump: pure fn(Int, Int) -> F64) -> Chain {
  best_chain(course, jump)
    else panic("a stop is only closed while its item has another that's open")
}

fn cost_of_try(track: [Stop], steps: Size) -> i128 {
  pairs = track.chunks_by(stop => stop.leg).sum(leg => i128(leg.size) * (leg.size + 1) / 2)
  pairs * (steps + cost_of_measuring)
}

fn contests_in(positions: [Int], track: [Stop], jump: pure fn(Int, Int) -> F64) -> List<Contest> {
  var contests = List<Contest>()
  for later in 0..positions.size {
    for earlier in 0..later {
      if track[positions[earlier]].item != track[positions[later]].item { continue }
      (first, second) = (need(positions, earlier, jump), need(positions, later, jump))
      contests.push(
        if first >= second {
          Contest { keeper: positions[earlier], loser: positions[later], loser_need: second }
        } else {
          Contest { keeper: positions[later], loser: positions[earlier], loser_need: first }
        }
      )
    }
  }

  contests
}

// Estimates how much a chain would miss the item at this step, by the jump that it would leave. An
// endpoint or a waypoint has only one stop, so a contested item has a neighbor on each side.
fn need(positions: [Int], step: Int, jump: pure fn(Int, Int) -> F64) -> F64 {
  jump(positions[step - 1], positions[step + 1])
}
