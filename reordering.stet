// Lowers a chain's jumps by taking tied stops in another order. It starts from the best chain in
// the track's own order, and leaves that alone unless another order does better.

import ./backtracking { Attempt }
import ./search { BadJump, Chain, Course, Pace }
import ./sharing { Outcome }
import ./steadying
import ./track { Stop, last_tied }
import ./walks

pub fn improve(
  ordered: Outcome,
  track: [Stop],
  given_effort: Size,
  pace: Pace,
  jump: pure fn(Int, Int) -> F64,
) -> Outcome {
  measure_ties(track, jump)
  var effort = given_effort
  whole = beat_whole(ordered, edit effort, track, jump)
  chain = if whole.chain is some(lowered) {
    steadying.steady(lowered, [], track, pace, jump)
  } else {
    ordered.chain
  }

  Outcome { ..ordered, chain, lower_bound: whole.lower_bound }
}

// Fails if a jump back to a tied stop is bad. The search in order has measured all the others.
fn measure_ties(track: [Stop], jump: pure fn(Int, Int) -> F64) {
  for to in 0..track.size {
    for from in to + 1..last_tied(to, track) + 1 {
      if search.measure(from, to, jump) is none { fail BadJump { from, to } }
    }
  }
}

// Looks for a chain that beats the lower bound of those in order. Sharing has already split the
// chains by which legs give up which items, and the walks alone often rule out each of its parts.
fn beat_whole(
  ordered: Outcome,
  edit effort: Size,
  track: [Stop],
  jump: pure fn(Int, Int) -> F64,
) -> Attempt {
  var limit = ordered.lower_bound
  if ordered.sharings.size == 1 {
    return backtracking.beat(limit, ordered.sharings[0], edit effort, track, jump)
  }

  whole = sharing.whole_course(track, ordered.chain.positions.size - 1)
  floor = walks.limits_of(whole, limit, track, jump)[whole.end][whole.steps]
  var best: Chain? = none
  for course in ordered.sharings {
    if limit <= floor { break }
    if not pay_for(course, edit effort, track) {
      return Attempt { chain: best, lower_bound: floor }
    }

    attempt = backtracking.beat(limit, course, edit effort, track, jump)
    if attempt.chain is some(chain) { (best, limit) = (chain, chain.largest_jump) }
    if attempt.lower_bound < limit { return Attempt { chain: best, lower_bound: floor } }
  }

  Attempt { chain: best, lower_bound: limit }
}

// Takes the cost of a course's walks from the effort, or returns false if there isn't enough.
fn pay_for(course: Course, edit effort: Size, track: [Stop]) -> Bool {
  cost = sharing.cost_of_try(track[course.start..course.end + 1], course.steps)
  if cost > effort { return false }
  effort -= Int(cost)
  true
}
