// Lowers a chain's jumps by taking tied stops in another order. It starts from the best chain in
// the track's own order, and leaves that alone unless another order does better.

import ./backtracking { Attempt }
import ./legs
import ./search { BadJump, Chain, Course, Pace, largest_jump }
import ./sharing { Outcome }
import ./steadying
import ./track { Stop, has_ties, last_tied }
import ./walks

pub fn improve(
  ordered: Outcome,
  track: [Stop],
  given_effort: Size,
  pace: Pace,
  jump: pure fn(Int, Int) -> F64,
) -> Outcome {
  measure_ties(track, jump)
  has_waypoints = track[track.size - 1].leg > 0

  // A search that can't finish mustn't leave nothing for those after it.
  kept = if has_waypoints { given_effort / 2 } else { 0 }
  var effort: Size = given_effort - kept
  whole = beat_whole(ordered, edit effort, track, jump)
  effort += kept

  var chain = ordered.chain
  if whole.chain is some(lowered) { chain = steadying.steady(lowered, [], track, pace, jump) }

  // Evening out a lowered leg may free an item, or move a step, with which another can be lowered.
  while has_waypoints and lower_legs(chain, edit effort, track, jump) is some(lowered) {
    smoothed = legs.smooth(lowered, track, :steadier(pace), jump)
    chain = steadying.share_within_legs(smoothed, smoothed, track, pace, jump)
  }

  Outcome { ..ordered, chain, lower_bound: whole.lower_bound }
}

// Fails if a jump back to a tied stop is bad. The search in order has measured all the others.
fn measure_ties(track: [Stop], jump: pure fn(Int, Int) -> F64) {
  for to in 0..track.size {
    for from in to + 1..last_tied(to, track) + 1 {
      if search.measure(from, to, jump) is none { fail BadJump { from, to } }
    }
  }
}

// Looks for a chain that beats the lower bound of those in order. Sharing has already split the
// chains by which legs give up which items, and the walks alone often rule out each of its parts.
fn beat_whole(
  ordered: Outcome,
  edit effort: Size,
  track: [Stop],
  jump: pure fn(Int, Int) -> F64,
) -> Attempt {
  var limit = ordered.lower_bound
  if ordered.sharings.size == 1 {
    return backtracking.beat(limit, ordered.sharings[0], edit effort, track, jump)
  }

  whole = sharing.whole_course(track, ordered.chain.positions.size - 1)
  floor = walks.limits_of(whole, limit, track, jump)[whole.end][whole.steps]
  var best: Chain? = none
  for course in ordered.sharings {
    if limit <= floor { break }
    if not pay_for(course, edit effort, track) {
      return Attempt { chain: best, lower_bound: floor }
    }

    attempt = backtracking.beat(limit, course, edit effort, track, jump)
    if attempt.chain is some(chain) { (best, limit) = (chain, chain.largest_jump) }
    if attempt.lower_bound < limit { return Attempt { chain: best, lower_bound: floor } }
  }

  Attempt { chain: best, lower_bound: limit }
}

// Lowers each leg's own largest jump, with the steps that it has and the items that the others
// leave. Returns none if it couldn't lower any.
fn lower_legs(
  chain: Chain,
  edit effort: Size,
  track: [Stop],
  jump: pure fn(Int, Int) -> F64,
) -> Chain? {
  var positions = copy chain.positions, has_changed = false, first = 0
  for last in 1..positions.size {
    if not track[positions[last]].is_anchor { continue }
    if lower_leg(edit positions, first, last, edit effort, track, jump) { has_changed = true }
    first = last
  }

  if has_changed {
    Chain { positions, largest_jump: largest_jump(positions, jump) }
  } else {
    none
  }
}

// Lowers the leg between these two steps with up to half of the effort, and returns whether it did.
fn lower_leg(
  edit positions: List<Int>,
  first: Size,
  last: Size,
  edit effort: Size,
  track: [Stop],
  jump: pure fn(Int, Int) -> F64,
) -> Bool {
  course = legs.course_of(positions, first, last, track)
  if not has_ties(track[course.start..course.end]) { return false }
  if not pay_for(course, edit effort, track) { return false }

  kept = effort / 2
  effort -= kept
  limit = largest_jump(positions[first..last + 1], jump)
  attempt = backtracking.beat(limit, course, edit effort, track, jump)
  effort += kept

  leg = attempt.chain else return false
  positions = positions[..first] + leg.positions + positions[last + 1..]
  true
}

// Takes the cost of a course's walks from the effort, or returns false if there isn't enough.
fn pay_for(course: Course, edit effort: Size, track: [Stop]) -> Bool {
  cost = sharing.cost_of_try(track[course.start..course.end + 1], course.steps)
  if cost > effort { return false }
  effort -= Int(cost)
  true
}
