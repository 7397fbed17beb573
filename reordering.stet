// Lowers a chain's jumps by taking tied stops in another order. It starts from the best chain in
// the track's own order, and leaves that alone unless another order does better.

import ./backtracking { Attempt }
import ./legs
import ./search { BadJump, Chain, Pace, largest_jump }
import ./sharing { Outcome }
import ./steadying
import ./track { Stop, has_ties, last_tied }

pub fn improve(
  ordered: Outcome,
  track: [Stop],
  given_effort: Size,
  pace: Pace,
  jump: pure fn(Int, Int) -> F64,
) -> Outcome {
  measure_ties(track, jump)
  has_waypoints = track[track.size - 1].leg > 0

  // A search that can't finish mustn't leave nothing for those after it.
  kept = if has_waypoints { given_effort / 2 } else { 0 }
  var effort: Size = given_effort - kept
  whole = beat_whole(ordered, edit effort, track, jump)
  effort += kept

  var chain = ordered.chain
  if whole.chain is some(lowered) { chain = steadying.steady(lowered, [], track, pace, jump) }

  // Evening out a lowered leg may free an item, or move a step, with which another can be lowered.
  aim = legs.Aim.steadier(pace)
  while has_waypoints and lower_legs(chain, edit effort, track, jump) is some(lowered) {
    smoothed = legs.smooth(lowered, track, aim, jump)
    chain = steadying.share_within_legs(smoothed, smoothed, track, pace, jump)
  }

  Outcome { ..ordered, chain, lower_bound: whole.lower_bound }
}

// Fails if a jump back to a tied stop is bad. The search in order has measured all the others.
fn measure_ties(track: [Stop], jump: pure fn(Int, Int) -> F64) {
  for to in 0..track.size {
    for from in to + 1..last_tied(to, track) + 1 {
      if search.measure(from, to, jump) is none { fail BadJump { from, to } }
    }
  }
}

// Looks for a chain that beats the lower bound of those in order. Sharing has already split the
// chains by which legs give up which items, and the walks alone often rule out each of its parts.
// Those cost no effort, as the effort has already limited how many parts there are.
fn beat_whole(
  ordered: Outcome,
  edit effort: Size,
  track: [Stop],
  jump: pure fn(Int, Int) -> F64,
) -> Attempt {
  var best = Attempt { chain: none, lower_bound: ordered.lower_bound }, limit = ordered.lower_bound
  for course in ordered.sharings {
    attempt = backtracking.beat(limit, course, edit effort, track, jump)
    if attempt.chain is some(chain) { (best.chain, limit) = (chain, chain.largest_jump) }
    if attempt.lower_bound < best.lower_bound { best.lower_bound = attempt.lower_bound }
  }

  best
}

// Lowers each leg's own largest jump, with the steps that it has and the items that the others
// leave. Returns none if it couldn't lower any.
fn lower_legs(
  chain: Chain,
  edit effort: Size,
  track: [Stop],
  jump: pure fn(Int, Int) -> F64,
) -> Chain? {
  var positions = copy chain.positions, has_changed = false, first = 0
  for last in 1..positions.size {
    if not track[positions[last]].is_anchor { continue }
    if lower_leg(edit positions, first, last, edit effort, track, jump) { has_changed = true }
    first = last
  }

  if has_changed {
    Chain { positions, largest_jump: largest_jump(positions, jump) }
  } else {
    none
  }
}

// Lowers the leg between these two steps with up to half of the effort, and returns whether it did.
fn lower_leg(
  edit positions: List<Int>,
  first: Size,
  last: Size,
  edit effort: Size,
  track: [Stop],
  jump: pure fn(Int, Int) -> F64,
) -> Bool {
  course = legs.course_of(positions, first, last, track)
  stops = track[course.start..course.end + 1]
  cost = sharing.cost_of_try(stops, course.steps)
  if not has_ties(stops) or cost > effort { return false }
  effort -= Int(cost)

  kept = effort / 2
  effort -= kept
  limit = largest_jump(positions[first..last + 1], jump)
  attempt = backtracking.beat(limit, course, edit effort, track, jump)
  effort += kept

  leg = attempt.chain else return false
  positions = positions[..first] + leg.positions + positions[last + 1..]
  true
}
