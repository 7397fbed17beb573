// Lowers a chain's jumps by taking tied stops in another order. It starts from the best chain in
// the track's own order, and leaves that alone unless another order does better.

import ./backtracking { Attempt }
import ./chains { are_ties_measured, bounds_chains, is_chain }
import ./effort { Share, lend }
import ./legs
import ./search { BadJump, Chain, Pace, largest_jump, stays_below }
import ./sharing { Outcome }
import ./steadying
import ./track { Stop, has_ties, is_tie, last_tied, repeats_only_across_legs }
import ./walks

internal fn improve(
  ordered: Outcome,
  track: [Stop],
  given_effort: Size,
  pace: Pace,
  jump: pure fn(Int, Int) -> F64,
) -> Outcome {
  spec steps = ordered.chain.positions.size - 1

  proved require repeats_only_across_legs(track), can_improve(ordered, track, jump)

  claim if succeeds { is_no_worse(result.chain, ordered.chain, track, jump) }
  claim if succeeds { bounds_chains(result.lower_bound, track, steps, jump) }
  claim if succeeds { are_ties_measured(track, jump) }
  claim if fails bad { bad.is_real(track.size, jump) }
  claim terminates

  measure_ties(track, jump)
  has_waypoints = track[track.size - 1].leg > 0

  // Without waypoints, no search comes after this one.
  share: Share = if has_waypoints { :larger_half } else { :all }
  var effort = given_effort
  whole = lend(share, edit effort, lent => beat_whole(ordered, edit lent, track, jump))

  var chain = ordered.chain
  if whole.chain is some(lowered) { chain = steadying.steady(lowered, [], track, pace, jump) }

  // Evening out a lowered leg may free an item, or move a step, with which another can be lowered.
  aim = legs.Aim.steadier(pace)
  while has_waypoints and lower_legs(chain, edit effort, track, jump) is some(lowered) {
    decreases effort
    invariant is_no_worse(chain, ordered.chain, track, jump)

    smoothed = legs.smooth(lowered, track, aim, jump)
    chain = steadying.share_within_legs(smoothed, smoothed, track, pace, jump)
  }

  Outcome { ..ordered, chain, lower_bound: whole.lower_bound }
}

// Fails if a jump back to a tied stop is bad. The search in order has measured all the others.
fn measure_ties(track: [Stop], jump: pure fn(Int, Int) -> F64) {
  claim if succeeds { are_ties_measured(track, jump) }
  claim if fails bad { bad.is_real(track.size, jump) }

  for to in 0..track.size {
    invariant every done in 0..to {
      every from in done + 1..track.size {
        if is_tie(done, from, track) { search.measure(from, done, jump) is not none }
      }
    }

    for from in to + 1..last_tied(to, track) + 1 {
      invariant every done in to + 1..from { search.measure(done, to, jump) is not none }

      if search.measure(from, to, jump) is none { fail BadJump { from, to } }
    }
  }
}

// Looks for a chain that beats the lower bound of those in order. Sharing has already split the
// chains by which legs give up which items, and the walks alone often rule out each of its parts.
// Those cost no effort, as the effort has already limited how many parts there are.
fn beat_whole(
  ordered: Outcome,
  edit effort: Size,
  track: [Stop],
  jump: pure fn(Int, Int) -> F64,
) -> Attempt {
  spec steps = ordered.chain.positions.size - 1

  proved require can_improve(ordered, track, jump)

  claim if result.chain is some(chain) { is_below(chain, ordered.lower_bound, track, steps, jump) }
  claim bounds_chains(result.lower_bound, track, steps, jump)
  claim effort <= old effort

  var best = Attempt { chain: none, lower_bound: ordered.lower_bound }, limit = ordered.lower_bound
  for at, course in ordered.sharings {
    invariant effort <= old effort
      and 0.0 <= limit <= ordered.lower_bound
      and best.lower_bound >= 0.0
    invariant if best.chain is some(chain) {
      is_below(chain, ordered.lower_bound, track, steps, jump)
    }

    invariant every rival: List<Int> {
      every done in 0..at {
        if walks.is_chain_of(rival, ordered.sharings[done], track) {
          not stays_below(rival, best.lower_bound, jump)
        }
      }
    }

    attempt = backtracking.beat(limit, course, edit effort, track, jump)
    if attempt.chain is some(chain) { (best.chain, limit) = (chain, chain.largest_jump) }
    if attempt.lower_bound < best.lower_bound { best.lower_bound = attempt.lower_bound }
  }

  best
}

// Lowers each leg's own largest jump, with the steps that it has and the items that the others
// leave. Returns none if it couldn't lower any.
fn lower_legs(
  chain: Chain,
  edit effort: Size,
  track: [Stop],
  jump: pure fn(Int, Int) -> F64,
) -> Chain? {
  proved require repeats_only_across_legs(track),
    legs.is_sound(chain.positions, chain.largest_jump, track, jump)

  claim if result is some(lowered) {
    lowered.positions.size == chain.positions.size
      and legs.is_sound(lowered.positions, lowered.largest_jump, track, jump)
      and lowered.largest_jump <= chain.largest_jump
      and effort < old effort
  }

  var positions = copy chain.positions, has_changed = false, first = 0
  for last in 1..positions.size {
    invariant positions.size == chain.positions.size
      and legs.is_sound(positions, chain.largest_jump, track, jump)
    invariant 0 <= first < last and track[positions[first]].is_anchor
    invariant every step in first + 1..last { not track[positions[step]].is_anchor }
    invariant effort + (if has_changed { 1 } else { 0 }) <= old effort

    if not track[positions[last]].is_anchor { continue }
    if lower_leg(edit positions, first, last, edit effort, track, jump) { has_changed = true }
    first = last
  }

  if has_changed {
    Chain { positions, largest_jump: largest_jump(positions, jump) }
  } else {
    none
  }
}

// Lowers the leg between these two steps with up to half of the effort, and returns whether it did.
fn lower_leg(
  edit positions: List<Int>,
  first: Size,
  last: Size,
  edit effort: Size,
  track: [Stop],
  jump: pure fn(Int, Int) -> F64,
) -> Bool {
  proved require repeats_only_across_legs(track), is_chain(positions, track, positions.size - 1)
  proved require legs.is_leg(positions, first, last, track)

  claim positions.size == (old positions).size
    and legs.is_no_worse(positions, old positions, track, jump)
  claim positions[last] == (old positions)[last]
  claim effort + (if result { 1 } else { 0 }) <= old effort

  course = legs.course_of(positions, first, last, track)
  proof legs.leg_is_on_course(course, positions, first, last, track)
  stops = track[course.start..course.end + 1]
  cost = sharing.cost_of_try(stops, course.steps)
  if not has_ties(stops) or cost > effort { return false }
  effort -= Int(cost)

  limit = largest_jump(positions[first..last + 1], jump)
  attempt = lend(:larger_half, edit effort, lent => {
    backtracking.beat(limit, course, edit lent, track, jump)
  })

  leg = attempt.chain else return false
  proof legs.rerouted_is_chain(leg.positions, course, positions, first, last, track)
  positions = positions[..first] + leg.positions + positions[last + 1..]
  true
}

// The claims are written in these terms.

pub spec fn can_improve(ordered: Outcome, track: [Stop], jump: pure fn(Int, Int) -> F64) -> Bool {
  chain = ordered.chain
  chain.positions.size >= 2
    and legs.is_sound(chain.positions, chain.largest_jump, track, jump)
    and not stays_below(chain.positions, chain.largest_jump, jump)
    and 0.0 <= ordered.lower_bound <= chain.largest_jump
    and sharing.hold_every_chain(ordered.sharings, track, chain.positions.size - 1)
}

// The chain jumps no further than the one before, and if it's a new one, it has the best legs.
pub spec fn is_no_worse(
  chain: Chain,
  before: Chain,
  track: [Stop],
  jump: pure fn(Int, Int) -> F64,
) -> Bool {
  chain.largest_jump <= before.largest_jump
    and (identical(chain, before)
      or steadying.is_finished(chain, before.positions.size, track, jump))
}

spec fn is_below(
  chain: Chain,
  limit: F64,
  track: [Stop],
  steps: Int,
  jump: pure fn(Int, Int) -> F64,
) -> Bool {
  chain.positions.size == steps + 1
    and legs.is_sound(chain.positions, chain.largest_jump, track, jump)
    and chain.largest_jump < limit
}
