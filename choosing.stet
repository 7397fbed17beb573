// Chooses the chain along a track, as if there were no limits on variety and no skips. AGENTS.md
// lists all the searches, in the order that they run.

import ./chains {
  are_ties_measured, bounds_chains, bounds_ordered_chains, is_chain, is_measured, is_ordered_chain,
}
import ./legs
import ./pace { pace_of }
import ./reordering
import ./request { Request }
import ./search { Pace, stays_below, stays_within }
import ./sharing { Outcome }
import ./steadying
import ./track { Stop, has_ends, has_ties, repeats_only_across_legs }

internal fn choose(track: [Stop], request: Request, jump: pure fn(Int, Int) -> F64) -> Outcome {
  proved require request.steps >= 1, has_ends(track), repeats_only_across_legs(track)
  proved require if request.waypoints.is_empty() { track.all_distinct(stop => stop.item) }

  claim if succeeds { is_smoothest(result, track, request.steps, jump) }
  claim if succeeds and not request.waypoints.is_empty() {
    legs.has_best_legs(result.chain.positions, result.chain.positions.size, track, jump)
  }

  claim if fails bad { bad.is_real(track.size, jump) }
  claim terminates

  pace = pace_of(track, request.steps, jump)
  ordered = choose_in_order(track, request, pace, jump)
  if not has_ties(track) { return ordered }
  reordering.improve(ordered, track, request.sharing_effort, pace, jump)
}

// Returns the chain that would be chosen if ties had to keep to the track's order.
fn choose_in_order(
  track: [Stop],
  request: Request,
  pace: Pace,
  jump: pure fn(Int, Int) -> F64,
) -> Outcome {
  proved require has_ends(track), repeats_only_across_legs(track)
  proved require if request.waypoints.is_empty() { track.all_distinct(stop => stop.item) }

  claim if succeeds { is_smoothest_in_order(result, track, request.steps, jump) }
  claim if succeeds and not request.waypoints.is_empty() {
    legs.has_best_legs(result.chain.positions, result.chain.positions.size, track, jump)
  }

  claim if fails bad { bad.is_real(track.size, jump) }
  claim terminates

  if request.waypoints.is_empty() {
    return sharing.share_out(track, request.steps, request.sharing_effort, pace, jump)
  }

  even = choose_by_jumps(track, request, jump)
  Outcome { ..even, chain: steadying.steady(even.chain, even.ideal, track, pace, jump) }
}

// Returns the chain that would be chosen in that order if steadiness didn't count.
fn choose_by_jumps(track: [Stop], request: Request, jump: pure fn(Int, Int) -> F64) -> Outcome {
  proved require has_ends(track), repeats_only_across_legs(track)

  claim if succeeds { is_smoothest_in_order(result, track, request.steps, jump) }
  claim if fails bad { bad.is_real(track.size, jump) }
  claim terminates

  // One aim at a time, or a leg could take for a lesser gain an item that another needs more.
  shared = sharing.share_out(track, request.steps, request.sharing_effort, none, jump)
  lowered = legs.smooth(shared.chain, track, :smaller_jump, jump)
  Outcome { ..shared, chain: legs.smooth(lowered, track, :evener, jump) }
}

// The claims are written in these terms.

// No chain beats the lower bound, in whatever order it takes ties. Unless legs have an item in
// common, no ordered chain beats this one, and if nothing ties either, this one meets the bound.
pub spec fn is_smoothest(
  found: Outcome,
  track: [Stop],
  steps: Int,
  jump: pure fn(Int, Int) -> F64,
) -> Bool {
  is_described(found, track, steps, jump)
    and are_ties_measured(track, jump)
    and bounds_chains(found.lower_bound, track, steps, jump)
    and if track.all_distinct(stop => stop.item) {
      bounds_ordered_chains(found.chain.largest_jump, track, steps, jump)
        and (found.lower_bound == found.chain.largest_jump or has_ties(track))
    }
}

// No ordered chain beats the lower bound, and unless legs have an item in common, this one meets
// it.
spec fn is_smoothest_in_order(
  found: Outcome,
  track: [Stop],
  steps: Int,
  jump: pure fn(Int, Int) -> F64,
) -> Bool {
  is_described(found, track, steps, jump)
    and is_ordered_chain(found.chain.positions, track, steps)
    and sharing.hold_every_chain(found.sharings, track, steps)
    and bounds_ordered_chains(found.lower_bound, track, steps, jump)
    and (found.lower_bound == found.chain.largest_jump or not track.all_distinct(stop => stop.item))
}

// The chain goes along the track, and its largest jump is as it says.
spec fn is_described(
  found: Outcome,
  track: [Stop],
  steps: Int,
  jump: pure fn(Int, Int) -> F64,
) -> Bool {
  is_chain(found.chain.positions, track, steps)
    and stays_within(found.chain.positions, found.chain.largest_jump, jump)
    and not stays_below(found.chain.positions, found.chain.largest_jump, jump)
    and is_measured(track, jump)
    and 0.0 <= found.lower_bound <= found.chain.largest_jump
}
