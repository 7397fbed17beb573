// Chooses the chain along a track, by running the searches in turn.

import ./legs
import ./request { Request }
import ./sharing { Outcome }
import ./steadying
import ./track as tracks { Stop }

pub fn choose(track: [Stop], request: Request, jump: pure fn(Int, Int) -> F64) -> Outcome {
  pace = tracks.pace_of(track, request.steps, jump)
  if request.waypoints.is_empty() {
    return sharing.share_out(track, request.steps, request.sharing_effort, pace, jump)
  }

  even = choose_by_jumps(track, request, jump)
  Outcome { ..even, chain: steadying.steady(even.chain, even.ideal, track, pace, jump) }
}

// Returns the chain that would be chosen if steadiness didn't count.
fn choose_by_jumps(track: [Stop], request: Request, jump: pure fn(Int, Int) -> F64) -> Outcome {
  // One aim at a time, or a leg could take for a lesser gain an item that another needs more.
  shared = sharing.share_out(track, request.steps, request.sharing_effort, none, jump)
  lowered = legs.smooth(shared.chain, track, :smaller_jump, jump)
  Outcome { ..shared, chain: legs.smooth(lowered, track, :evener, jump) }
}
