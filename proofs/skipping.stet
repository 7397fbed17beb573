// What skipping needs to know of the plan that it starts from.

part of stones

// The plan's chain goes along this track, and so could another without meeting a bad distance.
spec fn lies_along(
  found: Plan,
  track: [Stop],
  request: Request,
  distance: pure fn(Int, Int) -> F64,
) -> Bool {
  measures_jumps(track, distance)
    and any positions: List<Int> { follows(found.chain, positions, track, request.steps) }
}

// This says what is_measured and are_ties_measured do, in terms of items.
spec fn measures_jumps(track: [Stop], distance: pure fn(Int, Int) -> F64) -> Bool {
  every from in 0..track.size {
    every to in 0..track.size {
      if tracks.is_forward_jump(from, to, track) {
        search.measure(track[from].item, track[to].item, distance) is not none
      }
    }
  }
}
