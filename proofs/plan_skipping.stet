// What skipping needs to know of the plan that it starts from.

part of stones

// The plan's chain goes along this track, and so could another without meeting a bad distance.
spec fn lies_along(
  found: Plan,
  track: [Stop],
  request: Request,
  distance: pure fn(Int, Int) -> F64,
) -> Bool {
  measures_jumps(track, distance)
    and any positions: List<Int> { follows(found.chain, positions, track, request.steps) }
}

// This says what is_measured and are_ties_measured do, in terms of items.
spec fn measures_jumps(track: [Stop], distance: pure fn(Int, Int) -> F64) -> Bool {
  every from in 0..track.size {
    every to in 0..track.size {
      if is_forward_jump(from, to, track) {
        search.measure(track[from].item, track[to].item, distance) is not none
      }
    }
  }
}

// This says what has_no_filling does, of chains along the track.
spec fn has_no_filling_along(
  chain: [Int],
  skipped: [Int],
  track: [Stop],
  steps: Int,
  variety: Variety,
) -> Bool {
  opaque

  every theirs: List<Int> {
    if is_varied_chain(theirs, track, steps, variety) {
      not filling.fills(items_on(theirs, track), chain, skipped)
    }
  }
}

// This says what is_justified_skip does, of a refusal that comes from replacing the skipped items.
spec fn is_blocked_along(
  refusal: SkipRefusal,
  chain: [Int],
  skipped: [Int],
  track: [Stop],
  steps: Int,
  variety: Variety,
) -> Bool {
  refusal is :out_of_filling_effort
    or (refusal is :no_substitute(item)
      and skipped.has(item)
      and chain.has(item)
      and has_no_filling_along(chain, skipped, track, steps, variety))
}

proof fn fillings_are_on_track(
  settled: Plan,
  skipped: [Int],
  track: [Stop],
  item_count: Int,
  request: Request,
  variety: Variety,
  distance: pure fn(Int, Int) -> F64,
) {
  spec chain = items_in(settled.chain)

  require forward.is_track(track, item_count, request, distance), track.size <= 1 << 48

  claim if has_no_filling_along(chain, skipped, track, request.steps, variety) {
    has_no_filling(chain, skipped, item_count, request, variety, distance)
  }

  claim every refusal: SkipRefusal {
    if is_blocked_along(refusal, chain, skipped, track, request.steps, variety) {
      is_justified_skip(refusal, settled, skipped, item_count, request, variety, distance)
    }
  }

  rivals_are_on_track(track, item_count, request, variety, distance)
  prove every rival: List<Int> {
    every theirs: List<Int> {
      if forward.lies_at(rival, theirs, track) { items_on(theirs, track) == rival }
    }
  }
}

// The jumps between a plan's stops are the distances between its items.
proof fn jumps_are_reported(
  found: Plan,
  track: [Stop],
  request: Request,
  distance: pure fn(Int, Int) -> F64,
) {
  claim if describes_chain(
    found,
    track,
    request,
    (from, to) => distance(track[from].item, track[to].item),
  ) {
    reports_jumps(found.chain, distance) and reports_larger_jumps(found.chain, distance)
  }
}
