// Plans that skip some items. These calls are apart from the others because they can be refused in
// more ways.

part of stones

// The same as plan, but each skipped item in plan's chain then gives way to its best substitute,
// from the start of the chain on. If that leaves one without any, their positions get the smoothest
// filling instead. The other items stay where they are.
pub fn plan_skipping<T>(
  items: [T],
  request: Request,
  skipped: [Int],
  distance: pure fn(T, T) -> F64,
) -> Plan fails Refusal | SkipRefusal {
  // The other claims are on plan_skipping_by_index.
  claim if succeeds {
    meets_request(result.chain, items.size, request) and leaves_out(result.chain, skipped)
  }

  claim terminates

  plan_skipping_by_index(items.size, request, skipped, (a, b) => between(a, b, items, distance))
}

// The same as plan_skipping, for distances that are looked up by index, as in a table.
pub fn plan_skipping_by_index(
  item_count: Size,
  request: Request,
  skipped: [Int],
  distance: pure fn(Int, Int) -> F64,
) -> Plan fails Refusal | SkipRefusal {
  claim if succeeds {
    keeps_skip_promises(
      result,
      plan_by_index(item_count, request, distance),
      skipped,
      item_count,
      request,
      distance,
    )
  }

  claim if fails Refusal(refusal) { is_justified(refusal, item_count, request, distance) }
  claim if fails SkipRefusal(refusal) {
    is_justified_skip(
      refusal,
      plan_by_index(item_count, request, distance),
      skipped,
      item_count,
      request,
      varieties.unlimited,
      distance,
    )
  }

  claim terminates

  settled = plan_by_index(item_count, request, distance)
  skip_in(settled, skipped, item_count, request, varieties.unlimited, distance)
}

// The same as plan_skipping, but it starts from plan_varied's chain and keeps it varied.
pub fn plan_varied_skipping<T>(
  items: [T],
  request: Request,
  variety: Variety,
  skipped: [Int],
  distance: pure fn(T, T) -> F64,
) -> Plan fails Refusal | VarietyRefusal | SkipRefusal {
  // The other claims are on plan_varied_skipping_by_index.
  claim if succeeds {
    meets_request(result.chain, items.size, request)
      and leaves_out(result.chain, skipped)
      and stays_varied(result.chain, variety)
  }

  claim terminates

  plan_varied_skipping_by_index(
    items.size,
    request,
    variety,
    skipped,
    (a, b) => between(a, b, items, distance),
  )
}

// The same as plan_varied_skipping, for distances that are looked up by index, as in a table.
pub fn plan_varied_skipping_by_index(
  item_count: Size,
  request: Request,
  variety: Variety,
  skipped: [Int],
  distance: pure fn(Int, Int) -> F64,
) -> Plan fails Refusal | VarietyRefusal | SkipRefusal {
  claim if succeeds {
    keeps_skip_promises(
      result,
      plan_varied_by_index(item_count, request, variety, distance),
      skipped,
      item_count,
      request,
      distance,
    )
  }

  claim if succeeds { stays_varied(result.chain, variety) }
  claim if fails Refusal(refusal) { is_justified(refusal, item_count, request, distance) }
  claim if fails VarietyRefusal(refusal) {
    is_justified_by(variety, refusal, item_count, request, distance)
  }

  claim if fails SkipRefusal(refusal) {
    is_justified_skip(
      refusal,
      plan_varied_by_index(item_count, request, variety, distance),
      skipped,
      item_count,
      request,
      variety,
      distance,
    )
  }

  claim terminates

  settled = plan_varied_by_index(item_count, request, variety, distance)
  skip_in(settled, skipped, item_count, request, variety, distance)
}

// Takes the skipped items out of the plan that the request got without them.
fn skip_in(
  take settled: Plan,
  skipped: [Int],
  item_count: Size,
  request: Request,
  variety: Variety,
  distance: pure fn(Int, Int) -> F64,
) -> Plan fails Refusal | SkipRefusal {
  proved require lies_along(settled, track_for(item_count, request, distance), request, distance)
  proved require variety.makes_sense(), stays_varied(settled.chain, variety)
  proved require keeps_skip_promises(settled, settled, [], item_count, request, distance)

  claim if succeeds {
    keeps_skip_promises(result, settled, skipped, item_count, request, distance)
  }

  claim if succeeds { stays_varied(result.chain, variety) }
  claim if fails e {
    e is SkipRefusal(refusal)
      and is_justified_skip(refusal, settled, skipped, item_count, request, variety, distance)
  }

  if skipped.is_empty() { return settled }
  replacing.check(skipped, request, item_count)

  // Laying out the track again costs little beside the search along it.
  track = track_for(item_count, request, distance)
  proof forward.knows_track(track, item_count, request, distance)
  proof layout.track_is_in_legs(track, item_count, request, distance)
  proof fillings_are_on_track(settled, skipped, track, item_count, request, variety, distance)
  found = skip_along(
    settled,
    skipped,
    track,
    request,
    variety,
    (from, to) => distance(track[from].item, track[to].item),
  )

  prove every positions: List<Int> {
    if follows(found.chain, positions, track, request.steps) {
      keeps_rules(found.chain, item_count, request, distance)
    }
  } by {
    follower_keeps_rules(found.chain, positions, track, item_count, request, distance)
  }

  prove keeps_rules(found.chain, item_count, request, distance)
  proof jumps_are_reported(found, track, request, distance)
  prove reports_jumps(found.chain, distance)
  prove reports_larger_jumps(found.chain, distance)
  found
}

fn skip_along(
  settled: Plan,
  skipped: [Int],
  track: [Stop],
  request: Request,
  variety: Variety,
  jump: pure fn(Int, Int) -> F64,
) -> Plan fails SkipRefusal {
  proved require request.steps >= 1, tracks.is_in_legs(track)
  proved require is_measured(track, jump), are_ties_measured(track, jump)
  proved require any positions: List<Int> {
    follows(settled.chain, positions, track, request.steps)
  }

  proved require variety.makes_sense(), variety.is_varied(items_in(settled.chain))
  proved require tracks.repeats_only_across_legs(track), filling.skips_no_anchor(skipped, track)

  claim if succeeds {
    describes_chain(result, track, request, jump) and reports_largest_jump(result)
  }

  claim if succeeds {
    leaves_out(result.chain, skipped) and only_replaces(result, settled, skipped)
  }

  claim if succeeds { stays_varied(result.chain, variety) }
  claim if fails refusal {
    is_blocked_along(refusal, items_in(settled.chain), skipped, track, request.steps, variety)
  }

  chosen = settled.chain.map(stone => tracks.position_of(stone.item, stone.leg, track))
  prove every positions: List<Int> {
    if follows(settled.chain, positions, track, request.steps) { positions == chosen }
  }

  prove items_on(chosen, track) == items_in(settled.chain)
  proof chains_are_measured(track, request.steps, jump)
  positions = replacing.replace_all(chosen, skipped, request.sharing_effort, track, variety, jump)
  chain = Chain { positions, largest_jump: largest_jump(positions, jump) }
  found = describe(chain, settled.lower_bound, skipped, track, request, variety, jump)
  proof follower_stays_varied(found.chain, chain.positions, track, request.steps, variety)
  found
}
