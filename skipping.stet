// Plans that skip some items. These calls are apart from the others because they can be refused in
// more ways.

part of stones

// The same as plan, but each skipped item in plan's chain then gives way to its best substitute,
// from the start of the chain on. The other items stay where they are.
pub fn plan_skipping<T>(
  items: [T],
  request: Request,
  skipped: [Int],
  distance: pure fn(T, T) -> F64,
) -> Plan fails Refusal | SkipRefusal {
  plan_skipping_by_index(items.size, request, skipped, (a, b) => between(a, b, items, distance))
}

// The same as plan_skipping, for distances that are looked up by index, as in a table.
pub fn plan_skipping_by_index(
  item_count: Size,
  request: Request,
  skipped: [Int],
  distance: pure fn(Int, Int) -> F64,
) -> Plan fails Refusal | SkipRefusal {
  settled = plan_by_index(item_count, request, distance)
  skip_in(settled, skipped, item_count, request, varieties.unlimited, distance)
}

// The same as plan_skipping, but it starts from plan_varied's chain and keeps it varied.
pub fn plan_varied_skipping<T>(
  items: [T],
  request: Request,
  variety: Variety,
  skipped: [Int],
  distance: pure fn(T, T) -> F64,
) -> Plan fails Refusal | VarietyRefusal | SkipRefusal {
  plan_varied_skipping_by_index(
    items.size,
    request,
    variety,
    skipped,
    (a, b) => between(a, b, items, distance),
  )
}

// The same as plan_varied_skipping, for distances that are looked up by index, as in a table.
pub fn plan_varied_skipping_by_index(
  item_count: Size,
  request: Request,
  variety: Variety,
  skipped: [Int],
  distance: pure fn(Int, Int) -> F64,
) -> Plan fails Refusal | VarietyRefusal | SkipRefusal {
  settled = plan_varied_by_index(item_count, request, variety, distance)
  skip_in(settled, skipped, item_count, request, variety, distance)
}

// Takes the skipped items out of the plan that the request got without them.
fn skip_in(
  take settled: Plan,
  skipped: [Int],
  item_count: Size,
  request: Request,
  variety: Variety,
  distance: pure fn(Int, Int) -> F64,
) -> Plan fails Refusal | SkipRefusal {
  if skipped.is_empty() { return settled }
  skips.check(skipped, request, item_count)

  // Laying out the track again costs little beside the search along it.
  track = track_for(item_count, request, distance)
  skip_along(
    settled,
    skipped,
    track,
    request,
    variety,
    (from, to) => distance(track[from].item, track[to].item),
  )
}

fn skip_along(
  settled: Plan,
  skipped: [Int],
  track: [Stop],
  request: Request,
  variety: Variety,
  jump: pure fn(Int, Int) -> F64,
) -> Plan fails SkipRefusal {
  chosen = settled.chain.map(stone => tracks.position_of(stone.item, stone.leg, track))
  positions = skips.replace_all(chosen, skipped, track, variety, jump)
  chain = Chain { positions, largest_jump: largest_jump(positions, jump) }
  describe(chain, settled.lower_bound, skipped, track, request, variety, jump)
}
