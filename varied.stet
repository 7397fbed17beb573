// Plans with limits on variety. These calls are apart from the others because they can be refused
// in more ways.

part of stones

// The same as plan, but it returns the smoothest chain that keeps to the variety's limits. If
// plan's own chain does, it returns that one.
pub fn plan_varied<T>(
  items: [T],
  request: Request,
  variety: Variety,
  distance: pure fn(T, T) -> F64,
) -> Plan fails Refusal | VarietyRefusal {
  plan_varied_by_index(items.size, request, variety, (a, b) => between(a, b, items, distance))
}

// The same as plan_varied, for distances that are looked up by index, as in a table.
pub fn plan_varied_by_index(
  item_count: Size,
  request: Request,
  variety: Variety,
  distance: pure fn(Int, Int) -> F64,
) -> Plan fails Refusal | VarietyRefusal {
  track = track_for(item_count, request, distance)
  plan_varied_along(
    track,
    item_count,
    request,
    variety,
    (from, to) => distance(track[from].item, track[to].item),
  ) catch BadJump(bad) {
    fail Refusal.bad_distance(track[bad.from].item, track[bad.to].item)
  }
}

fn plan_varied_along(
  track: [Stop],
  item_count: Size,
  request: Request,
  variety: Variety,
  jump: pure fn(Int, Int) -> F64,
) -> Plan {
  // This has to come before the check, as a bad distance is refused ahead of any limit.
  free = choosing.choose(track, request, jump)
  variety.check(request, item_count)
  if variety.allows(tracks.items_at(free.chain.positions, track)) {
    return describe(free.chain, free.lower_bound, track, request, variety, jump)
  }

  found = varying.choose(free.lower_bound, track, request, variety, jump)
  describe(found.chain, found.lower_bound, track, request, variety, jump)
}
