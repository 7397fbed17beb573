// Plans with limits on variety. These calls are apart from the others because they can be refused
// in more ways.

part of stones

// The same as plan, but it returns the smoothest chain that keeps to the variety's limits. If
// plan's own chain does, it returns that one.
pub fn plan_varied<T>(
  items: [T],
  request: Request,
  variety: Variety,
  distance: pure fn(T, T) -> F64,
) -> Plan fails Refusal | VarietyRefusal {
  // The other claims are on plan_varied_by_index.
  claim if succeeds {
    meets_request(result.chain, items.size, request) and stays_varied(result.chain, variety)
  }

  claim if succeeds {
    goes_forward(result.chain, request, (a, b) => between(a, b, items, distance))
  }

  claim if succeeds {
    reports_jumps(result.chain, (a, b) => distance(items[a], items[b]))
      and reports_largest_jump(result)
  }

  claim if succeeds {
    every rival: List<Int> {
      if variety.is_varied(rival)
          and is_forward_chain(
            rival,
            items.size,
            request,
            (a, b) => between(a, b, items, distance),
          ) {
        has_jump_of(result.lower_bound, rival, (a, b) => between(a, b, items, distance))
      }
    }
  }

  claim if fails Refusal(refusal) {
    is_justified(refusal, items.size, request, (a, b) => between(a, b, items, distance))
  }

  claim if fails VarietyRefusal(refusal) {
    is_justified_by(variety, refusal, items.size, request, (a, b) => between(a, b, items, distance))
  }

  claim terminates

  plan_varied_by_index(items.size, request, variety, (a, b) => between(a, b, items, distance))
}

// The same as plan_varied, for distances that are looked up by index, as in a table.
pub fn plan_varied_by_index(
  item_count: Size,
  request: Request,
  variety: Variety,
  distance: pure fn(Int, Int) -> F64,
) -> Plan fails Refusal | VarietyRefusal {
  claim if succeeds {
    keeps_varied_promises(result, item_count, request, variety, distance)
  }

  claim if fails Refusal(refusal) { is_justified(refusal, item_count, request, distance) }
  claim if fails VarietyRefusal(refusal) {
    is_justified_by(variety, refusal, item_count, request, distance)
  }

  claim terminates

  // Skipping relies on this.
  claim if succeeds {
    lies_along(result, track_for(item_count, request, distance), request, distance)
  }

  track = track_for(item_count, request, distance)
  proof forward.knows_track(track, item_count, request, distance)
  proof layout.track_is_in_legs(track, item_count, request, distance)
  proof rivals_are_on_track(track, item_count, request, variety, distance)
  found = plan_varied_from_track(track, item_count, request, variety, distance)
  prove every positions: List<Int> {
    if follows(found.chain, positions, track, request.steps) {
      keeps_rules(found.chain, item_count, request, distance)
    }
  } by {
    follower_keeps_rules(found.chain, positions, track, item_count, request, distance)
  }

  found
}

// The claims here say what plan_varied_along's do, in terms of items.
fn plan_varied_from_track(
  track: [Stop],
  item_count: Size,
  request: Request,
  variety: Variety,
  distance: pure fn(Int, Int) -> F64,
) -> Plan fails Refusal | VarietyRefusal {
  proved require can_plan_along(track, request), tracks.is_in_legs(track)

  claim if succeeds { is_well_varied(result, track, item_count, request, variety) }
  claim if succeeds { measures_jumps(track, distance) }
  claim if succeeds {
    reports_jumps(result.chain, distance) and reports_larger_jumps(result.chain, distance)
  }

  claim if succeeds {
    every rival: List<Int> {
      every theirs: List<Int> {
        if forward.lies_at(rival, theirs, track)
            and is_varied_chain(theirs, track, request.steps, variety) {
          has_jump_of(result.lower_bound, rival, distance)
        }
      }
    }
  }

  claim if fails Refusal(refusal) {
    refusal is :bad_distance(from, to)
      and (any stop in track { stop.item == from })
      and (any stop in track { stop.item == to })
      and search.is_bad(from, to, distance)
  }

  claim if fails VarietyRefusal(refusal) {
    is_justified_along(refusal, track, item_count, request, variety)
  }

  plan_varied_along(
    track,
    item_count,
    request,
    variety,
    (from, to) => distance(track[from].item, track[to].item),
  ) catch BadJump(bad) {
    fail Refusal.bad_distance(track[bad.from].item, track[bad.to].item)
  }
}

fn plan_varied_along(
  track: [Stop],
  item_count: Size,
  request: Request,
  variety: Variety,
  jump: pure fn(Int, Int) -> F64,
) -> Plan {
  proved require can_plan_along(track, request), tracks.is_in_legs(track)

  claim if succeeds { is_well_varied(result, track, item_count, request, variety) }
  claim if succeeds { describes_chain(result, track, request, jump) }
  claim if succeeds { is_measured(track, jump) and are_ties_measured(track, jump) }

  claim if succeeds {
    every theirs: List<Int> {
      if is_varied_chain(theirs, track, request.steps, variety) {
        has_jump_of(result.lower_bound, theirs, jump)
      }
    }
  }

  claim if fails BadJump(bad) { bad.is_real(track.size, jump) }
  claim if fails VarietyRefusal(refusal) {
    is_justified_along(refusal, track, item_count, request, variety)
  }

  claim terminates

  // This has to come before the check, as a bad distance is refused ahead of any limit.
  free = choosing.choose(track, request, jump)
  variety.check(request, item_count)
  proof chains_are_measured(track, request.steps, jump)

  var positions = free.chain.positions, lower_bound = free.lower_bound
  if not variety.allows(tracks.items_at(positions, track)) {
    varied = choosing_varied.choose(lower_bound, track, request, variety, jump)
    (positions, lower_bound) = (varied.positions, varied.lower_bound)

    // If the effort ran out, a single swap may still do better.
    if lower_bound < largest_jump(positions, jump) {
      swapping.lower_by_swaps(edit positions, track, variety, jump)
    }
  }

  prove is_varied_chain(positions, track, request.steps, variety)
  prove lower_bound >= 0.0
    and bounds_varied_chains(lower_bound, track, request.steps, variety, jump)
  chain = Chain { positions, largest_jump: largest_jump(positions, jump) }
  found = describe(chain, lower_bound, [], track, request, variety, jump)
  proof follower_stays_varied(found.chain, chain.positions, track, request.steps, variety)
  prove every theirs: List<Int> {
    if is_varied_chain(theirs, track, request.steps, variety) {
      has_jump_of(lower_bound, theirs, jump)
    }
  } by {
    reaches(lower_bound, theirs, track, request.steps, jump)
  }

  found
}
