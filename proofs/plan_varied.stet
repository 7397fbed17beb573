// Why a varied chain along the track keeps the promises that a caller sees.

part of stones

// This is what can be said of a varied plan without measuring anything.
spec fn is_well_varied(
  found: Plan,
  track: [Stop],
  item_count: Int,
  request: Request,
  variety: Variety,
) -> Bool {
  variety.makes_sense()
    and variety.groups.size == item_count
    and stays_varied(found.chain, variety)
    and reports_largest_jump(found)
    and found.lower_bound <= found.largest_jump
    and any positions: List<Int> { follows(found.chain, positions, track, request.steps) }
}

spec fn is_justified_along(
  refusal: VarietyRefusal,
  track: [Stop],
  item_count: Int,
  request: Request,
  variety: Variety,
) -> Bool {
  match refusal {
    :no_varied_chain => every theirs: List<Int> {
      not is_varied_chain(theirs, track, request.steps, variety)
    }
    :out_of_effort => true
    else => variety.is_at_fault(refusal, request, item_count)
  }
}

proof fn chains_are_measured(track: [Stop], steps: Int, jump: pure fn(Int, Int) -> F64) {
  require is_measured(track, jump), are_ties_measured(track, jump)

  claim every theirs: List<Int> {
    if is_chain(theirs, track, steps) { stays_below(theirs, F64.infinity(), jump) }
  }
}

proof fn follower_stays_varied(
  chain: [Stone],
  positions: [Int],
  track: [Stop],
  steps: Int,
  variety: Variety,
) {
  require follows(chain, positions, track, steps), variety.is_varied(items_on(positions, track))
  require every step, stone in chain {
    every other in stone.substitutes {
      advice.has_room(other.item, step, items_on(positions, track), variety)
    }
  }

  claim stays_varied(chain, variety)

  prove items_in(chain) == items_on(positions, track)
  prove every step, stone in chain {
    every other in stone.substitutes {
      variety.is_varied(items_in(chain).with_item_at(step, other.item))
    }
  } by {
    varieties.stays_varied_with(other.item, step, items_in(chain), variety)
  }
}

proof fn rivals_are_on_track(
  track: [Stop],
  item_count: Int,
  request: Request,
  variety: Variety,
  distance: pure fn(Int, Int) -> F64,
) {
  require forward.is_track(track, item_count, request, distance), track.size <= 1 << 48

  claim every rival: List<Int> {
    if variety.is_varied(rival) and is_forward_chain(rival, item_count, request, distance) {
      any theirs: List<Int> {
        forward.lies_at(rival, theirs, track)
          and is_varied_chain(theirs, track, request.steps, variety)
      }
    }
  } by {
    forward.forward_chain_is_on_track(rival, track, item_count, request, distance)
    prove every theirs: List<Int> {
      if forward.lies_at(rival, theirs, track) { items_on(theirs, track) == rival }
    }
  }
}
