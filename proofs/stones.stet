// Why a chain along a well laid out track keeps the rules that a caller sees.

part of stones

// This is what the search needs to know of a track that's laid out for this request.
spec fn can_plan_along(track: [Stop], request: Request) -> Bool {
  request.steps >= 1
    and tracks.has_ends(track)
    and tracks.repeats_only_across_legs(track)
    and (every stop in track { request.is_anchor(stop.item) == stop.is_anchor })
    and (not request.waypoints.is_empty() or track.all_distinct(stop => stop.item))
}

// This is what can be said of a plan without measuring anything.
spec fn is_well_formed(found: Plan, track: [Stop], request: Request) -> Bool {
  reports_largest_jump(found)
    and found.lower_bound <= found.largest_jump
    and (found.lower_bound == found.largest_jump
      or not track.all_distinct(stop => stop.item)
      or tracks.has_ties(track))
    and any positions: List<Int> { follows(found.chain, positions, track, request.steps) }
}

// The plan's stones and advice are those of a chain along the track.
spec fn describes_chain(
  found: Plan,
  track: [Stop],
  request: Request,
  jump: pure fn(Int, Int) -> F64,
) -> Bool {
  any positions: List<Int> { is_described_at(found, positions, track, request, jump) }
}

spec fn is_described_at(
  found: Plan,
  positions: [Int],
  track: [Stop],
  request: Request,
  jump: pure fn(Int, Int) -> F64,
) -> Bool {
  follows(found.chain, positions, track, request.steps) and every step, stone in found.chain {
    stone.jump == (if step == 0 { 0.0 } else { jump(positions[step - 1], positions[step]) })
      and every other in stone.substitutes { advice.fits(other, step, positions, track, jump) }
  }
}

spec fn follows(chain: [Stone], positions: [Int], track: [Stop], steps: Int) -> Bool {
  is_chain(positions, track, steps)
    and chain.size == positions.size
    and every step, stone in chain {
      stop = track[positions[step]]
      stone.item == stop.item
        and stone.leg == stop.leg
        and identical(stone.progress, stop.progress)
        and every other in stone.substitutes { advice.is_spare(other.item, step, positions, track) }
    }
}

// This says what is_no_better does, of a rival that's at these positions on the track. Its jumps
// are measured between its stops, which are either those or the items themselves.
spec fn is_no_better_at(
  rival: [Int],
  positions: [Int],
  stops: [Int],
  found: Plan,
  track: [Stop],
  request: Request,
  distance: pure fn(Int, Int) -> F64,
) -> Bool {
  has_jump_of(found.lower_bound, stops, distance)
    and (has_jump_of(found.largest_jump, stops, distance)
      or not is_rising(positions, 0, request.steps)
      or not track.all_distinct(stop => stop.item))
    and (request.waypoints.is_empty() or every last in 0..found.chain.size {
      every first in 0..last {
        if forward.reroutes(rival, items_in(found.chain), first, last, request)
            and is_rising(positions, first, last) {
          is_no_smoother(stops, found.chain, first, last, distance)
        }
      }
    })
}

spec fn beats_rivals(
  found: Plan,
  track: [Stop],
  request: Request,
  jump: pure fn(Int, Int) -> F64,
) -> Bool {
  every rival: List<Int> {
    every theirs: List<Int> {
      if forward.lies_at(rival, theirs, track) and is_chain(theirs, track, request.steps) {
        is_no_better_at(rival, theirs, theirs, found, track, request, jump)
      }
    }
  }
}

spec fn beats_items(
  found: Plan,
  track: [Stop],
  request: Request,
  distance: pure fn(Int, Int) -> F64,
) -> Bool {
  every rival: List<Int> {
    every theirs: List<Int> {
      if forward.lies_at(rival, theirs, track) and is_chain(theirs, track, request.steps) {
        is_no_better_at(rival, theirs, rival, found, track, request, distance)
      }
    }
  }
}

proof fn promises_are_kept(
  found: Plan,
  track: [Stop],
  item_count: Int,
  request: Request,
  distance: pure fn(Int, Int) -> F64,
) {
  require forward.is_track(track, item_count, request, distance), track.size <= 1 << 48
  require is_well_formed(found, track, request)
  require track.all_distinct(stop => stop.item) or not legs_are_apart(item_count, request, distance)

  claim keeps_rules(found.chain, item_count, request, distance)
  claim every rival: List<Int> {
    if beats_items(found, track, request, distance)
        and is_forward_chain(rival, item_count, request, distance) {
      is_no_better(rival, found, item_count, request, distance)
    }
  } by {
    forward.forward_chain_is_on_track(rival, track, item_count, request, distance)
    prove every theirs: List<Int> {
      if forward.lies_at(rival, theirs, track) and is_chain(theirs, track, request.steps) {
        is_no_better(rival, found, item_count, request, distance)
      }
    } by {
      prove every last in 0..rival.size {
        every first in 0..last {
          if keeps_fixed_order(rival, first, last, request, distance) {
            is_rising(theirs, first, last)
          }
        }
      } by {
        forward.fixed_order_rises(rival, theirs, first, last, track, item_count, request, distance)
      }
    }
  }

  prove every positions: List<Int> {
    if follows(found.chain, positions, track, request.steps) {
      keeps_rules(found.chain, item_count, request, distance)
    }
  } by {
    follower_keeps_rules(found.chain, positions, track, item_count, request, distance)
  }
}

proof fn follower_keeps_rules(
  chain: [Stone],
  positions: [Int],
  track: [Stop],
  item_count: Int,
  request: Request,
  distance: pure fn(Int, Int) -> F64,
) {
  require forward.is_track(track, item_count, request, distance),
    follows(chain, positions, track, request.steps)

  claim keeps_rules(chain, item_count, request, distance)

  follower_meets_request(chain, positions, track, item_count, request, distance)
  forward.track_chain_is_forward(items_in(chain), positions, track, item_count, request, distance)
  spares_can_swap(chain, positions, track, item_count, request, distance)
}

proof fn follower_meets_request(
  chain: [Stone],
  positions: [Int],
  track: [Stop],
  item_count: Int,
  request: Request,
  distance: pure fn(Int, Int) -> F64,
) {
  require request.makes_sense(item_count), follows(chain, positions, track, request.steps)
  require layout.is_laid_out(track, request.waypoints.size + 1, item_count, request, distance)

  claim meets_request(chain, item_count, request)
  claim goes_forward(chain, request, distance)

  visits_anchors(positions, track, request.steps, request.steps)
  prove every stop in track {
    0 <= stop.item < item_count and not request.excluded.has(stop.item)
  }

  prove every leg in 0..request.waypoints.size {
    any stone in chain { stone.item == request.anchor(leg + 1) and stone.leg == leg }
  }

  prove every step in 1..chain.size {
    stone = chain[step]
    (start, end) = (request.anchor(stone.leg), request.anchor(stone.leg + 1))
    if stone.item == end {
      stone.progress == 1.0
    } else {
      layout.progress_between(start, end, stone.item, distance) == stone.progress
    }
  } by {
    stop_has_progress(positions[step], track, item_count, request, distance)
  }

  prove every step in 1..chain.size {
    (from, to) = (track[positions[step - 1]], track[positions[step]])
    if request.waypoints.has(from.item) {
      to.leg == from.leg + 1
    } else {
      to.leg == from.leg and to.progress >= from.progress
    }
  } by {
    jump_keeps_leg(positions[step - 1], positions[step], track, item_count, request, distance)
  }
}

proof fn stop_has_progress(
  at: Int,
  track: [Stop],
  item_count: Int,
  request: Request,
  distance: pure fn(Int, Int) -> F64,
) {
  require request.makes_sense(item_count), 0 < at < track.size
  require layout.is_laid_out(track, request.waypoints.size + 1, item_count, request, distance)

  spec stop = track[at]
  spec (start, end) = (request.anchor(stop.leg), request.anchor(stop.leg + 1))
  claim if stop.item == end {
    stop.progress == 1.0
  } else {
    layout.progress_between(start, end, stop.item, distance) == stop.progress
  }
}

proof fn jump_keeps_leg(
  from: Int,
  to: Int,
  track: [Stop],
  item_count: Int,
  request: Request,
  distance: pure fn(Int, Int) -> F64,
) {
  require request.makes_sense(item_count), is_forward_jump(from, to, track)
  require layout.is_laid_out(track, request.waypoints.size + 1, item_count, request, distance)

  claim if request.waypoints.has(track[from].item) {
    track[to].leg == track[from].leg + 1
  } else {
    track[to].leg == track[from].leg and track[to].progress >= track[from].progress
  }
}

proof fn reaches(
  bound: F64,
  positions: [Int],
  track: [Stop],
  steps: Int,
  jump: pure fn(Int, Int) -> F64,
) {
  require steps >= 1, is_forward(positions, track, steps), is_measured(track, jump)
  require are_ties_measured(track, jump)
  require bound >= 0.0, not stays_below(positions, bound, jump)

  claim has_jump_of(bound, positions, jump)
}

proof fn spares_can_swap(
  chain: [Stone],
  positions: [Int],
  track: [Stop],
  item_count: Int,
  request: Request,
  distance: pure fn(Int, Int) -> F64,
) {
  require forward.is_track(track, item_count, request, distance),
    follows(chain, positions, track, request.steps)

  claim can_swap_any(chain, item_count, request, distance)

  prove every step in 1..positions.size - 1 {
    every spare in 0..track.size {
      if advice.is_spare(track[spare].item, step, positions, track)
          and advice.keeps_progress(
            track[spare],
            track[positions[step - 1]],
            track[positions[step + 1]],
          ) {
        can_swap(step, track[spare].item, chain, item_count, request, distance)
      }
    }
  } by {
    spare_can_swap(step, spare, chain, positions, track, item_count, request, distance)
  }
}

proof fn spare_can_swap(
  step: Int,
  spare: Int,
  chain: [Stone],
  positions: [Int],
  track: [Stop],
  item_count: Int,
  request: Request,
  distance: pure fn(Int, Int) -> F64,
) {
  require forward.is_track(track, item_count, request, distance),
    follows(chain, positions, track, request.steps)
  require 0 <= spare < track.size, advice.is_spare(track[spare].item, step, positions, track)
  require advice.keeps_progress(
    track[spare],
    track[positions[step - 1]],
    track[positions[step + 1]],
  )

  claim can_swap(step, track[spare].item, chain, item_count, request, distance)

  follower_meets_request(chain, positions, track, item_count, request, distance)
  visits_anchors(positions, track, request.steps, request.steps)
  forward.knows_anchors(positions[step], track, item_count, request, distance)
  prove not track[spare].is_anchor
  prove layout.belongs(track[spare], item_count, request, distance)
  prove chain[step + 1].leg == chain[step].leg
  prove track[spare].leg == chain[step].leg
  prove request.waypoints.has(chain[step - 1].item)
    or chain[step - 1].progress <= track[spare].progress
  stone = Stone { ..chain[step], item: track[spare].item, progress: track[spare].progress }
  swap_meets_request(step, stone, chain, item_count, request)
  swap_goes_forward(step, stone, chain, request, distance)
}

proof fn swap_meets_request(
  step: Int,
  new: Stone,
  chain: [Stone],
  item_count: Int,
  request: Request,
) {
  require meets_request(chain, item_count, request), 0 < step < chain.size - 1
  require request.may_use(new.item, item_count), not request.waypoints.has(chain[step].item)
  require every stone in chain { stone.item != new.item }

  claim meets_request(chain.with_item_at(step, new), item_count, request)
}

proof fn swap_goes_forward(
  step: Int,
  new: Stone,
  chain: [Stone],
  request: Request,
  distance: pure fn(Int, Int) -> F64,
) {
  spec (start, end) = (request.anchor(new.leg), request.anchor(new.leg + 1))

  require goes_forward(chain, request, distance), 0 < step < chain.size - 1
  require not request.waypoints.has(chain[step].item), not request.waypoints.has(new.item)
  require new.leg == chain[step].leg, new.item != end
  require layout.progress_between(start, end, new.item, distance) == new.progress
  require request.waypoints.has(chain[step - 1].item) or chain[step - 1].progress <= new.progress
  require new.progress <= chain[step + 1].progress

  claim goes_forward(chain.with_item_at(step, new), request, distance)
}

proof fn no_rival_is_better(
  found: Plan,
  chosen: Outcome,
  track: [Stop],
  request: Request,
  jump: pure fn(Int, Int) -> F64,
) {
  spec ours = chosen.chain.positions

  require can_plan_along(track, request)
  require choosing.is_smoothest(chosen, track, request.steps, jump)
  require request.waypoints.is_empty() or legs.has_best_legs(ours, ours.size, track, jump)
  require follows(found.chain, ours, track, request.steps), found.lower_bound == chosen.lower_bound
  require found.largest_jump == chosen.chain.largest_jump
  require every step in 1..ours.size {
    search.measure(ours[step - 1], ours[step], jump) == found.chain[step].jump
  }

  claim beats_rivals(found, track, request, jump)

  prove every rival: List<Int> {
    every theirs: List<Int> {
      if forward.lies_at(rival, theirs, track) and is_chain(theirs, track, request.steps) {
        is_no_better_at(rival, theirs, theirs, found, track, request, jump)
      }
    }
  } by {
    reaches(found.lower_bound, theirs, track, request.steps, jump)
    prove if is_rising(theirs, 0, request.steps) and track.all_distinct(stop => stop.item) {
      has_jump_of(found.largest_jump, theirs, jump)
    } by {
      prove is_ordered_chain(theirs, track, request.steps)
      reaches(found.largest_jump, theirs, track, request.steps, jump)
    }

    prove every last in 0..ours.size {
      every first in 0..last {
        if not request.waypoints.is_empty()
            and forward.reroutes(rival, items_in(found.chain), first, last, request)
            and is_rising(theirs, first, last) {
          is_no_smoother(theirs, found.chain, first, last, jump)
        }
      }
    } by {
      forward.rerouting_is_on_track(
        rival,
        theirs,
        items_in(found.chain),
        ours,
        first,
        last,
        track,
        request,
      )
      prove legs.is_best_leg(ours, first, last, track, jump)
      prove every step in first..last {
        search.measure(theirs[step], theirs[step + 1], jump) is some(size) and size >= 0.0
      }

      prove every step in first + 1..last + 1 {
        any other in first..last {
          search.measure(theirs[other], theirs[other + 1], jump) is some(size)
            and size >= found.chain[step].jump
        }
      } by {
        prove not stays_below(theirs[first..last + 1], found.chain[step].jump, jump)
        prove search.measure(theirs[first], theirs[first + 1], jump) is some(size) and size >= 0.0
      }
    }
  }
}
