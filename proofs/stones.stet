// Why a chain along a well laid out track keeps the rules that a caller sees.

part of stones

proof fn keeps_rules(
  chain: [Stone],
  positions: [Int],
  track: [Stop],
  item_count: Int,
  request: Request,
  distance: pure fn(Int, Int) -> F64,
) {
  require request.makes_sense(item_count), follows(chain, positions, track, request.steps)
  require tracks.is_laid_out(track, request.waypoints.size + 1, item_count, request, distance)

  claim meets_request(chain, item_count, request)
  claim goes_forward(chain, request, distance)

  tracks.visits_anchors(positions, track, request.steps, request.steps)
  prove every stop in track {
    0 <= stop.item < item_count and not request.excluded.has(stop.item)
  }

  prove every leg, waypoint in request.waypoints { request.anchor(leg + 1) == waypoint }
  prove every leg in 0..request.waypoints.size {
    any stone in chain { stone.item == request.anchor(leg + 1) and stone.leg == leg }
  } by {
    if range_list(1, track.size).first_where(at => track[at].leg == leg and track[at].is_anchor)
        is some(at) {
      if positions.find(at) is some(step) {
        prove chain[step].item == request.anchor(leg + 1) and chain[step].leg == leg
      }
    }
  }

  prove every step in 1..chain.size {
    (from, to) = (track[positions[step - 1]], track[positions[step]])
    if request.waypoints.has(from.item) {
      to.leg == from.leg + 1
    } else {
      to.leg == from.leg and to.progress >= from.progress
    }
  } by {
    jump_keeps_leg(positions[step - 1], positions[step], track, item_count, request, distance)
  }
}

proof fn jump_keeps_leg(
  from: Int,
  to: Int,
  track: [Stop],
  item_count: Int,
  request: Request,
  distance: pure fn(Int, Int) -> F64,
) {
  require request.makes_sense(item_count), tracks.is_forward_jump(from, to, track)
  require tracks.is_laid_out(track, request.waypoints.size + 1, item_count, request, distance)

  claim if request.waypoints.has(track[from].item) {
    track[to].leg == track[from].leg + 1
  } else {
    track[to].leg == track[from].leg and track[to].progress >= track[from].progress
  }

  is_waypoint = from > 0 and track[from].is_anchor
  next_leg = track[from].leg + if is_waypoint { 1 } else { 0 }
  prove track[to].leg >= next_leg
  prove any at in 1..track.size { track[at].leg == next_leg and track[at].is_anchor }
  prove track[to].leg == next_leg
  prove every at, waypoint in request.waypoints {
    request.anchor(at + 1) == waypoint and request.anchor(0) != waypoint
  }

  prove request.waypoints.has(track[from].item) == is_waypoint
}

proof fn reaches(
  bound: F64,
  positions: [Int],
  track: [Stop],
  steps: Int,
  jump: pure fn(Int, Int) -> F64,
) {
  require steps >= 1, tracks.is_forward(positions, track, steps), tracks.is_measured(track, jump)
  require bound >= 0.0, not stays_below(positions, bound, jump)

  claim has_jump_of(bound, positions, jump)

  prove every step in 0..steps {
    search.measure(positions[step], positions[step + 1], jump) is not none
  }

  prove search.measure(positions[0], positions[1], jump) is some(size) and size >= 0.0
  prove any step in 0..steps {
    search.measure(positions[step], positions[step + 1], jump) is some(size) and size >= bound
  }
}

proof fn spares_can_swap(
  chain: [Stone],
  positions: [Int],
  track: [Stop],
  item_count: Int,
  request: Request,
  distance: pure fn(Int, Int) -> F64,
) {
  require forward.is_track(track, item_count, request, distance),
    follows(chain, positions, track, request.steps)

  claim can_swap_any(chain, item_count, request, distance)

  prove every step in 1..positions.size - 1 {
    every spare in positions[step - 1] + 1..positions[step + 1] {
      if advice.is_spare(track[spare].item, step, positions, track) {
        can_swap(step, track[spare].item, chain, item_count, request, distance)
      }
    }
  } by {
    swapped = positions.with_item_at(step, spare)
    prove is_chain(swapped, track, request.steps)
    forward.knows_anchors(positions[step], track, item_count, request, distance)
    forward.track_chain_is_forward(
      items_in(chain).with_item_at(step, track[spare].item),
      swapped,
      track,
      item_count,
      request,
      distance,
    )
  }
}
