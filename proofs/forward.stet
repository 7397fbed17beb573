// Why the chains along the track are just the caller's forward chains.

part of forward

pub spec fn is_track(
  track: [Stop],
  item_count: Int,
  request: Request,
  distance: pure fn(Int, Int) -> F64,
) -> Bool {
  request.makes_sense(item_count)
    and is_laid_out(track, request.waypoints.size + 1, item_count, request, distance)
    and breaks_ties(track, request, distance)
}

// The chain's items are at these positions on the track.
pub spec fn lies_at(chain: [Int], positions: [Int], track: [Stop]) -> Bool {
  chain.size == positions.size and every step in 0..chain.size {
    0 <= positions[step] < track.size and track[positions[step]].item == chain[step]
  }
}

// Returns the leg of any jump from this stop.
spec fn leg_after(stop: Stop, request: Request) -> Int {
  stop.leg + if request.waypoints.has(stop.item) { 1 } else { 0 }
}

pub proof fn knows_anchors(
  at: Int,
  track: [Stop],
  item_count: Int,
  request: Request,
  distance: pure fn(Int, Int) -> F64,
) {
  require is_track(track, item_count, request, distance), 0 <= at < track.size

  claim 0 <= track[at].leg <= request.waypoints.size
  claim (track[at].item == request.to) == (at == track.size - 1)
  claim request.waypoints.has(track[at].item) == (0 < at < track.size - 1 and track[at].is_anchor)
  claim (track[at].item == request.anchor(leg_after(track[at], request)))
    == (track[at].is_anchor and at < track.size - 1)

  prove every leg, waypoint in request.waypoints { request.anchor(leg + 1) == waypoint }
  prove request.anchor(0) == request.from
    and request.anchor(request.waypoints.size + 1) == request.to
  prove track[track.size - 1].leg == request.waypoints.size
}

// A jump keeps to the track's order just when the caller's rules allow it.
proof fn jump_may_follow(
  from: Int,
  to: Int,
  track: [Stop],
  item_count: Int,
  request: Request,
  distance: pure fn(Int, Int) -> F64,
) {
  require is_track(track, item_count, request, distance), is_forward_jump(from, to, track)

  claim track[to].leg == leg_after(track[from], request)
  claim may_follow(track[from].item, track[to].item, track[to].leg, item_count, request, distance)

  knows_anchors(from, track, item_count, request, distance)
  knows_anchors(to, track, item_count, request, distance)
  leg = leg_after(track[from], request)
  prove track[to].leg >= leg
  prove any at in 1..track.size { track[at].leg == leg and track[at].is_anchor }
  prove track[to].leg == leg
}

proof fn follower_is_forward(
  from: Int,
  to: Int,
  track: [Stop],
  item_count: Int,
  request: Request,
  distance: pure fn(Int, Int) -> F64,
) {
  require is_track(track, item_count, request, distance)
  require 0 <= from < track.size - 1, 0 < to < track.size
  require track[to].leg == leg_after(track[from], request)
  require may_follow(track[from].item, track[to].item, track[to].leg, item_count, request, distance)

  claim is_forward_jump(from, to, track)

  knows_anchors(from, track, item_count, request, distance)
  knows_anchors(to, track, item_count, request, distance)
  prove from < to
}

pub proof fn track_chain_is_forward(
  chain: [Int],
  positions: [Int],
  track: [Stop],
  item_count: Int,
  request: Request,
  distance: pure fn(Int, Int) -> F64,
) {
  require is_track(track, item_count, request, distance)
  require is_chain(positions, track, request.steps), lies_at(chain, positions, track)

  claim is_forward_chain(chain, item_count, request, distance)

  prove every step in 1..chain.size {
    may_follow(
      chain[step - 1],
      chain[step],
      leg_at(chain, step, request),
      item_count,
      request,
      distance,
    )
  } by {
    legs_agree(step, chain, positions, track, item_count, request, distance)
    jump_may_follow(positions[step - 1], positions[step], track, item_count, request, distance)
  }
}

pub proof fn legs_agree(
  step: Int,
  chain: [Int],
  positions: [Int],
  track: [Stop],
  item_count: Int,
  request: Request,
  distance: pure fn(Int, Int) -> F64,
) {
  require is_track(track, item_count, request, distance), 0 <= step < chain.size
  require is_forward(positions, track, request.steps), lies_at(chain, positions, track)
  decreases step

  claim leg_at(chain, step, request) == track[positions[step]].leg

  if step > 0 {
    legs_agree(step - 1, chain, positions, track, item_count, request, distance)
    jump_may_follow(positions[step - 1], positions[step], track, item_count, request, distance)
  }
}

spec fn position_of(item: Int, leg: Int, track: [Stop]) -> Int {
  track.find_where(stop => stop.leg == leg and stop.item == item) else 0
}

spec fn positions_of(chain: [Int], track: [Stop], request: Request) -> [Int] {
  claim result.size == chain.size
  claim every step in 0..chain.size {
    result[step] == position_of(chain[step], leg_at(chain, step, request), track)
  }

  range_list(0, chain.size)
    .map(step => position_of(chain[step], leg_at(chain, step, request), track))
}

proof fn is_on_track(
  step: Int,
  chain: [Int],
  track: [Stop],
  item_count: Int,
  request: Request,
  distance: pure fn(Int, Int) -> F64,
) {
  require is_track(track, item_count, request, distance), 0 <= step < chain.size
  require is_forward_chain(chain, item_count, request, distance)

  spec leg = leg_at(chain, step, request)
  spec at = position_of(chain[step], leg, track)
  claim 0 <= at < track.size and track[at].item == chain[step] and track[at].leg == leg
  claim (at == 0) == (step == 0) and (at == track.size - 1) == (step == request.steps)

  if step > 0 {
    prove may_follow(chain[step - 1], chain[step], leg, item_count, request, distance)
    prove any end in 1..track.size { track[end].leg == leg and track[end].is_anchor }
  }

  prove any stop in track { stop.leg == leg and stop.item == chain[step] }
  knows_anchors(at, track, item_count, request, distance)
}

pub proof fn forward_chain_is_on_track(
  chain: [Int],
  track: [Stop],
  item_count: Int,
  request: Request,
  distance: pure fn(Int, Int) -> F64,
) {
  require is_track(track, item_count, request, distance)
  require is_forward_chain(chain, item_count, request, distance)

  require chain.size <= 1 << 48, track.size <= 1 << 48

  claim any positions: List<Int> {
    lies_at(chain, positions, track) and is_chain(positions, track, request.steps)
  }

  positions = positions_of(chain, track, request)
  prove every step in 0..chain.size {
    0 <= positions[step] < track.size and track[positions[step]].item == chain[step]
  } by {
    is_on_track(step, chain, track, item_count, request, distance)
  }

  prove every step in 0..request.steps {
    is_forward_jump(positions[step], positions[step + 1], track)
  } by {
    is_on_track(step, chain, track, item_count, request, distance)
    is_on_track(step + 1, chain, track, item_count, request, distance)
    follower_is_forward(positions[step], positions[step + 1], track, item_count, request, distance)
  }

  is_on_track(0, chain, track, item_count, request, distance)
  is_on_track(request.steps, chain, track, item_count, request, distance)
  prove lies_at(chain, positions, track) and is_chain(positions, track, request.steps)
}

pub proof fn apart_legs_share_nothing(
  track: [Stop],
  item_count: Int,
  request: Request,
  distance: pure fn(Int, Int) -> F64,
) {
  require is_track(track, item_count, request, distance), repeats_only_across_legs(track)

  claim if legs_are_apart(item_count, request, distance) { track.all_distinct(stop => stop.item) }

  prove every at in 0..track.size {
    track[at].is_anchor or is_eligible(track[at].item, track[at].leg, item_count, request, distance)
  }

  prove every b in 0..track.size {
    every a in 0..b {
      if track[a].item == track[b].item {
        0 <= track[a].leg < track[b].leg <= request.waypoints.size
      }
    }
  }
}
