// Why the chains along the track are just the caller's forward chains.

part of forward

pub spec fn is_track(
  track: [Stop],
  item_count: Int,
  request: Request,
  distance: pure fn(Int, Int) -> F64,
) -> Bool {
  request.makes_sense(item_count)
    and is_laid_out(track, request.waypoints.size + 1, item_count, request, distance)
    and breaks_ties(track, request, distance)
}

// The chain's items are at these positions on the track.
pub spec fn lies_at(chain: [Int], positions: [Int], track: [Stop]) -> Bool {
  chain.size == positions.size and every step in 0..chain.size {
    0 <= positions[step] < track.size and track[positions[step]].item == chain[step]
  }
}

// Returns the leg of any jump from this stop.
spec fn leg_after(stop: Stop, request: Request) -> Int {
  stop.leg + if request.waypoints.has(stop.item) { 1 } else { 0 }
}

pub proof fn knows_anchors(
  at: Int,
  track: [Stop],
  item_count: Int,
  request: Request,
  distance: pure fn(Int, Int) -> F64,
) {
  require is_track(track, item_count, request, distance), 0 <= at < track.size

  claim 0 <= track[at].leg <= request.waypoints.size
  claim (track[at].item == request.to) == (at == track.size - 1)
  claim request.is_anchor(track[at].item) == track[at].is_anchor
  claim request.waypoints.has(track[at].item) == (0 < at < track.size - 1 and track[at].is_anchor)
  claim (track[at].item == request.anchor(leg_after(track[at], request)))
    == (track[at].is_anchor and at < track.size - 1)

  prove request.anchor(0) == request.from
    and request.anchor(request.waypoints.size + 1) == request.to
}

// A jump goes forward on the track just when the caller's rules allow it.
proof fn jump_may_follow(
  from: Int,
  to: Int,
  track: [Stop],
  item_count: Int,
  request: Request,
  distance: pure fn(Int, Int) -> F64,
) {
  require is_track(track, item_count, request, distance), is_forward_jump(from, to, track)

  claim track[to].leg == leg_after(track[from], request)
  claim may_follow(track[from].item, track[to].item, track[to].leg, item_count, request, distance)

  knows_anchors(from, track, item_count, request, distance)
}

proof fn follower_is_forward(
  from: Int,
  to: Int,
  track: [Stop],
  item_count: Int,
  request: Request,
  distance: pure fn(Int, Int) -> F64,
) {
  require is_track(track, item_count, request, distance)
  require 0 <= from < track.size - 1, 0 < to < track.size, from != to
  require track[to].leg == leg_after(track[from], request)
  require may_follow(track[from].item, track[to].item, track[to].leg, item_count, request, distance)

  claim is_forward_jump(from, to, track)

  knows_anchors(from, track, item_count, request, distance)
}

// Where a chain takes ties in the fixed order, it keeps to the track's.
pub proof fn fixed_order_rises(
  chain: [Int],
  positions: [Int],
  first: Int,
  last: Int,
  track: [Stop],
  item_count: Int,
  request: Request,
  distance: pure fn(Int, Int) -> F64,
) {
  require is_track(track, item_count, request, distance)
  require is_chain(positions, track, request.steps), lies_at(chain, positions, track)

  claim if keeps_fixed_order(chain, first, last, request, distance) {
    is_rising(positions, first, last)
  }

  if keeps_fixed_order(chain, first, last, request, distance) {
    prove every step in first + 1..last + 1 { positions[step - 1] < positions[step] } by {
      legs_agree(step, chain, positions, track, item_count, request, distance)
      tie_goes_against_order(
        positions[step - 1],
        positions[step],
        track,
        item_count,
        request,
        distance,
      )
    }
  }
}

proof fn tie_goes_against_order(
  from: Int,
  to: Int,
  track: [Stop],
  item_count: Int,
  request: Request,
  distance: pure fn(Int, Int) -> F64,
) {
  require is_track(track, item_count, request, distance),
    0 <= from < track.size,
    0 <= to < track.size

  spec (start, end) = (request.anchor(track[to].leg), request.anchor(track[to].leg + 1))
  claim if is_tie(to, from, track) {
    track[from].item != start
      and track[to].item != end
      and not comes_before(track[from].item, track[to].item, start, end, distance)
  }
}

pub proof fn track_chain_is_forward(
  chain: [Int],
  positions: [Int],
  track: [Stop],
  item_count: Int,
  request: Request,
  distance: pure fn(Int, Int) -> F64,
) {
  require is_track(track, item_count, request, distance)
  require is_chain(positions, track, request.steps), lies_at(chain, positions, track)

  claim is_forward_chain(chain, item_count, request, distance)

  prove every step in 1..chain.size {
    may_follow(
      chain[step - 1],
      chain[step],
      leg_at(chain, step, request),
      item_count,
      request,
      distance,
    )
  } by {
    legs_agree(step, chain, positions, track, item_count, request, distance)
    jump_may_follow(positions[step - 1], positions[step], track, item_count, request, distance)
  }
}

pub proof fn legs_agree(
  step: Int,
  chain: [Int],
  positions: [Int],
  track: [Stop],
  item_count: Int,
  request: Request,
  distance: pure fn(Int, Int) -> F64,
) {
  require is_track(track, item_count, request, distance), 0 <= step < chain.size
  require is_forward(positions, track, request.steps), lies_at(chain, positions, track)
  decreases step

  claim leg_at(chain, step, request) == track[positions[step]].leg

  if step > 0 {
    legs_agree(step - 1, chain, positions, track, item_count, request, distance)
    jump_may_follow(positions[step - 1], positions[step], track, item_count, request, distance)
  }
}

spec fn position_of(item: Int, leg: Int, track: [Stop]) -> Int {
  track.find_where(stop => stop.leg == leg and stop.item == item) else 0
}

spec fn positions_of(chain: [Int], track: [Stop], request: Request) -> [Int] {
  claim result.size == chain.size
  claim every step in 0..chain.size {
    result[step] == position_of(chain[step], leg_at(chain, step, request), track)
  }

  range_list(0, chain.size)
    .map(step => position_of(chain[step], leg_at(chain, step, request), track))
}

proof fn is_on_track(
  step: Int,
  chain: [Int],
  track: [Stop],
  item_count: Int,
  request: Request,
  distance: pure fn(Int, Int) -> F64,
) {
  require is_track(track, item_count, request, distance), 0 <= step < chain.size
  require is_forward_chain(chain, item_count, request, distance)

  spec leg = leg_at(chain, step, request)
  spec at = position_of(chain[step], leg, track)
  claim 0 <= at < track.size and track[at].item == chain[step] and track[at].leg == leg
  claim (at == 0) == (step == 0) and (at == track.size - 1) == (step == request.steps)

  if step > 0 {
    prove may_follow(chain[step - 1], chain[step], leg, item_count, request, distance)
  }
}

pub proof fn forward_chain_is_on_track(
  chain: [Int],
  track: [Stop],
  item_count: Int,
  request: Request,
  distance: pure fn(Int, Int) -> F64,
) {
  require is_track(track, item_count, request, distance)
  require is_forward_chain(chain, item_count, request, distance)

  require chain.size <= 1 << 48, track.size <= 1 << 48

  claim any positions: List<Int> {
    lies_at(chain, positions, track) and is_chain(positions, track, request.steps)
  }

  positions = positions_of(chain, track, request)
  prove every step in 0..chain.size {
    0 <= positions[step] < track.size and track[positions[step]].item == chain[step]
  } by {
    is_on_track(step, chain, track, item_count, request, distance)
  }

  prove every step in 0..request.steps {
    is_forward_jump(positions[step], positions[step + 1], track)
  } by {
    is_on_track(step + 1, chain, track, item_count, request, distance)
    follower_is_forward(positions[step], positions[step + 1], track, item_count, request, distance)
  }

  prove lies_at(chain, positions, track) and is_chain(positions, track, request.steps)
}

pub proof fn knows_track(
  track: [Stop],
  item_count: Int,
  request: Request,
  distance: pure fn(Int, Int) -> F64,
) {
  require is_track(track, item_count, request, distance), repeats_only_across_legs(track)
  require track.size <= 1 << 48

  claim every at in 0..track.size { request.is_anchor(track[at].item) == track[at].is_anchor }

  claim every stop in track { request.may_use(stop.item, item_count) }
  claim if legs_are_apart(item_count, request, distance) { track.all_distinct(stop => stop.item) }
  claim if nothing_ties(item_count, request, distance) { not has_ties(track) }

  prove every at in 0..track.size {
    track[at].is_anchor or is_eligible(track[at].item, track[at].leg, item_count, request, distance)
  }
}

pub proof fn rerouting_is_on_track(
  rival: [Int],
  theirs: [Int],
  chain: [Int],
  ours: [Int],
  first: Int,
  last: Int,
  track: [Stop],
  request: Request,
) {
  require repeats_only_across_legs(track)
  require every stop in track { request.is_anchor(stop.item) == stop.is_anchor }
  require is_chain(ours, track, request.steps), lies_at(chain, ours, track)
  require is_chain(theirs, track, request.steps), lies_at(rival, theirs, track)
  require reroutes(rival, chain, first, last, request), is_rising(theirs, first, last)

  claim is_leg(ours, first, last, track) and is_rerouting(theirs, ours, first, last, track)

  // Outside the leg they have the same items, and so the same stops.
  stops_agree(0, first, theirs, ours, track, request.steps)

  // The same goes for the steps after it.
  stops_agree(last, request.steps, theirs, ours, track, request.steps)
}

// Two chains that are at the same stop stay together for as long as they have the same items.
proof fn stops_agree(first: Int, last: Int, theirs: [Int], ours: [Int], track: [Stop], steps: Int) {
  require repeats_only_across_legs(track),
    is_forward(theirs, track, steps),
    is_forward(ours, track, steps)
  require 0 <= first <= last <= steps, theirs[first] == ours[first]
  require every step in first..last + 1 { track[theirs[step]].item == track[ours[step]].item }
  decreases last

  claim every step in first..last + 1 { theirs[step] == ours[step] }

  if first < last { stops_agree(first, last - 1, theirs, ours, track, steps) }
}
