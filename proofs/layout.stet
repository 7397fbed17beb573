// Why the track stays well laid out as each leg is added.

part of layout

proof fn add_leg(
  track: [Stop],
  stops: [Stop],
  end: Stop,
  item_count: Int,
  request: Request,
  distance: pure fn(Int, Int) -> F64,
) {
  require request.makes_sense(item_count), 0 <= end.leg <= request.waypoints.size
  require is_laid_out(track, end.leg, item_count, request, distance)
  require end.is_anchor, belongs(end, item_count, request, distance)
  require every stop in stops {
    stop.leg == end.leg and not stop.is_anchor and belongs(stop, item_count, request, distance)
  }

  require every b in 0..stops.size {
    every a in 0..b {
      stops[a].progress <= stops[b].progress and stops[a].item != stops[b].item
    }
  }

  require every item in 0..item_count {
    if is_eligible(item, end.leg, item_count, request, distance) {
      any stop in stops { stop.item == item }
    }
  }

  claim is_laid_out(track + stops + [end], end.leg + 1, item_count, request, distance)
}

proof fn add_ties(
  track: [Stop],
  stops: [Stop],
  end: Stop,
  item_count: Int,
  request: Request,
  distance: pure fn(Int, Int) -> F64,
) {
  require is_laid_out(track, end.leg, item_count, request, distance)
  require breaks_ties(track, request, distance), end.is_anchor
  require every stop in stops { stop.leg == end.leg }
  require every b in 0..stops.size {
    every a in 0..b {
      if stops[a].progress == stops[b].progress {
        wins_tie(
          stops[a].item,
          stops[b].item,
          request.anchor(end.leg),
          request.anchor(end.leg + 1),
          distance,
        )
      }
    }
  }

  claim breaks_ties(track + stops + [end], request, distance)
}

proof fn repeats_are_across_legs(
  track: [Stop],
  item_count: Int,
  request: Request,
  distance: pure fn(Int, Int) -> F64,
) {
  require request.makes_sense(item_count)
  require is_laid_out(track, request.waypoints.size + 1, item_count, request, distance)

  claim repeats_only_across_legs(track)
}

pub proof fn track_is_in_legs(
  track: [Stop],
  item_count: Int,
  request: Request,
  distance: pure fn(Int, Int) -> F64,
) {
  require is_laid_out(track, request.waypoints.size + 1, item_count, request, distance)

  claim is_in_legs(track)
}
