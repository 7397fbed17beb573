// Lays out the track for a request, by finding which items are eligible for each leg.

part proofs/layout

import ./progress { progress_of }
import ./request { Refusal, Request }
import ./search
import ./track { Stop, has_stop, is_in_legs, is_in_order, repeats_only_across_legs }

internal fn lay_out(
  item_count: Size,
  request: Request,
  distance: pure fn(Int, Int) -> F64,
) -> List<Stop> fails Refusal {
  proved require request.makes_sense(item_count)

  claim if succeeds {
    is_laid_out(result, request.waypoints.size + 1, item_count, request, distance)
  }

  claim if succeeds { breaks_ties(result, request, distance) }
  claim if succeeds { repeats_only_across_legs(result) }
  claim if fails refusal {
    refusal is :bad_distance(from, to)
      and request.may_use(from, item_count)
      and request.may_use(to, item_count)
      and search.is_bad(from, to, distance)
  }

  claim if succeeds {
    are_measured(request.waypoints.size + 1, item_count, request, distance)
  }

  anchors = request.anchors()
  var is_free = List.filled(item_count, true)
  for item in anchors + request.excluded { is_free[item] = false }
  prove is_free.size == item_count
    and every item in 0..item_count { is_free[item] == may_choose(item, item_count, request) }

  var track: List<Stop> = [Stop { item: request.from, leg: 0, progress: 0.0, is_anchor: true }]
  for leg in 0..anchors.size - 1 {
    // The legs so far are laid out as the whole track will be.
    invariant is_laid_out(track, leg, item_count, request, distance)

    stops = stops_between(anchors[leg], anchors[leg + 1], leg, is_free, distance)
    end = Stop { item: anchors[leg + 1], leg, progress: 1.0, is_anchor: true }
    proof add_leg(track, stops, end, item_count, request, distance)
    proof add_ties(track, stops, end, item_count, request, distance)
    track.append(stops)
    track.push(end)
  }

  proof repeats_are_across_legs(track, item_count, request, distance)
  track
}

// Of items with equal progress, the one that leans further toward the start comes first. So a chain
// that has to leave the direct line works outward in the first half, and inward in the second.
data Candidate { stop: Stop, lean: F64 }

fn stops_between(
  start: Int,
  end: Int,
  leg: Int,
  is_free: [Bool],
  distance: pure fn(Int, Int) -> F64,
) -> List<Stop> {
  claim if succeeds {
    every stop in result {
      0 <= stop.item < is_free.size
        and is_free[stop.item]
        and is_between(stop, start, end, distance)
        and stop.leg == leg
    }
  }

  claim if succeeds {
    every item in 0..is_free.size {
      if is_free[item] and progress_between(start, end, item, distance) is not none {
        any stop in result { stop.item == item }
      }
    }
  }

  claim if succeeds {
    every b in 0..result.size {
      every a in 0..b {
        result[a].progress <= result[b].progress and result[a].item != result[b].item
      }
    }
  }

  claim if succeeds {
    every b in 0..result.size {
      every a in 0..b {
        if result[a].progress == result[b].progress {
          wins_tie(result[a].item, result[b].item, start, end, distance)
        }
      }
    }
  }

  claim if fails refusal {
    refusal is :bad_distance(from, to)
      and (from == start or from == end or is_free.get(from) == true)
      and (to == start or to == end or is_free.get(to) == true)
      and search.is_bad(from, to, distance)
  }

  claim if succeeds {
    every item in 0..is_free.size {
      if is_free[item] { is_placed(item, start, end, distance) }
    }
  }

  length = measure(start, end, distance)
  var candidates = List<Candidate>()
  for item in 0..is_free.size {
    invariant every each in candidates {
      0 <= each.stop.item < item
        and is_free[each.stop.item]
        and is_between(each.stop, start, end, distance)
        and each.stop.leg == leg
        and not each.lean.is_nan()
        and each.lean == lean_of(each.stop.item, start, end, distance)
    }

    invariant every done in 0..item {
      if is_free[done] { is_placed(done, start, end, distance) }
    }

    invariant candidates.all_distinct(each => each.stop.item)
    invariant every done in 0..item {
      if is_free[done] and progress_between(start, end, done, distance) is not none {
        any each in candidates { each.stop.item == done }
      }
    }

    if not is_free[item] { continue }
    from_start = measure(start, item, distance)
    to_end = measure(item, end, distance)
    progress = progress_of(from_start, to_end, length) else continue
    if is_far(from_start, to_end, length) and not is_between_both_ways(item, start, end, distance) {
      continue
    }

    stop = Stop { item, leg, progress, is_anchor: false }
    candidates.push(Candidate { stop, lean: from_start - to_end })
  }

  candidates.sort_by(candidate => (candidate.stop.progress, candidate.lean, candidate.stop.item))
  candidates.map(candidate => candidate.stop)
}

// Only an item that's further from an end than the leg is long can be behind it or past it.
fn is_far(from_start: F64, to_end: F64, length: F64) -> Bool {
  from_start > length or to_end > length
}

// If one direction feels larger than the other, an item that's behind the start or past the end can
// look as if it were just off to one side. The mean of the two directions shows which it is.
fn is_between_both_ways(
  item: Int,
  start: Int,
  end: Int,
  distance: pure fn(Int, Int) -> F64,
) -> Bool {
  progress_of(
    mean(measure(start, item, distance), measure(item, start, distance)),
    mean(measure(item, end, distance), measure(end, item, distance)),
    mean(measure(start, end, distance), measure(end, start, distance)),
  ) is not none
}

// This can't overflow, and is exact if the two are equal.
fn mean(there: F64, back: F64) -> F64 { there + (back - there) / 2.0 }

fn measure(from: Int, to: Int, distance: pure fn(Int, Int) -> F64) -> F64 {
  search.measure(from, to, distance) else fail Refusal.bad_distance(from, to)
}

// The claims are written in these terms.

// The track has this many of the request's legs. Each has every item that's eligible for it and no
// other, in order of progress, and then its end.
pub spec fn is_laid_out(
  track: [Stop],
  legs: Int,
  item_count: Int,
  request: Request,
  distance: pure fn(Int, Int) -> F64,
) -> Bool {
  track.size > 0
    and track[0].is_anchor
    and track[0].item == request.from
    and track[0].leg == 0
    and track[0].progress == 0.0
    and track[track.size - 1].is_anchor
    and track[track.size - 1].item == request.anchor(legs)
    and (every at in 1..track.size {
      0 <= track[at].leg < legs and belongs(track[at], item_count, request, distance)
    })
    and is_in_order(track)
    and (every leg in 0..legs {
      any at in 1..track.size { track[at].leg == leg and track[at].is_anchor }
    })
    and every leg in 0..legs {
      every item in 0..item_count {
        if is_eligible(item, leg, item_count, request, distance) { has_stop(track, leg, item) }
      }
    }
}

pub spec fn belongs(
  stop: Stop,
  item_count: Int,
  request: Request,
  distance: pure fn(Int, Int) -> F64,
) -> Bool {
  (start, end) = (request.anchor(stop.leg), request.anchor(stop.leg + 1))
  if stop.is_anchor { return stop.item == end and stop.progress == 1.0 }
  may_choose(stop.item, item_count, request) and is_between(stop, start, end, distance)
}

pub spec fn breaks_ties(
  track: [Stop],
  request: Request,
  distance: pure fn(Int, Int) -> F64,
) -> Bool {
  every b in 0..track.size {
    every a in 0..b {
      leg = track[a].leg
      if track[b].leg == leg
          and not track[a].is_anchor
          and not track[b].is_anchor
          and track[a].progress == track[b].progress {
        wins_tie(
          track[a].item,
          track[b].item,
          request.anchor(leg),
          request.anchor(leg + 1),
          distance,
        )
      }
    }
  }
}

// Says whether the first item comes before the second, if their progress is the same.
pub spec fn wins_tie(
  first: Int,
  second: Int,
  start: Int,
  end: Int,
  distance: pure fn(Int, Int) -> F64,
) -> Bool {
  lean_of(first, start, end, distance) is some(ours)
    and lean_of(second, start, end, distance) is some(theirs)
    and (ours < theirs or (ours == theirs and first < second))
}

pub spec fn lean_of(item: Int, start: Int, end: Int, distance: pure fn(Int, Int) -> F64) -> F64? {
  (try search.measure(start, item, distance)) - (try search.measure(item, end, distance))
}

// No item is left off one of this many legs just because a distance that places it is bad.
pub spec fn are_measured(
  legs: Int,
  item_count: Int,
  request: Request,
  distance: pure fn(Int, Int) -> F64,
) -> Bool {
  opaque

  every leg in 0..legs {
    every item in 0..item_count {
      if may_choose(item, item_count, request) {
        is_placed(item, request.anchor(leg), request.anchor(leg + 1), distance)
      }
    }
  }
}

pub spec fn is_placed(item: Int, start: Int, end: Int, distance: pure fn(Int, Int) -> F64) -> Bool {
  search.measure(start, item, distance) is some(from_start)
    and search.measure(item, end, distance) is some(to_end)
    and search.measure(start, end, distance) is some(length)
    and if is_far(from_start, to_end, length)
        and progress_of(from_start, to_end, length) is not none {
          search.measure(item, start, distance) is not none
            and search.measure(end, item, distance) is not none
            and search.measure(end, start, distance) is not none
        }
}

pub spec fn is_eligible(
  item: Int,
  leg: Int,
  item_count: Int,
  request: Request,
  distance: pure fn(Int, Int) -> F64,
) -> Bool {
  may_choose(item, item_count, request)
    and progress_between(request.anchor(leg), request.anchor(leg + 1), item, distance) is not none
}

pub spec fn may_choose(item: Int, item_count: Int, request: Request) -> Bool {
  0 <= item < item_count
    and item != request.from
    and item != request.to
    and not request.waypoints.has(item)
    and not request.excluded.has(item)
}

pub spec fn is_between(
  stop: Stop,
  start: Int,
  end: Int,
  distance: pure fn(Int, Int) -> F64,
) -> Bool {
  not stop.is_anchor
    and 0.0 <= stop.progress <= 1.0
    and identical(progress_between(start, end, stop.item, distance), some(stop.progress))
}

pub spec fn progress_between(
  start: Int,
  end: Int,
  item: Int,
  distance: pure fn(Int, Int) -> F64,
) -> F64? {
  progress_given(
    (try search.measure(start, item, distance), search.measure(item, start, distance)),
    (try search.measure(item, end, distance), search.measure(end, item, distance)),
    (try search.measure(start, end, distance), search.measure(end, start, distance)),
  )
}

// Each of these is a distance along the leg, and then the same one the other way.
spec fn progress_given(from_start: (F64, F64?), to_end: (F64, F64?), length: (F64, F64?)) -> F64? {
  opaque

  if is_far(from_start.0, to_end.0, length.0)
      and progress_of(
        mean(from_start.0, try from_start.1),
        mean(to_end.0, try to_end.1),
        mean(length.0, try length.1),
      ) is none {
    return none
  }

  progress_of(from_start.0, to_end.0, length.0)
}
