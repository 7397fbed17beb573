// Lays the eligible items out leg by leg, in order of their progress. That row of stops is the
// track.

part proofs/track

import ./chains { is_chain, is_ordered_jump, items_on }
import ./request { Refusal, Request }
import ./search { Pace }

// An anchor is an endpoint or a waypoint. A waypoint counts as the end of the leg that leads to it.
pub data Stop { item: Int, leg: Int, progress: F64, is_anchor: Bool }

// Progress is rounded to this many parts, so that the noise in a square root doesn't split a tie.
// With whole-number measures, a progress can only be halfway between two parts if the leg's length
// squared has more factors of two than this does. The 125 keeps thousandths exact.
const progress_parts = F64(125 << 20)

// The pace decides no ties between items, so it takes progress more finely.
const fine_parts = 1e12

// Returns how far along a leg an item lies, from 0 to 1, or none if it's behind the start or past
// the end. For points in space, that's where its shadow falls on the line between the ends.
pub fn progress_of(from_start: F64, to_end: F64, length: F64) -> F64? {
  claim if result is some(progress) { 0.0 <= progress <= 1.0 }

  // Such a leg has no direction, so only an item in the same place is on it.
  if length == 0.0 {
    return if from_start == 0.0 and to_end == 0.0 { 0.0 } else { none }
  }

  // Rounding mustn't let in an item that's outside the leg by more than noise could explain. The
  // noise grows with the square of how far away the item is.
  share = share_along(from_start, to_end, length)
  noise = max(5e-13, 1e-15 * (from_start / length).powi(2))
  if share < -noise or share > 1.0 + noise { return none }

  progress = rounded(share, progress_parts)
  if 0.0 <= progress <= 1.0 { progress } else { none }
}

// This is the law of cosines, arranged so that large distances don't overflow.
fn share_along(from_start: F64, to_end: F64, length: F64) -> F64 {
  lean = (from_start - to_end) / length
  balance = lean * from_start / length + lean * to_end / length
  (1.0 + balance) / 2.0
}

fn rounded(share: F64, parts: F64) -> F64 { (share * parts + 0.5).floor() / parts }

// Returns how far one progress is from another, for ranking. Rounding can make equal shifts back
// and ahead differ by up to two parts, so one ahead is given a little more than that. The one back
// then comes first, as it does on the track.
pub fn shift_between(from: F64, to: F64) -> F64 {
  if to > from { to - from + 2.5 / progress_parts } else { from - to }
}

internal fn lay_out(
  item_count: Size,
  request: Request,
  distance: pure fn(Int, Int) -> F64,
) -> List<Stop> fails Refusal {
  proved require request.makes_sense(item_count)

  claim if succeeds {
    is_laid_out(result, request.waypoints.size + 1, item_count, request, distance)
  }

  claim if succeeds { breaks_ties(result, request, distance) }
  claim if succeeds { repeats_only_across_legs(result) }
  claim if fails refusal {
    refusal is :bad_distance(from, to)
      and request.may_use(from, item_count)
      and request.may_use(to, item_count)
      and search.is_bad(from, to, distance)
  }

  claim if succeeds {
    are_measured(request.waypoints.size + 1, item_count, request, distance)
  }

  anchors = request.anchors()
  var is_free = List.filled(item_count, true)
  for item in anchors + request.excluded { is_free[item] = false }
  prove is_free.size == item_count
    and every item in 0..item_count { is_free[item] == may_choose(item, item_count, request) }

  var track: List<Stop> = [Stop { item: request.from, leg: 0, progress: 0.0, is_anchor: true }]
  for leg in 0..anchors.size - 1 {
    // The legs so far are laid out as the whole track will be.
    invariant is_laid_out(track, leg, item_count, request, distance)

    stops = stops_between(anchors[leg], anchors[leg + 1], leg, is_free, distance)
    end = Stop { item: anchors[leg + 1], leg, progress: 1.0, is_anchor: true }
    proof add_leg(track, stops, end, item_count, request, distance)
    proof add_ties(track, stops, end, item_count, request, distance)
    track.append(stops)
    track.push(end)
  }

  proof repeats_are_across_legs(track, item_count, request, distance)
  track
}

// Returns the most steps that a chain can take, which is by visiting each of the track's items
// once.
pub fn most_steps(track: [Stop]) -> Int {
  claim every positions: List<Int> {
    if is_chain(positions, track, positions.size - 1) { positions.size - 1 <= result }
  }

  items = Set.of(track.map(stop => stop.item))
  prove every positions: List<Int> {
    if is_chain(positions, track, positions.size - 1) { positions.size <= items.size }
  } by {
    pigeonhole(
      positions.map(position => track[position].item),
      item => item,
      items.items().map(entry => entry.key),
    )
  }

  items.size - 1
}

pub fn items_at(positions: [Int], track: [Stop]) -> List<Int> {
  claim result == items_on(positions, track)

  positions.map(position => track[position].item)
}

pub fn anchors_on(track: [Stop]) -> List<Int> {
  List.filled_by(track.size, at => at).filter(at => track[at].is_anchor)
}

// An item may have a stop on several legs, but only one on each.
internal fn position_of(item: Int, leg: Int, track: [Stop]) -> Int {
  proved require has_stop(track, leg, item)

  claim 0 <= result < track.size and track[result].item == item and track[result].leg == leg

  track.find_where(stop => stop.item == item and stop.leg == leg) else panic("it has a stop")
}

// A chain may take tied stops in any order. Nothing ties with an anchor.
pub fn are_tied(a: Stop, b: Stop) -> Bool {
  not a.is_anchor and not b.is_anchor and a.leg == b.leg and a.progress == b.progress
}

pub fn has_ties(track: [Stop]) -> Bool {
  any at in 1..track.size { are_tied(track[at - 1], track[at]) }
}

// Returns the last position that ties with this one, or else this one.
pub fn last_tied(position: Int, track: [Stop]) -> Int {
  require 0 <= position < track.size

  claim position <= result < track.size
  claim every later in position + 1..track.size {
    is_tie(position, later, track) == (later <= result)
  }

  var last = position
  while last + 1 < track.size and are_tied(track[position], track[last + 1]) { last += 1 }
  last
}

// A stop's place is how far along all the legs together it lies, from 0 to 1. After k of n steps, a
// perfectly steady chain is at k / n. If no leg has any length, every chain is as steady as
// another.
pub fn pace_of(track: [Stop], steps: Int, jump: pure fn(Int, Int) -> F64) -> Pace {
  var lengths = List<F64>(), progress: List<F64> = [0.0], start = 0
  for end in 1..track.size {
    if not track[end].is_anchor { continue }
    length = jump(start, end)
    lengths.push(length)

    // Tied stops have one place between them.
    for at in start + 1..end {
      progress.push(
        if length == 0.0 {
          0.0
        } else if are_tied(track[at - 1], track[at]) {
          progress[at - 1]
        } else {
          rounded(share_along(jump(start, at), jump(at, end), length), fine_parts)
        }
      )
    }

    progress.push(1.0)
    start = end
  }

  // Lengths are taken as shares of the longest, since their plain sum could overflow.
  longest = lengths.max() else panic("a track has a leg")
  shares = lengths.map(length => if longest > 0.0 { length / longest } else { 0.0 })
  var before: List<F64> = [0.0]
  for leg, share in shares { before.push(before[leg] + share) }
  whole = before[shares.size]

  Pace {
    places: List.filled_by(track.size, at => {
      leg = track[at].leg
      if whole > 0.0 { (before[leg] + progress[at] * shares[leg]) / whole } else { 0.0 }
    }),
    targets: List.filled_by(steps + 1, step => F64(step) / F64(steps)),
  }
}

// Of items with equal progress, the one that leans further toward the start comes first. So a chain
// that has to leave the direct line works outward in the first half, and inward in the second.
data Candidate { stop: Stop, lean: F64 }

fn stops_between(
  start: Int,
  end: Int,
  leg: Int,
  is_free: [Bool],
  distance: pure fn(Int, Int) -> F64,
) -> List<Stop> {
  claim if succeeds {
    every stop in result {
      0 <= stop.item < is_free.size
        and is_free[stop.item]
        and is_between(stop, start, end, distance)
        and stop.leg == leg
    }
  }

  claim if succeeds {
    every item in 0..is_free.size {
      if is_free[item] and progress_between(start, end, item, distance) is not none {
        any stop in result { stop.item == item }
      }
    }
  }

  claim if succeeds {
    every b in 0..result.size {
      every a in 0..b {
        result[a].progress <= result[b].progress and result[a].item != result[b].item
      }
    }
  }

  claim if succeeds {
    every b in 0..result.size {
      every a in 0..b {
        if result[a].progress == result[b].progress {
          wins_tie(result[a].item, result[b].item, start, end, distance)
        }
      }
    }
  }

  claim if fails refusal {
    refusal is :bad_distance(from, to)
      and (from == start or from == end or is_free.get(from) == true)
      and (to == start or to == end or is_free.get(to) == true)
      and search.is_bad(from, to, distance)
  }

  claim if succeeds {
    every item in 0..is_free.size {
      if is_free[item] { is_placed(item, start, end, distance) }
    }
  }

  length = measure(start, end, distance)
  var candidates = List<Candidate>()
  for item in 0..is_free.size {
    invariant every each in candidates {
      0 <= each.stop.item < item
        and is_free[each.stop.item]
        and is_between(each.stop, start, end, distance)
        and each.stop.leg == leg
        and not each.lean.is_nan()
        and each.lean == lean_of(each.stop.item, start, end, distance)
    }

    invariant every done in 0..item {
      if is_free[done] { is_placed(done, start, end, distance) }
    }

    invariant candidates.all_distinct(each => each.stop.item)
    invariant every done in 0..item {
      if is_free[done] and progress_between(start, end, done, distance) is not none {
        any each in candidates { each.stop.item == done }
      }
    }

    if not is_free[item] { continue }
    from_start = measure(start, item, distance)
    to_end = measure(item, end, distance)
    progress = progress_of(from_start, to_end, length) else continue
    if is_far(from_start, to_end, length) and not is_between_both_ways(item, start, end, distance) {
      continue
    }

    stop = Stop { item, leg, progress, is_anchor: false }
    candidates.push(Candidate { stop, lean: from_start - to_end })
  }

  candidates.sort_by(candidate => (candidate.stop.progress, candidate.lean, candidate.stop.item))
  candidates.map(candidate => candidate.stop)
}

// Only an item that's further from an end than the leg is long can be behind it or past it.
fn is_far(from_start: F64, to_end: F64, length: F64) -> Bool {
  from_start > length or to_end > length
}

// If one direction feels larger than the other, an item that's behind the start or past the end can
// look as if it were just off to one side. The mean of the two directions shows which it is.
fn is_between_both_ways(
  item: Int,
  start: Int,
  end: Int,
  distance: pure fn(Int, Int) -> F64,
) -> Bool {
  progress_of(
    mean(measure(start, item, distance), measure(item, start, distance)),
    mean(measure(item, end, distance), measure(end, item, distance)),
    mean(measure(start, end, distance), measure(end, start, distance)),
  ) is not none
}

// This can't overflow, and is exact if the two are equal.
fn mean(there: F64, back: F64) -> F64 { there + (back - there) / 2.0 }

fn measure(from: Int, to: Int, distance: pure fn(Int, Int) -> F64) -> F64 {
  search.measure(from, to, distance) else fail Refusal.bad_distance(from, to)
}

// The claims are written in these terms.

// The track has this many of the request's legs. Each has every item that's eligible for it and no
// other, in order of progress, and then its end.
pub spec fn is_laid_out(
  track: [Stop],
  legs: Int,
  item_count: Int,
  request: Request,
  distance: pure fn(Int, Int) -> F64,
) -> Bool {
  track.size > 0
    and track[0].is_anchor
    and track[0].item == request.from
    and track[0].leg == 0
    and track[0].progress == 0.0
    and track[track.size - 1].is_anchor
    and track[track.size - 1].item == request.anchor(legs)
    and (every at in 1..track.size {
      0 <= track[at].leg < legs and belongs(track[at], item_count, request, distance)
    })
    and is_in_order(track)
    and (every leg in 0..legs {
      any at in 1..track.size { track[at].leg == leg and track[at].is_anchor }
    })
    and every leg in 0..legs {
      every item in 0..item_count {
        if is_eligible(item, leg, item_count, request, distance) { has_stop(track, leg, item) }
      }
    }
}

pub spec fn has_stop(track: [Stop], leg: Int, item: Int) -> Bool {
  any stop in track { stop.leg == leg and stop.item == item }
}

pub spec fn belongs(
  stop: Stop,
  item_count: Int,
  request: Request,
  distance: pure fn(Int, Int) -> F64,
) -> Bool {
  (start, end) = (request.anchor(stop.leg), request.anchor(stop.leg + 1))
  if stop.is_anchor { return stop.item == end and stop.progress == 1.0 }
  may_choose(stop.item, item_count, request) and is_between(stop, start, end, distance)
}

pub spec fn is_in_order(track: [Stop]) -> Bool {
  every b in 0..track.size {
    every a in 0..b {
      track[a].leg < track[b].leg
        or (track[a].leg == track[b].leg
          and track[a].progress <= track[b].progress
          and track[a].item != track[b].item
          and (a == 0 or not track[a].is_anchor))
    }
  }
}

pub spec fn breaks_ties(
  track: [Stop],
  request: Request,
  distance: pure fn(Int, Int) -> F64,
) -> Bool {
  every b in 0..track.size {
    every a in 0..b {
      leg = track[a].leg
      if track[b].leg == leg
          and not track[a].is_anchor
          and not track[b].is_anchor
          and track[a].progress == track[b].progress {
        wins_tie(
          track[a].item,
          track[b].item,
          request.anchor(leg),
          request.anchor(leg + 1),
          distance,
        )
      }
    }
  }
}

// Says whether the first item comes before the second, if their progress is the same.
pub spec fn wins_tie(
  first: Int,
  second: Int,
  start: Int,
  end: Int,
  distance: pure fn(Int, Int) -> F64,
) -> Bool {
  lean_of(first, start, end, distance) is some(ours)
    and lean_of(second, start, end, distance) is some(theirs)
    and (ours < theirs or (ours == theirs and first < second))
}

pub spec fn lean_of(item: Int, start: Int, end: Int, distance: pure fn(Int, Int) -> F64) -> F64? {
  (try search.measure(start, item, distance)) - (try search.measure(item, end, distance))
}

// No item is left off one of this many legs just because a distance that places it is bad.
pub spec fn are_measured(
  legs: Int,
  item_count: Int,
  request: Request,
  distance: pure fn(Int, Int) -> F64,
) -> Bool {
  opaque

  every leg in 0..legs {
    every item in 0..item_count {
      if may_choose(item, item_count, request) {
        is_placed(item, request.anchor(leg), request.anchor(leg + 1), distance)
      }
    }
  }
}

pub spec fn is_placed(item: Int, start: Int, end: Int, distance: pure fn(Int, Int) -> F64) -> Bool {
  search.measure(start, item, distance) is some(from_start)
    and search.measure(item, end, distance) is some(to_end)
    and search.measure(start, end, distance) is some(length)
    and if is_far(from_start, to_end, length)
        and progress_of(from_start, to_end, length) is not none {
          search.measure(item, start, distance) is not none
            and search.measure(end, item, distance) is not none
            and search.measure(end, start, distance) is not none
        }
}

pub spec fn is_eligible(
  item: Int,
  leg: Int,
  item_count: Int,
  request: Request,
  distance: pure fn(Int, Int) -> F64,
) -> Bool {
  may_choose(item, item_count, request)
    and progress_between(request.anchor(leg), request.anchor(leg + 1), item, distance) is not none
}

pub spec fn may_choose(item: Int, item_count: Int, request: Request) -> Bool {
  0 <= item < item_count
    and item != request.from
    and item != request.to
    and not request.waypoints.has(item)
    and not request.excluded.has(item)
}

pub spec fn is_between(
  stop: Stop,
  start: Int,
  end: Int,
  distance: pure fn(Int, Int) -> F64,
) -> Bool {
  not stop.is_anchor
    and 0.0 <= stop.progress <= 1.0
    and identical(progress_between(start, end, stop.item, distance), some(stop.progress))
}

pub spec fn progress_between(
  start: Int,
  end: Int,
  item: Int,
  distance: pure fn(Int, Int) -> F64,
) -> F64? {
  progress_given(
    (try search.measure(start, item, distance), search.measure(item, start, distance)),
    (try search.measure(item, end, distance), search.measure(end, item, distance)),
    (try search.measure(start, end, distance), search.measure(end, start, distance)),
  )
}

// Each of these is a distance along the leg, and then the same one the other way.
spec fn progress_given(from_start: (F64, F64?), to_end: (F64, F64?), length: (F64, F64?)) -> F64? {
  opaque

  if is_far(from_start.0, to_end.0, length.0)
      and progress_of(
        mean(from_start.0, try from_start.1),
        mean(to_end.0, try to_end.1),
        mean(length.0, try length.1),
      ) is none {
    return none
  }

  progress_of(from_start.0, to_end.0, length.0)
}

// The stops from the first of these positions to the last are all tied.
pub spec fn is_tie(first: Int, last: Int, track: [Stop]) -> Bool {
  0 <= first < last < track.size
    and every at in first + 1..last + 1 { are_tied(track[first], track[at]) }
}

pub spec fn has_ends(track: [Stop]) -> Bool {
  track.size > 0 and track[0].is_anchor and track[track.size - 1].is_anchor
}

// An anchor's item has no other stop, and no item has two stops on one leg.
pub spec fn repeats_only_across_legs(track: [Stop]) -> Bool {
  every b in 0..track.size {
    every a in 0..b {
      if track[a].item == track[b].item {
        not track[a].is_anchor and not track[b].is_anchor and not is_ordered_jump(a, b, track)
      }
    }
  }
}
