// The track is a row of stops: the eligible items leg by leg, in order of their progress. The
// searches choose among positions on it.

import ./chains { is_chain, is_ordered_jump, items_on }
import ./search { Pace }

// An anchor is an endpoint or a waypoint. A waypoint counts as the end of the leg that leads to it.
pub data Stop { item: Int, leg: Int, progress: F64, is_anchor: Bool }

// Progress is rounded to this many parts, so that the noise in a square root doesn't split a tie.
// With whole-number measures, a progress can only be halfway between two parts if the leg's length
// squared has more factors of two than this does. The 125 keeps thousandths exact.
const progress_parts = F64(125 << 20)

// The pace decides no ties between items, so it takes progress more finely.
const fine_parts = 1e12

// Returns how far along a leg an item lies, from 0 to 1, or none if it's behind the start or past
// the end. For points in space, that's where its shadow falls on the line between the ends.
pub fn progress_of(from_start: F64, to_end: F64, length: F64) -> F64? {
  claim if result is some(progress) { 0.0 <= progress <= 1.0 }

  // Such a leg has no direction, so only an item in the same place is on it.
  if length == 0.0 {
    return if from_start == 0.0 and to_end == 0.0 { 0.0 } else { none }
  }

  // Rounding mustn't let in an item that's outside the leg by more than noise could explain. The
  // noise grows with the square of how far away the item is.
  share = share_along(from_start, to_end, length)
  noise = max(5e-13, 1e-15 * (from_start / length).powi(2))
  if share < -noise or share > 1.0 + noise { return none }

  progress = rounded(share, progress_parts)
  if 0.0 <= progress <= 1.0 { progress } else { none }
}

// This is the law of cosines, arranged so that large distances don't overflow.
fn share_along(from_start: F64, to_end: F64, length: F64) -> F64 {
  lean = (from_start - to_end) / length
  balance = lean * from_start / length + lean * to_end / length
  (1.0 + balance) / 2.0
}

fn rounded(share: F64, parts: F64) -> F64 { (share * parts + 0.5).floor() / parts }

// Returns how far one progress is from another, for ranking. Rounding can make equal shifts back
// and ahead differ by up to two parts, so one ahead is given a little more than that. The one back
// then comes first, as it does on the track.
pub fn shift_between(from: F64, to: F64) -> F64 {
  if to > from { to - from + 2.5 / progress_parts } else { from - to }
}

// Returns the most steps that a chain can take, which is by visiting each of the track's items
// once.
pub fn most_steps(track: [Stop]) -> Int {
  claim every positions: List<Int> {
    if is_chain(positions, track, positions.size - 1) { positions.size - 1 <= result }
  }

  items = Set.of(track.map(stop => stop.item))
  prove every positions: List<Int> {
    if is_chain(positions, track, positions.size - 1) { positions.size <= items.size }
  } by {
    pigeonhole(
      positions.map(position => track[position].item),
      item => item,
      items.items().map(entry => entry.key),
    )
  }

  items.size - 1
}

pub fn items_at(positions: [Int], track: [Stop]) -> List<Int> {
  claim result == items_on(positions, track)

  positions.map(position => track[position].item)
}

pub fn anchors_on(track: [Stop]) -> List<Int> {
  List.filled_by(track.size, at => at).filter(at => track[at].is_anchor)
}

// An item may have a stop on several legs, but only one on each.
internal fn position_of(item: Int, leg: Int, track: [Stop]) -> Int {
  proved require has_stop(track, leg, item)

  claim 0 <= result < track.size and track[result].item == item and track[result].leg == leg

  track.find_where(stop => stop.item == item and stop.leg == leg) else panic("it has a stop")
}

// A chain may take tied stops in any order. Nothing ties with an anchor.
pub fn are_tied(a: Stop, b: Stop) -> Bool {
  not a.is_anchor and not b.is_anchor and a.leg == b.leg and a.progress == b.progress
}

pub fn has_ties(track: [Stop]) -> Bool {
  any at in 1..track.size { are_tied(track[at - 1], track[at]) }
}

// Returns the last position that ties with this one, or else this one.
pub fn last_tied(position: Int, track: [Stop]) -> Int {
  require 0 <= position < track.size

  claim position <= result < track.size
  claim every later in position + 1..track.size {
    is_tie(position, later, track) == (later <= result)
  }

  var last = position
  while last + 1 < track.size and are_tied(track[position], track[last + 1]) { last += 1 }
  last
}

// A stop's place is how far along all the legs together it lies, from 0 to 1. After k of n steps, a
// perfectly steady chain is at k / n. If no leg has any length, every chain is as steady as
// another.
pub fn pace_of(track: [Stop], steps: Int, jump: pure fn(Int, Int) -> F64) -> Pace {
  var lengths = List<F64>(), progress: List<F64> = [0.0], start = 0
  for end in 1..track.size {
    if not track[end].is_anchor { continue }
    length = jump(start, end)
    lengths.push(length)

    // Tied stops have one place between them.
    for at in start + 1..end {
      progress.push(
        if length == 0.0 {
          0.0
        } else if are_tied(track[at - 1], track[at]) {
          progress[at - 1]
        } else {
          rounded(share_along(jump(start, at), jump(at, end), length), fine_parts)
        }
      )
    }

    progress.push(1.0)
    start = end
  }

  // Lengths are taken as shares of the longest, since their plain sum could overflow.
  longest = lengths.max() else panic("a track has a leg")
  shares = lengths.map(length => if longest > 0.0 { length / longest } else { 0.0 })
  var before: List<F64> = [0.0]
  for leg, share in shares { before.push(before[leg] + share) }
  whole = before[shares.size]

  Pace {
    places: List.filled_by(track.size, at => {
      leg = track[at].leg
      if whole > 0.0 { (before[leg] + progress[at] * shares[leg]) / whole } else { 0.0 }
    }),
    targets: List.filled_by(steps + 1, step => F64(step) / F64(steps)),
  }
}

// The claims are written in these terms.

pub spec fn has_stop(track: [Stop], leg: Int, item: Int) -> Bool {
  any stop in track { stop.leg == leg and stop.item == item }
}

pub spec fn is_in_order(track: [Stop]) -> Bool {
  every b in 0..track.size {
    every a in 0..b {
      track[a].leg < track[b].leg
        or (track[a].leg == track[b].leg
          and track[a].progress <= track[b].progress
          and track[a].item != track[b].item
          and (a == 0 or not track[a].is_anchor))
    }
  }
}

// The stops from the first of these positions to the last are all tied.
pub spec fn is_tie(first: Int, last: Int, track: [Stop]) -> Bool {
  0 <= first < last < track.size
    and every at in first + 1..last + 1 { are_tied(track[first], track[at]) }
}

// The stops are in order, and each leg ends with an anchor.
pub spec fn is_in_legs(track: [Stop]) -> Bool {
  is_in_order(track) and every later in 0..track.size {
    every earlier in 0..later {
      if track[earlier].leg < track[later].leg {
        any end in earlier..later {
          track[end].is_anchor and track[end].leg == track[earlier].leg
        }
      }
    }
  }
}

pub spec fn has_ends(track: [Stop]) -> Bool {
  track.size > 0 and track[0].is_anchor and track[track.size - 1].is_anchor
}

// An anchor's item has no other stop, and no item has two stops on one leg.
pub spec fn repeats_only_across_legs(track: [Stop]) -> Bool {
  every b in 0..track.size {
    every a in 0..b {
      if track[a].item == track[b].item {
        not track[a].is_anchor and not track[b].is_anchor and not is_ordered_jump(a, b, track)
      }
    }
  }
}
