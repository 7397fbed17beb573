// The track is a row of stops: the eligible items leg by leg, in order of their progress. The
// searches choose among positions on it.

import ./chains { is_chain, is_ordered_jump, items_on }

// An anchor is an endpoint or a waypoint. A waypoint counts as the end of the leg that leads to it.
pub data Stop { item: Int, leg: Int, progress: F64, is_anchor: Bool }

// Returns the most steps that a chain can take, which is by visiting each of the track's items
// once.
pub fn most_steps(track: [Stop]) -> Int {
  claim every positions: List<Int> {
    if is_chain(positions, track, positions.size - 1) { positions.size - 1 <= result }
  }

  items = Set.of(track.map(stop => stop.item))
  prove every positions: List<Int> {
    if is_chain(positions, track, positions.size - 1) { positions.size <= items.size }
  } by {
    pigeonhole(
      positions.map(position => track[position].item),
      item => item,
      items.items().map(entry => entry.key),
    )
  }

  items.size - 1
}

pub fn items_at(positions: [Int], track: [Stop]) -> List<Int> {
  claim result == items_on(positions, track)

  positions.map(position => track[position].item)
}

pub fn anchors_on(track: [Stop]) -> List<Int> {
  List.filled_by(track.size, at => at).filter(at => track[at].is_anchor)
}

// An item may have a stop on several legs, but only one on each.
internal fn position_of(item: Int, leg: Int, track: [Stop]) -> Int {
  proved require has_stop(track, leg, item)

  claim 0 <= result < track.size and track[result].item == item and track[result].leg == leg

  track.find_where(stop => stop.item == item and stop.leg == leg) else panic("it has a stop")
}

// A chain may take tied stops in any order. Nothing ties with an anchor.
pub fn are_tied(a: Stop, b: Stop) -> Bool {
  not a.is_anchor and not b.is_anchor and a.leg == b.leg and a.progress == b.progress
}

pub fn has_ties(track: [Stop]) -> Bool {
  any at in 1..track.size { are_tied(track[at - 1], track[at]) }
}

// Returns the last position that ties with this one, or else this one.
pub fn last_tied(position: Int, track: [Stop]) -> Int {
  require 0 <= position < track.size

  claim position <= result < track.size
  claim every later in position + 1..track.size {
    is_tie(position, later, track) == (later <= result)
  }

  var last = position
  while last + 1 < track.size and are_tied(track[position], track[last + 1]) { last += 1 }
  last
}

// The claims are written in these terms.

pub spec fn has_stop(track: [Stop], leg: Int, item: Int) -> Bool {
  any stop in track { stop.leg == leg and stop.item == item }
}

pub spec fn is_in_order(track: [Stop]) -> Bool {
  every b in 0..track.size {
    every a in 0..b {
      track[a].leg < track[b].leg
        or (track[a].leg == track[b].leg
          and track[a].progress <= track[b].progress
          and track[a].item != track[b].item
          and (a == 0 or not track[a].is_anchor))
    }
  }
}

// The stops from the first of these positions to the last are all tied.
pub spec fn is_tie(first: Int, last: Int, track: [Stop]) -> Bool {
  0 <= first < last < track.size
    and every at in first + 1..last + 1 { are_tied(track[first], track[at]) }
}

// The stops are in order, and each leg ends with an anchor.
pub spec fn is_in_legs(track: [Stop]) -> Bool {
  is_in_order(track) and every later in 0..track.size {
    every earlier in 0..later {
      if track[earlier].leg < track[later].leg {
        any end in earlier..later {
          track[end].is_anchor and track[end].leg == track[earlier].leg
        }
      }
    }
  }
}

pub spec fn has_ends(track: [Stop]) -> Bool {
  track.size > 0 and track[0].is_anchor and track[track.size - 1].is_anchor
}

// An anchor's item has no other stop, and no item has two stops on one leg.
pub spec fn repeats_only_across_legs(track: [Stop]) -> Bool {
  every b in 0..track.size {
    every a in 0..b {
      if track[a].item == track[b].item {
        not track[a].is_anchor and not track[b].is_anchor and not is_ordered_jump(a, b, track)
      }
    }
  }
}
