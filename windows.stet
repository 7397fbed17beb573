// A chain has to visit the anchors, so the spacing limits where it can be at each step, whatever
// else it takes. This works that out without a search.

part proofs/windows

import ./chains { is_chain, is_varied_chain, visits_anchors }
import ./orders
import ./track as tracks { Stop }
import ./variety { Variety }

// A varied chain can only land on a position from one of these steps to the other.
pub data Window { earliest: Int, latest: Int }

pub fn Window.has(self, step: Int) -> Bool { @earliest <= step <= @latest }

// Returns each position's window.
pub fn windows_on(track: [Stop], steps: Size, variety: Variety) -> List<Window> {
  claim are_windows(result, track, steps, variety)

  (earliest, latest) = (earliest_steps(track, steps, variety), latest_steps(track, steps, variety))
  List.filled_by(track.size, at => Window { earliest: earliest[at], latest: latest[at] })
}

// Says whether there are too few steps, or too few stops, to keep the anchors apart.
pub fn are_anchors_crowded(track: [Stop], steps: Size, variety: Variety) -> Bool {
  claim if result {
    every rival: List<Int> { not is_varied_chain(rival, track, steps, variety) }
  }

  anchors = tracks.anchors_on(track)
  for last in anchors {
    for first in anchors {
      if first < last and last - first < fewest_steps(first, last, track, steps, variety) {
        prove every rival: List<Int> { not is_varied_chain(rival, track, steps, variety) } by {
          anchors_have_stops_between(first, last, rival, track, steps, variety)
        }

        return true
      }
    }
  }

  earliest = earliest_steps(track, steps, variety)
  earliest[track.size - 1] > steps
}

// Returns a step for each position, before which no varied chain lands there.
fn earliest_steps(track: [Stop], steps: Size, variety: Variety) -> List<Int> {
  claim result.size == track.size and every rival: List<Int> {
    if is_varied_chain(rival, track, steps, variety) {
      every step, position in rival { result[position] <= step }
    }
  }

  anchors = tracks.anchors_on(track)
  var earliest = List<Int>()
  for position in 0..track.size {
    invariant earliest.size == position
      and every done in 0..position { is_earliest(earliest[done], done, track, steps, variety) }

    var step = 0
    for anchor in anchors {
      if anchor >= position { continue }
      proof follows_anchor(earliest[anchor], anchor, position, track, steps, variety)
      step = max(step, earliest[anchor] + fewest_steps(anchor, position, track, steps, variety))
    }

    earliest.push(step)
  }

  earliest
}

// Returns a step for each position, after which no varied chain lands there.
fn latest_steps(track: [Stop], steps: Size, variety: Variety) -> List<Int> {
  claim result.size == track.size and every rival: List<Int> {
    if is_varied_chain(rival, track, steps, variety) {
      every step, position in rival { step <= result[position] }
    }
  }

  anchors = tracks.anchors_on(track)
  var latest = List.filled(track.size, Int(steps))
  for position in reverse 0..track.size {
    invariant latest.size == track.size
      and every at in 0..track.size { is_latest(latest[at], at, track, steps, variety) }

    var step = Int(steps)
    for anchor in anchors {
      if anchor <= position { continue }
      proof precedes_anchor(latest[anchor], anchor, position, track, steps, variety)
      step = min(step, latest[anchor] - fewest_steps(position, anchor, track, steps, variety))
    }

    latest[position] = step
  }

  latest
}

// Returns how many steps apart a chain has to keep two stops. A spacing counts for no more than the
// chain has, so that it can be added up.
fn fewest_steps(a: Int, b: Int, track: [Stop], steps: Size, variety: Variety) -> Int {
  if variety.parts(track[a].item, track[b].item) { min(variety.spacing, steps) + 1 } else { 1 }
}

// The claims are written in these terms.

pub spec fn are_windows(windows: [Window], track: [Stop], steps: Int, variety: Variety) -> Bool {
  windows.size == track.size and every rival: List<Int> {
    if is_varied_chain(rival, track, steps, variety) {
      every step, position in rival { windows[position].has(step) }
    }
  }
}
