// Why a varied chain keeps its distance from each anchor.

part of windows

spec fn is_earliest(
  earliest: Int,
  position: Int,
  track: [Stop],
  steps: Int,
  variety: Variety,
) -> Bool {
  every rival: List<Int> {
    every step in 0..rival.size {
      if is_varied_along(rival, track, steps, variety) and rival[step] == position {
        earliest <= step
      }
    }
  }
}

// A chain that's past an anchor has been there, and long enough ago.
proof fn has_left_anchor(
  anchor: Int,
  step: Int,
  rival: [Int],
  track: [Stop],
  steps: Size,
  variety: Variety,
) {
  require is_varied_along(rival, track, steps, variety), 0 <= step <= steps
  require 0 <= anchor < rival[step], track[anchor].is_anchor

  claim any earlier in 0..step {
    rival[earlier] == anchor
      and step - earlier >= fewest_steps(anchor, rival[step], track, steps, variety)
  }

  tracks.visits_anchors(rival, track, steps, step)
}

proof fn follows_anchor(
  earliest: Int,
  anchor: Int,
  position: Int,
  track: [Stop],
  steps: Size,
  variety: Variety,
) {
  require 0 <= anchor < position < track.size, track[anchor].is_anchor
  require is_earliest(earliest, anchor, track, steps, variety)

  spec later = earliest + fewest_steps(anchor, position, track, steps, variety)
  claim is_earliest(later, position, track, steps, variety)

  prove every rival: List<Int> {
    every step in 0..rival.size {
      if is_varied_along(rival, track, steps, variety) and rival[step] == position { later <= step }
    }
  } by {
    has_left_anchor(anchor, step, rival, track, steps, variety)
  }
}

// Each step between two anchors takes a different stop from between them.
proof fn takes_stops_between(first: Int, last: Int, rival: [Int], track: [Stop], steps: Int) {
  require tracks.is_chain(rival, track, steps), 0 <= first < last <= steps
  require track[rival[first]].is_anchor, track[rival[last]].is_anchor

  claim last - first <= rival[last] - rival[first]

  prove every step in first..last { rival[first] <= rival[step] < rival[last] } by {
    orders.forward_is_not_past(first, step, rival, track)
    orders.forward_is_not_past(step, last, rival, track)
  }

  pigeonhole_in_range(rival[first..last], position => position, rival[first], rival[last])
}

proof fn anchors_have_stops_between(
  first: Int,
  last: Int,
  rival: [Int],
  track: [Stop],
  steps: Size,
  variety: Variety,
) {
  require is_varied_along(rival, track, steps, variety)
  require 0 <= first < last < track.size, track[first].is_anchor, track[last].is_anchor

  claim last - first >= fewest_steps(first, last, track, steps, variety)

  tracks.visits_anchors(rival, track, steps, steps)
  if rival.find(last) is some(step) {
    has_left_anchor(first, step, rival, track, steps, variety)
    prove every earlier in 0..step {
      if rival[earlier] == first { step - earlier <= last - first }
    } by {
      takes_stops_between(earlier, step, rival, track, steps)
    }
  }
}
