// Why a varied chain keeps its distance from each anchor.

part of windows

spec fn is_earliest(
  earliest: Int,
  position: Int,
  track: [Stop],
  steps: Int,
  variety: Variety,
) -> Bool {
  every rival: List<Int> {
    every step in 0..rival.size {
      if is_varied_chain(rival, track, steps, variety) and rival[step] == position {
        earliest <= step
      }
    }
  }
}

spec fn is_latest(latest: Int, position: Int, track: [Stop], steps: Int, variety: Variety) -> Bool {
  every rival: List<Int> {
    every step in 0..rival.size {
      if is_varied_chain(rival, track, steps, variety) and rival[step] == position {
        step <= latest
      }
    }
  }
}

// A chain that's past an anchor has been there, and long enough ago.
proof fn has_left_anchor(
  anchor: Int,
  step: Int,
  rival: [Int],
  track: [Stop],
  steps: Size,
  variety: Variety,
) {
  require is_varied_chain(rival, track, steps, variety), 0 <= step <= steps
  require 0 <= anchor < rival[step], track[anchor].is_anchor

  claim any earlier in 0..step {
    rival[earlier] == anchor
      and step - earlier >= fewest_steps(anchor, rival[step], track, steps, variety)
  }

  visits_anchors(rival, track, steps, step)
}

proof fn follows_anchor(
  earliest: Int,
  anchor: Int,
  position: Int,
  track: [Stop],
  steps: Size,
  variety: Variety,
) {
  require 0 <= anchor < position < track.size, track[anchor].is_anchor
  require is_earliest(earliest, anchor, track, steps, variety)

  spec later = earliest + fewest_steps(anchor, position, track, steps, variety)
  claim is_earliest(later, position, track, steps, variety)

  prove every rival: List<Int> {
    every step in 0..rival.size {
      if is_varied_chain(rival, track, steps, variety) and rival[step] == position { later <= step }
    }
  } by {
    has_left_anchor(anchor, step, rival, track, steps, variety)
  }
}

// A chain that's short of an anchor has yet to get there, and can't do so too soon.
proof fn will_reach_anchor(
  anchor: Int,
  step: Int,
  rival: [Int],
  track: [Stop],
  steps: Size,
  variety: Variety,
) {
  require is_varied_chain(rival, track, steps, variety), 0 <= step <= steps
  require rival[step] < anchor < track.size, track[anchor].is_anchor

  claim any later in step + 1..steps + 1 {
    rival[later] == anchor
      and later - step >= fewest_steps(rival[step], anchor, track, steps, variety)
  }

  visits_anchors(rival, track, steps, steps)
  prove every earlier in 0..step { rival[earlier] != anchor } by {
    orders.forward_is_not_past(earlier, step, rival, track)
  }
}

proof fn precedes_anchor(
  latest: Int,
  anchor: Int,
  position: Int,
  track: [Stop],
  steps: Size,
  variety: Variety,
) {
  require 0 <= position < anchor < track.size, track[anchor].is_anchor
  require is_latest(latest, anchor, track, steps, variety)

  spec sooner = latest - fewest_steps(position, anchor, track, steps, variety)
  claim is_latest(sooner, position, track, steps, variety)

  prove every rival: List<Int> {
    every step in 0..rival.size {
      if is_varied_chain(rival, track, steps, variety) and rival[step] == position {
        step <= sooner
      }
    }
  } by {
    will_reach_anchor(anchor, step, rival, track, steps, variety)
  }
}

// Each step between two anchors takes a different stop from between them.
proof fn takes_stops_between(first: Int, last: Int, rival: [Int], track: [Stop], steps: Int) {
  require is_chain(rival, track, steps), 0 <= first < last <= steps
  require track[rival[first]].is_anchor, track[rival[last]].is_anchor

  claim last - first <= rival[last] - rival[first]

  prove every step in first..last { rival[first] <= rival[step] < rival[last] } by {
    // Nothing ties with an anchor, so the chain can't go back behind the first or past the last.
    orders.forward_is_not_past(first, step, rival, track)
    orders.forward_is_not_past(step, last, rival, track)
  }

  pigeonhole_in_range(rival[first..last], position => position, rival[first], rival[last])
}

proof fn anchors_have_stops_between(
  first: Int,
  last: Int,
  rival: [Int],
  track: [Stop],
  steps: Size,
  variety: Variety,
) {
  require is_varied_chain(rival, track, steps, variety)
  require 0 <= first < last < track.size, track[first].is_anchor, track[last].is_anchor

  claim last - first >= fewest_steps(first, last, track, steps, variety)

  if rival.find(last) is some(step) {
    has_left_anchor(first, step, rival, track, steps, variety)
    prove every earlier in 0..step {
      if rival[earlier] == first { step - earlier <= last - first }
    } by {
      takes_stops_between(earlier, step, rival, track, steps)
    }
  }
}
