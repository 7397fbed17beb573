// Says what a chain along the track is. An ordered chain keeps to the track's order, and a forward
// one does too, except among tied stops. Only claims use this.

part proofs/chains

import ./search { stays_below }
import ./track { Stop, has_ends, is_tie }
import ./variety { Variety }

// These positions go from one end of the track to the other in this many steps. They only go back
// to a tied stop, pass no anchor by, and repeat no item.
pub spec fn is_chain(positions: [Int], track: [Stop], steps: Int) -> Bool {
  is_forward(positions, track, steps) and repeats_nothing(positions, track)
}

pub spec fn is_forward(positions: [Int], track: [Stop], steps: Int) -> Bool {
  spans(positions, track, steps)
    and every step in 0..steps { is_forward_jump(positions[step], positions[step + 1], track) }
}

pub spec fn is_forward_jump(from: Int, to: Int, track: [Stop]) -> Bool {
  is_ordered_jump(from, to, track) or is_tie(to, from, track)
}

// The same as is_chain, but it never goes back.
pub spec fn is_ordered_chain(positions: [Int], track: [Stop], steps: Int) -> Bool {
  is_ordered(positions, track, steps) and repeats_nothing(positions, track)
}

// The same as is_chain, but it also keeps the limits on variety.
pub spec fn is_varied_chain(positions: [Int], track: [Stop], steps: Int, variety: Variety) -> Bool {
  is_chain(positions, track, steps) and variety.is_varied(items_on(positions, track))
}

pub spec fn is_ordered(positions: [Int], track: [Stop], steps: Int) -> Bool {
  spans(positions, track, steps)
    and every step in 0..steps { is_ordered_jump(positions[step], positions[step + 1], track) }
}

// From the first of these steps to the last, the positions keep to the track's order.
pub spec fn is_rising(positions: [Int], first: Int, last: Int) -> Bool {
  0 <= first
    and last < positions.size
    and every step in first..last { positions[step] < positions[step + 1] }
}

// If the positions kept to the track's order all the way before, they still do.
pub spec fn stays_rising(positions: [Int], before: [Int]) -> Bool {
  if is_rising(before, 0, before.size - 1) { is_rising(positions, 0, positions.size - 1) }
}

pub spec fn spans(positions: [Int], track: [Stop], steps: Int) -> Bool {
  steps >= 0
    and positions.size == steps + 1
    and positions[0] == 0
    and has_ends(track)
    and positions[steps] == track.size - 1
    and every position in positions { 0 <= position < track.size }
}

pub spec fn is_ordered_jump(from: Int, to: Int, track: [Stop]) -> Bool {
  0 <= from < to < track.size and every passed in from + 1..to { not track[passed].is_anchor }
}

// Every jump that an ordered chain could make has a size that's finite and not negative.
pub spec fn is_measured(track: [Stop], jump: pure fn(Int, Int) -> F64) -> Bool {
  every to in 0..track.size {
    every from in 0..to {
      if is_ordered_jump(from, to, track) { search.measure(from, to, jump) is not none }
    }
  }
}

// So has every jump back to a tied stop.
pub spec fn are_ties_measured(track: [Stop], jump: pure fn(Int, Int) -> F64) -> Bool {
  every to in 0..track.size {
    every from in to + 1..track.size {
      if is_tie(to, from, track) { search.measure(from, to, jump) is not none }
    }
  }
}

pub spec fn repeats_nothing(positions: [Int], track: [Stop]) -> Bool {
  every later in 0..positions.size {
    every earlier in 0..later {
      not is_same_item(positions[earlier], positions[later], track)
    }
  }
}

pub spec fn is_same_item(a: Int, b: Int, track: [Stop]) -> Bool {
  0 <= a < track.size and 0 <= b < track.size and track[a].item == track[b].item
}

// The same as items_at, for any positions at all.
pub spec fn items_on(positions: [Int], track: [Stop]) -> [Int] {
  claim result.size == positions.size and every step, position in positions {
    if 0 <= position < track.size { result[step] == track[position].item }
  }

  positions.map(position => if 0 <= position < track.size { track[position].item } else { 0 })
}

// No chain has a largest jump below the bound, in whatever order it takes ties.
pub spec fn bounds_chains(
  bound: F64,
  track: [Stop],
  steps: Int,
  jump: pure fn(Int, Int) -> F64,
) -> Bool {
  bound >= 0.0 and every rival: List<Int> {
    if is_chain(rival, track, steps) { not stays_below(rival, bound, jump) }
  }
}

// No ordered chain has a largest jump below the bound.
pub spec fn bounds_ordered_chains(
  bound: F64,
  track: [Stop],
  steps: Int,
  jump: pure fn(Int, Int) -> F64,
) -> Bool {
  every rival: List<Int> {
    if is_ordered_chain(rival, track, steps) { not stays_below(rival, bound, jump) }
  }
}

// No varied chain has a largest jump below the bound.
pub spec fn bounds_varied_chains(
  bound: F64,
  track: [Stop],
  steps: Int,
  variety: Variety,
  jump: pure fn(Int, Int) -> F64,
) -> Bool {
  every rival: List<Int> {
    if is_varied_chain(rival, track, steps, variety) { not stays_below(rival, bound, jump) }
  }
}
