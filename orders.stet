// Lets the searches that keep to the track's order work on a chain that takes ties in another. An
// order says which of the track's positions stands at each place. Only tied stops change places, so
// each place keeps its leg and its progress.

part proofs/orders

import ./chains {
  is_chain, is_forward_jump, is_ordered_chain, is_ordered_jump, is_rising, repeats_nothing,
}
import ./search { BadJump, Chain }
import ./track { Stop, is_tie, repeats_only_across_legs }

// Returns the track's order, except that the chain's own stops trade places to come as it takes
// them. In that order, the chain is at its own positions, sorted.
internal fn own_order(positions: [Int], track: [Stop]) -> List<Int> {
  proved require moves_forward(positions, track), repeats_nothing(positions, track)

  claim is_order(result, track)
  claim every place, position in result { position == place or positions.has(position) }
  claim if is_rising(positions, 0, positions.size - 1) {
    every place, position in result { position == place }
  }

  places = positions.sorted()
  proof sorting_keeps_levels(positions, places, track)
  var order = List.filled_by(track.size, place => place)
  for step, place in places {
    invariant every done in 0..step { order[places[done]] == positions[done] }
    invariant every other in 0..track.size { order[other] == other or places[..step].has(other) }

    order[place] = positions[step]
  }

  order
}

// Returns the track with its stops in this order.
internal fn arrange(track: [Stop], order: [Int]) -> List<Stop> {
  proved require is_order(order, track)

  claim is_arranged(result, track, order)
  claim if repeats_only_across_legs(track) { repeats_only_across_legs(result) }

  order.map(position => track[position])
}

// Takes a chain of places in an order back to positions on the track.
pub fn restore(chain: Chain, order: [Int]) -> Chain {
  Chain { ..chain, positions: chain.positions.map(place => order[place]) }
}

pub fn restore_bad(bad: BadJump, order: [Int]) -> BadJump {
  BadJump { from: order[bad.from], to: order[bad.to] }
}

// The claims are written in these terms.

pub spec fn moves_forward(positions: [Int], track: [Stop]) -> Bool {
  (every position in positions { 0 <= position < track.size })
    and every step in 0..positions.size - 1 {
      is_forward_jump(positions[step], positions[step + 1], track)
    }
}

// Each position has one place, which is its own or one that it ties with.
pub spec fn is_order(order: [Int], track: [Stop]) -> Bool {
  order.size == track.size
    and order.all_distinct(position => position)
    and every place, position in order { is_level(place, position, track) }
}

pub spec fn is_level(a: Int, b: Int, track: [Stop]) -> Bool {
  a == b or is_tie(a, b, track) or is_tie(b, a, track)
}

pub spec fn is_arranged(arranged: [Stop], track: [Stop], order: [Int]) -> Bool {
  arranged.size == track.size == order.size and every place, position in order {
    0 <= position < track.size
      and arranged[place].item == track[position].item
      and arranged[place].is_anchor == track[place].is_anchor
  }
}
