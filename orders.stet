// Lets the searches that keep to the track's order work on a chain that takes ties in another. An
// order says which of the track's positions stands at each place. Only tied stops change places, so
// each place keeps its leg and its progress.

import ./search { BadJump, Chain }
import ./track { Stop }

// Returns the track's order, except that the chain's own stops trade places to come as it takes
// them. In that order, the chain is at its own positions, sorted.
pub fn taken_by(positions: [Int], track: [Stop]) -> List<Int> {
  var order = List.filled_by(track.size, place => place)
  for step, place in positions.sorted() { order[place] = positions[step] }
  order
}

// Takes a chain of places in an order back to positions on the track.
pub fn restore(chain: Chain, order: [Int]) -> Chain {
  Chain { ..chain, positions: chain.positions.map(place => order[place]) }
}

pub fn restore_bad(bad: BadJump, order: [Int]) -> BadJump {
  BadJump { from: order[bad.from], to: order[bad.to] }
}
