// Swaps substitutes into a finished chain, one at a time.

part proofs/swapping

import ./advice
import ./chains { is_chain, is_forward_jump, is_varied_chain, items_on, visits_anchors }
import ./legs
import ./search { largest_jump }
import ./track { Stop, is_in_legs }
import ./variety { Variety }

// Returns the chain with this step's best substitute in its place, if it has any.
internal fn with_best_substitute(
  step: Int,
  positions: [Int],
  skipped: [Int],
  track: [Stop],
  variety: Variety,
  jump: pure fn(Int, Int) -> F64,
) -> List<Int>? {
  proved require is_in_legs(track), is_varied_chain(positions, track, positions.size - 1, variety)

  claim if result is some(swapped) {
    is_varied_chain(swapped, track, positions.size - 1, variety)
      and 0 <= step < positions.size
      and swapped == positions.with_item_at(step, swapped[step])
      and not skipped.has(track[swapped[step]].item)
  }

  spare = try advice.best_substitute(step, positions, skipped, track, variety, jump)
  proof swap_keeps_chain(step, spare, positions, track)
  proof swap_stays_varied(step, spare, positions, track, variety)
  var swapped = copy positions
  swapped[step] = spare
  swapped
}

// Swaps in substitutes for as long as one lowers the chain's largest jump. That costs no effort.
internal fn lower_by_swaps(
  edit positions: List<Int>,
  track: [Stop],
  variety: Variety,
  jump: pure fn(Int, Int) -> F64,
) {
  spec steps = (old positions).size - 1

  proved require is_in_legs(track), is_varied_chain(positions, track, steps, variety)

  claim is_varied_chain(positions, track, steps, variety)
  claim terminates

  while lowered_once(positions, track, variety, jump) is some(lowered) {
    decreases legs.order_of(largest_jump(positions, jump))
    invariant is_varied_chain(positions, track, steps, variety)

    positions = lowered
  }
}

// Returns the chain with a substitute that lowers its largest jump, if any does.
fn lowered_once(
  positions: [Int],
  track: [Stop],
  variety: Variety,
  jump: pure fn(Int, Int) -> F64,
) -> List<Int>? {
  proved require is_in_legs(track), is_varied_chain(positions, track, positions.size - 1, variety)

  claim if result is some(swapped) { is_varied_chain(swapped, track, positions.size - 1, variety) }
  claim if result is some(swapped) { largest_jump(swapped, jump) < largest_jump(positions, jump) }

  largest = largest_jump(positions, jump)
  for step in 1..positions.size - 1 {
    if largest_jump(positions[step - 1..step + 2], jump) < largest { continue }
    swapped = with_best_substitute(step, positions, [], track, variety, jump) else continue
    if largest_jump(swapped, jump) < largest { return swapped }
  }

  none
}
