// Replaces the skipped items in a finished chain, and leaves the rest where they are.

import ./request { Request }
import ./swapping { is_in_legs, with_best_substitute }
import ./track { Stop, items_on }
import ./variety { Variety }
import ./varying { is_varied_along }

// These aren't cases of Refusal, so that a program that skips nothing needn't match them.
pub type SkipRefusal =
  | unknown_item(Int)   // This is the lowest skipped item that doesn't exist.
  | required_item(Int)  // This is the first endpoint or waypoint that's skipped.
  | no_substitute(Int)  // This is the first skipped item in the chain that can't be replaced.

pub SkipRefusal is Shown {
  fn text(self) -> Text {
    match self {
      :unknown_item(item) => "there's no item {item} to skip"
      :required_item(item) => "the chain has to visit item {item}, but it's skipped"
      :no_substitute(item) => "item {item} is skipped, but nothing can take its place"
    }
  }
}

// Fails if one of these items couldn't be skipped in any chain.
pub fn check(skipped: [Int], request: Request, item_count: Size) fails SkipRefusal {
  claim if fails refusal { is_at_fault(refusal, skipped, request, item_count) }
  claim succeeds == every item in skipped { 0 <= item < item_count and not request.is_anchor(item) }

  if skipped.filter(item => not 0 <= item < item_count).min() is some(item) {
    fail :unknown_item(item)
  }

  if request.anchors().first_where(item => skipped.has(item)) is some(item) {
    fail :required_item(item)
  }
}

// Gives each skipped item's step to its best substitute. Substitutes for two steps may clash, so
// each is chosen for the chain as the steps before it have left it.
internal fn replace_all(
  chosen: [Int],
  skipped: [Int],
  track: [Stop],
  variety: Variety,
  jump: pure fn(Int, Int) -> F64,
) -> List<Int> fails SkipRefusal {
  proved require is_in_legs(track), is_varied_along(chosen, track, chosen.size - 1, variety)

  claim if succeeds {
    is_varied_along(result, track, chosen.size - 1, variety)
      and is_replaced(result, chosen.size, chosen, skipped, track)
  }

  claim if fails refusal {
    refusal is :no_substitute(item) and skipped.has(item) and items_on(chosen, track).has(item)
  }

  var positions = copy chosen
  for step, position in chosen {
    invariant is_varied_along(positions, track, chosen.size - 1, variety)
    invariant is_replaced(positions, step, chosen, skipped, track)

    item = track[position].item
    if not skipped.has(item) { continue }
    positions = with_best_substitute(step, positions, skipped, track, variety, jump)
      else fail :no_substitute(item)
  }

  positions
}

// The claims are written in these terms.

// The refusal is one that's found without a chain, and what it says is so.
pub spec fn is_at_fault(
  refusal: SkipRefusal,
  skipped: [Int],
  request: Request,
  item_count: Int,
) -> Bool {
  match refusal {
    :unknown_item(item) => skipped.has(item) and not 0 <= item < item_count
    :required_item(item) => skipped.has(item) and request.is_anchor(item)
    :no_substitute(_) => false
  }
}

// The rival has no skipped item, and has each of the chain's other items in the same place.
pub spec fn fills(rival: [Int], chain: [Int], skipped: [Int]) -> Bool {
  rival.size == chain.size and every step in 0..chain.size {
    not skipped.has(rival[step]) and (skipped.has(chain[step]) or rival[step] == chain[step])
  }
}

// No item before this step is skipped, and only skipped ones before it have changed.
pub spec fn is_replaced(
  positions: [Int],
  upto: Int,
  chosen: [Int],
  skipped: [Int],
  track: [Stop],
) -> Bool {
  positions.size == chosen.size and every step in 0..chosen.size {
    0 <= chosen[step] < track.size
      and 0 <= positions[step] < track.size
      and if step < upto and skipped.has(track[chosen[step]].item) {
        not skipped.has(track[positions[step]].item)
      } else {
        positions[step] == chosen[step]
      }
  }
}
