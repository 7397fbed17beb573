// Replaces the skipped items in a finished chain, and leaves the rest where they are.

import ./chains { is_varied_chain, items_on }
import ./filling { can_fill, is_filling }
import ./request { Request }
import ./search { stays_below }
import ./swapping { with_best_substitute }
import ./track { Stop, is_in_legs }
import ./variety { Variety }

// These aren't cases of Refusal, so that a program that skips nothing needn't match them.
pub type SkipRefusal =
  | unknown_item(Int)      // This is the lowest skipped item that doesn't exist.
  | required_item(Int)     // This is the first endpoint or waypoint that's skipped.
  | no_substitute(Int)     // There's no filling. This item was the first to have no substitute.
  | out_of_filling_effort  // No filling was found, but more effort might find one.

pub SkipRefusal is Shown {
  fn text(self) -> Text {
    match self {
      :unknown_item(item) => "there's no item {item} to skip"
      :required_item(item) => "the chain has to visit item {item}, but it's skipped"
      :no_substitute(item) => "item {item} is skipped, but nothing can take its place"
      :out_of_filling_effort =>
        "the effort ran out before the skipped items were replaced, but more might find a way"
    }
  }
}

// Fails if one of these items couldn't be skipped in any chain.
pub fn check(skipped: [Int], request: Request, item_count: Size) fails SkipRefusal {
  claim if fails refusal { is_at_fault(refusal, skipped, request, item_count) }
  claim succeeds == every item in skipped { 0 <= item < item_count and not request.is_anchor(item) }

  if skipped.filter(item => not 0 <= item < item_count).min() is some(item) {
    fail :unknown_item(item)
  }

  if request.anchors().first_where(item => skipped.has(item)) is some(item) {
    fail :required_item(item)
  }
}

// Replaces the skipped items in turn, or if that fails, all at once.
internal fn replace_all(
  chosen: [Int],
  skipped: [Int],
  effort: Size,
  track: [Stop],
  variety: Variety,
  jump: pure fn(Int, Int) -> F64,
) -> List<Int> fails SkipRefusal {
  proved require is_in_legs(track), can_fill(chosen, skipped, track, variety)

  claim if succeeds { is_filling(result, chosen, skipped, track, variety) }
  claim if fails refusal {
    refusal is :out_of_filling_effort
      or (refusal is :no_substitute(item)
        and skipped.has(item)
        and items_on(chosen, track).has(item)
        and every rival: List<Int> {
          if is_filling(rival, chosen, skipped, track, variety) {
            not stays_below(rival, F64.infinity(), jump)
          }
        })
  }

  replace_in_turn(chosen, skipped, track, variety, jump) catch blocked {
    match filling.fill(chosen, skipped, effort, track, variety, jump) {
      :found(filled) => filled
      :impossible => fail blocked
      :gave_up => fail :out_of_filling_effort
    }
  }
}

// Gives each skipped item's step to its best substitute. Substitutes for two steps may clash, so
// each is chosen for the chain as the steps before it have left it.
fn replace_in_turn(
  chosen: [Int],
  skipped: [Int],
  track: [Stop],
  variety: Variety,
  jump: pure fn(Int, Int) -> F64,
) -> List<Int> fails SkipRefusal {
  proved require is_in_legs(track), is_varied_chain(chosen, track, chosen.size - 1, variety)

  claim if succeeds {
    is_varied_chain(result, track, chosen.size - 1, variety)
      and is_replaced(result, chosen.size, chosen, skipped, track)
  }

  claim if fails refusal {
    refusal is :no_substitute(item) and skipped.has(item) and items_on(chosen, track).has(item)
  }

  var positions = copy chosen
  for step, position in chosen {
    invariant is_varied_chain(positions, track, chosen.size - 1, variety)
    invariant is_replaced(positions, step, chosen, skipped, track)

    item = track[position].item
    if not skipped.has(item) { continue }
    positions = with_best_substitute(step, positions, skipped, track, variety, jump)
      else fail :no_substitute(item)
  }

  positions
}

// The claims are written in these terms.

// The refusal is one that's found without a chain, and what it says is so.
pub spec fn is_at_fault(
  refusal: SkipRefusal,
  skipped: [Int],
  request: Request,
  item_count: Int,
) -> Bool {
  match refusal {
    :unknown_item(item) => skipped.has(item) and not 0 <= item < item_count
    :required_item(item) => skipped.has(item) and request.is_anchor(item)
    :no_substitute(_) | :out_of_filling_effort => false
  }
}

// No item before this step is skipped, and only skipped ones before it have changed.
spec fn is_replaced(
  positions: [Int],
  upto: Int,
  chosen: [Int],
  skipped: [Int],
  track: [Stop],
) -> Bool {
  positions.size == chosen.size and every step in 0..chosen.size {
    0 <= chosen[step] < track.size
      and 0 <= positions[step] < track.size
      and if step < upto and skipped.has(track[chosen[step]].item) {
        not skipped.has(track[positions[step]].item)
      } else {
        positions[step] == chosen[step]
      }
  }
}
