// Replaces the skipped items in a finished chain, and leaves the rest where they are.

import ./advice
import ./request { Request }
import ./track { Stop }
import ./variety { Variety }

// These aren't cases of Refusal, so that a program that skips nothing needn't match them.
pub type SkipRefusal =
  | unknown_item(Int)   // This is the lowest skipped item that doesn't exist.
  | required_item(Int)  // This is the first endpoint or waypoint that's skipped.
  | no_substitute(Int)  // This is the first skipped item in the chain that can't be replaced.

pub SkipRefusal is Shown {
  fn text(self) -> Text {
    match self {
      :unknown_item(item) => "there's no item {item} to skip"
      :required_item(item) => "the chain has to visit item {item}, but it's skipped"
      :no_substitute(item) => "item {item} is skipped, but nothing can take its place"
    }
  }
}

// Fails if one of these items couldn't be skipped in any chain.
pub fn check(skipped: [Int], request: Request, item_count: Size) fails SkipRefusal {
  if skipped.filter(item => not 0 <= item < item_count).min() is some(item) {
    fail :unknown_item(item)
  }

  if request.anchors().first_where(item => skipped.has(item)) is some(item) {
    fail :required_item(item)
  }
}

// Gives each skipped item's step to its best substitute. Substitutes for two steps may clash, so
// each is chosen for the chain as the steps before it have left it.
pub fn replace_all(
  chosen: [Int],
  skipped: [Int],
  track: [Stop],
  variety: Variety,
  jump: pure fn(Int, Int) -> F64,
) -> List<Int> fails SkipRefusal {
  var positions = copy chosen
  for step, position in chosen {
    item = track[position].item
    if not skipped.has(item) { continue }
    positions[step] = advice.best_substitute(step, positions, skipped, track, variety, jump)
      else fail :no_substitute(item)
  }

  positions
}
