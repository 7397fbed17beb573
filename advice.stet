// Says what else could go in a finished chain, and what's missing from it. A spare is a stop whose
// item the chain doesn't use, and that isn't skipped.

import ./chains { items_on }
import ./progress { shift_between }
import ./track { Stop, is_in_order, items_at, position_of }
import ./variety { Variety }

pub data Substitute {
  item: Int,
  larger_jump: F64,  // This is the larger of the two jumps that it would make with its neighbors.
}

// The jump that new material would help most: the largest, or of several, the emptiest.
pub data Gap {
  after: Int,  // This is the place in the chain that the jump leaves from.
  from: Int,
  to: Int,
  size: F64,

  // How many unused items already lie in the gap. If there are some, more steps may also close it.
  // A duplicate of an end doesn't count, and an item that's level with an end only counts if it
  // would split the gap into two smaller jumps. Nor does a skipped item, or one of a barred group.
  spare_items: Int,

  // The groups whose item, added in the gap, would break a limit on variety, in rising order.
  barred: List<Int> = [],
}

// Substitutes are ranked by their larger jump, their smaller one, and then how far they'd shift the
// step's progress.
data Offer { substitute: Substitute, smaller_jump: F64, shift: F64 }

// Returns the best substitutes for each step of a chain, best first. An anchor has none.
pub fn substitutes(
  positions: [Int],
  skipped: [Int],
  track: [Stop],
  limit: Size,
  variety: Variety,
  jump: pure fn(Int, Int) -> F64,
) -> List<List<Substitute>> {
  claim result.size == positions.size and every step, found in result {
    every substitute in found { fits(substitute, step, positions, track, jump) }
  }

  claim every step, found in result {
    every substitute in found {
      has_room(substitute.item, step, items_on(positions, track), variety)
    }
  }

  claim every found in result {
    every substitute in found { not skipped.has(substitute.item) }
  }

  items = items_at(positions, track)
  taken = unavailable_items(items, skipped)
  List.filled_by(positions.size, step => {
    substitutes_at(step, positions, items, taken, track, limit, variety, jump)
  })
}

// Returns the position of the best substitute for one step of a chain, if it has any.
internal fn best_substitute(
  step: Int,
  positions: [Int],
  skipped: [Int],
  track: [Stop],
  variety: Variety,
  jump: pure fn(Int, Int) -> F64,
) -> Int? {
  proved require is_in_order(track), every position in positions { 0 <= position < track.size }

  claim if result is some(spare) {
    0 <= spare < track.size
      and is_spare(track[spare].item, step, positions, track)
      and keeps_progress(track[spare], track[positions[step - 1]], track[positions[step + 1]])
      and has_room(track[spare].item, step, items_on(positions, track), variety)
      and not skipped.has(track[spare].item)
  }

  items = items_at(positions, track)
  ranked = substitutes_at(
    step,
    positions,
    items,
    unavailable_items(items, skipped),
    track,
    1,
    variety,
    jump,
  )
  best = try ranked.first()
  position_of(best.item, track[positions[step + 1]].leg, track)
}

// Returns the items that aren't spare.
fn unavailable_items(chain: [Int], skipped: [Int]) -> Set<Int> {
  var taken = Set.of(chain)
  taken.extend(skipped)
  taken
}

fn substitutes_at(
  step: Int,
  positions: [Int],
  items: [Int],
  taken: Set<Int>,
  track: [Stop],
  limit: Size,
  variety: Variety,
  jump: pure fn(Int, Int) -> F64,
) -> List<Substitute> {
  claim if every position in positions {
    0 <= position < track.size and taken.has(track[position].item)
  } {
    every substitute in result { fits(substitute, step, positions, track, jump) }
  }

  claim every substitute in result { has_room(substitute.item, step, items, variety) }
  claim every substitute in result { not taken.has(substitute.item) }

  if track[positions[step]].is_anchor { return [] }
  (before, here, after) = (positions[step - 1], positions[step], positions[step + 1])
  var offers = List<Offer>()
  for spare, stop in track {
    invariant if every position in positions {
      0 <= position < track.size and taken.has(track[position].item)
    } {
      every offer in offers { fits(offer.substitute, step, positions, track, jump) }
    }

    invariant every offer in offers { has_room(offer.substitute.item, step, items, variety) }
    invariant every offer in offers { not taken.has(offer.substitute.item) }

    if taken.has(stop.item) or not keeps_progress(stop, track[before], track[after]) { continue }
    if not variety.admits(stop.item, items[..step], items[step + 1..]) { continue }
    (into, onward) = (jump(before, spare), jump(spare, after))
    offers.push(Offer {
      substitute: Substitute { item: stop.item, larger_jump: max(into, onward) },
      smaller_jump: min(into, onward),
      shift: shift_between(track[here].progress, stop.progress),
    })
  }

  offers.sort_by(offer => (offer.substitute.larger_jump, offer.smaller_jump, offer.shift))
  offers.truncate(limit)
  offers.map(offer => offer.substitute)
}

// Says whether a chain could land on this stop between the other two, without its progress falling.
pub fn keeps_progress(stop: Stop, before: Stop, after: Stop) -> Bool {
  stop.leg == after.leg
    and (before.is_anchor or before.progress <= stop.progress)
    and stop.progress <= after.progress
}

pub fn widest_gap(
  positions: [Int],
  skipped: [Int],
  track: [Stop],
  variety: Variety,
  jump: pure fn(Int, Int) -> F64,
) -> Gap {
  claim 0 <= result.after < positions.size - 1
  claim result.from == track[positions[result.after]].item
    and result.to == track[positions[result.after + 1]].item
    and identical(result.size, jump(positions[result.after], positions[result.after + 1]))

  claim every after in 0..positions.size - 1 {
    not jump(positions[after], positions[after + 1]) > result.size
  }

  items = items_at(positions, track)
  taken = unavailable_items(items, skipped)
  spares = List.filled_by(track.size, at => at).filter(at => not taken.has(track[at].item))
  gaps = List.filled_by(positions.size - 1, after => {
    (from, to) = (positions[after], positions[after + 1])
    (behind, ahead) = (items[..after + 1], items[after + 1..])
    Gap {
      after,
      from: track[from].item,
      to: track[to].item,
      size: jump(from, to),
      spare_items: spares.count(spare => {
        lies_in(spare, from, to, track, jump) and variety.admits(track[spare].item, behind, ahead)
      }),
      barred: variety.barred(items, after + 1),
    }
  })

  gaps.min_by(gap => (-gap.size, gap.spare_items)) else panic("a chain has at least one step")
}

// Says whether a spare lies in a jump. One that's like an end does nothing to fill it, and one
// that's level with an end only does if it splits it into two smaller jumps.
fn lies_in(spare: Int, from: Int, to: Int, track: [Stop], jump: pure fn(Int, Int) -> F64) -> Bool {
  if not keeps_progress(track[spare], track[from], track[to]) { return false }
  if are_alike(from, spare, jump) or are_alike(spare, to, jump) { return false }

  // A waypoint has progress 1 on the leg that it ends, but the next leg starts from 0.
  start = if track[from].is_anchor { 0.0 } else { track[from].progress }
  start < track[spare].progress < track[to].progress
    or (jump(from, spare) < jump(from, to) and jump(spare, to) < jump(from, to))
}

fn are_alike(a: Int, b: Int, jump: pure fn(Int, Int) -> F64) -> Bool {
  jump(a, b) == 0.0 and jump(b, a) == 0.0
}

// The claims are written in these terms.

pub spec fn fits(
  substitute: Substitute,
  step: Int,
  positions: [Int],
  track: [Stop],
  jump: pure fn(Int, Int) -> F64,
) -> Bool {
  is_spare(substitute.item, step, positions, track) and any spare in 0..track.size {
    track[spare].item == substitute.item
      and identical(
        substitute.larger_jump,
        max(jump(positions[step - 1], spare), jump(spare, positions[step + 1])),
      )
  }
}

// The item is unused and its progress is between this step's neighbors', and the step isn't on an
// anchor.
pub spec fn is_spare(item: Int, step: Int, positions: [Int], track: [Stop]) -> Bool {
  0 < step < positions.size - 1
    and (every position in positions {
      0 <= position < track.size and track[position].item != item
    })
    and not track[positions[step]].is_anchor
    and any stop in track {
      stop.item == item
        and keeps_progress(stop, track[positions[step - 1]], track[positions[step + 1]])
    }
}

// The item can take this step's place without breaking a limit on variety.
pub spec fn has_room(item: Int, step: Int, items: [Int], variety: Variety) -> Bool {
  0 <= step < items.size and variety.has_room(item, items[..step], items[step + 1..])
}
