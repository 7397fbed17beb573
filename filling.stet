// Fills the positions of a chain's skipped items all at once. That's the search for a varied chain,
// on a course that holds each of the other items at its step.

part proofs/filling

import ./learning { Finding, is_varied_chain }
import ./search { Course, stays_below }
import ./sharing
import ./track as tracks { Stop, items_on, repeats_only_across_legs }
import ./variety as varieties { Variety }
import ./varying { is_varied_along }

// This stands for a step that's to be filled. No item has this index, so it has no group.
const vacant = -1

// Looks for the smoothest filling, and then the evenest and the steadiest.
internal fn fill(
  chosen: [Int],
  skipped: [Int],
  effort: Size,
  track: [Stop],
  variety: Variety,
  jump: pure fn(Int, Int) -> F64,
) -> Finding {
  proved require can_fill(chosen, skipped, track, variety)

  claim if result is :found(positions) { is_filling(positions, chosen, skipped, track, variety) }
  claim if result is :impossible {
    every rival: List<Int> {
      if is_filling(rival, chosen, skipped, track, variety) {
        not stays_below(rival, F64.infinity(), jump)
      }
    }
  }

  claim terminates

  barred = barred_by(tracks.items_at(chosen, track), skipped, track, variety)
  course = Course { ..sharing.whole_course(track, chosen.size - 1), barred }
  prove every rival: List<Int> {
    is_filling(rival, chosen, skipped, track, variety)
      == is_varied_chain(rival, course, track, variety)
  } by {
    fillings_are_on_course(rival, course, chosen, skipped, track, variety)
  }

  varying.best_on(course, effort, track, variety, jump)
}

// Returns a table whose [position][step] says whether the items that stay keep a filling from
// landing there.
fn barred_by(items: [Int], skipped: [Int], track: [Stop], variety: Variety) -> List<List<Bool>> {
  claim if variety.makes_sense() and every item in items { item >= 0 } {
    is_table(result, items, skipped, track, variety)
  }

  held = items.map(item => if skipped.has(item) { vacant } else { item })
  prove held == held_of(items, skipped)
  taken = Set.of(items + skipped)
  track.map(stop => List.filled_by(held.size, step => {
    if held[step] != vacant { return stop.item != held[step] }
    taken.has(stop.item) or not variety.admits(stop.item, held[..step], held[step + 1..])
  }))
}

// The claims are written in these terms.

pub spec fn can_fill(chosen: [Int], skipped: [Int], track: [Stop], variety: Variety) -> Bool {
  chosen.size >= 2
    and repeats_only_across_legs(track)
    and variety.makes_sense()
    and is_varied_along(chosen, track, chosen.size - 1, variety)
    and (every stop in track { stop.item >= 0 })
    and not skipped.has(track[0].item)
    and not skipped.has(track[track.size - 1].item)
}

pub spec fn is_filling(
  positions: [Int],
  chosen: [Int],
  skipped: [Int],
  track: [Stop],
  variety: Variety,
) -> Bool {
  is_varied_along(positions, track, chosen.size - 1, variety)
    and fills(items_on(positions, track), items_on(chosen, track), skipped)
}

// The rival has no skipped item, and has each of the chain's other items in the same place.
pub spec fn fills(rival: [Int], chain: [Int], skipped: [Int]) -> Bool {
  rival.size == chain.size and every step in 0..chain.size {
    not skipped.has(rival[step]) and (skipped.has(chain[step]) or rival[step] == chain[step])
  }
}
