// Keeps a chain from repeating an item. An item that's eligible for several legs has a stop on each
// of them, so the best chain along the track may land on it twice. One leg then has to give it up.

import ./search { Chain, Course, Role, best_chain }
import ./track { Stop }

// Two positions in a chain that have the same item. The keeper would miss it more than the loser.
data Contest { keeper: Int, loser: Int }

// Returns a smooth chain along the whole track that repeats no item. The track has to have enough
// different items for the steps, and there has to be a step for each leg.
pub fn share_out(track: [Stop], steps: Size, jump: pure fn(Int, Int) -> F64) -> Chain {
  roles = track.map(stop => if stop.is_anchor { Role.required } else { Role.optional })
  var course = Course { roles, start: 0, end: track.size - 1, steps }
  loop {
    // An item's stop is only closed while another of its stops is open.
    chain = best_chain(course, jump) else panic("there are enough open stops for the steps")
    contests = contests_in(chain.positions, track, jump)
    if contests.is_empty() { return chain }
    for contest in contests { course.roles[contest.loser] = :closed }
  }
}

fn contests_in(positions: [Int], track: [Stop], jump: pure fn(Int, Int) -> F64) -> List<Contest> {
  var contests = List<Contest>()
  for later in 0..positions.size {
    for earlier in 0..later {
      if track[positions[earlier]].item != track[positions[later]].item { continue }
      contests.push(
        if need(positions, earlier, jump) >= need(positions, later, jump) {
          Contest { keeper: positions[earlier], loser: positions[later] }
        } else {
          Contest { keeper: positions[later], loser: positions[earlier] }
        }
      )
    }
  }

  contests
}

// Estimates how much a chain would miss the item at this step, by the jump that it would leave. An
// endpoint or a waypoint has only one stop, so a contested item has a neighbor on each side.
fn need(positions: [Int], step: Int, jump: pure fn(Int, Int) -> F64) -> F64 {
  jump(positions[step - 1], positions[step + 1])
}
