// Chooses a varied chain, when the one that would be chosen without limits isn't.

import ./learning { Search }
import ./request { Request }
import ./search { Chain, Course, Pace, largest_jump }
import ./sharing
import ./track as tracks { Stop }
import ./variety { Variety, VarietyRefusal }

// No varied chain has a largest jump below lower_bound.
pub data Choice { chain: Chain, lower_bound: F64 }

// No chain at all may have a largest jump below the floor.
pub fn choose(
  floor: F64,
  track: [Stop],
  request: Request,
  variety: Variety,
  jump: pure fn(Int, Int) -> F64,
) -> Choice fails VarietyRefusal {
  pace = tracks.pace_of(track, request.steps, jump)
  var effort = request.sharing_effort
  var search =
    Search(sharing.whole_course(track, request.steps), F64.infinity(), track, variety, jump)
  first = match search.find_below(F64.infinity(), edit effort, track, variety, pace, jump) {
    :found(positions) => positions
    :impossible => fail :no_varied_chain
    :gave_up => fail :out_of_effort
  }

  lower(first, floor, edit search, edit effort, track, variety, pace, jump)
}

// Lowers a chain's largest jump for as long as the search finds a way to, down to the floor.
fn lower(
  first: [Int],
  floor: F64,
  edit search: Search,
  edit effort: Size,
  track: [Stop],
  variety: Variety,
  pace: Pace,
  jump: pure fn(Int, Int) -> F64,
) -> Choice {
  var chain = Chain { positions: first, largest_jump: largest_jump(first, jump) }
  while floor < chain.largest_jump {
    match search.find_below(chain.largest_jump, edit effort, track, variety, pace, jump) {
      :found(positions) => chain = Chain { positions, largest_jump: largest_jump(positions, jump) }
      :impossible => break
      :gave_up => return Choice { chain, lower_bound: max(floor, search.floor()) }
    }
  }

  Choice { chain, lower_bound: chain.largest_jump }
}
