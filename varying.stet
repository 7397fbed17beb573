// Chooses a varied chain, when the one that would be chosen without limits isn't.

import ./learning { Search, spaced }
import ./prices { Prices }
import ./request { Request }
import ./search { Chain, Course, Pace, largest_jump }
import ./sharing
import ./track as tracks { Stop }
import ./variety { Variety, VarietyRefusal }

// No varied chain has a largest jump below lower_bound.
pub data Choice { chain: Chain, lower_bound: F64 }

// No chain at all may have a largest jump below the floor.
pub fn choose(
  floor: F64,
  track: [Stop],
  request: Request,
  variety: Variety,
  jump: pure fn(Int, Int) -> F64,
) -> Choice fails VarietyRefusal {
  whole = sharing.whole_course(track, request.steps)
  pace = tracks.pace_of(track, request.steps, jump)
  var effort = request.sharing_effort
  var search = Search(whole, F64.infinity(), track, variety, pace, jump)
  var positions = match search.find(edit effort, track, variety, jump) {
    :found(first) => first
    :impossible => fail :no_varied_chain
    :gave_up => fail :out_of_effort
  }

  lower_bound = lower(edit positions, floor, edit search, edit effort, track, variety, jump)
  _ = even_out(edit positions, whole, edit effort, track, variety, pace, jump)
  Choice { chain: Chain { positions, largest_jump: largest_jump(positions, jump) }, lower_bound }
}

// Lowers a chain's largest jump as far as the floor, with up to half of the effort. Returns a lower
// bound, which the chain meets unless that ran out.
fn lower(
  edit positions: List<Int>,
  floor: F64,
  edit search: Search,
  edit effort: Size,
  track: [Stop],
  variety: Variety,
  jump: pure fn(Int, Int) -> F64,
) -> F64 {
  var share: Size = effort / 2
  effort -= share
  var has_run_out = false
  search.limit = largest_jump(positions, jump)
  while floor < search.limit {
    finding = search.find(edit share, track, variety, jump)
    has_run_out = finding is :gave_up
    :found(lowered) = finding else break
    positions = lowered
    search.limit = largest_jump(positions, jump)
  }

  effort += share
  if has_run_out { max(floor, search.floor()) } else { search.limit }
}

// Makes a chain evener and then steadier without a larger jump, with up to half of the effort.
// Returns whether it did.
fn even_out(
  edit positions: List<Int>,
  course: Course,
  edit effort: Size,
  track: [Stop],
  variety: Variety,
  pace: Pace,
  jump: pure fn(Int, Int) -> F64,
) -> Bool {
  var share: Size = effort / 2
  effort -= share
  largest = largest_jump(positions, jump)
  prices = Prices(course, largest, track, pace, (a, b) => spaced(a, b, track, variety, jump))
  var search = Search(course, largest.nextafter(F64.infinity()), track, variety, pace, jump)
  search.budget = prices.of_chain(positions, jump)
  search.prices = prices

  var has_changed = false
  while search.find(edit share, track, variety, jump) is :found(evener) {
    (positions, has_changed) = (evener, true)
    search.budget = prices.of_chain(positions, jump)
  }

  effort += share
  has_changed
}
