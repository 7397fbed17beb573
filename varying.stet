// Chooses a varied chain, when the one that would be chosen without limits isn't.

import ./learning { Search, spaced }
import ./prices { Prices }
import ./request { Request }
import ./search { Chain, Course, Pace, Role, largest_jump }
import ./sharing
import ./steadying
import ./track as tracks { Stop }
import ./variety { Variety, VarietyRefusal }

// No varied chain has a largest jump below lower_bound.
pub data Choice { chain: Chain, lower_bound: F64 }

// No chain at all may have a largest jump below the floor.
pub fn choose(
  floor: F64,
  track: [Stop],
  request: Request,
  variety: Variety,
  jump: pure fn(Int, Int) -> F64,
) -> Choice fails VarietyRefusal {
  whole = sharing.whole_course(track, request.steps)
  pace = tracks.pace_of(track, request.steps, jump)
  var effort = request.sharing_effort
  var search = Search(whole, F64.infinity(), track, variety, pace, jump)
  var positions = match search.find(edit effort, track, variety, jump) {
    :found(first) => first
    :impossible => fail :no_varied_chain
    :gave_up => fail :out_of_effort
  }

  lower_bound = lower(edit positions, floor, edit search, edit effort, track, variety, jump)
  even_out(edit positions, whole, edit effort, track, variety, pace, jump)

  // That let each leg jump as far as the whole chain does. If one needn't, the steps are shared out
  // again within the lowered jumps.
  while not request.waypoints.is_empty()
      and smooth_legs(edit positions, whole, edit effort, track, variety, pace, jump) {
    limits = steadying.largest_by_leg(positions, track, jump)
    even_out(edit positions, whole, edit effort, track, variety, pace, (from, to) => {
      size = jump(from, to)
      if size <= limits[track[to].leg] { size } else { F64.infinity() }
    })
  }

  Choice { chain: Chain { positions, largest_jump: largest_jump(positions, jump) }, lower_bound }
}

// Reroutes legs until none gets better, with its steps and the rest of the chain as they stand.
// Returns whether that lowered any leg's largest jump.
fn smooth_legs(
  edit positions: List<Int>,
  whole: Course,
  edit effort: Size,
  track: [Stop],
  variety: Variety,
  pace: Pace,
  jump: pure fn(Int, Int) -> F64,
) -> Bool {
  before = steadying.largest_by_leg(positions, track, jump)

  // A leg that's rerouted frees items and groups, which any other may want.
  var leg = 0, unsettled = before.size
  while unsettled > 0 and effort > 0 {
    has_changed = reroute(edit positions, leg, whole, edit effort, track, variety, pace, jump)
    unsettled = (if has_changed { before.size } else { unsettled }) - 1
    leg = (leg + 1) % before.size
  }

  steadying.largest_by_leg(positions, track, jump) != before
}

// Lowers one leg's largest jump and then evens it out, and returns whether it changed. The limits
// run through waypoints, so this searches the whole chain, with the other legs held where they are.
fn reroute(
  edit positions: List<Int>,
  leg: Int,
  whole: Course,
  edit effort: Size,
  track: [Stop],
  variety: Variety,
  pace: Pace,
  jump: pure fn(Int, Int) -> F64,
) -> Bool {
  held = copy positions
  course = Course { ..whole, roles: roles_around(leg, held, track) }
  var search = Search(course, F64.infinity(), track, variety, pace, (from, to) => {
    on_leg(from, to, leg, held, track, jump)
  })

  _ = lower(edit positions, 0.0, edit search, edit effort, track, variety, (from, to) => {
    on_leg(from, to, leg, held, track, jump)
  })

  even_out(edit positions, course, edit effort, track, variety, pace, (from, to) => {
    on_leg(from, to, leg, held, track, jump)
  })

  positions != held
}

// Leaves open the held stops of the other legs, and this leg's stops whose items they don't have.
fn roles_around(leg: Int, held: [Int], track: [Stop]) -> List<Role> {
  taken = Set.of(tracks.items_at(held.filter(position => track[position].leg != leg), track))
  List.filled_by(track.size, position => {
    stop = track[position]
    is_open = if stop.leg == leg { not taken.has(stop.item) } else { held.has(position) }
    if stop.is_anchor { Role.required } else if is_open { :optional } else { :closed }
  })
}

// Off the leg, the held jumps cost nothing and no others can be made.
fn on_leg(
  from: Int,
  to: Int,
  leg: Int,
  held: [Int],
  track: [Stop],
  jump: pure fn(Int, Int) -> F64,
) -> F64 {
  if track[to].leg == leg { return jump(from, to) }
  if held.find(from) is some(step) and held.get(step + 1) == to { 0.0 } else { F64.infinity() }
}

// Lowers a chain's largest jump as far as the floor, with up to half of the effort. Returns a lower
// bound, which the chain meets unless that ran out.
fn lower(
  edit positions: List<Int>,
  floor: F64,
  edit search: Search,
  edit effort: Size,
  track: [Stop],
  variety: Variety,
  jump: pure fn(Int, Int) -> F64,
) -> F64 {
  var share: Size = effort / 2
  effort -= share
  var has_run_out = false
  search.limit = largest_jump(positions, jump)
  while floor < search.limit {
    finding = search.find(edit share, track, variety, jump)
    has_run_out = finding is :gave_up
    :found(lowered) = finding else break
    positions = lowered
    search.limit = largest_jump(positions, jump)
  }

  effort += share
  if has_run_out { max(floor, search.floor()) } else { search.limit }
}

// Makes a chain evener and then steadier without a larger jump, with up to half of the effort.
fn even_out(
  edit positions: List<Int>,
  course: Course,
  edit effort: Size,
  track: [Stop],
  variety: Variety,
  pace: Pace,
  jump: pure fn(Int, Int) -> F64,
) {
  var share: Size = effort / 2
  effort -= share
  largest = largest_jump(positions, jump)
  prices = Prices(course, largest, track, pace, (a, b) => spaced(a, b, track, variety, jump))
  var search = Search(course, largest.nextafter(F64.infinity()), track, variety, pace, jump)
  search.budget = prices.of_chain(positions, jump)
  search.prices = prices

  while search.find(edit share, track, variety, jump) is :found(evener) {
    positions = evener
    search.budget = prices.of_chain(positions, jump)
  }

  effort += share
}
