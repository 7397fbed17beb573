// Chooses a varied chain, when the one that would be chosen without limits isn't.

import ./chains { bounds_varied_chains, is_varied_chain }
import ./courses { roles_on, whole_course }
import ./effort { Finding, lend }
import ./learning { Search, bounds_solutions, can_search, is_solution, spaced }
import ./pace { pace_of }
import ./prices { Prices }
import ./request { Request }
import ./search { Course, Pace, Role, largest_jump }
import ./steadying
import ./timetable { Timetable, always_open }
import ./track as tracks { Stop, has_ends, repeats_only_across_legs }
import ./variety { Variety, VarietyRefusal }
import ./windows

// No varied chain has a largest jump below lower_bound.
pub data Choice { positions: List<Int>, lower_bound: F64 }

// Returns the smoothest varied chain, or the best that it found if the effort ran out. The floor is
// the lower bound without limits.
internal fn choose(
  floor: F64,
  track: [Stop],
  request: Request,
  variety: Variety,
  jump: pure fn(Int, Int) -> F64,
) -> Choice fails VarietyRefusal {
  proved require request.steps >= 1,
    has_ends(track),
    repeats_only_across_legs(track),
    variety.makes_sense()

  claim if succeeds {
    is_varied_chain(result.positions, track, request.steps, variety)
  }

  claim if succeeds and floor >= 0.0 { result.lower_bound >= 0.0 }
  claim if succeeds and bounds_varied_chains(floor, track, request.steps, variety, jump) {
    bounds_varied_chains(result.lower_bound, track, request.steps, variety, jump)
  }

  claim if fails refusal {
    refusal is :out_of_effort
      or (refusal is :no_varied_chain
        and bounds_varied_chains(F64.infinity(), track, request.steps, variety, jump))
  }

  claim terminates

  if windows.are_anchors_crowded(track, request.steps, variety) { fail :no_varied_chain }

  whole = whole_course(track, request.steps)
  pace = pace_of(track, request.steps, jump)
  prove every rival: List<Int> {
    is_varied_chain(rival, track, request.steps, variety)
      == is_solution(rival, whole, always_open, track, variety)
  }

  var effort = request.sharing_effort
  (finding, lower_bound) =
    best_on(whole, always_open, floor, edit effort, track, variety, pace, jump)
  var positions = match finding {
    :found(best) => best
    :impossible => fail :no_varied_chain
    :gave_up => fail :out_of_effort
  }

  prove if bounds_varied_chains(floor, track, request.steps, variety, jump) {
    bounds_varied_chains(lower_bound, track, request.steps, variety, jump)
  } by {
    prove bounds_solutions(floor, whole, always_open, track, variety, jump)
  }

  // That let each leg jump as far as the whole chain does. If one needn't, the steps are shared out
  // again within the lowered jumps.
  while not request.waypoints.is_empty()
      and smooth_legs(edit positions, whole, edit effort, track, variety, pace, jump) {
    decreases effort
    invariant is_varied_chain(positions, track, request.steps, variety)

    limits = steadying.largest_by_leg(positions, track, jump)
    even_out(edit positions, whole, always_open, edit effort, track, variety, pace, (from, to) => {
      size = jump(from, to)
      if size <= limits[track[to].leg] { size } else { F64.infinity() }
    })
  }

  Choice { positions, lower_bound }
}

// Looks for the course's smoothest varied chain, and then the evenest and the steadiest. It takes
// the chain as a whole, and not leg by leg. The floor is a lower bound that's known already, and
// this also returns the best one that it can show.
internal fn best_on(
  course: Course,
  timetable: Timetable,
  floor: F64,
  edit effort: Size,
  track: [Stop],
  variety: Variety,
  pace: Pace,
  jump: pure fn(Int, Int) -> F64,
) -> (Finding, F64) {
  proved require can_search(course, track, variety)

  claim if result.0 is :found(positions) {
    is_solution(positions, course, timetable, track, variety)
  }

  claim if result.0 is :impossible {
    bounds_solutions(F64.infinity(), course, timetable, track, variety, jump)
  }

  claim if floor >= 0.0 { result.1 >= 0.0 }
  claim if bounds_solutions(floor, course, timetable, track, variety, jump) {
    bounds_solutions(result.1, course, timetable, track, variety, jump)
  }

  claim terminates

  var search = Search(course, timetable, F64.infinity(), track, variety, pace, jump)
  finding = find_any(edit search, edit effort, track, variety, jump)
  :found(first) = finding else return (finding, floor)

  var positions = first
  lower_bound =
    lower_by_search(edit positions, floor, edit search, edit effort, track, variety, jump)
  even_out(edit positions, course, timetable, edit effort, track, variety, pace, jump)
  (:found(positions), lower_bound)
}

// Finds a first chain. Aiming for a smooth one can leave the search with too many steps among a few
// groups, so that only gets half of the effort.
fn find_any(
  edit search: Search,
  edit effort: Size,
  track: [Stop],
  variety: Variety,
  jump: pure fn(Int, Int) -> F64,
) -> Finding {
  proved require search.is_sound(track, variety, jump), search.knows_truly(track, variety, jump)

  claim search.is_sound(track, variety, jump) and search.knows_truly(track, variety, jump)
  claim identical(search.course, (old search).course)
    and identical(search.timetable, (old search).timetable)
    and search.limit == (old search).limit
  claim if result is :found(positions) {
    is_solution(positions, search.course, search.timetable, track, variety)
  }

  claim if result is :impossible {
    bounds_solutions(search.limit, search.course, search.timetable, track, variety, jump)
  }

  claim terminates

  finding = lend(:smaller_half, edit effort, lent => search.find(edit lent, track, variety, jump))
  if finding is not :gave_up { return finding }

  search.is_cautious = true
  cautious = search.find(edit effort, track, variety, jump)
  search.is_cautious = false
  cautious
}

// Reroutes legs until none gets better, with its steps and the rest of the chain as they stand.
// Returns whether that lowered any leg's largest jump.
fn smooth_legs(
  edit positions: List<Int>,
  whole: Course,
  edit effort: Size,
  track: [Stop],
  variety: Variety,
  pace: Pace,
  jump: pure fn(Int, Int) -> F64,
) -> Bool {
  proved require can_search(whole, track, variety),
    is_varied_chain(positions, track, whole.steps, variety)

  claim is_varied_chain(positions, track, whole.steps, variety)
  claim effort + (if result { 1 } else { 0 }) <= old effort
  claim terminates

  (held, legs) = (copy positions, track[track.size - 1].leg + 1)

  // A leg that's rerouted frees items and groups, which any other may want.
  var leg = 0, unsettled = legs
  while unsettled > 0 and effort > 0 {
    decreases (effort, unsettled)
    invariant is_varied_chain(positions, track, whole.steps, variety)
    invariant effort + (if positions != held { 1 } else { 0 }) <= old effort

    has_changed = reroute(edit positions, leg, whole, edit effort, track, variety, pace, jump)
    unsettled = (if has_changed { legs } else { unsettled }) - 1
    leg = (leg + 1) % legs
  }

  positions != held and steadying.has_smaller_leg(positions, held, track, jump)
}

// Lowers one leg's largest jump and then evens it out, and returns whether it changed. The limits
// run through waypoints, so this searches the whole chain, with the other legs held where they are.
fn reroute(
  edit positions: List<Int>,
  leg: Int,
  whole: Course,
  edit effort: Size,
  track: [Stop],
  variety: Variety,
  pace: Pace,
  jump: pure fn(Int, Int) -> F64,
) -> Bool {
  proved require can_search(whole, track, variety),
    is_varied_chain(positions, track, whole.steps, variety)

  claim is_varied_chain(positions, track, whole.steps, variety)
  claim effort + (if result { 1 } else { 0 }) <= old effort
  claim terminates

  held = copy positions
  course = Course { ..whole, roles: roles_around(leg, held, track) }
  var search = Search(course, always_open, F64.infinity(), track, variety, pace, (from, to) => {
    on_leg(from, to, leg, held, track, jump)
  })

  _ = lower_by_search(edit positions, 0.0, edit search, edit effort, track, variety, (from, to) => {
    on_leg(from, to, leg, held, track, jump)
  })

  even_out(edit positions, course, always_open, edit effort, track, variety, pace, (from, to) => {
    on_leg(from, to, leg, held, track, jump)
  })

  positions != held
}

// Leaves open the held stops of the other legs, and this leg's stops whose items they don't have.
fn roles_around(leg: Int, held: [Int], track: [Stop]) -> List<Role> {
  taken = Set.of(tracks.items_at(held.filter(position => track[position].leg != leg), track))
  roles_on(track, position => {
    if track[position].leg == leg {
      not taken.has(track[position].item)
    } else {
      held.has(position)
    }
  })
}

// Off the leg, the held jumps cost nothing and no others can be made.
fn on_leg(
  from: Int,
  to: Int,
  leg: Int,
  held: [Int],
  track: [Stop],
  jump: pure fn(Int, Int) -> F64,
) -> F64 {
  if track[to].leg == leg { return jump(from, to) }
  if held.find(from) is some(step) and held.get(step + 1) == to { 0.0 } else { F64.infinity() }
}

// Lowers a chain's largest jump as far as the floor, with up to half of the effort. Returns a lower
// bound, which the chain meets unless that ran out.
fn lower_by_search(
  edit positions: List<Int>,
  floor: F64,
  edit search: Search,
  edit effort: Size,
  track: [Stop],
  variety: Variety,
  jump: pure fn(Int, Int) -> F64,
) -> F64 {
  proved require search.is_sound(track, variety, jump), search.knows_truly(track, variety, jump)
  proved require search.limit == F64.infinity(),
    is_varied_chain(positions, track, search.course.steps, variety)

  claim is_varied_chain(positions, track, (old search).course.steps, variety)
  claim positions == old positions
    or is_solution(positions, (old search).course, (old search).timetable, track, variety)
  claim if floor >= 0.0 { result >= 0.0 }
  claim if bounds_solutions(
    floor,
    (old search).course,
    (old search).timetable,
    track,
    variety,
    jump,
  ) {
    bounds_solutions(result, (old search).course, (old search).timetable, track, variety, jump)
  }

  claim effort + (if positions != old positions { 1 } else { 0 }) <= old effort
  claim terminates

  spec (course, timetable) = (search.course, search.timetable)
  search.limit = largest_jump(positions, jump)
  var lower_bound = floor
  if search.floor() > floor { lower_bound = search.floor() }
  lend(:smaller_half, edit effort, lent => {
    spec (before, given) = (positions, lent)
    while lower_bound < search.limit {
      decreases lent
      invariant search.is_sound(track, variety, jump) and search.knows_truly(track, variety, jump)
      invariant identical(search.course, course) and identical(search.timetable, timetable)
      invariant is_varied_chain(positions, track, course.steps, variety)
      invariant positions == before or is_solution(positions, course, timetable, track, variety)
      invariant lent + (if positions != before { 1 } else { 0 }) <= given

      match search.find(edit lent, track, variety, jump) {
        :found(lowered) => (positions, search.limit) = (lowered, largest_jump(lowered, jump))
        :impossible => {
          lower_bound = search.limit
          break
        }
        :gave_up => break
      }
    }
  })

  lower_bound
}

// Makes a chain evener and then steadier without a larger jump, with up to half of the effort.
fn even_out(
  edit positions: List<Int>,
  course: Course,
  timetable: Timetable,
  edit effort: Size,
  track: [Stop],
  variety: Variety,
  pace: Pace,
  jump: pure fn(Int, Int) -> F64,
) {
  proved require can_search(course, track, variety),
    is_varied_chain(positions, track, course.steps, variety)

  claim is_varied_chain(positions, track, course.steps, variety)
  claim positions == old positions or is_solution(positions, course, timetable, track, variety)
  claim effort + (if positions != old positions { 1 } else { 0 }) <= old effort
  claim terminates

  largest = largest_jump(positions, jump)
  prices =
    Prices(course, timetable, largest, track, pace, (a, b) => spaced(a, b, track, variety, jump))
  var search =
    Search(course, timetable, largest.nextafter(F64.infinity()), track, variety, pace, jump)
  search.budget = prices.of_chain(positions, jump)
  search.prices = prices

  lend(:smaller_half, edit effort, lent => {
    spec (before, given) = (positions, lent)
    while search.find(edit lent, track, variety, jump) is :found(evener) {
      decreases lent
      invariant search.is_sound(track, variety, jump)
      invariant identical(search.course, course) and identical(search.timetable, timetable)
      invariant is_varied_chain(positions, track, course.steps, variety)
      invariant positions == before or is_solution(positions, course, timetable, track, variety)
      invariant lent + (if positions != before { 1 } else { 0 }) <= given

      positions = evener
      search.budget = prices.of_chain(positions, jump)
    }
  })
}
