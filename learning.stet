// Looks for a varied chain, with ties in any order. That's NP-hard, so the search goes depth first,
// back from the end, for as long as its effort lasts. At each dead end it learns which obstacles
// were to blame, and doesn't go there again while they're all in the way.

part proofs/learning

import ./chains { is_forward_jump, is_varied_chain, items_on, visits_anchors }
import ./courses { is_whole }
import ./effort { Finding, spend }
import ./obstacles { Obstacle, all_hold, crowding_out, obstacle_to, shortage }
import ./orders
import ./prices { Price, Prices, minus, plus, priceless }
import ./search { Course, Pace, cost_of_measuring, measure, stays_below }
import ./timetable { Timetable }
import ./track as tracks { Stop, is_tie, last_tied, repeats_only_across_legs }
import ./variety as varieties { Variety }
import ./walks { is_bounded, is_chain_of, may_land }
import ./windows { Window, are_windows, windows_on }

// What's learned of a course stays true from one chain to the next, as the limit only falls.
pub data Search {
  course: Course,  // This goes along the whole track.
  timetable: Timetable,
  pace: Pace,
  limit: F64,               // A chain's jumps have to be below this.
  limits: List<List<F64>>,  // These are the best that a walk can do.
  anchors: List<Int>,
  windows: List<Window>,  // Without these, it would only find at an anchor that it came too near.

  // If there are prices, a chain also has to cost less than the budget.
  prices: Prices? = none,
  budget: Price = priceless,

  // This tries the latest sources first, which makes a rough chain but seldom runs out of items.
  is_cautious: Bool = false,

  lessons: Map<(Int, Int), List<Lesson>> = Map(),  // These are by position and step.

  // Only these items are obstacles to themselves. Blaming every repeat would make a lesson for each
  // order of some duplicates, so the others may repeat until a walk gets through by doing so.
  contested: Set<Int> = Set(),
}

// If all of these obstacles come after a landing, a chain pays at least this much to get there.
// Without prices, no chain gets there at all.
pub data Lesson { obstacles: List<Obstacle>, least: Price = priceless }

// The search has one of these for each step that it has filled.
data Landing {
  position: Int,
  allowance: Price = priceless,  // Getting here has to cost less than this.
  untried: List<Source> = [],    // The most promising is last.

  // This holds of the sources that have been tried. Its obstacles count this landing's item.
  tried: Lesson = Lesson { obstacles: [] },
}

data Source { position: Int, size: F64, price: Price }

internal fn Search.new(
  course: Course,
  timetable: Timetable,
  limit: F64,
  track: [Stop],
  variety: Variety,
  pace: Pace,
  jump: pure fn(Int, Int) -> F64,
) -> Search {
  proved require can_search(course, track, variety), limit >= 0.0

  claim result.is_sound(track, variety, jump) and result.knows_truly(track, variety, jump)
  claim identical(result.course, course) and identical(result.timetable, timetable)
  claim result.limit == limit and result.prices is none
  claim terminates

  limits =
    walks.limits_of(course, timetable, limit, track, (a, b) => spaced(a, b, track, variety, jump))
  prove every rival: List<Int> {
    if is_solution(rival, course, timetable, track, variety) {
      is_bounded(rival, limits, course, jump)
    }
  } by {
    spacing_keeps_bounds(rival, limits, course, timetable, track, variety, jump)
  }

  (anchors, windows) = (tracks.anchors_on(track), windows_on(track, course.steps, variety))
  Search { course, timetable, pace, limit, limits, anchors, windows }
}

// A walk knows nothing of variety, except that these sizes keep a group from coming back to back.
pub fn spaced(
  from: Int,
  to: Int,
  track: [Stop],
  variety: Variety,
  jump: pure fn(Int, Int) -> F64,
) -> F64 {
  if variety.parts(track[from].item, track[to].item) { F64.infinity() } else { jump(from, to) }
}

// No varied chain has a largest jump below this.
pub fn Search.floor(self) -> F64 { @limits[@course.end][@course.steps] }

// Finds a varied chain that's below the limit and the budget.
internal fn Search.find(
  edit self,
  edit effort: Size,
  track: [Stop],
  variety: Variety,
  jump: pure fn(Int, Int) -> F64,
) -> Finding {
  proved require @is_sound(track, variety, jump)

  claim @is_sound(track, variety, jump) and effort <= old effort
  claim identical(self, Search { ..old self, lessons: @lessons, contested: @contested })
  claim if result is :found(positions) {
    is_solution(positions, @course, @timetable, track, variety)
      and stays_below(positions, @limit, jump)
      and effort < old effort
  }

  claim if (old self).knows_truly(track, variety, jump) { @knows_truly(track, variety, jump) }
  claim if (old self).knows_truly(track, variety, jump) and result is :impossible {
    bounds_solutions(@limit, @course, @timetable, track, variety, jump)
  }

  claim terminates

  if @floor() >= @limit { return :impossible }
  var step = Int(@course.steps)
  var items = List.filled(step + 1, track[@course.end].item)
  var path = List.filled(step + 1, Landing { position: 0 })
  path[step] = @land(@course.end, @budget, items[step..], edit effort, track, variety, jump)
  while effort > 0 and not path[@course.steps].untried.is_empty() {
    decreases effort
    invariant effort <= old effort
    invariant identical(self, Search { ..old self, lessons: @lessons, contested: @contested })
    invariant is_path(path, items, step, @limit, @course, @timetable, track, jump)
    invariant every at in step..items.size { variety.is_varied(items[at..]) }
    invariant if (old self).knows_truly(track, variety, jump) {
      @knows_truly(track, variety, jump) and every at in step..path.size {
        misses_none(path[at], at, @limit, @course, @timetable, track, variety, jump)
      }
    }

    spend(edit effort, @course.steps + cost_of_measuring)
    if step == 0 {
      repeat = last_repeat(items) else {
        positions = path.map(landing => landing.position)
        proof has_varied_items(positions, items, track, variety)
        return :found(positions)
      }

      @contested.add(items[repeat])
      step = repeat + 1
      continue
    }

    source = path[step].untried.last() else {
      // The landing after this one then tries it again, and finds the lesson.
      lesson = path[step].tried.past(items[step], variety)
      proof dead_end_is_true(
        path[step],
        lesson,
        step,
        @limit,
        @course,
        @timetable,
        track,
        variety,
        jump,
      )
      @lessons.get_or_insert((path[step].position, step), []).push(lesson)
      step += 1
      continue
    }

    (from, allowance) = (source.position, minus(path[step].allowance, source.price))
    (rest, blamed) = (items[step..], path[step].tried.obstacles)
    if @excuse(from, allowance, rest, blamed, edit effort, track, variety) is some(lesson) {
      proof excuse_is_true(lesson, from, step - 1, self, track, variety, jump)
      spec before = path[step]
      path[step].rule_out_last(lesson)
      proof still_misses_none(
        path[step],
        before,
        lesson,
        step,
        @limit,
        @course,
        @timetable,
        track,
        variety,
        jump,
      )
    } else {
      step -= 1
      items[step] = track[from].item
      proof varieties.stays_varied_before(step, items, variety)
      path[step] = @land(from, allowance, items[step..], edit effort, track, variety, jump)
    }
  }

  end = path[@course.steps]
  if not end.untried.is_empty() { return :gave_up }
  verdict = end.tried.past(track[@course.end].item, variety)
  if not verdict.obstacles.is_empty() { panic("nothing comes after the end") }
  proof dead_end_is_true(
    end, verdict, @course.steps, @limit, @course, @timetable, track, variety, jump,
  )
  :impossible
}

// Starts on a position, where the rest of the chain starts. It has no sources if counting shows
// that the limits can't be kept, which the search would take very long to learn.
fn Search.land(
  self,
  position: Int,
  allowance: Price,
  rest: [Int],
  edit effort: Size,
  track: [Stop],
  variety: Variety,
  jump: pure fn(Int, Int) -> F64,
) -> Landing {
  spec at = @course.steps + 1 - rest.size

  proved require @is_sound(track, variety, jump), may_land(position, @course)
  proved require 0 < rest.size <= @course.steps + 1, rest[0] == track[position].item

  claim result.position == position and effort <= old effort
  claim has_sources(result, at, @limit, @course, @timetable, track, jump)
  claim misses_none(result, at, @limit, @course, @timetable, track, variety, jump)

  anchors = @anchors.filter(anchor => anchor < position).map(anchor => track[anchor].item)
  if crowding_out(anchors, rest, variety) is some(obstacle) {
    prove every rival: List<Int> {
      if is_solution(rival, @course, @timetable, track, variety) {
        not meets(rival, position, at, [obstacle], at, track, variety)
      }
    } by {
      if rival[at] == position {
        knows_start(at, rival, @course, track)
        obstacles.barred_items_are_not_before(
          obstacle,
          anchors,
          items_on(rival, track),
          at,
          variety,
        )
      }
    }

    return Landing { position, tried: Lesson { obstacles: [obstacle] } }
  }

  // Besides enough items for every step, there have to be enough groups to fill one spacing.
  (step, stops) = (@course.steps + 1 - rest.size, track[..last_tied(position, track) + 1])
  for needed in [step, min(step - 1, variety.spacing) + 1] {
    invariant effort == old effort

    blamed = shortage(needed, stops, rest, variety) else continue
    prove every rival: List<Int> {
      if is_solution(rival, @course, @timetable, track, variety) {
        not meets(rival, position, at, blamed, at, track, variety)
      }
    } by {
      if rival[at] == position {
        knows_start(at, rival, @course, track)
        rival_is_sound(rival, @course, @timetable, track, variety)
        prove every earlier in 0..needed {
          stops[rival[earlier]].item == items_on(rival, track)[earlier]
        }

        prove obstacles.draws_on(stops, needed, items_on(rival, track), variety)
      }
    }

    spend(edit effort, stops.size * (@course.steps + cost_of_measuring))
    return Landing { position, tried: Lesson { obstacles: blamed } }
  }

  untried = @sources(position, rest, edit effort, track, variety, jump)
  Landing { position, allowance, untried }
}

// Returns the positions from which a walk can get here, where the rest of the chain starts.
fn Search.sources(
  self,
  to: Int,
  rest: [Int],
  edit effort: Size,
  track: [Stop],
  variety: Variety,
  jump: pure fn(Int, Int) -> F64,
) -> List<Source> {
  spec at = @course.steps + 1 - rest.size

  proved require @is_sound(track, variety, jump),
    may_land(to, @course),
    0 < rest.size <= @course.steps + 1

  claim every source in result {
    may_arrive(source.position, to, at, @limit, @course, @timetable, track, jump)
  }

  claim every rival: List<Int> {
    if at > 0
        and is_rival(rival, @limit, @course, @timetable, track, variety, jump)
        and rival[at] == to {
      any source in result { source.position == rival[at - 1] }
    }
  }

  claim effort <= old effort

  var sources = List<Source>()
  step = @course.steps - rest.size
  if step < 0 { return sources }
  for from in @course.earliest_source(to)..last_tied(to, track) + 1 {
    invariant effort <= old effort
    invariant every source in sources {
      may_arrive(source.position, to, at, @limit, @course, @timetable, track, jump)
    }

    invariant every done in 0..from {
      if may_arrive(done, to, at, @limit, @course, @timetable, track, jump)
          and @limits[done][step] < @limit
          and @windows[done].has(step) {
        any source in sources { source.position == done }
      }
    }

    spend(edit effort, 1)
    if from == to or @course.roles[from] is :closed or @timetable.shuts(from, step, @course.steps) {
      continue
    }

    if @limits[from][step] >= @limit or not @windows[from].has(step) { continue }
    spend(edit effort, cost_of_measuring)
    if measure(from, to, jump) is some(size) and size < @limit {
      price: Price = if @prices is some(prices) {
        prices.of_jump(size, to, step + 1)
      } else {
        (0, 0)
      }

      sources.push(Source { position: from, size, price })
    }
  }

  prove every rival: List<Int> {
    if at > 0
        and is_rival(rival, @limit, @course, @timetable, track, variety, jump)
        and rival[at] == to {
      any source in sources { source.position == rival[at - 1] }
    }
  } by {
    prove may_arrive(rival[step], to, at, @limit, @course, @timetable, track, jump)
    prove is_bounded(rival, @limits, @course, jump)
    prove @limits[rival[step]][step] < @limit
    prove is_varied_chain(rival, track, @course.steps, variety)
  }

  spend(edit effort, sources.size * (@course.steps + cost_of_measuring))

  // Of sources that promise as much, one from a rarer group leaves more room.
  sources.sort_by(source => {
    (from, item) = (source.position, track[source.position].item)
    (
      rest.has(item),
      if @is_cautious { -@pace.places[from] } else { 0.0 },
      plus(source.price, @least_price(from, step)),
      max(source.size, @limits[from][step]),
      if variety.group_of(item) is some(group) { variety.count_in(rest, group) } else { 0 },
      (@pace.places[from] - @pace.targets[step]).abs(),
    )
  })

  sources.reverse()
  sources
}

fn Search.least_price(self, position: Int, step: Int) -> Price {
  if @prices is some(prices) { prices.least[position][step] } else { (0, 0) }
}

// Returns why no chain can land here just before the rest, within the allowance, if that's known.
// The blamed obstacles are those that have already ruled out other ways of coming before the rest.
fn Search.excuse(
  self,
  position: Int,
  allowance: Price,
  rest: [Int],
  blamed: [Obstacle],
  edit effort: Size,
  track: [Stop],
  variety: Variety,
) -> Lesson? {
  proved require 0 <= position < track.size, rest.size <= @course.steps

  claim if result is some(lesson) {
    @is_excuse(lesson, position, @course.steps - rest.size, track, variety)
  } else {
    variety.has_room(track[position].item, [], rest)
  }

  claim effort <= old effort

  (item, step) = (track[position].item, @course.steps - rest.size)
  least = @least_price(position, step)
  if @prices is not none and least >= allowance { return Lesson { obstacles: [], least } }
  if obstacle_to(item, rest, variety) is some(obstacle) {
    // Blaming the obstacle would narrow what's learned, if this is a dead end without it.
    if not blamed.has(obstacle) and @lessons.get((position, step)) is some(lessons) {
      for lesson in reverse lessons {
        spend(edit effort, rest.size)
        if lesson.least >= allowance and lesson.obstacles.all(each => blamed.has(each)) {
          return lesson
        }
      }
    }

    return Lesson { obstacles: [obstacle] }
  }

  if @lessons.get((position, step)) is some(lessons) {
    for lesson in reverse lessons {
      spend(edit effort, rest.size)
      if lesson.least >= allowance and lesson.obstacles.all(each => each.is_in(rest, variety)) {
        return lesson
      }
    }
  }

  if @contested.has(item) and rest.has(item) { Lesson { obstacles: [:used(item)] } } else { none }
}

fn Landing.rule_out_last(edit self, lesson: Lesson) {
  claim @position == old @position
    and identical(@untried, (old @untried)[..(old @untried).size - 1])
  claim every obstacle in old @tried.obstacles { @tried.obstacles.has(obstacle) }
  claim every obstacle in lesson.obstacles { @tried.obstacles.has(obstacle) }

  source = @untried.pop() else panic("the lesson is about a source")
  for obstacle in lesson.obstacles { @tried.obstacles.push_unique(obstacle) }
  @tried.least = min(@tried.least, plus(lesson.least, source.price))
}

// If the rest starts with this item, returns the same lesson in terms of what comes after it.
fn Lesson.past(self, first: Int, variety: Variety) -> Lesson {
  claim make_up(@obstacles, result.obstacles, first, variety)

  Lesson { ..self, obstacles: @obstacles.filter_map(obstacle => obstacle.past(first, variety)) }
}

// Returns the last step whose item comes up again after it.
fn last_repeat(items: [Int]) -> Int? {
  claim if result is some(step) {
    0 <= step < items.size - 1
  } else {
    items.all_distinct(item => item)
  }

  for step in reverse 0..items.size {
    if items[step + 1..].has(items[step]) { return step }
  }

  none
}

// The claims are written in these terms.

pub spec fn can_search(course: Course, track: [Stop], variety: Variety) -> Bool {
  is_whole(course, track)
    and course.steps >= 1
    and repeats_only_across_legs(track)
    and variety.makes_sense()
}

// A solution is a varied chain that keeps to the course and the timetable.
pub spec fn is_solution(
  positions: [Int],
  course: Course,
  timetable: Timetable,
  track: [Stop],
  variety: Variety,
) -> Bool {
  is_chain_of(positions, course, track)
    and timetable.shuts_none(positions, course.steps)
    and variety.is_varied(items_on(positions, track))
}

// No solution has a largest jump below the bound.
pub spec fn bounds_solutions(
  bound: F64,
  course: Course,
  timetable: Timetable,
  track: [Stop],
  variety: Variety,
  jump: pure fn(Int, Int) -> F64,
) -> Bool {
  every rival: List<Int> {
    if is_solution(rival, course, timetable, track, variety) { not stays_below(rival, bound, jump) }
  }
}

pub spec fn Search.is_sound(
  self,
  track: [Stop],
  variety: Variety,
  jump: pure fn(Int, Int) -> F64,
) -> Bool {
  can_search(@course, track, variety)
    and @limit >= 0.0
    and are_anchors(@anchors, track)
    and are_windows(@windows, track, @course.steps, variety)
    and are_bounds(@limits, @limit, @course, @timetable, track, variety, jump)
}

// There are no prices, so each lesson is about chains that can't be.
pub spec fn Search.knows_truly(
  self,
  track: [Stop],
  variety: Variety,
  jump: pure fn(Int, Int) -> F64,
) -> Bool {
  @prices is none and are_true(@lessons, @limit, @course, @timetable, track, variety, jump)
}
