// Looks for a varied chain, with ties in any order. That's NP-hard, so the search goes depth first,
// back from the end, for as long as its effort lasts. At each dead end it learns which obstacles
// were to blame, and doesn't go there again while they're all in the way.

import ./obstacles { Obstacle, crowding_out, obstacle_to, shortage }
import ./search { Course, Pace, cost_of_measuring, measure }
import ./track { Stop, last_tied }
import ./variety { Variety }
import ./walks

pub type Finding = found(List<Int>) | impossible | gave_up

// What's known of a course stays true from one search to the next, as long as the limit never
// rises.
pub data Search {
  course: Course,
  anchors: List<Int>,
  limits: List<List<F64>>,  // These are the best that a walk can do.

  // These are by position and step.
  lessons: Map<(Int, Int), List<Lesson>> = Map(),

  // Only these items are obstacles to themselves. Blaming every repeat would make a lesson for each
  // order of some duplicates, so the others may repeat until a walk gets through by doing so.
  contested: Set<Int> = Set(),
}

// No chain lands here if all of these obstacles come after it.
data Lesson { obstacles: List<Obstacle> }

// The search has one of these for each step that it has filled.
data Landing {
  position: Int,
  untried: List<Source> = [],      // The most promising is last.
  obstacles: List<Obstacle> = [],  // These have ruled out the other sources.
}

data Source { position: Int, size: F64 }

pub fn Search.new(
  course: Course,
  limit: F64,
  track: [Stop],
  variety: Variety,
  jump: pure fn(Int, Int) -> F64,
) -> Search {
  // A walk knows nothing of variety, except that it can keep a group from coming back to back.
  limits = walks.limits_of(course, limit, track, (from, to) => {
    if variety.parts(track[from].item, track[to].item) { F64.infinity() } else { jump(from, to) }
  })

  anchors = List.filled_by(track.size, at => at).filter(at => track[at].is_anchor)
  Search { course, anchors, limits }
}

// No varied chain has a largest jump below this.
pub fn Search.floor(self) -> F64 { @limits[@course.end - @course.start][@course.steps] }

// Finds a varied chain whose jumps are all below the limit.
pub fn Search.find_below(
  edit self,
  limit: F64,
  edit effort: Size,
  track: [Stop],
  variety: Variety,
  pace: Pace,
  jump: pure fn(Int, Int) -> F64,
) -> Finding {
  if @floor() >= limit { return :impossible }
  var step = Int(@course.steps)
  var items = List.filled(step + 1, track[@course.end].item)
  end = @land(@course.end, items[step..], limit, edit effort, track, variety, pace, jump)
  if end.untried.is_empty() { return :impossible }
  var path = List.filled(step, Landing { position: @course.start }) + [end]
  while effort > 0 {
    spend(edit effort, @course.steps + cost_of_measuring)
    if step == 0 {
      repeat = last_repeat(items) else return :found(path.map(landing => landing.position))
      @contested.add(items[repeat])
      step = repeat + 1
      continue
    }

    source = path[step].untried.last() else {
      lesson = path[step].lesson(items[step], variety)
      if step == @course.steps {
        if not lesson.obstacles.is_empty() { panic("nothing comes after the end") }
        return :impossible
      }

      // The landing after this one then tries it again, and finds the lesson.
      @lessons.get_or_insert((path[step].position, step), []).push(lesson)
      step += 1
      continue
    }

    from = source.position
    if @excuse(from, items[step..], edit effort, track, variety) is some(lesson) {
      _ = path[step].untried.pop()
      for obstacle in lesson.obstacles { path[step].obstacles.push_unique(obstacle) }
    } else {
      step -= 1
      items[step] = track[from].item
      path[step] = @land(from, items[step..], limit, edit effort, track, variety, pace, jump)
    }
  }

  :gave_up
}

// Starts on a position, where the rest of the chain starts. It has no sources if counting shows
// that the limits can't be kept, which the search would take very long to learn.
fn Search.land(
  self,
  position: Int,
  rest: [Int],
  limit: F64,
  edit effort: Size,
  track: [Stop],
  variety: Variety,
  pace: Pace,
  jump: pure fn(Int, Int) -> F64,
) -> Landing {
  anchors = @anchors.filter(anchor => anchor < position).map(anchor => track[anchor].item)
  if crowding_out(anchors, rest, variety) is some(obstacle) {
    return Landing { position, obstacles: [obstacle] }
  }

  // Besides enough items for every step, there have to be enough groups to fill one spacing.
  (step, stops) = (@course.steps + 1 - rest.size, track[..last_tied(position, track) + 1])
  for needed in [step, min(step - 1, variety.spacing) + 1] {
    obstacles = shortage(needed, stops, rest, variety) else continue
    spend(edit effort, stops.size * (@course.steps + cost_of_measuring))
    return Landing { position, obstacles }
  }

  Landing {
    position,
    untried: @sources(position, rest, limit, edit effort, track, variety, pace, jump),
  }
}

// Returns the positions from which a walk can get here, where the rest of the chain starts.
fn Search.sources(
  self,
  to: Int,
  rest: [Int],
  limit: F64,
  edit effort: Size,
  track: [Stop],
  variety: Variety,
  pace: Pace,
  jump: pure fn(Int, Int) -> F64,
) -> List<Source> {
  var sources = List<Source>()
  step = @course.steps - rest.size
  if step < 0 { return sources }
  for from in @course.earliest_source(to)..last_tied(to, track) + 1 {
    spend(edit effort, 1)
    if from == to or @course.roles[from] is :closed { continue }
    if @limits[from - @course.start][step] >= limit { continue }
    spend(edit effort, cost_of_measuring)
    if measure(from, to, jump) is some(size) and size < limit {
      sources.push(Source { position: from, size })
    }
  }

  spend(edit effort, sources.size * (@course.steps + cost_of_measuring))

  // Of sources that promise the same largest jump, one from a rarer group leaves more room.
  sources.sort_by(source => {
    (from, item) = (source.position, track[source.position].item)
    (
      not rest.has(item),
      -max(source.size, @limits[from - @course.start][step]),
      if variety.group_of(item) is some(group) { -variety.count_in(rest, group) } else { 0 },
      -(pace.places[from] - pace.targets[step]).abs(),
    )
  })

  sources
}

// Returns why no chain can land here just before the rest, if that's known.
fn Search.excuse(
  self,
  position: Int,
  rest: [Int],
  edit effort: Size,
  track: [Stop],
  variety: Variety,
) -> Lesson? {
  item = track[position].item
  if obstacle_to(item, rest, variety) is some(obstacle) { return Lesson { obstacles: [obstacle] } }
  if @lessons.get((position, @course.steps - rest.size)) is some(lessons) {
    for lesson in reverse lessons {
      spend(edit effort, rest.size)
      if lesson.obstacles.all(obstacle => obstacle.is_in(rest, variety)) { return lesson }
    }
  }

  if @contested.has(item) and rest.has(item) { Lesson { obstacles: [:used(item)] } } else { none }
}

// Returns what a landing on this item has shown, once it has no source left.
fn Landing.lesson(self, item: Int, variety: Variety) -> Lesson {
  Lesson { obstacles: @obstacles.filter_map(obstacle => obstacle.past(item, variety)) }
}

// Returns the last step whose item comes up again after it.
fn last_repeat(items: [Int]) -> Int? {
  for step in reverse 0..items.size {
    if items[step + 1..].has(items[step]) { return step }
  }

  none
}

// The last thing that's paid for may cost more than is left.
fn spend(edit effort: Size, cost: Size) { effort = max(effort - cost, 0) }
