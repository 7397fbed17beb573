// Looks for a varied chain, with ties in any order. That's NP-hard, so the search goes depth first,
// back from the end, for as long as its effort lasts. At each dead end it learns which obstacles
// were to blame, and doesn't go there again while they're all in the way.

import ./obstacles { Obstacle, crowding_out, obstacle_to, shortage }
import ./prices { Price, Prices, minus, plus, priceless }
import ./search { Course, Pace, cost_of_measuring, measure }
import ./track { Stop, last_tied }
import ./variety { Variety }
import ./walks

pub type Finding = found(List<Int>) | impossible | gave_up

// What's learned of a course stays true from one chain to the next, as the limit only falls.
pub data Search {
  course: Course,
  pace: Pace,
  limit: F64,               // A chain's jumps have to be below this.
  limits: List<List<F64>>,  // These are the best that a walk can do.
  anchors: List<Int>,

  // If there are prices, a chain also has to cost less than the budget.
  prices: Prices? = none,
  budget: Price = priceless,

  lessons: Map<(Int, Int), List<Lesson>> = Map(),  // These are by position and step.

  // Only these items are obstacles to themselves. Blaming every repeat would make a lesson for each
  // order of some duplicates, so the others may repeat until a walk gets through by doing so.
  contested: Set<Int> = Set(),
}

// If all of these obstacles come after a landing, a chain pays at least this much to get there.
// Without prices, no chain gets there at all.
data Lesson { obstacles: List<Obstacle>, least: Price = priceless }

// The search has one of these for each step that it has filled.
data Landing {
  position: Int,
  allowance: Price = priceless,  // Getting here has to cost less than this.
  untried: List<Source> = [],    // The most promising is last.

  // This holds of the sources that have been tried. Its obstacles count this landing's item.
  tried: Lesson = Lesson { obstacles: [] },
}

data Source { position: Int, size: F64, price: Price }

pub fn Search.new(
  course: Course,
  limit: F64,
  track: [Stop],
  variety: Variety,
  pace: Pace,
  jump: pure fn(Int, Int) -> F64,
) -> Search {
  limits = walks.limits_of(course, limit, track, (a, b) => spaced(a, b, track, variety, jump))
  anchors = List.filled_by(track.size, at => at).filter(at => track[at].is_anchor)
  Search { course, pace, limit, limits, anchors }
}

// A walk knows nothing of variety, except that these sizes keep a group from coming back to back.
pub fn spaced(
  from: Int,
  to: Int,
  track: [Stop],
  variety: Variety,
  jump: pure fn(Int, Int) -> F64,
) -> F64 {
  if variety.parts(track[from].item, track[to].item) { F64.infinity() } else { jump(from, to) }
}

// No varied chain has a largest jump below this.
pub fn Search.floor(self) -> F64 { @limits[@course.end - @course.start][@course.steps] }

// Finds a varied chain that's below the limit and the budget.
pub fn Search.find(
  edit self,
  edit effort: Size,
  track: [Stop],
  variety: Variety,
  jump: pure fn(Int, Int) -> F64,
) -> Finding {
  if @floor() >= @limit { return :impossible }
  var step = Int(@course.steps)
  var items = List.filled(step + 1, track[@course.end].item)
  end = @land(@course.end, @budget, items[step..], edit effort, track, variety, jump)
  if end.untried.is_empty() { return :impossible }
  var path = List.filled(step, Landing { position: @course.start }) + [end]
  while effort > 0 {
    spend(edit effort, @course.steps + cost_of_measuring)
    if step == 0 {
      repeat = last_repeat(items) else return :found(path.map(landing => landing.position))
      @contested.add(items[repeat])
      step = repeat + 1
      continue
    }

    source = path[step].untried.last() else {
      lesson = path[step].tried.past(items[step], variety)
      if step == @course.steps {
        if not lesson.obstacles.is_empty() { panic("nothing comes after the end") }
        return :impossible
      }

      // The landing after this one then tries it again, and finds the lesson.
      @lessons.get_or_insert((path[step].position, step), []).push(lesson)
      step += 1
      continue
    }

    (from, allowance) = (source.position, minus(path[step].allowance, source.price))
    if @excuse(from, allowance, items[step..], edit effort, track, variety) is some(lesson) {
      path[step].rule_out_last(lesson)
    } else {
      step -= 1
      items[step] = track[from].item
      path[step] = @land(from, allowance, items[step..], edit effort, track, variety, jump)
    }
  }

  :gave_up
}

// Starts on a position, where the rest of the chain starts. It has no sources if counting shows
// that the limits can't be kept, which the search would take very long to learn.
fn Search.land(
  self,
  position: Int,
  allowance: Price,
  rest: [Int],
  edit effort: Size,
  track: [Stop],
  variety: Variety,
  jump: pure fn(Int, Int) -> F64,
) -> Landing {
  anchors = @anchors.filter(anchor => anchor < position).map(anchor => track[anchor].item)
  if crowding_out(anchors, rest, variety) is some(obstacle) {
    return Landing { position, tried: Lesson { obstacles: [obstacle] } }
  }

  // Besides enough items for every step, there have to be enough groups to fill one spacing.
  (step, stops) = (@course.steps + 1 - rest.size, track[..last_tied(position, track) + 1])
  for needed in [step, min(step - 1, variety.spacing) + 1] {
    obstacles = shortage(needed, stops, rest, variety) else continue
    spend(edit effort, stops.size * (@course.steps + cost_of_measuring))
    return Landing { position, tried: Lesson { obstacles } }
  }

  untried = @sources(position, rest, edit effort, track, variety, jump)
  Landing { position, allowance, untried }
}

// Returns the positions from which a walk can get here, where the rest of the chain starts.
fn Search.sources(
  self,
  to: Int,
  rest: [Int],
  edit effort: Size,
  track: [Stop],
  variety: Variety,
  jump: pure fn(Int, Int) -> F64,
) -> List<Source> {
  var sources = List<Source>()
  step = @course.steps - rest.size
  if step < 0 { return sources }
  for from in @course.earliest_source(to)..last_tied(to, track) + 1 {
    spend(edit effort, 1)
    if from == to or @course.roles[from] is :closed { continue }
    if @limits[from - @course.start][step] >= @limit { continue }
    spend(edit effort, cost_of_measuring)
    if measure(from, to, jump) is some(size) and size < @limit {
      price: Price = if @prices is some(prices) {
        prices.of_jump(size, to, step + 1)
      } else {
        (0, 0)
      }

      sources.push(Source { position: from, size, price })
    }
  }

  spend(edit effort, sources.size * (@course.steps + cost_of_measuring))

  // Of sources that promise as much, one from a rarer group leaves more room.
  sources.sort_by(source => {
    (from, item) = (source.position, track[source.position].item)
    (
      rest.has(item),
      plus(source.price, @least_price(from, step)),
      max(source.size, @limits[from - @course.start][step]),
      if variety.group_of(item) is some(group) { variety.count_in(rest, group) } else { 0 },
      (@pace.places[from] - @pace.targets[step]).abs(),
    )
  })

  sources.reverse()
  sources
}

fn Search.least_price(self, position: Int, step: Int) -> Price {
  if @prices is some(prices) { prices.least[position - @course.start][step] } else { (0, 0) }
}

// Returns why no chain can land here just before the rest, within the allowance, if that's known.
fn Search.excuse(
  self,
  position: Int,
  allowance: Price,
  rest: [Int],
  edit effort: Size,
  track: [Stop],
  variety: Variety,
) -> Lesson? {
  (item, step) = (track[position].item, @course.steps - rest.size)
  least = @least_price(position, step)
  if @prices is not none and least >= allowance { return Lesson { obstacles: [], least } }
  if obstacle_to(item, rest, variety) is some(obstacle) { return Lesson { obstacles: [obstacle] } }
  if @lessons.get((position, step)) is some(lessons) {
    for lesson in reverse lessons {
      spend(edit effort, rest.size)
      if lesson.least >= allowance and lesson.obstacles.all(each => each.is_in(rest, variety)) {
        return lesson
      }
    }
  }

  if @contested.has(item) and rest.has(item) { Lesson { obstacles: [:used(item)] } } else { none }
}

fn Landing.rule_out_last(edit self, lesson: Lesson) {
  source = @untried.pop() else panic("the lesson is about a source")
  for obstacle in lesson.obstacles { @tried.obstacles.push_unique(obstacle) }
  @tried.least = min(@tried.least, plus(lesson.least, source.price))
}

// If the rest starts with this item, returns the same lesson in terms of what comes after it.
fn Lesson.past(self, first: Int, variety: Variety) -> Lesson {
  Lesson { ..self, obstacles: @obstacles.filter_map(obstacle => obstacle.past(first, variety)) }
}

// Returns the last step whose item comes up again after it.
fn last_repeat(items: [Int]) -> Int? {
  for step in reverse 0..items.size {
    if items[step + 1..].has(items[step]) { return step }
  }

  none
}

// The last thing that's paid for may cost more than is left.
fn spend(edit effort: Size, cost: Size) { effort = max(effort - cost, 0) }
