// Prices chains by their evenness and then their steadiness, for the search among varied ones.

import ./search { Course, Pace, scale_of, squared }
import ./timetable { Timetable }
import ./track { Stop, last_tied }

// A sum of squared jumps, and a sum of squared differences from the pace. Unlike a Cost, both are
// whole numbers, as that search adds up one chain from both ends and has to get the same total.
pub type Price = (i128, i128)

// This is more than any chain that fits in memory can cost.
pub const priceless: Price = (1 << 125, 0)

pub data Prices {
  scale: F64,
  pace: Pace,

  // [position][step] is the least price at which a walk can reach that position in exactly
  // that many steps.
  least: List<List<Price>> = [],
}

// Prices the chains that jump no further than this, on a course along the whole track.
pub fn Prices.new(
  course: Course,
  timetable: Timetable,
  largest_jump: F64,
  track: [Stop],
  pace: Pace,
  jump: pure fn(Int, Int) -> F64,
) -> Prices {
  var prices = Prices { scale: scale_of(largest_jump, pace), pace }, first = 0
  while first <= course.end {
    decreases course.end + 1 - first

    last = last_tied(first, track)
    for to in first..last + 1 {
      prices.add_row(to, first, course, timetable, largest_jump, jump)
    }

    if first < last {
      prices.go_round(first, last, course, timetable, largest_jump, jump)
    }

    first = last + 1
  }

  prices
}

// Adds a position's prices for arriving from before the first one that it ties with.
fn Prices.add_row(
  edit self,
  to: Int,
  first_tied: Int,
  course: Course,
  timetable: Timetable,
  largest_jump: F64,
  jump: pure fn(Int, Int) -> F64,
) {
  var row = List.filled(course.steps + 1, priceless)
  if to == 0 { row[0] = (0, 0) }
  for from in course.earliest_source(to)..first_tied {
    if course.roles[from] is :closed { continue }
    size = jump(from, to)
    if size > largest_jump { continue }
    (source, added) = (@least[from], squared(size, @scale))
    for step in 1..row.size {
      row[step] = min(row[step], plus(source[step - 1], (added, 0)))
    }
  }

  for step in 1..row.size {
    if timetable.shuts(to, step, course.steps) { row[step] = priceless }
    row[step].1 += @unsteadiness(to, step)
  }

  @least.push(row)
}

// Lowers the prices of these tied positions wherever it's cheaper to arrive from another of them.
fn Prices.go_round(
  edit self,
  first: Int,
  last: Int,
  course: Course,
  timetable: Timetable,
  largest_jump: F64,
  jump: pure fn(Int, Int) -> F64,
) {
  open = List
    .filled_by(last + 1 - first, at => first + at)
    .filter(position => course.roles[position] is not :closed)

  for step in 1..course.steps + 1 {
    landing: Price = (0, @unsteadiness(first, step))
    sources = open.map(from => (plus(@least[from][step - 1], landing), from)).sorted()
    for to in open {
      if timetable.shuts(to, step, course.steps) { continue }
      edit best = @least[to][step]
      for (price, from) in sources {
        if price >= best { break }
        if from == to { continue }
        size = jump(from, to)
        if size <= largest_jump { best = min(best, plus(price, (squared(size, @scale), 0))) }
      }
    }
  }
}

// Returns the price of a jump of this size that lands on the position at this step.
pub fn Prices.of_jump(self, size: F64, to: Int, step: Int) -> Price {
  (squared(size, @scale), @unsteadiness(to, step))
}

pub fn Prices.of_chain(self, positions: [Int], jump: pure fn(Int, Int) -> F64) -> Price {
  var total: Price = (0, 0)
  for step in 1..positions.size {
    total = plus(total, @of_jump(jump(positions[step - 1], positions[step]), positions[step], step))
  }

  total
}

fn Prices.unsteadiness(self, position: Int, step: Int) -> i128 {
  squared((@pace.places[position] - @pace.targets[step]).abs(), 1.0)
}

pub fn plus(a: Price, b: Price) -> Price { (a.0 + b.0, a.1 + b.1) }

pub fn minus(a: Price, b: Price) -> Price { (a.0 - b.0, a.1 - b.1) }
