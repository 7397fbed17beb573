// Chooses a chain through a row of positions. It knows nothing of items or progress: each jump is
// to a later position, and each position's role says whether a chain must, may or can't land there.

part proofs/search

pub type Role = required | optional | closed

// The chains that go from start to end in exactly this many steps. Roles are indexed by position.
pub data Course { roles: List<Role>, start: Size, end: Size, steps: Size }
  where start <= end < roles.size and roles[start] is :required

// The size of the jump between these two positions was negative, infinite or not a number.
pub data BadJump { from: Int, to: Int }

// A perfectly steady chain would land, at each step, on a position whose place is that step's
// target.
pub data Pace { places: List<F64>, targets: List<F64> }

pub data Chain { positions: List<Int>, largest_jump: F64 }

// Marks a position that no chain reaches in some number of steps. No real jump is this large.
const unreachable = F64.infinity()

// A sum of squared jumps. It's a wide integer because in a float, the square of one huge jump
// would swallow the others, and they wouldn't be evened out.
pub type Roughness = i128

// Chains with the same largest jump are ranked by their roughness, and then their unsteadiness.
pub type Cost = (Roughness, F64)

// Jumps are squared in units of this much of their scale, which is about the largest one.
const units_in_scale = 1 << 48

// Like unreachable, this is more than any chain that fits in memory can have.
const too_costly: Cost = (1 << 126, 0.0)

// Measuring a pair of items is taken to cost as much as trying it at this many steps.
pub const cost_of_measuring = 50

// Returns the size of a jump, or none if it's negative, infinite or not a number.
pub fn measure(from: Int, to: Int, jump: pure fn(Int, Int) -> F64) -> F64? {
  size = jump(from, to)
  if 0.0 <= size < F64.infinity() { size } else { none }
}

// Returns a chain whose largest jump is as small as it can be, or none if the course has no chain.
// Of those chains, it has the least sum of squared jumps, and of those, it keeps closest to any
// pace.
//
// That takes two passes. One pass can't do both, since the way to a position that has the smallest
// largest jump needn't be the evenest one once a larger jump comes after it.
pub fn best_chain(course: Course, pace: Pace?, jump: pure fn(Int, Int) -> F64) -> Chain? {
  claim if succeeds and result is some(chain) {
    course.allows(chain.positions)
      and stays_within(chain.positions, chain.largest_jump, jump)
      and chain.largest_jump >= 0.0
  }

  claim if succeeds {
    every rival: List<Int> {
      if course.allows(rival) {
        result is some(chain) and not stays_below(rival, chain.largest_jump, jump)
      }
    }
  }

  claim if succeeds {
    every to in course.start..course.end + 1 {
      every from in course.start..to {
        if course.allows_jump(from, to) { measure(from, to, jump) is not none }
      }
    }
  }

  claim if fails bad { bad.is_real(course.roles.size, jump) }
  claim terminates

  limits = jump_limits(course, jump)
  largest_jump = limits[course.end - course.start][course.steps]
  prove every rival: List<Int> {
    if course.allows(rival) {
      largest_jump < unreachable and not stays_below(rival, largest_jump, jump)
    }
  } by {
    limits_bound_chain(course, limits, rival, course.steps, largest_jump, jump)
    limits_bound_chain(course, limits, rival, course.steps, unreachable, jump)
  }

  if largest_jump == unreachable { return none }
  costs = least_costs(narrowed(course, limits, largest_jump, jump), largest_jump, pace, jump)
  scale = scale_of(largest_jump, pace)

  // Walk back from the end, through positions that the start can reach within the limit.
  var positions = List.filled(course.steps + 1, Int(course.end))
  for step in reverse 0..course.steps {
    invariant positions.size == course.steps + 1 and positions[course.steps] == course.end
    invariant course.start <= positions[step] <= course.end
    invariant limits[positions[step] - course.start][step] <= largest_jump
    invariant every at in step..course.steps {
      course.allows_jump(positions[at], positions[at + 1])
        and is_within(positions[at], positions[at + 1], largest_jump, jump)
    }

    to = positions[step + 1]
    var chosen: Int? = none, least = too_costly
    for from in course.earliest_source(to)..to {
      invariant if chosen is some(source) {
        course.allows_jump(source, to)
          and is_within(source, to, largest_jump, jump)
          and limits[source - course.start][step] <= largest_jump
      }

      if limits[from - course.start][step] > largest_jump { continue }
      if measure(from, to, jump) is some(size) and size <= largest_jump {
        total = rougher(costs[from - course.start][step], squared(size, scale))
        if chosen is none or total < least { (chosen, least) = (from, total) }
      }
    }

    positions[step] = chosen else panic("some jump gave this position its limit")
  }

  Chain { positions, largest_jump }
}

pub fn largest_jump(positions: [Int], jump: pure fn(Int, Int) -> F64) -> F64 {
  claim result >= 0.0 and not stays_below(positions, result, jump)
  claim every step in 0..positions.size - 1 {
    if measure(positions[step], positions[step + 1], jump) is some(size) { size <= result }
  }

  claim every limit: F64 {
    if limit >= 0.0 and stays_within(positions, limit, jump) { result <= limit }
  }

  var largest = 0.0
  for step in 1..positions.size {
    invariant every limit: F64 {
      if limit >= 0.0 and stays_within(positions, limit, jump) { largest <= limit }
    }

    size = jump(positions[step - 1], positions[step])
    if size > largest { largest = size }
  }

  largest
}

// Returns the cost that the search gives these positions. Its units depend on the largest jump, so
// it only compares chains for which that's the same.
pub fn cost_of(
  positions: [Int],
  largest_jump: F64,
  pace: Pace?,
  jump: pure fn(Int, Int) -> F64,
) -> Cost {
  claim not result.1 < 0.0

  scale = scale_of(largest_jump, pace)
  var cost: Cost = (0, 0.0)
  for step in 1..positions.size {
    cost.0 += squared(jump(positions[step - 1], positions[step]), scale)
    cost.1 += unsteadiness(positions[step], step, pace)
  }

  cost
}

// Returns the earliest position that can jump here without passing a required one. Nothing can jump
// to a closed position, so that gives itself.
pub fn Course.earliest_source(self, to: Int) -> Int {
  require @start <= to <= @end

  claim @start <= result <= to
  claim every from in @start..to {
    @allows_jump(from, to) == (result <= from and @roles[from] is not :closed)
  }

  if to == @start or @roles[to] is :closed { return to }
  var from = to - 1
  while from > @start and @roles[from] is not :required { from -= 1 }
  from
}

// Returns a table whose [position - start][step] is the smallest largest jump with which the start
// can reach that position in exactly that many steps.
//
// Steps are the inner loop, so that each pair is measured once and no distance has to be stored.
fn jump_limits(course: Course, jump: pure fn(Int, Int) -> F64) -> List<List<F64>> {
  claim if succeeds {
    result.size == course.end + 1 - course.start and are_limits(course, result, jump)
  }

  var limits = List<List<F64>>()
  for to in course.start..course.end + 1 {
    invariant limits.size == to - course.start and are_limits(course, limits, jump)

    var row = List.filled(course.steps + 1, unreachable)
    if to == course.start { row[0] = 0.0 }
    for from in course.earliest_source(to)..to {
      invariant is_row(course, row, to)
      invariant every source in course.start..from {
        if course.allows_jump(source, to) {
          is_lowered(row, limits[source - course.start], measure(source, to, jump))
        }
      }

      if course.roles[from] is :closed { continue }
      size = measure(from, to, jump) else fail BadJump { from, to }
      lower_limits(edit row, limits[from - course.start], size)
    }

    limits.push(row)
  }

  limits
}

// Lowers a position's limits wherever it's better to arrive by one jump from the source.
pub simd fn lower_limits(edit row: [F64], source: [F64], size: F64) {
  require source.size == row.size

  claim every step in 0..row.size {
    identical(
      row[step],
      if step == 0 { (old row)[0] } else { lowered((old row)[step], source[step - 1], size) },
    )
  }

  for step in 1..row.size {
    limit = if source[step - 1] > size { source[step - 1] } else { size }
    row[step] = if limit < row[step] { limit } else { row[step] }
  }
}

// Closes the positions that are too many steps out of the way for a chain that stays within
// largest_jump. That's often most of them, and their pairs then needn't be measured again.
fn narrowed(
  course: Course,
  limits: [List<F64>],
  largest_jump: F64,
  jump: pure fn(Int, Int) -> F64,
) -> Course {
  var roles = copy course.roles, steps_to_end = List.filled(course.end + 1, course.steps + 1)
  steps_to_end[course.end] = 0
  for to in reverse course.start + 1..course.end + 1 {
    soonest = limits[to - course.start].find_where(limit => limit <= largest_jump)
    if not (soonest is some(step) and step + steps_to_end[to] <= course.steps) {
      roles[to] = :closed
      continue
    }

    by_here = steps_to_end[to] + 1
    for from in course.earliest_source(to)..to {
      if roles[from] is :closed or steps_to_end[from] <= by_here { continue }
      if jump(from, to) <= largest_jump { steps_to_end[from] = by_here }
    }
  }

  Course { ..course, roles }
}

// Returns a table whose [position - start][step] is the least cost with which the start can reach
// that position in exactly that many steps, none of them larger than largest_jump.
fn least_costs(
  course: Course,
  largest_jump: F64,
  pace: Pace?,
  jump: pure fn(Int, Int) -> F64,
) -> List<List<Cost>> {
  scale = scale_of(largest_jump, pace)
  var costs = List<List<Cost>>()
  for to in course.start..course.end + 1 {
    var row = List.filled(course.steps + 1, too_costly)
    if to == course.start { row[0] = (0, 0.0) }
    for from in course.earliest_source(to)..to {
      if course.roles[from] is :closed { continue }
      size = jump(from, to)
      if size <= largest_jump {
        lower_costs(edit row, costs[from - course.start], squared(size, scale))
      }
    }

    // Landing here is just as unsteady from every source, so that's added once.
    for step in 1..row.size { row[step].1 += unsteadiness(to, step, pace) }
    costs.push(row)
  }

  costs
}

fn lower_costs(edit row: [Cost], source: [Cost], added: Roughness) {
  require source.size == row.size

  for step in 1..row.size {
    cost = rougher(source[step - 1], added)
    if cost < row[step] { row[step] = cost }
  }
}

fn rougher(cost: Cost, added: Roughness) -> Cost { (cost.0 + added, cost.1) }

// With a pace, the scale is a power of two, so dividing by it doesn't round. Whole-number jumps
// whose squares add up alike then tie exactly, and it's steadiness that decides between them.
pub fn scale_of(largest_jump: F64, pace: Pace?) -> F64 {
  if pace is none { largest_jump } else { 0.5.ldexp(largest_jump.frexp().1) }
}

pub fn squared(size: F64, scale: F64) -> Roughness {
  share = if scale > 0.0 { size / scale } else { 0.0 }
  units = (share * F64(units_in_scale)).to_int(0, 2 * units_in_scale)
    else panic("no jump is more than twice the scale")

  i128(units) * i128(units)
}

fn unsteadiness(position: Int, step: Int, pace: Pace?) -> F64 {
  steady = pace else return 0.0
  (steady.places[position] - steady.targets[step]).powi(2)
}

// The claims are written in these terms.

pub spec fn Course.allows(self, positions: [Int]) -> Bool {
  positions.size == @steps + 1
    and positions[0] == @start
    and positions[@steps] == @end
    and every step in 0..@steps { @allows_jump(positions[step], positions[step + 1]) }
}

pub spec fn Course.allows_jump(self, from: Int, to: Int) -> Bool {
  @start <= from < to <= @end
    and @roles[from] is not :closed
    and @roles[to] is not :closed
    and every passed in from + 1..to { @roles[passed] is not :required }
}

pub spec fn is_bad(from: Int, to: Int, jump: pure fn(Int, Int) -> F64) -> Bool {
  not 0.0 <= jump(from, to) < F64.infinity()
}

// The jump is between two of this many positions, and really is bad.
pub spec fn BadJump.is_real(self, count: Int, jump: pure fn(Int, Int) -> F64) -> Bool {
  0 <= @from < count and 0 <= @to < count and is_bad(@from, @to, jump)
}

pub spec fn is_within(from: Int, to: Int, limit: F64, jump: pure fn(Int, Int) -> F64) -> Bool {
  measure(from, to, jump) is some(size) and size <= limit
}

pub spec fn stays_within(positions: [Int], limit: F64, jump: pure fn(Int, Int) -> F64) -> Bool {
  every step in 0..positions.size - 1 {
    is_within(positions[step], positions[step + 1], limit, jump)
  }
}

pub spec fn stays_below(positions: [Int], limit: F64, jump: pure fn(Int, Int) -> F64) -> Bool {
  limit > 0.0 and every step in 0..positions.size - 1 {
    measure(positions[step], positions[step + 1], jump) is some(size) and size < limit
  }
}
