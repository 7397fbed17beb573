// Chooses a chain through a row of positions. It knows nothing of items or progress: each jump is
// to a later position, and each position's role says whether a chain must, may or can't land there.

pub type Role = required | optional | closed

// The chains that go from start to end in exactly this many steps. Roles are indexed by position.
pub data Course { roles: List<Role>, start: Size, end: Size, steps: Size }
  where start <= end < roles.size and roles[start] is :required

// The size of the jump between these two positions was negative, infinite or not a number.
pub data BadJump { from: Int, to: Int }

pub data Chain { positions: List<Int>, largest_jump: F64 }

// Marks a position that no chain reaches in some number of steps. No real jump is this large.
const unreachable = F64.infinity()

// A sum of squared jumps. It's a wide integer because in a float, the square of one huge jump
// would swallow the others, and they wouldn't be evened out.
type Roughness = i128

// Jumps are squared in units of this much of the largest one.
const units_in_largest_jump = 1 << 48

// Like unreachable, this is more than any chain that fits in memory can have.
const too_rough: Roughness = 1 << 126

pub fn is_distance(size: F64) -> Bool { 0.0 <= size < F64.infinity() }

// Returns a chain whose largest jump is as small as it can be, or none if the course has no chain.
// Of those chains, it has the least sum of squared jumps.
//
// That takes two passes. One pass can't do both, since the way to a position that has the smallest
// largest jump needn't be the evenest one once a larger jump comes after it.
pub fn best_chain(course: Course, jump: pure fn(Int, Int) -> F64) -> Chain? {
  limits = jump_limits(course, jump)
  largest_jump = limits[course.end - course.start][course.steps]
  if largest_jump == unreachable { return none }
  roughness = least_roughness(course, largest_jump, jump)

  // Walk back from the end, through positions that the start can reach within the limit.
  var positions = List.filled(course.steps + 1, Int(course.end))
  for step in reverse 0..course.steps {
    to = positions[step + 1]
    var chosen: Int? = none, least = too_rough
    for from in course.earliest_source(to)..to {
      if limits[from - course.start][step] > largest_jump { continue }
      size = jump(from, to)
      if size <= largest_jump {
        total = roughness[from - course.start][step] + squared(size, largest_jump)
        if chosen is none or total < least { (chosen, least) = (from, total) }
      }
    }

    positions[step] = chosen else panic("some jump gave this position its limit")
  }

  Chain { positions, largest_jump }
}

// Returns the earliest position that can jump here without passing a required one. Nothing can jump
// to a closed position, so that gives itself.
fn Course.earliest_source(self, to: Int) -> Int {
  if to == @start or @roles[to] is :closed { return to }
  var from = to - 1
  while from > @start and @roles[from] is not :required { from -= 1 }
  from
}

// Returns a table whose [position - start][step] is the smallest largest jump with which the start
// can reach that position in exactly that many steps.
//
// Steps are the inner loop, so that each pair is measured once and no distance has to be stored.
fn jump_limits(course: Course, jump: pure fn(Int, Int) -> F64) -> List<List<F64>> {
  var limits = List<List<F64>>()
  for to in course.start..course.end + 1 {
    var row = List.filled(course.steps + 1, unreachable)
    if to == course.start { row[0] = 0.0 }
    for from in course.earliest_source(to)..to {
      if course.roles[from] is :closed { continue }
      size = jump(from, to)
      if not is_distance(size) { fail BadJump { from, to } }
      lower_limits(edit row, limits[from - course.start], size)
    }

    limits.push(row)
  }

  limits
}

// Lowers a position's limits wherever it's better to arrive by one jump from the source.
simd fn lower_limits(edit row: [F64], source: [F64], size: F64) {
  require source.size == row.size

  for step in 1..row.size {
    limit = if source[step - 1] > size { source[step - 1] } else { size }
    row[step] = if limit < row[step] { limit } else { row[step] }
  }
}

// Returns a table whose [position - start][step] is the least roughness with which the start can
// reach that position in exactly that many steps, none of them larger than largest_jump.
fn least_roughness(
  course: Course,
  largest_jump: F64,
  jump: pure fn(Int, Int) -> F64,
) -> List<List<Roughness>> {
  var roughness = List<List<Roughness>>()
  for to in course.start..course.end + 1 {
    var row = List.filled(course.steps + 1, too_rough)
    if to == course.start { row[0] = 0 }
    for from in course.earliest_source(to)..to {
      if course.roles[from] is :closed { continue }
      size = jump(from, to)
      if size <= largest_jump {
        lower_roughness(edit row, roughness[from - course.start], squared(size, largest_jump))
      }
    }

    roughness.push(row)
  }

  roughness
}

fn lower_roughness(edit row: [Roughness], source: [Roughness], added: Roughness) {
  require source.size == row.size

  for step in 1..row.size { row[step] = min(row[step], source[step - 1] + added) }
}

fn squared(size: F64, largest_jump: F64) -> Roughness {
  share = if largest_jump > 0.0 { size / largest_jump } else { 0.0 }
  units = (share * F64(units_in_largest_jump)).to_int(0, units_in_largest_jump)
    else panic("no jump is larger than the largest")

  i128(units) * i128(units)
}
