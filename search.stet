// Chooses a chain through a row of positions. It knows nothing of items or progress: a chain goes
// from the first position to the last, and each jump is to a later position.

// The size of the jump between these two positions was negative, infinite or not a number.
pub data BadJump { from: Int, to: Int }

pub data Chain { positions: List<Int>, largest_jump: F64 }

// Marks a position that no chain reaches in some number of steps. No real jump is this large.
const unreachable = F64.infinity()

pub fn is_distance(size: F64) -> Bool { 0.0 <= size < F64.infinity() }

// Returns a chain of exactly this many steps whose largest jump is as small as it can be, or none
// if there's no chain of that length.
pub fn best_chain(count: Size, steps: Size, jump: pure fn(Int, Int) -> F64) -> Chain? {
  require count > 0

  limits = jump_limits(count, steps, jump)
  largest_jump = limits[count - 1][steps]
  if largest_jump == unreachable { return none }

  // Walk back from the end, through positions that the start can reach within the limit.
  var positions = List.filled(steps + 1, count - 1)
  for step in reverse 0..steps {
    to = positions[step + 1]
    var chosen: Int? = none
    for from in 0..to {
      if limits[from][step] <= largest_jump and jump(from, to) <= largest_jump { chosen = from }
    }

    positions[step] = chosen else panic("some jump gave this position its limit")
  }

  Chain { positions, largest_jump }
}

// Returns a table whose [position][step] is the smallest largest jump with which the start can
// reach that position in exactly that many steps.
//
// Steps are the inner loop, so that each pair is measured once and no distance has to be stored.
fn jump_limits(count: Size, steps: Size, jump: pure fn(Int, Int) -> F64) -> List<List<F64>> {
  var limits = List<List<F64>>()
  for to in 0..count {
    var row = List.filled(steps + 1, unreachable)
    if to == 0 { row[0] = 0.0 }
    for from in 0..to {
      size = jump(from, to)
      if not is_distance(size) { fail BadJump { from, to } }
      lower_limits(edit row, limits[from], size)
    }

    limits.push(row)
  }

  limits
}

// Lowers a position's limits wherever it's better to arrive by one jump from the source.
simd fn lower_limits(edit row: [F64], source: [F64], size: F64) {
  require source.size == row.size

  for step in 1..row.size {
    limit = if source[step - 1] > size { source[step - 1] } else { size }
    row[step] = if limit < row[step] { limit } else { row[step] }
  }
}
