fn open_course(count: Size, steps: Size) -> Course {
  roles = List.filled_by(count, at => if at == 0 { Role.required } else { Role.optional })
  Course { roles, start: 0, end: count - 1, steps }
}

fn along(line: [F64], steps: Size) -> Chain? {
  best_chain(open_course(line.size, steps), none, (from, to) => line[to] - line[from])
}

test "the largest jump is as small as it can be" {
  line = [0.0, 1.0, 4.0, 6.0, 7.0, 10.0]
  expect along(line, 1) == Chain { positions: [0, 5], largest_jump: 10.0 }
  expect along(line, 3) == Chain { positions: [0, 2, 4, 5], largest_jump: 4.0 }
}

test "the rest is evened out, however large the jump that can't be avoided" {
  far = each(100.0, 1e12)
  expect along([0.0, 1.0, 2.0, 3.0, 4.0, 5.0, 6.0, far], 4)?.positions == [0, 2, 4, 6, 7]
}

test "the size of the unit doesn't matter" {
  unit = each(5e-324, 1.0, 1e307)
  expect along(List.filled_by(7, i => F64(i) * unit), 3)?.positions == [0, 2, 4, 6]
}

test "every jump may be zero" {
  expect along([3.0, 3.0, 3.0], 2) == Chain { positions: [0, 1, 2], largest_jump: 0.0 }
}

test "a chain needs a position for each step" {
  expect along([0.0, 1.0, 2.0], 3) is none
  expect along([0.0, 1.0, 2.0], 0) is none
}

test "a chain lands on each required position, and on no closed one" {
  roles: List<Role> = [:required, :required, :optional, :closed, :optional, :required]
  found =
    best_chain(Course { roles, start: 0, end: 5, steps: 3 }, none, (from, to) => F64(to - from))
  expect found == Chain { positions: [0, 1, 2, 5], largest_jump: 3.0 }
}

test "a jump that isn't a distance is reported" {
  bad = each(-1.0, F64.nan(), F64.infinity())
  expect best_chain(open_course(4, 2), none, (from, to) => if (from, to) == (1, 2) {
    bad
  } else {
    1.0
  }) fails BadJump { from: 1, to: 2 }
}

// Jumps have few sizes, so that they often tie, and follow no geometry.
type SmallJump = Int where 0 <= it <= 6
type Position = Int where 0 <= it < 8

fn every_chain(course: Course) -> List<List<Int>> {
  var chains: List<List<Int>> = [[course.start]]
  for position in course.start + 1..=course.end {
    longer = chains.map(chain => chain + [position])
    match course.roles[position] {
      :required => chains = longer
      :optional => chains += longer
      :closed => {}
    }
  }

  chains.filter(chain => chain.size == course.steps + 1 and chain.last() == course.end)
}

fn jumps_of(chain: [Int], sizes: [[SmallJump; 8]; 8]) -> List<Int> {
  List.filled_by(chain.size - 1, step => Int(sizes[chain[step]][chain[step + 1]]))
}

fn expect_best(course: Course, sizes: [[SmallJump; 8]; 8]) {
  chains = every_chain(course)
  found = best_chain(course, none, (from, to) => F64(sizes[from][to])) else {
    expect chains.is_empty()
    return
  }

  expect chains.has(found.positions)

  largest = jumps_of(found.positions, sizes).max()
  expect largest == chains.filter_map(chain => jumps_of(chain, sizes).max()).min()
  expect found.largest_jump.to_int() == (largest else 0)

  rivals = chains.map(chain => jumps_of(chain, sizes)).filter(jumps => jumps.max() == largest)
  expect jumps_of(found.positions, sizes).sum(size => size * size)
    == rivals.map(jumps => jumps.sum(size => size * size)).min()
}

test "no other chain is better" (sizes: [[SmallJump; 8]; 8]) {
  for count in 2..=8 {
    for steps in 1..count { expect_best(open_course(count, steps), sizes) }
  }
}

test "nor is one with any roles" (roles: [Role; 8], start: Position, sizes: [[SmallJump; 8]; 8]) {
  var chosen = roles.list()
  chosen[start] = :required
  for end in start..8 {
    for steps in 0..8 {
      expect_best(Course { roles: chosen, start, end, steps }, sizes)
    }
  }
}
