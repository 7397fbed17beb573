// Says what else could go in a finished chain, and what's missing from it. A spare is a stop whose
// item the chain doesn't use.

import ./track { Stop }

pub data Substitute {
  item: Int,
  larger_jump: F64,  // This is the larger of the two jumps that it would make with its neighbors.
}

// The jump that new material would help most: the largest, or of several, the emptiest.
pub data Gap {
  after: Int,  // This is the place in the chain that the jump leaves from.
  from: Int,
  to: Int,
  size: F64,

  // How many unused items already lie in the gap. If there are some, more steps may also close it.
  spare_items: Int,
}

// Returns the best substitutes for each step of a chain, best first. An anchor has none.
pub fn substitutes(
  positions: [Int],
  track: [Stop],
  limit: Size,
  jump: pure fn(Int, Int) -> F64,
) -> List<List<Substitute>> {
  claim result.size == positions.size and every step, found in result {
    every substitute in found { fits(substitute, step, positions, track, jump) }
  }

  used = items_at(positions, track)
  List.filled_by(positions.size, step => substitutes_at(step, positions, used, track, limit, jump))
}

fn substitutes_at(
  step: Int,
  positions: [Int],
  used: Set<Int>,
  track: [Stop],
  limit: Size,
  jump: pure fn(Int, Int) -> F64,
) -> List<Substitute> {
  claim if every position in positions {
    0 <= position < track.size and used.has(track[position].item)
  } {
    every substitute in result { fits(substitute, step, positions, track, jump) }
  }

  if track[positions[step]].is_anchor { return [] }
  (before, after) = (positions[step - 1], positions[step + 1])
  var found = spares_between(before, after, used, track).map(spare => Substitute {
    item: track[spare].item,
    larger_jump: max(jump(before, spare), jump(spare, after)),
  })

  found.sort_by(substitute => substitute.larger_jump)
  found.truncate(limit)
  found
}

pub fn widest_gap(positions: [Int], track: [Stop], jump: pure fn(Int, Int) -> F64) -> Gap {
  claim 0 <= result.after < positions.size - 1
  claim result.from == track[positions[result.after]].item
    and result.to == track[positions[result.after + 1]].item
    and identical(result.size, jump(positions[result.after], positions[result.after + 1]))

  claim every after in 0..positions.size - 1 {
    not jump(positions[after], positions[after + 1]) > result.size
  }

  used = items_at(positions, track)
  gaps = List.filled_by(positions.size - 1, after => {
    (from, to) = (positions[after], positions[after + 1])
    Gap {
      after,
      from: track[from].item,
      to: track[to].item,
      size: jump(from, to),
      spare_items: spares_between(from, to, used, track).size,
    }
  })

  gaps.min_by(gap => (-gap.size, gap.spare_items)) else panic("a chain has at least one step")
}

fn items_at(positions: [Int], track: [Stop]) -> Set<Int> {
  Set.of(positions.map(position => track[position].item))
}

fn spares_between(before: Int, after: Int, used: Set<Int>, track: [Stop]) -> List<Int> {
  claim every spare in result {
    before < spare < after and 0 <= spare < track.size and not used.has(track[spare].item)
  }

  var spares = List<Int>()
  for position in before + 1..after {
    if not used.has(track[position].item) { spares.push(position) }
  }

  spares
}

// The claims are written in these terms.

pub spec fn fits(
  substitute: Substitute,
  step: Int,
  positions: [Int],
  track: [Stop],
  jump: pure fn(Int, Int) -> F64,
) -> Bool {
  is_spare(substitute.item, step, positions, track)
    and any spare in positions[step - 1] + 1..positions[step + 1] {
      track[spare].item == substitute.item
        and identical(
          substitute.larger_jump,
          max(jump(positions[step - 1], spare), jump(spare, positions[step + 1])),
        )
    }
}

// The item is unused and has a stop between this step's neighbors, and the step isn't on an anchor.
pub spec fn is_spare(item: Int, step: Int, positions: [Int], track: [Stop]) -> Bool {
  0 < step < positions.size - 1
    and (every position in positions {
      0 <= position < track.size and track[position].item != item
    })
    and not track[positions[step]].is_anchor
    and any spare in positions[step - 1] + 1..positions[step + 1] { track[spare].item == item }
}
