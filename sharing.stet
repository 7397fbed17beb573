// Keeps a chain from repeating an item. An item that's eligible for several legs has a stop on each
// of them, so the best chain along the track may land on it twice. One leg then has to give it up.

part proofs/sharing

import ./chains {
  is_chain, is_measured, is_ordered, is_ordered_chain, is_ordered_jump, is_same_item,
  repeats_nothing,
}
import ./courses { is_whole, whole_course }
import ./search { Chain, Course, Pace, best_chain, cost_of_measuring, stays_below, stays_within }
import ./track { Stop, has_ends, repeats_only_across_legs }

// No chain that the search compared, and that repeats no item, has a largest jump below
// lower_bound.
pub data Outcome {
  chain: Chain,
  lower_bound: F64,
  ideal: List<Int>,  // These positions would be the best if an item could be repeated.

  // A chain that repeats no item keeps to the open stops of one of these, however it takes ties.
  sharings: List<Course>,
}

// Two positions in a chain that have the same item. The keeper would miss it more than the loser.
data Contest { keeper: Int, loser: Int, loser_need: F64 }

// The ways of sharing that leave some stops closed. None has a largest jump below lower_bound.
data Branch { course: Course, lower_bound: F64 }

// Returns the smoothest chain along the whole track that repeats no item, or the best that it found
// if the effort ran out. The track has to have enough different items for the steps, and there has
// to be a step for each leg.
internal fn share_out(
  track: [Stop],
  steps: Size,
  effort: Size,
  pace: Pace?,
  jump: pure fn(Int, Int) -> F64,
) -> Outcome {
  proved require has_ends(track), repeats_only_across_legs(track)

  claim if succeeds {
    is_ordered_chain(result.chain.positions, track, steps)
      and stays_within(result.chain.positions, result.chain.largest_jump, jump)
  }

  claim if succeeds {
    every rival: List<Int> {
      if is_ordered_chain(rival, track, steps) { not stays_below(rival, result.lower_bound, jump) }
    }
  }

  claim if succeeds { hold_every_chain(result.sharings, track, steps) }
  claim if succeeds { is_measured(track, jump) }
  claim if succeeds { 0.0 <= result.lower_bound <= result.chain.largest_jump }
  claim if succeeds and track.all_distinct(stop => stop.item) {
    result.lower_bound == result.chain.largest_jump
  }

  claim if fails bad { bad.is_real(track.size, jump) }
  claim terminates

  whole = whole_course(track, steps)
  ideal = solve(whole, pace, jump)
  prove is_sharing(whole, track, steps)
  prove is_measured(track, jump) by {
    prove every to in 0..track.size {
      every from in 0..to {
        if is_ordered_jump(from, to, track) { whole.allows_jump(from, to) }
      }
    }
  }

  prove every rival: List<Int> {
    if is_ordered_chain(rival, track, steps) { whole.allows(rival) }
  }

  proof allowed_is_ordered(whole, track, steps, ideal.positions)
  prove if track.all_distinct(stop => stop.item) { repeats_nothing(ideal.positions, track) }
  if contests_in(ideal.positions, track, jump).is_empty() {
    return Outcome {
      chain: ideal,
      lower_bound: ideal.largest_jump,
      ideal: ideal.positions,
      sharings: [whole],
    }
  }

  var best = settle_greedily(whole, ideal, [], track, pace, jump)

  // This is a branch and bound. A course's best chain bounds all that's left in it, and if that
  // repeats an item, any chain that doesn't has to do without one of the two stops.
  var branches: List<Branch> = [Branch { course: whole, lower_bound: ideal.largest_jump }]
  var ruled_out = List<Course>()
  for _ in 0..Int(effort / cost_of_try(track, steps)) {
    invariant is_ordered_chain(best.positions, track, steps)
      and stays_within(best.positions, best.largest_jump, jump)
    invariant best.largest_jump >= 0.0
    invariant every open in branches {
      is_sharing(open.course, track, steps) and is_bounded(open, jump)
    }

    invariant every rival: List<Int> {
      if is_ordered_chain(rival, track, steps) and stays_below(rival, best.largest_jump, jump) {
        is_covered(rival, branches)
      }
    }

    invariant every course in ruled_out { is_sharing(course, track, steps) }
    invariant every rival: List<Int> {
      if is_chain(rival, track, steps) { is_held(rival, ruled_out) or is_pending(rival, branches) }
    }

    spec before = branches
    branch = branches.pop() else break
    prove every rival: List<Int> {
      if is_pending(rival, before) { is_pending(rival, branches) or is_open(rival, branch.course) }
    }

    prove every rival: List<Int> {
      if is_covered(rival, before) { is_covered(rival, branches) or branch.course.allows(rival) }
    }

    if branch.lower_bound >= best.largest_jump {
      ruled_out.push(branch.course)
      continue
    }

    chain = solve(branch.course, pace, jump)
    if chain.largest_jump >= best.largest_jump {
      ruled_out.push(branch.course)
      continue
    }

    proof allowed_is_ordered(branch.course, track, steps, chain.positions)

    // The hardest contest goes first, as it's the likeliest to rule out both of its branches.
    contests = contests_in(chain.positions, track, jump)
    if contests.max_by(contest => contest.loser_need) is some(contest) {
      spec parent = branch
      lower_bound = chain.largest_jump
      without_keeper = Branch { course: closing(branch.course, contest.keeper), lower_bound }
      without_loser = Branch { course: closing(branch.course, contest.loser), lower_bound }
      proof split_covers(branches, parent, without_keeper, without_loser, contest, track, steps)
      branches.push(without_keeper)
      branches.push(without_loser)
    } else {
      best = chain
      ruled_out.push(branch.course)
    }
  }

  var lower_bound = best.largest_jump
  for at, branch in branches {
    invariant 0.0 <= lower_bound <= best.largest_jump
      and every done in branches[..at] { lower_bound <= done.lower_bound }

    if branch.lower_bound < lower_bound { lower_bound = branch.lower_bound }
  }

  sharings = ruled_out + branches.map(branch => branch.course)
  Outcome { chain: best, lower_bound, ideal: ideal.positions, sharings }
}

// Shares out the steps and the items again, this time with steadiness to break ties, or returns
// none if that makes no difference to the ideal. A contested item stays on the leg that has it in
// the held positions, so the new chain is at least as good as those.
internal fn share_steadily(
  held: [Int],
  old_ideal: [Int],
  track: [Stop],
  pace: Pace,
  jump: pure fn(Int, Int) -> F64,
) -> Chain? {
  proved require has_ends(track), repeats_only_across_legs(track), held.size > 0

  claim if succeeds and result is some(chain) {
    is_ordered_chain(chain.positions, track, held.size - 1)
      and stays_within(chain.positions, chain.largest_jump, jump)
      and chain.largest_jump >= 0.0
  }

  claim if fails bad { bad.is_real(track.size, jump) }

  whole = whole_course(track, held.size - 1)
  ideal = solve(whole, pace, jump)
  if ideal.positions == old_ideal { return none }
  proof allowed_is_ordered(whole, track, whole.steps, ideal.positions)
  settle_greedily(whole, ideal, held, track, pace, jump)
}

// Returns the best chain along the whole track, or none if that repeats an item.
internal fn uncontested_ideal(
  track: [Stop],
  steps: Size,
  pace: Pace,
  jump: pure fn(Int, Int) -> F64,
) -> Chain? {
  proved require has_ends(track)

  claim if succeeds and result is some(chain) {
    is_ordered_chain(chain.positions, track, steps)
      and stays_within(chain.positions, chain.largest_jump, jump)
      and chain.largest_jump >= 0.0
  }

  claim if fails bad { bad.is_real(track.size, jump) }

  whole = whole_course(track, steps)
  ideal = solve(whole, pace, jump)
  proof allowed_is_ordered(whole, track, steps, ideal.positions)
  if contests_in(ideal.positions, track, jump).is_empty() { ideal } else { none }
}

// Gives each contested item to the held position that has it, or else to its keeper, until the
// chain repeats nothing, which takes few rounds.
fn settle_greedily(
  whole: Course,
  ideal: Chain,
  held: [Int],
  track: [Stop],
  pace: Pace?,
  jump: pure fn(Int, Int) -> F64,
) -> Chain {
  proved require repeats_only_across_legs(track), is_sharing(whole, track, whole.steps)
  proved require is_ordered(ideal.positions, track, whole.steps),
    stays_within(ideal.positions, ideal.largest_jump, jump),
    ideal.largest_jump >= 0.0
  proved require is_open(ideal.positions, whole)

  claim if succeeds {
    is_ordered_chain(result.positions, track, whole.steps)
      and stays_within(result.positions, result.largest_jump, jump)
      and result.largest_jump >= 0.0
  }

  claim if fails bad { bad.is_real(track.size, jump) }
  claim terminates

  var course = whole, chain = ideal
  loop {
    decreases open_count(course)
    invariant is_sharing(course, track, whole.steps)
    invariant is_open(chain.positions, course)
    invariant is_ordered(chain.positions, track, whole.steps)
      and stays_within(chain.positions, chain.largest_jump, jump)
      and chain.largest_jump >= 0.0

    contests = contests_in(chain.positions, track, jump)
    if contests.is_empty() { return chain }
    spec before = course
    for at, contest in contests {
      invariant is_sharing(course, track, whole.steps)
      invariant if at == 0 {
        course.roles == before.roles
      } else {
        open_count(course) < open_count(before)
      }

      // A keeper may have lost its item to a third leg in this round.
      if course.roles[contest.keeper] is :closed { continue }
      item = track[contest.keeper].item
      keeper = held.first_where(position => track[position].item == item) else contest.keeper
      spec earlier = course
      spec closed = if keeper == contest.keeper { contest.loser } else { contest.keeper }
      for position, stop in track {
        invariant is_sharing(course, track, whole.steps)
        invariant open_count(course) <= open_count(earlier)
        invariant every later in position..track.size {
          course.roles[later] == earlier.roles[later]
        }

        invariant if closed < position and earlier.roles[closed] is not :closed {
          open_count(course) < open_count(earlier)
        }

        if stop.item == item and position != keeper { course.roles[position] = :closed }
      }
    }

    chain = solve(course, pace, jump)
    proof allowed_is_ordered(course, track, whole.steps, chain.positions)
  }
}

fn closing(take course: Course, position: Int) -> Course {
  course.roles[position] = :closed
  course
}

fn solve(course: Course, pace: Pace?, jump: pure fn(Int, Int) -> F64) -> Chain {
  best_chain(course, pace, jump)
    else panic("a stop is only closed while its item has another that's open")
}

pub fn cost_of_try(track: [Stop], steps: Size) -> i128 {
  pairs = track.chunks_by(stop => stop.leg).sum(leg => i128(leg.size) * (leg.size + 1) / 2)
  pairs * (steps + cost_of_measuring)
}

fn contests_in(positions: [Int], track: [Stop], jump: pure fn(Int, Int) -> F64) -> List<Contest> {
  proved require every step in 1..positions.size { positions[step - 1] < positions[step] }

  claim result.is_empty() == repeats_nothing(positions, track)
  claim every contest in result { contest.is_in(positions, track) }

  prove every later in 0..positions.size {
    every earlier in 0..later { positions[earlier] < positions[later] }
  }

  var contests = List<Contest>()
  for later in 0..positions.size {
    for earlier in 0..later {
      invariant contests.is_empty()
        == (repeats_nothing(positions[..later], track) and every done in 0..earlier {
          not is_same_item(positions[done], positions[later], track)
        })

      if track[positions[earlier]].item != track[positions[later]].item { continue }
      (first, second) = (need(positions, earlier, jump), need(positions, later, jump))
      contests.push(
        if first >= second {
          Contest { keeper: positions[earlier], loser: positions[later], loser_need: second }
        } else {
          Contest { keeper: positions[later], loser: positions[earlier], loser_need: first }
        }
      )
    }
  }

  contests
}

// Estimates how much a chain would miss the item at this step, by the jump that it would leave. An
// endpoint or a waypoint has only one stop, so a contested item has a neighbor on each side.
fn need(positions: [Int], step: Int, jump: pure fn(Int, Int) -> F64) -> F64 {
  jump(positions[step - 1], positions[step + 1])
}

// The claims are written in these terms.

pub spec fn hold_every_chain(sharings: [Course], track: [Stop], steps: Int) -> Bool {
  (every course in sharings { is_sharing(course, track, steps) }) and every rival: List<Int> {
    if is_chain(rival, track, steps) { is_held(rival, sharings) }
  }
}
