// Smooths each leg by itself. The search along the whole track only minimizes the largest jump of
// all, and may have closed stops whose items it ended up not using.

part proofs/legs

import ./chains { is_chain, is_forward, is_forward_jump, is_ordered_jump, is_rising, stays_rising }
import ./courses { roles_on, runs_along }
import ./orders
import ./search {
  Chain, Cost, Course, Pace, best_chain, cost_of, largest_jump, measure, stays_below, stays_within,
}
import ./track { Stop, repeats_only_across_legs }
import ./walks { is_chain_of, is_walk }

// The least gain that a leg is rerouted for. Each aim includes those before it.
pub type Aim = smaller_jump | evener | steadier(Pace)

// Chains are ranked by their largest jump, then their sum of squared jumps, and then any pace.
pub type Rank = (F64, Cost)

// Reroutes legs until none can get better in the way that's aimed for, with the steps that it has
// and any items that the other legs don't use. A leg may keep the order in which it takes ties, or
// go back to the track's.
internal fn smooth(chain: Chain, track: [Stop], aim: Aim, jump: pure fn(Int, Int) -> F64) -> Chain {
  proved require repeats_only_across_legs(track),
    is_sound(chain.positions, chain.largest_jump, track, jump)

  claim if succeeds {
    result.positions.size == chain.positions.size
      and is_sound(result.positions, result.largest_jump, track, jump)
  }

  claim if succeeds {
    result.largest_jump <= chain.largest_jump
      and not stays_below(result.positions, result.largest_jump, jump)
  }

  claim if succeeds {
    has_best_legs(result.positions, result.positions.size, track, jump)
  }

  claim if succeeds { stays_rising(result.positions, chain.positions) }
  claim if fails bad { bad.is_real(track.size, jump) }
  claim terminates

  var positions = copy chain.positions

  // Once a leg has been rerouted, its rank is kept here, at its last step. It has to beat that the
  // next time, so the rerouting comes to an end.
  var ranks = List<Rank?>.filled(positions.size, none)

  // A leg that's rerouted frees items, which an earlier leg may want.
  loop {
    decreases total_score(ranks)
    invariant stays_rising(positions, chain.positions)
    invariant are_ranks(ranks, positions, track, jump)
    invariant positions.size == chain.positions.size
      and is_sound(positions, chain.largest_jump, track, jump)

    if not reroute_each(edit positions, edit ranks, track, aim, jump) { break }
  }

  Chain { positions, largest_jump: largest_jump(positions, jump) }
}

// Returns whether any leg got better.
fn reroute_each(
  edit positions: List<Int>,
  edit ranks: List<Rank?>,
  track: [Stop],
  aim: Aim,
  jump: pure fn(Int, Int) -> F64,
) -> Bool {
  proved require repeats_only_across_legs(track), is_chain(positions, track, positions.size - 1)
  proved require are_ranks(ranks, positions, track, jump)

  claim positions.size == (old positions).size
  claim if succeeds { is_no_worse(positions, old positions, track, jump) }
  claim if succeeds { stays_rising(positions, old positions) }
  claim if succeeds and not result { has_best_legs(positions, positions.size, track, jump) }
  claim if fails bad { bad.is_real(track.size, jump) }
  claim if succeeds { are_ranks(ranks, positions, track, jump) }
  claim if succeeds and result { total_score(ranks) < total_score(old ranks) }

  var has_changed = false, first = 0
  for last in 1..positions.size {
    invariant positions.size == (old positions).size
      and is_no_worse(positions, old positions, track, jump)
    invariant stays_rising(positions, old positions)
    invariant 0 <= first < last and track[positions[first]].is_anchor
    invariant every step in first + 1..last { not track[positions[step]].is_anchor }
    invariant are_ranks(ranks, positions, track, jump)
    invariant total_score(ranks) + (if has_changed { 1 } else { 0 }) <= total_score(old ranks)
    invariant has_changed or has_best_legs(positions, last, track, jump)

    if not track[positions[last]].is_anchor { continue }
    if reroute(edit positions, edit ranks, first, last, track, aim, jump) { has_changed = true }
    first = last
  }

  has_changed
}

// Reroutes the leg between these two steps if that makes it better, and returns whether it did.
fn reroute(
  edit positions: List<Int>,
  edit ranks: List<Rank?>,
  first: Size,
  last: Size,
  track: [Stop],
  aim: Aim,
  jump: pure fn(Int, Int) -> F64,
) -> Bool {
  proved require repeats_only_across_legs(track), is_chain(positions, track, positions.size - 1)
  proved require is_leg(positions, first, last, track), are_ranks(ranks, positions, track, jump)

  claim positions.size == (old positions).size
  claim if succeeds {
    is_no_worse(positions, old positions, track, jump) and positions[last] == (old positions)[last]
  }

  claim if succeeds { stays_rising(positions, old positions) }
  claim if succeeds and not result {
    positions == old positions and is_best_leg(positions, first, last, track, jump)
  }

  claim if fails bad { bad.is_real(track.size, jump) }
  claim if succeeds { are_ranks(ranks, positions, track, jump) }
  claim if succeeds {
    if result { total_score(ranks) < total_score(old ranks) } else { identical(ranks, old ranks) }
  }

  course = course_of(positions, first, last, track)
  pace = aim.pace_from(first)
  current = positions[first..last + 1]
  proof leg_is_on_course(course, positions, first, last, track)
  best = best_leg(course, current, pace, track, jump)
  prove every rival: List<Int> {
    if is_rerouting(rival, positions, first, last, track) { course.allows(rival[first..last + 1]) }
  } by {
    rerouting_is_allowed(rival, course, positions, first, last, track)
  }

  if aim is :smaller_jump and best.largest_jump >= largest_jump(current, jump) { return false }
  (theirs, ours) =
    (rank_of(best.positions, pace, jump), ranks[last] else rank_of(current, pace, jump))
  prove is_largest(ours.0, current, jump)
  if not theirs < ours { return false }
  proof better_rank_lowers(ranks, last, theirs, ours)
  proof ranks_stay_true(ranks, theirs, best.positions, course, positions, first, last, track, jump)
  proof rerouted_is_chain(best.positions, course, positions, first, last, track)
  positions = positions[..first] + best.positions + positions[last + 1..]
  ranks[last] = theirs
  true
}

// Returns the course of the leg between these two steps, on which other legs' items are closed.
internal fn course_of(positions: [Int], first: Size, last: Size, track: [Stop]) -> Course {
  proved require is_chain(positions, track, positions.size - 1),
    is_leg(positions, first, last, track)

  claim is_leg_course(result, positions, first, last, track)

  proof passes_no_anchor(last, positions, first, last, track)
  others = positions[..first] + positions[last + 1..]
  taken = Set.of(others.map(position => track[position].item))
  roles = roles_on(track, position => not taken.has(track[position].item))
  Course { roles, start: positions[first], end: positions[last], steps: last - first }
}

// Returns the best way along a leg's course in the track's order, or in the leg's own if that's
// better.
fn best_leg(
  course: Course,
  leg: [Int],
  pace: Pace?,
  track: [Stop],
  jump: pure fn(Int, Int) -> F64,
) -> Chain {
  proved require is_one_leg(course, track), is_chain_of(leg, course, track)

  claim if succeeds { is_sound_leg(result, course, track, jump) }
  claim if succeeds { stays_rising(result.positions, leg) }
  claim if succeeds {
    every rival: List<Int> {
      if course.allows(rival) { not stays_below(rival, result.largest_jump, jump) }
    }
  }

  claim if fails bad { bad.is_real(track.size, jump) }
  claim terminates

  fixed = best_chain(course, pace, jump) else panic("the leg's own stops are open")
  proof allowed_is_on_course(fixed.positions, course, track)
  if leg.is_sorted() { return fixed }
  own = best_in_own_order(course, leg, pace, track, jump)
  if is_better(own.positions, fixed.positions, pace, jump) { own } else { fixed }
}

fn best_in_own_order(
  course: Course,
  leg: [Int],
  pace: Pace?,
  track: [Stop],
  jump: pure fn(Int, Int) -> F64,
) -> Chain {
  proved require is_one_leg(course, track), is_chain_of(leg, course, track)

  claim if succeeds {
    is_sound_leg(result, course, track, jump)
      and not stays_below(result.positions, result.largest_jump, jump)
  }

  claim if fails bad { bad.is_real(track.size, jump) }
  claim terminates

  order = orders.own_order(leg, track)
  found = best_chain(course, pace, (from, to) => jump(order[from], order[to])) catch bad {
    fail orders.restore_bad(bad, order)
  }

  best = found else panic("the leg's own stops are open")
  proof restored_is_on_course(best.positions, order, leg, course, track)
  orders.restore(best, order)
}

// Returns the pace for a leg that starts at this step of the chain, if steadiness counts.
fn Aim.pace_from(self, first: Size) -> Pace? {
  :steadier(pace) = self else return none
  Pace { ..pace, targets: pace.targets[first..] }
}

pub fn is_better(rival: [Int], chain: [Int], pace: Pace?, jump: pure fn(Int, Int) -> F64) -> Bool {
  claim if result {
    score_of(rank_of(rival, pace, jump)) < score_of(rank_of(chain, pace, jump))
  }

  claim if result { jumps_no_further(rival, chain, jump) }

  rank_of(rival, pace, jump) < rank_of(chain, pace, jump)
}

pub fn rank_of(positions: [Int], pace: Pace?, jump: pure fn(Int, Int) -> F64) -> Rank {
  claim is_largest(result.0, positions, jump) and not result.1.1 < 0.0

  largest = largest_jump(positions, jump)
  (largest, cost_of(positions, largest, pace, jump))
}

// The claims are written in these terms.

pub spec fn is_sound(
  positions: [Int],
  limit: F64,
  track: [Stop],
  jump: pure fn(Int, Int) -> F64,
) -> Bool {
  is_chain(positions, track, positions.size - 1)
    and limit >= 0.0
    and stays_within(positions, limit, jump)
}

// Each leg that ends before this step is as good as any rerouting of it in the track's order.
pub spec fn has_best_legs(
  positions: [Int],
  upto: Int,
  track: [Stop],
  jump: pure fn(Int, Int) -> F64,
) -> Bool {
  every last in 0..upto {
    every first in 0..last {
      if is_leg(positions, first, last, track) { is_best_leg(positions, first, last, track, jump) }
    }
  }
}

pub spec fn is_leg(positions: [Int], first: Int, last: Int, track: [Stop]) -> Bool {
  0 <= first < last < positions.size and every step in first..last + 1 {
    0 <= positions[step] < track.size
      and track[positions[step]].is_anchor == (step == first or step == last)
  }
}

// No rerouting has only jumps that are smaller than one of this leg's.
pub spec fn is_best_leg(
  positions: [Int],
  first: Int,
  last: Int,
  track: [Stop],
  jump: pure fn(Int, Int) -> F64,
) -> Bool {
  every rival: List<Int> {
    if is_rerouting(rival, positions, first, last, track) {
      every step in first..last {
        if measure(positions[step], positions[step + 1], jump) is some(size) {
          not stays_below(rival[first..last + 1], size, jump)
        }
      }
    }
  }
}

// The rival is a chain that's the same as this one, except between these two steps. There it keeps
// to the track's order.
pub spec fn is_rerouting(
  rival: [Int],
  positions: [Int],
  first: Int,
  last: Int,
  track: [Stop],
) -> Bool {
  0 <= first < last < positions.size
    and is_chain(rival, track, positions.size - 1)
    and is_rising(rival, first, last)
    and every step in 0..positions.size { first < step < last or rival[step] == positions[step] }
}
