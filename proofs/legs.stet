// Why the chains of a leg's course are just the ways to reroute that leg.

part of legs

spec fn is_no_worse(
  positions: [Int],
  before: [Int],
  track: [Stop],
  jump: pure fn(Int, Int) -> F64,
) -> Bool {
  is_ordered_chain(positions, track, before.size - 1) and every limit: F64 {
    if limit >= 0.0 and stays_within(before, limit, jump) { stays_within(positions, limit, jump) }
  }
}

spec fn is_taken(item: Int, positions: [Int], first: Int, last: Int, track: [Stop]) -> Bool {
  any step in 0..positions.size {
    (step < first or step > last)
      and 0 <= positions[step] < track.size
      and track[positions[step]].item == item
  }
}

spec fn is_leg_course(
  course: Course,
  positions: [Int],
  first: Int,
  last: Int,
  track: [Stop],
) -> Bool {
  is_ordered_chain(positions, track, positions.size - 1)
    and is_leg(positions, first, last, track)
    and course.start == positions[first]
    and course.end == positions[last]
    and course.steps == last - first
    and course.roles.size == track.size
    and every position, stop in track {
      (course.roles[position] is :required) == stop.is_anchor
        and (course.roles[position] is :closed)
          == (not stop.is_anchor and is_taken(stop.item, positions, first, last, track))
    }
}

proof fn rerouting_is_allowed(
  rival: [Int],
  course: Course,
  positions: [Int],
  first: Int,
  last: Int,
  track: [Stop],
) {
  require is_leg_course(course, positions, first, last, track),
    is_rerouting(rival, positions, first, last, track)

  claim course.allows(rival[first..last + 1])
}

proof fn allowed_is_chain(
  leg: [Int],
  course: Course,
  positions: [Int],
  first: Int,
  last: Int,
  track: [Stop],
) {
  require repeats_only_across_legs(track),
    is_leg_course(course, positions, first, last, track),
    course.allows(leg)

  claim is_ordered_chain(
    positions[..first] + leg + positions[last + 1..],
    track,
    positions.size - 1,
  )

  steps = positions.size - 1
  rerouted = positions[..first] + leg + positions[last + 1..]
  prove every step in 0..steps + 1 {
    rerouted[step] == if first < step < last { leg[step - first] } else { positions[step] }
  }

  rises(rerouted, track, steps)
  visits_anchors(positions, track, steps, steps)
  prove is_ordered_jump(positions[first], positions[last], track)
  prove every step in first + 1..last {
    positions[first] < rerouted[step] < positions[last]
      and not is_taken(track[rerouted[step]].item, positions, first, last, track)
  }

  prove repeats_nothing(rerouted, track)
}

spec fn is_largest(largest: F64, positions: [Int], jump: pure fn(Int, Int) -> F64) -> Bool {
  largest >= 0.0
    and (every step in 0..positions.size - 1 {
      if measure(positions[step], positions[step + 1], jump) is some(size) { size <= largest }
    })
    and every limit: F64 {
      if limit >= 0.0 and stays_within(positions, limit, jump) { largest <= limit }
    }
}

spec fn jumps_no_further(positions: [Int], other: [Int], jump: pure fn(Int, Int) -> F64) -> Bool {
  every limit: F64 {
    if limit >= 0.0 and stays_within(other, limit, jump) {
      every step in 0..positions.size - 1 {
        if measure(positions[step], positions[step + 1], jump) is some(size) { size <= limit }
      }
    }
  }
}

// Each rank that's kept has its leg's largest jump.
spec fn are_ranks(
  ranks: [Rank?],
  positions: [Int],
  track: [Stop],
  jump: pure fn(Int, Int) -> F64,
) -> Bool {
  ranks.size == positions.size
    and stays_within(positions, F64.infinity(), jump)
    and every last in 0..positions.size {
      every first in 0..last {
        if is_leg(positions, first, last, track) and ranks[last] is some(rank) {
          is_largest(rank.0, positions[first..last + 1], jump)
        }
      }
    }
}

// A rank as one whole number. A better rank has a smaller one, and any rank is better than none.
pub spec fn score_of(rank: Rank?) -> Int {
  claim result >= 0

  (largest, (roughness, unsteadiness)) = rank else return 1 << 256
  (order_of(largest) << 192) + ((roughness + (1 << 127)) << 64) + order_of(unsteadiness)
}

// Positive floats are in the same order as their bits.
spec fn order_of(size: F64) -> Int {
  if size > 0.0 { Int(size.bits()) } else { 0 }
}

spec fn total_score(ranks: [Rank?]) -> Int {
  claim result >= 0

  ranks.sum(rank => score_of(rank))
}

proof fn better_rank_lowers(ranks: [Rank?], last: Int, theirs: Rank, ours: Rank) {
  require 0 <= last < ranks.size, theirs.0 >= 0.0, not theirs.1.1 < 0.0, theirs < ours
  require ranks[last] is none or identical(ranks[last], some(ours))

  claim total_score(ranks.with_item_at(last, some(theirs))) < total_score(ranks)
}

proof fn ranks_stay_true(
  ranks: [Rank?],
  rank: Rank,
  leg: [Int],
  course: Course,
  positions: [Int],
  first: Int,
  last: Int,
  track: [Stop],
  jump: pure fn(Int, Int) -> F64,
) {
  require repeats_only_across_legs(track),
    is_leg_course(course, positions, first, last, track),
    course.allows(leg)
  require are_ranks(ranks, positions, track, jump), is_largest(rank.0, leg, jump)
  require stays_within(leg, F64.infinity(), jump)

  claim are_ranks(
    ranks.with_item_at(last, some(rank)),
    positions[..first] + leg + positions[last + 1..],
    track,
    jump,
  )

  steps = positions.size - 1
  rerouted = positions[..first] + leg + positions[last + 1..]
  allowed_is_chain(leg, course, positions, first, last, track)
  prove every step in 0..steps + 1 {
    rerouted[step] == if first < step < last { leg[step - first] } else { positions[step] }
  }

  rises(rerouted, track, steps)
  visits_anchors(positions, track, steps, steps)
  prove is_ordered_jump(positions[first], positions[last], track)
  prove is_leg(rerouted, first, last, track)
  prove rerouted[first..last + 1] == leg
  prove every end in 0..steps + 1 {
    every start in 0..end {
      if is_leg(rerouted, start, end, track) {
        if end == last {
          start == first
        } else {
          is_leg(positions, start, end, track)
            and rerouted[start..end + 1] == positions[start..end + 1]
        }
      }
    }
  } by {
    prove track[rerouted[first]].is_anchor and track[rerouted[last]].is_anchor
    prove track[rerouted[start]].is_anchor and track[rerouted[end]].is_anchor
    prove end <= first or start >= last or (start == first and end == last)
  }
}
