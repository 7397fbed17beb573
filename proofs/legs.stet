// Why the chains of a leg's course are just the ways to reroute that leg.

part of legs

pub spec fn is_no_worse(
  positions: [Int],
  before: [Int],
  track: [Stop],
  jump: pure fn(Int, Int) -> F64,
) -> Bool {
  is_chain(positions, track, before.size - 1) and every limit: F64 {
    if limit >= 0.0 and stays_within(before, limit, jump) { stays_within(positions, limit, jump) }
  }
}

spec fn is_taken(item: Int, positions: [Int], first: Int, last: Int, track: [Stop]) -> Bool {
  any step in 0..positions.size {
    (step < first or step > last)
      and 0 <= positions[step] < track.size
      and track[positions[step]].item == item
  }
}

pub spec fn is_leg_course(
  course: Course,
  positions: [Int],
  first: Int,
  last: Int,
  track: [Stop],
) -> Bool {
  is_chain(positions, track, positions.size - 1)
    and is_leg(positions, first, last, track)
    and course.start == positions[first]
    and course.end == positions[last]
    and course.steps == last - first
    and course.roles.size == track.size
    and every position, stop in track {
      (course.roles[position] is :required) == stop.is_anchor
        and (course.roles[position] is :closed)
          == (not stop.is_anchor and is_taken(stop.item, positions, first, last, track))
    }
}

// The course goes from an anchor to the next, so no two of its stops have the same item.
pub spec fn is_one_leg(course: Course, track: [Stop]) -> Bool {
  runs_along(course, track)
    and repeats_only_across_legs(track)
    and is_ordered_jump(course.start, course.end, track)
}

spec fn is_sound_leg(
  leg: Chain,
  course: Course,
  track: [Stop],
  jump: pure fn(Int, Int) -> F64,
) -> Bool {
  is_chain_of(leg.positions, course, track)
    and leg.largest_jump >= 0.0
    and stays_within(leg.positions, leg.largest_jump, jump)
}

// However a leg takes its ties, it stays between its anchors.
proof fn passes_no_anchor(upto: Int, positions: [Int], first: Int, last: Int, track: [Stop]) {
  require is_forward(positions, track, positions.size - 1), is_leg(positions, first, last, track)
  require first < upto <= last
  decreases upto

  claim every step in first + 1..upto + 1 {
    is_ordered_jump(positions[first], positions[step], track)
  }

  if upto > first + 1 { passes_no_anchor(upto - 1, positions, first, last, track) }
}

pub proof fn leg_is_on_course(
  course: Course,
  positions: [Int],
  first: Int,
  last: Int,
  track: [Stop],
) {
  require repeats_only_across_legs(track), is_leg_course(course, positions, first, last, track)

  claim is_one_leg(course, track) and is_chain_of(positions[first..last + 1], course, track)

  passes_no_anchor(last, positions, first, last, track)
}

proof fn allowed_is_on_course(leg: [Int], course: Course, track: [Stop]) {
  require is_one_leg(course, track), course.allows(leg)

  claim is_chain_of(leg, course, track) and leg.all_distinct(position => position)
  claim every step in 0..course.steps { is_ordered_jump(leg[step], leg[step + 1], track) }

  prove every later in 0..leg.size {
    every earlier in 0..later { leg[earlier] < leg[later] }
  }
}

proof fn restored_is_on_course(
  places: [Int],
  order: [Int],
  leg: [Int],
  course: Course,
  track: [Stop],
) {
  require is_one_leg(course, track), is_walk(leg, course, track), course.allows(places)
  require orders.is_order(order, track)
  require every place, position in order { position == place or leg.has(position) }

  claim is_chain_of(places.map(place => order[place]), course, track)

  allowed_is_on_course(places, course, track)
  prove every step in 0..course.steps {
    is_forward_jump(order[places[step]], order[places[step + 1]], track)
  } by {
    orders.jump_stays_forward(places[step], places[step + 1], order, track)
  }

  prove is_walk(places.map(place => order[place]), course, track)
}

proof fn rerouting_is_allowed(
  rival: [Int],
  course: Course,
  positions: [Int],
  first: Int,
  last: Int,
  track: [Stop],
) {
  require is_leg_course(course, positions, first, last, track),
    is_rerouting(rival, positions, first, last, track)

  claim course.allows(rival[first..last + 1])

  prove every later in first..last + 1 {
    every earlier in first..later { rival[earlier] < rival[later] }
  }
}

pub proof fn rerouted_is_chain(
  leg: [Int],
  course: Course,
  positions: [Int],
  first: Int,
  last: Int,
  track: [Stop],
) {
  spec rerouted = positions[..first] + leg + positions[last + 1..]

  require repeats_only_across_legs(track), is_leg_course(course, positions, first, last, track)
  require is_chain_of(leg, course, track)

  claim is_chain(rerouted, track, positions.size - 1) and is_leg(rerouted, first, last, track)

  passes_no_anchor(last, positions, first, last, track)
  prove every step in first + 1..last {
    positions[first] < rerouted[step] < positions[last]
      and not is_taken(track[rerouted[step]].item, positions, first, last, track)
  }
}

spec fn is_largest(largest: F64, positions: [Int], jump: pure fn(Int, Int) -> F64) -> Bool {
  largest >= 0.0
    and (every step in 0..positions.size - 1 {
      if measure(positions[step], positions[step + 1], jump) is some(size) { size <= largest }
    })
    and every limit: F64 {
      if limit >= 0.0 and stays_within(positions, limit, jump) { largest <= limit }
    }
}

spec fn jumps_no_further(positions: [Int], other: [Int], jump: pure fn(Int, Int) -> F64) -> Bool {
  every limit: F64 {
    if limit >= 0.0 and stays_within(other, limit, jump) {
      every step in 0..positions.size - 1 {
        if measure(positions[step], positions[step + 1], jump) is some(size) { size <= limit }
      }
    }
  }
}

// Each rank that's kept has its leg's largest jump.
spec fn are_ranks(
  ranks: [Rank?],
  positions: [Int],
  track: [Stop],
  jump: pure fn(Int, Int) -> F64,
) -> Bool {
  ranks.size == positions.size
    and stays_within(positions, F64.infinity(), jump)
    and every last in 0..positions.size {
      every first in 0..last {
        if is_leg(positions, first, last, track) and ranks[last] is some(rank) {
          is_largest(rank.0, positions[first..last + 1], jump)
        }
      }
    }
}

// A rank as one whole number. A better rank has a smaller one, and any rank is better than none.
pub spec fn score_of(rank: Rank?) -> Int {
  claim result >= 0

  (largest, (roughness, unsteadiness)) = rank else return 1 << 256
  (order_of(largest) << 192) + ((roughness + (1 << 127)) << 64) + order_of(unsteadiness)
}

// Positive floats are in the same order as their bits.
pub spec fn order_of(size: F64) -> Int {
  if size > 0.0 { Int(size.bits()) } else { 0 }
}

spec fn total_score(ranks: [Rank?]) -> Int {
  claim result >= 0

  ranks.sum(rank => score_of(rank))
}

proof fn better_rank_lowers(ranks: [Rank?], last: Int, theirs: Rank, ours: Rank) {
  require 0 <= last < ranks.size, theirs.0 >= 0.0, not theirs.1.1 < 0.0, theirs < ours
  require ranks[last] is none or identical(ranks[last], some(ours))

  claim total_score(ranks.with_item_at(last, some(theirs))) < total_score(ranks)
}

proof fn ranks_stay_true(
  ranks: [Rank?],
  rank: Rank,
  leg: [Int],
  course: Course,
  positions: [Int],
  first: Int,
  last: Int,
  track: [Stop],
  jump: pure fn(Int, Int) -> F64,
) {
  require repeats_only_across_legs(track),
    is_leg_course(course, positions, first, last, track),
    is_chain_of(leg, course, track)
  require are_ranks(ranks, positions, track, jump), is_largest(rank.0, leg, jump)
  require stays_within(leg, F64.infinity(), jump)

  claim are_ranks(
    ranks.with_item_at(last, some(rank)),
    positions[..first] + leg + positions[last + 1..],
    track,
    jump,
  )

  steps = positions.size - 1
  rerouted = positions[..first] + leg + positions[last + 1..]
  rerouted_is_chain(leg, course, positions, first, last, track)
  prove every step in 0..steps + 1 {
    rerouted[step] == if first < step < last { leg[step - first] } else { positions[step] }
  }

  prove rerouted[first..last + 1] == leg
  prove every end in 0..steps + 1 {
    every start in 0..end {
      if is_leg(rerouted, start, end, track) {
        if end == last {
          start == first
        } else {
          is_leg(positions, start, end, track)
            and rerouted[start..end + 1] == positions[start..end + 1]
        }
      }
    }
  } by {
    prove track[rerouted[start]].is_anchor and track[rerouted[end]].is_anchor
  }
}
