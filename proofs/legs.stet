// Why the chains of a leg's course are just the ways to reroute that leg.

part of legs

spec fn is_no_worse(
  positions: [Int],
  before: [Int],
  track: [Stop],
  jump: pure fn(Int, Int) -> F64,
) -> Bool {
  is_chain(positions, track, before.size - 1) and every limit: F64 {
    if limit >= 0.0 and stays_within(before, limit, jump) { stays_within(positions, limit, jump) }
  }
}

spec fn is_taken(item: Int, positions: [Int], first: Int, last: Int, track: [Stop]) -> Bool {
  any step in 0..positions.size {
    (step < first or step > last)
      and 0 <= positions[step] < track.size
      and track[positions[step]].item == item
  }
}

spec fn is_leg_course(
  course: Course,
  positions: [Int],
  first: Int,
  last: Int,
  track: [Stop],
) -> Bool {
  is_chain(positions, track, positions.size - 1)
    and is_leg(positions, first, last, track)
    and course.start == positions[first]
    and course.end == positions[last]
    and course.steps == last - first
    and course.roles.size == track.size
    and every position, stop in track {
      (course.roles[position] is :required) == stop.is_anchor
        and (course.roles[position] is :closed)
          == (not stop.is_anchor and is_taken(stop.item, positions, first, last, track))
    }
}

proof fn rerouting_is_allowed(
  rival: [Int],
  course: Course,
  positions: [Int],
  first: Int,
  last: Int,
  track: [Stop],
) {
  require is_leg_course(course, positions, first, last, track),
    is_rerouting(rival, positions, first, last, track)

  claim course.allows(rival[first..last + 1])
}

proof fn allowed_is_chain(
  leg: [Int],
  course: Course,
  positions: [Int],
  first: Int,
  last: Int,
  track: [Stop],
) {
  require repeats_only_across_legs(track),
    is_leg_course(course, positions, first, last, track),
    course.allows(leg)

  claim is_chain(positions[..first] + leg + positions[last + 1..], track, positions.size - 1)

  steps = positions.size - 1
  rerouted = positions[..first] + leg + positions[last + 1..]
  prove every step in 0..steps + 1 {
    rerouted[step] == if first < step < last { leg[step - first] } else { positions[step] }
  }

  rises(rerouted, track, steps)
  visits_anchors(positions, track, steps, steps)
  prove is_forward_jump(positions[first], positions[last], track)
  prove every step in first + 1..last {
    positions[first] < rerouted[step] < positions[last]
      and not is_taken(track[rerouted[step]].item, positions, first, last, track)
  }

  prove repeats_nothing(rerouted, track)
}
