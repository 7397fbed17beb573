// Why the varied chains of the course are just the fillings.

part of filling

spec fn has_no_chain(course: Course, timetable: Timetable, track: [Stop]) -> Bool {
  every rival: List<Int> {
    if is_whole(course, track) and is_chain_of(rival, course, track) {
      not timetable.shuts_none(rival, course.steps)
    }
  }
}

// Every filling is at such a position at this step.
spec fn may_stand(
  position: Int,
  step: Int,
  chosen: [Int],
  skipped: [Int],
  track: [Stop],
  loose: Variety,
) -> Bool {
  items = items_on(chosen, track)
  0 <= step < items.size
    and 0 <= position < track.size
    and if skipped.has(items[step]) {
      not items.has(track[position].item)
        and not skipped.has(track[position].item)
        and loose.has_room(track[position].item, items[..step], items[step + 1..])
        and every other in 0..chosen.size {
          skipped.has(items[other])
            or if other < step {
              orders.is_not_past(chosen[other], position, track)
            } else {
              orders.is_not_past(position, chosen[other], track)
            }
        }
    } else {
      position == chosen[step]
    }
}

// The table shuts nothing that may stand, and leaves no skipped item or held step to chance.
spec fn is_table(
  shut: [List<Bool>],
  chosen: [Int],
  skipped: [Int],
  track: [Stop],
  loose: Variety,
) -> Bool {
  shut.size == track.size and every position, row in shut {
    row.size == chosen.size and every step, item in items_on(chosen, track) {
      if row[step] {
        not may_stand(position, step, chosen, skipped, track, loose)
      } else {
        not skipped.has(track[position].item) and (skipped.has(item) or position == chosen[step])
      }
    }
  }
}

// An item's stops have an anchor between them, which both chains visit at the same step.
proof fn held_stop_stays(step: Int, rival: [Int], chosen: [Int], skipped: [Int], track: [Stop]) {
  spec steps = chosen.size - 1

  require repeats_only_across_legs(track), skips_no_anchor(skipped, track)
  require is_chain(chosen, track, steps), is_chain(rival, track, steps)
  require fills(items_on(rival, track), items_on(chosen, track), skipped)
  require 0 <= step <= steps, not skipped.has(track[chosen[step]].item)

  claim rival[step] == chosen[step]

  visits_anchors(chosen, track, steps, steps)
  prove every at in 0..chosen.size {
    if track[chosen[at]].is_anchor {
      rival[at] == chosen[at] and (chosen[at] < chosen[step]) == (chosen[at] < rival[step])
    }
  } by {
    (earlier, later) = (min(at, step), max(at, step))
    orders.forward_is_not_past(earlier, later, chosen, track)
    orders.forward_is_not_past(earlier, later, rival, track)
  }
}

proof fn filler_may_stand(
  step: Int,
  rival: [Int],
  chosen: [Int],
  skipped: [Int],
  track: [Stop],
  variety: Variety,
  loose: Variety,
) {
  spec items = items_on(chosen, track)

  require can_fill(chosen, skipped, track, variety), 0 <= step < rival.size
  require is_filling(rival, chosen, skipped, track, variety), loose.exempts(skipped, variety)

  claim may_stand(rival[step], step, chosen, skipped, track, loose)

  prove every other in 0..chosen.size {
    skipped.has(items[other]) or rival[other] == chosen[other]
  } by {
    held_stop_stays(other, rival, chosen, skipped, track)
  }

  prove every other in 0..step { orders.is_not_past(rival[other], rival[step], track) } by {
    orders.forward_is_not_past(other, step, rival, track)
  }

  prove every other in step..rival.size {
    orders.is_not_past(rival[step], rival[other], track)
  } by {
    orders.forward_is_not_past(step, other, rival, track)
  }

  varieties.has_room_among_fewer(step, items_on(rival, track), items, skipped, variety, loose)
}

proof fn fillings_are_on_course(
  rival: [Int],
  course: Course,
  timetable: Timetable,
  chosen: [Int],
  skipped: [Int],
  track: [Stop],
  variety: Variety,
  loose: Variety,
) {
  require can_fill(chosen, skipped, track, variety), is_whole(course, track)
  require course.steps == chosen.size - 1, is_table(timetable.shut, chosen, skipped, track, loose)
  require loose.exempts(skipped, variety)
  require every position, role in course.roles {
    if role is :closed { not timetable.shut[position].has(false) }
  }

  claim if is_filling(rival, chosen, skipped, track, variety) {
    is_solution(rival, course, timetable, track, variety)
  }

  claim if is_solution(rival, course, timetable, track, variety) {
    is_filling(rival, chosen, skipped, track, variety)
  }

  if is_filling(rival, chosen, skipped, track, variety) {
    prove every step in 0..rival.size { not timetable.shut[rival[step]][step] } by {
      filler_may_stand(step, rival, chosen, skipped, track, variety, loose)
    }
  }

  if is_solution(rival, course, timetable, track, variety) {
    prove every step in 1..course.steps { not timetable.shut[rival[step]][step] }
  }
}
