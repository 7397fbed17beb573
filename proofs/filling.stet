// Why the varied chains of the course are just the fillings.

part of filling

spec fn held_of(items: [Int], skipped: [Int]) -> [Int] {
  claim result.size == items.size and every step, item in items {
    result[step] == if skipped.has(item) { vacant } else { item }
  }

  items.map(item => if skipped.has(item) { vacant } else { item })
}

spec fn may_stand(item: Int, step: Int, items: [Int], skipped: [Int], variety: Variety) -> Bool {
  held = held_of(items, skipped)
  0 <= step < items.size
    and if skipped.has(items[step]) {
      not items.has(item)
        and not skipped.has(item)
        and variety.has_room(item, held[..step], held[step + 1..])
    } else {
      item == items[step]
    }
}

spec fn is_table(
  barred: [List<Bool>],
  items: [Int],
  skipped: [Int],
  track: [Stop],
  variety: Variety,
) -> Bool {
  barred.size == track.size and every position, row in barred {
    row.size == items.size and every step in 0..items.size {
      row[step] != may_stand(track[position].item, step, items, skipped, variety)
    }
  }
}

proof fn filler_may_stand(step: Int, rival: [Int], items: [Int], skipped: [Int], variety: Variety) {
  require 0 <= step < rival.size, fills(rival, items, skipped)
  require variety.is_varied(rival), rival.all_distinct(item => item)

  claim may_stand(rival[step], step, items, skipped, variety)

  varieties.has_room_among_fewer(step, rival, held_of(items, skipped), variety)
}

proof fn fillings_are_on_course(
  rival: [Int],
  course: Course,
  chosen: [Int],
  skipped: [Int],
  track: [Stop],
  variety: Variety,
) {
  spec items = items_on(chosen, track)

  require can_fill(chosen, skipped, track, variety), learning.is_whole(course, track)
  require course.steps == chosen.size - 1, every role in course.roles { role is not :closed }
  require is_table(course.barred, items, skipped, track, variety)

  claim if is_filling(rival, chosen, skipped, track, variety) {
    is_varied_chain(rival, course, track, variety)
  }

  claim if is_varied_chain(rival, course, track, variety) {
    is_filling(rival, chosen, skipped, track, variety)
  }

  if is_filling(rival, chosen, skipped, track, variety) {
    prove every step in 0..rival.size { not course.bars(rival[step], step) } by {
      filler_may_stand(step, items_on(rival, track), items, skipped, variety)
    }
  }

  if is_varied_chain(rival, course, track, variety) {
    prove every step in 1..course.steps {
      may_stand(track[rival[step]].item, step, items, skipped, variety)
    }
  }
}
