// Fills the positions of a chain's skipped items all at once. That's the search for a varied chain,
// with a timetable that holds each of the other items at its step.

part proofs/filling

import ./chains { is_chain, is_varied_chain, items_on, visits_anchors }
import ./choosing_varied
import ./courses { is_whole, roles_on }
import ./effort { Finding }
import ./learning { is_solution }
import ./orders
import ./pace { pace_of }
import ./search { Course, stays_below }
import ./timetable { Timetable }
import ./track { Stop, are_tied, items_at, repeats_only_across_legs }
import ./variety as varieties { Variety }
import ./walks { is_chain_of }

// Looks for the smoothest filling, and then the evenest and the steadiest.
internal fn fill(
  chosen: [Int],
  skipped: [Int],
  given_effort: Size,
  track: [Stop],
  variety: Variety,
  jump: pure fn(Int, Int) -> F64,
) -> Finding {
  proved require can_fill(chosen, skipped, track, variety)

  claim if result is :found(positions) { is_filling(positions, chosen, skipped, track, variety) }
  claim if result is :impossible {
    every rival: List<Int> {
      if is_filling(rival, chosen, skipped, track, variety) {
        not stays_below(rival, F64.infinity(), jump)
      }
    }
  }

  claim terminates

  // The skipped items are on their way out, so they don't count toward the limits.
  loose = variety.exempting(skipped)
  shut = shut_by(chosen, skipped, track, loose)
  roles = roles_on(track, position => shut[position].has(false))
  course = Course { roles, start: 0, end: track.size - 1, steps: chosen.size - 1 }
  timetable = Timetable { shut }
  prove every rival: List<Int> {
    is_filling(rival, chosen, skipped, track, variety)
      == is_solution(rival, course, timetable, track, variety)
  } by {
    fillings_are_on_course(rival, course, timetable, chosen, skipped, track, variety, loose)
  }

  are_vacant = vacancies(items_at(chosen, track), skipped)
  if has_too_few_items(course, timetable, are_vacant, track) { return :impossible }

  pace = pace_of(track, course.steps, jump)
  var effort = given_effort
  (finding, _) =
    choosing_varied.best_on(course, timetable, 0.0, edit effort, track, variety, pace, jump)
  finding
}

// A step is vacant if its item is skipped.
fn vacancies(items: [Int], skipped: [Int]) -> List<Bool> {
  claim result.size == items.size
    and every step, item in items { result[step] == skipped.has(item) }

  items.map(item => skipped.has(item))
}

// Returns a table whose [position][step] says whether the items that stay keep a filling from
// landing there. The loose limits exempt the skipped items.
fn shut_by(chosen: [Int], skipped: [Int], track: [Stop], loose: Variety) -> List<List<Bool>> {
  claim if is_chain(chosen, track, chosen.size - 1) and loose.makes_sense() {
    is_table(result, chosen, skipped, track, loose)
  }

  items = items_at(chosen, track)
  are_vacant = vacancies(items, skipped)
  taken = Set.of(items + skipped)
  bounds = List.filled_by(chosen.size, step => held_around(step, are_vacant))
  List.filled_by(track.size, position => List.filled_by(chosen.size, step => {
    if not are_vacant[step] { return position != chosen[step] }
    (item, before, after) = (track[position].item, chosen[bounds[step].0], chosen[bounds[step].1])
    is_past(before, position, track)
      or is_past(position, after, track)
      or taken.has(item)
      or not loose.admits(item, items[..step], items[step + 1..])
  }))
}

// Returns the nearest steps on either side that aren't vacant, or this one if it isn't.
fn held_around(step: Int, are_vacant: [Bool]) -> (Int, Int) {
  claim 0 <= result.0 <= step <= result.1 < are_vacant.size
    and not are_vacant[result.0]
    and not are_vacant[result.1]

  before =
    are_vacant[..step + 1].find_last_where(is_vacant => not is_vacant) else panic("the start stays")
  ahead = are_vacant[step..].find_where(is_vacant => not is_vacant) else panic("the end stays")
  (before, step + ahead)
}

fn is_past(a: Int, b: Int, track: [Stop]) -> Bool { a > b and not are_tied(track[b], track[a]) }

// Says whether the whole chain, or a run of vacant steps, has more steps than items to take. Among
// tied items, the search would take very long to learn that.
fn has_too_few_items(
  course: Course,
  timetable: Timetable,
  are_vacant: [Bool],
  track: [Stop],
) -> Bool {
  claim if result { has_no_chain(course, timetable, track) }

  var first = 1
  for step in 1..course.steps + 1 {
    if are_vacant[step] { continue }
    if is_short(first, step, course, timetable, track) { return true }
    first = step + 1
  }

  is_short(1, course.steps, course, timetable, track)
}

// Says whether the steps from the first until the end have too few items between them.
fn is_short(first: Size, end: Size, course: Course, timetable: Timetable, track: [Stop]) -> Bool {
  require end <= course.steps

  claim if result { has_no_chain(course, timetable, track) }

  var items = Set<Int>()
  for position, stop in track {
    invariant every done in 0..position {
      every step in first..end {
        timetable.shuts(done, step, course.steps) or items.has(track[done].item)
      }
    }

    if any step in first..end { not timetable.shuts(position, step, course.steps) } {
      items.add(stop.item)
    }
  }

  prove every rival: List<Int> {
    if is_chain_of(rival, course, track)
        and timetable.shuts_none(rival, course.steps)
        and is_whole(course, track) {
      end - first <= items.size
    }
  } by {
    if first < end {
      pigeonhole(
        items_on(rival, track)[first..end],
        item => item,
        items.items().map(entry => entry.key),
      )
    }
  }

  items.size < end - first
}

// The claims are written in these terms.

pub spec fn can_fill(chosen: [Int], skipped: [Int], track: [Stop], variety: Variety) -> Bool {
  chosen.size >= 2
    and repeats_only_across_legs(track)
    and variety.makes_sense()
    and is_varied_chain(chosen, track, chosen.size - 1, variety)
    and skips_no_anchor(skipped, track)
}

pub spec fn skips_no_anchor(skipped: [Int], track: [Stop]) -> Bool {
  every stop in track { not (stop.is_anchor and skipped.has(stop.item)) }
}

pub spec fn is_filling(
  positions: [Int],
  chosen: [Int],
  skipped: [Int],
  track: [Stop],
  variety: Variety,
) -> Bool {
  is_varied_chain(positions, track, chosen.size - 1, variety)
    and fills(items_on(positions, track), items_on(chosen, track), skipped)
}

// The rival has no skipped item, and has each of the chain's other items in the same place.
pub spec fn fills(rival: [Int], chain: [Int], skipped: [Int]) -> Bool {
  rival.size == chain.size and every step in 0..chain.size {
    not skipped.has(rival[step]) and (skipped.has(chain[step]) or rival[step] == chain[step])
  }
}
