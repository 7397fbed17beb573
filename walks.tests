import random
import ./tests/tracks { draw }

test "each limit is that of the best walk" (seed: u64) {
  drawn = draw(seed)
  (count, cap) = (drawn.track.size, each(3.0, 7.0))
  course = drawn.course(8)
  var timetable = Timetable { shut: [] }, rng = random.new(seed)
  if each(false, true) {
    timetable.shut = drawn.track.map(_ => List.filled_by(9, _ => rng.below(4) == 0))
  }

  limits = limits_of(course, timetable, cap, drawn.track, (from, to) => drawn.sizes[from][to])

  var best = List.filled_by(count, at => if at == 0 { 0.0 } else { cap })
  for step in 0..=8 {
    expect limits.map(row => row[step]) == best
    best = List.filled_by(count, to => {
      var limit = cap
      if timetable.shuts(to, step + 1, 8) { return limit }
      for from in 0..count {
        if drawn.allows(from, to) { limit = min(limit, max(best[from], drawn.sizes[from][to])) }
      }

      limit
    })
  }
}
