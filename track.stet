// Lays the eligible items out leg by leg, in order of their progress. That row of stops is the
// track, and a forward chain is one that keeps to its order.

import ./request { Refusal, Request }
import ./search

// An anchor is an endpoint or a waypoint. A waypoint counts as the end of the leg that leads to it.
pub data Stop { item: Int, leg: Int, progress: F64, is_anchor: Bool }

// Progress is rounded to this many parts, so that the noise in a square root doesn't put an item
// that's level with an end just outside the leg, or split a tie.
const progress_parts = 1e12

// Returns how far along a leg an item lies, from 0 to 1, or none if it's behind the start or past
// the end. For points in space, that's where its shadow falls on the line between the ends.
pub fn progress_of(from_start: F64, to_end: F64, length: F64) -> F64? {
  // Such a leg has no direction, so only an item in the same place is on it.
  if length == 0.0 {
    return if from_start == 0.0 and to_end == 0.0 { 0.0 } else { none }
  }

  // This is the law of cosines, arranged so that large distances don't overflow.
  lean = (from_start - to_end) / length
  balance = lean * from_start / length + lean * to_end / length
  progress = ((1.0 + balance) / 2.0 * progress_parts + 0.5).floor() / progress_parts
  if 0.0 <= progress <= 1.0 { progress } else { none }
}

pub fn lay_out(item_count: Size, request: Request, distance: pure fn(Int, Int) -> F64) -> List<Stop>
    fails Refusal {
  anchors = request.anchors()
  var is_free = List.filled(item_count, true)
  for item in anchors + request.excluded { is_free[item] = false }

  var track: List<Stop> = [Stop { item: request.from, leg: 0, progress: 0.0, is_anchor: true }]
  for leg in 0..anchors.size - 1 {
    track.append(stops_between(anchors[leg], anchors[leg + 1], leg, is_free, distance))
    track.push(Stop { item: anchors[leg + 1], leg, progress: 1.0, is_anchor: true })
  }

  track
}

// Returns the most steps that a chain can take, which is by visiting each of the track's items
// once.
pub fn most_steps(track: [Stop]) -> Int { Set.of(track.map(stop => stop.item)).size - 1 }

// Of items with equal progress, the one that leans further toward the start comes first. So a chain
// that has to leave the direct line works outward in the first half, and inward in the second.
data Candidate { stop: Stop, lean: F64 }

fn stops_between(
  start: Int,
  end: Int,
  leg: Int,
  is_free: [Bool],
  distance: pure fn(Int, Int) -> F64,
) -> List<Stop> {
  length = measure(start, end, distance)
  var candidates = List<Candidate>()
  for item in 0..is_free.size {
    if not is_free[item] { continue }
    from_start = measure(start, item, distance)
    to_end = measure(item, end, distance)
    if progress_of(from_start, to_end, length) is some(progress) {
      stop = Stop { item, leg, progress, is_anchor: false }
      candidates.push(Candidate { stop, lean: from_start - to_end })
    }
  }

  candidates.sort_by(candidate => (candidate.stop.progress, candidate.lean))
  candidates.map(candidate => candidate.stop)
}

fn measure(from: Int, to: Int, distance: pure fn(Int, Int) -> F64) -> F64 {
  search.measure(from, to, distance) else fail Refusal.bad_distance(from, to)
}
