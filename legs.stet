// Smooths each leg by itself. The search along the whole track only minimizes the largest jump of
// all, and may have closed stops whose items it ended up not using.

import ./search { Chain, Course, Role, best_chain }
import ./track { Stop }

// Reroutes legs until none can have a smaller largest jump, with the steps that it has and any
// items that the other legs don't use.
pub fn smooth(chain: Chain, track: [Stop], jump: pure fn(Int, Int) -> F64) -> Chain {
  var positions = copy chain.positions

  // A leg that's rerouted frees items, which an earlier leg may want.
  while reroute_each(edit positions, track, jump) {}
  Chain { positions, largest_jump: largest_jump(positions, jump) }
}

// Returns whether any leg got better.
fn reroute_each(edit positions: List<Int>, track: [Stop], jump: pure fn(Int, Int) -> F64) -> Bool {
  var has_changed = false, first = 0
  for last in 1..positions.size {
    if not track[positions[last]].is_anchor { continue }
    if reroute(edit positions, first, last, track, jump) { has_changed = true }
    first = last
  }

  has_changed
}

// Reroutes the leg between these two steps if that makes it better, and returns whether it did.
fn reroute(
  edit positions: List<Int>,
  first: Size,
  last: Size,
  track: [Stop],
  jump: pure fn(Int, Int) -> F64,
) -> Bool {
  (before, after) = (positions[..first], positions[last + 1..])
  taken = Set.of((before + after).map(position => track[position].item))
  roles = track.map(stop => {
    if stop.is_anchor { Role.required } else if taken.has(stop.item) { :closed } else { :optional }
  })

  course = Course { roles, start: positions[first], end: positions[last], steps: last - first }
  best = best_chain(course, jump) else panic("the leg's own stops are open")
  if best.largest_jump >= largest_jump(positions[first..last + 1], jump) { return false }
  positions = before + best.positions + after
  true
}

fn largest_jump(positions: [Int], jump: pure fn(Int, Int) -> F64) -> F64 {
  var largest = 0.0
  for step in 1..positions.size {
    size = jump(positions[step - 1], positions[step])
    if size > largest { largest = size }
  }

  largest
}
