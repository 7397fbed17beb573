// Works out the pace, which is what a chain's steadiness is judged by.

import ./progress { fine_progress_of }
import ./search { Pace }
import ./track { Stop, are_tied }

// A stop's place is how far along all the legs together it lies, from 0 to 1. After k of n steps, a
// perfectly steady chain is at k / n. If no leg has any length, every chain is as steady as
// another.
//
// This doesn't use the stops' own progress, which is rounded by up to 4 billionths so that level
// items tie. Two chains can be closer than that in steadiness, and that rounding would then have
// the less steady one chosen.
pub fn pace_of(track: [Stop], steps: Int, jump: pure fn(Int, Int) -> F64) -> Pace {
  var lengths = List<F64>(), progress: List<F64> = [0.0], start = 0
  for end in 1..track.size {
    if not track[end].is_anchor { continue }
    length = jump(start, end)
    lengths.push(length)

    // Tied stops have one place between them.
    for at in start + 1..end {
      progress.push(
        if are_tied(track[at - 1], track[at]) {
          progress[at - 1]
        } else {
          fine_progress_of(jump(start, at), jump(at, end), length)
        }
      )
    }

    progress.push(1.0)
    start = end
  }

  // Lengths are taken as shares of the longest, since their plain sum could overflow.
  longest = lengths.max() else panic("a track has a leg")
  shares = lengths.map(length => if longest > 0.0 { length / longest } else { 0.0 })
  var before: List<F64> = [0.0]
  for leg, share in shares { before.push(before[leg] + share) }
  whole = before[shares.size]

  Pace {
    places: List.filled_by(track.size, at => {
      leg = track[at].leg
      if whole > 0.0 { (before[leg] + progress[at] * shares[leg]) / whole } else { 0.0 }
    }),
    targets: List.filled_by(steps + 1, step => F64(step) / F64(steps)),
  }
}
