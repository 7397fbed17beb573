// What follows from a chain being forward.

part of chains

// A forward chain passes no anchor by, so it lands on each one.
pub proof fn visits_anchors(positions: [Int], track: [Stop], steps: Int, upto: Int) {
  require is_forward(positions, track, steps), 0 <= upto <= steps
  decreases upto

  claim every anchor in 0..positions[upto] + 1 {
    if track[anchor].is_anchor {
      any step in 0..upto + 1 { positions[step] == anchor }
    }
  }

  if upto > 0 { visits_anchors(positions, track, steps, upto - 1) }
}
