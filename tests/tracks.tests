// Draws small tracks with many ties, for the tests of the searches that may reorder them.

import random
import ../search { Course, Role }
import ../track { Stop }

pub data Drawn { track: List<Stop>, roles: List<Role>, sizes: List<List<F64>> }

// The track has one or two legs, which may share items. Its jumps follow no geometry.
pub fn draw(seed: u64) -> Drawn {
  var rng = random.new(seed)
  var track: List<Stop> = [Stop { item: 0, leg: 0, progress: 0.0, is_anchor: true }]
  leg_count = 1 + rng.below(2)
  for leg in 0..leg_count {
    var items = List.filled_by(6, at => 3 + at), progress = 0.0
    rng.shuffle(edit items)
    for item in items[..rng.below(if leg_count == 1 { 7 } else { 5 })] {
      if rng.below(4) == 0 { progress += 0.125 }
      track.push(Stop { item, leg, progress, is_anchor: false })
    }

    track.push(Stop { item: 1 + leg, leg, progress: 1.0, is_anchor: true })
  }

  roles = track.map(stop => {
    if stop.is_anchor { Role.required } else if rng.below(8) == 0 { :closed } else { :optional }
  })

  Drawn { track, roles, sizes: track.map(_ => track.map(_ => F64(rng.below(7)))) }
}

pub fn Drawn.course(self, steps: Size) -> Course {
  Course { roles: @roles, start: 0, end: @track.size - 1, steps }
}

// Progress never falls, and an anchor is never passed by or come back to.
pub fn Drawn.allows(self, from: Int, to: Int) -> Bool {
  (a, b) = (@track[from], @track[to])
  from != to
    and to != 0
    and @roles[to] is not :closed
    and if from > 0 and a.is_anchor {
      b.leg == a.leg + 1
    } else {
      b.leg == a.leg and b.progress >= a.progress
    }
}

pub fn Drawn.largest_jump(self, positions: [Int]) -> F64 {
  List.filled_by(positions.size - 1, at => @sizes[positions[at]][positions[at + 1]]).max() else 0.0
}
