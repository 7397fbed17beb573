// Builds a gradual chain of real items from one choice to another, such as a playlist that drifts
// from calm to lively, with the largest jump as small as it can be.

pub module

import ./advice
import ./legs
import ./request as requests
import ./sharing { Outcome }
import ./track as tracks { Stop }

pub type Request = requests.Request
pub type Refusal = requests.Refusal
pub type Substitute = advice.Substitute
pub type Gap = advice.Gap

// One position in the chain.
pub data Stone {
  item: Int,      // This is an index into the items.
  leg: Int,       // This counts the waypoints before this stone.
  progress: F64,  // This goes from 0 to 1 on each leg.
  jump: F64,      // This is the distance from the stone before, or 0 for the first.

  // Unused items that could take this one's place and keep the chain going forward, best first.
  // Each assumes that the rest of the chain stays as it is. Endpoints and waypoints have none.
  substitutes: List<Substitute>,
}

pub data Plan {
  chain: List<Stone>,
  largest_jump: F64,
  gap: Gap,

  // No forward chain has a largest jump below this. It equals largest_jump, unless legs wanted the
  // same items and the request's sharing_effort ran out.
  lower_bound: F64,
}

// Returns the smoothest chain that meets the request.
//
// distance(a, b) is how large it feels to go from a to b. It has to be finite and not negative, but
// needn't be the same in both directions. It's called a few times for each pair of eligible items.
pub fn plan<T>(items: [T], request: Request, distance: pure fn(T, T) -> F64) -> Plan fails Refusal {
  plan_by_index(items.size, request, (from, to) => distance(items[from], items[to]))
}

// The same as plan, for distances that are looked up by index, as in a table.
pub fn plan_by_index(item_count: Size, request: Request, distance: pure fn(Int, Int) -> F64) -> Plan
    fails Refusal {
  request.check(item_count)
  track = tracks.lay_out(item_count, request, distance)
  most_steps = tracks.most_steps(track)
  if request.steps > most_steps { fail :too_many_steps(most_steps) }

  plan_along(track, request, (from, to) => distance(track[from].item, track[to].item)) catch e {
    fail :bad_distance(track[e.from].item, track[e.to].item)
  }
}

// From here on, jumps are between positions on the track.
fn plan_along(track: [Stop], request: Request, jump: pure fn(Int, Int) -> F64) -> Plan {
  found = choose(track, request, jump)
  positions = found.chain.positions
  substitutes = advice.substitutes(positions, track, request.max_substitutes, jump)
  chain = List.filled_by(positions.size, step => {
    stop = track[positions[step]]
    Stone {
      item: stop.item,
      leg: stop.leg,
      progress: stop.progress,
      jump: if step == 0 { 0.0 } else { jump(positions[step - 1], positions[step]) },
      substitutes: substitutes[step],
    }
  })

  gap = advice.widest_gap(positions, track, jump)
  Plan { chain, largest_jump: found.chain.largest_jump, gap, lower_bound: found.lower_bound }
}

fn choose(track: [Stop], request: Request, jump: pure fn(Int, Int) -> F64) -> Outcome {
  shared = sharing.share_out(track, request.steps, request.sharing_effort, jump)
  if request.waypoints.is_empty() { return shared }
  Outcome { ..shared, chain: legs.smooth(shared.chain, track, jump) }
}

// Returns the chain's items, as indexes.
pub fn Plan.indexes(self) -> List<Int> { @chain.map(stone => stone.item) }
