// Builds a gradual chain of real items from one choice to another, such as a playlist that drifts
// from calm to lively, with the largest jump as small as it can be.

pub module

import ./request as requests
import ./search { Course, Role }
import ./track as tracks

pub type Request = requests.Request
pub type Refusal = requests.Refusal

// One position in the chain.
pub data Stone {
  item: Int,      // This is an index into the items.
  progress: F64,  // This goes from 0 to 1.
  jump: F64,      // This is the distance from the stone before, or 0 for the first.
}

pub data Plan { chain: List<Stone>, largest_jump: F64 }

// Returns the smoothest chain that meets the request.
//
// distance(a, b) is how large it feels to go from a to b. It has to be finite and not negative, but
// needn't be the same in both directions. It's called a few times for each pair of eligible items.
pub fn plan<T>(items: [T], request: Request, distance: pure fn(T, T) -> F64) -> Plan fails Refusal {
  plan_by_index(items.size, request, (from, to) => distance(items[from], items[to]))
}

// The same as plan, for distances that are looked up by index, as in a table.
pub fn plan_by_index(item_count: Size, request: Request, distance: pure fn(Int, Int) -> F64) -> Plan
    fails Refusal {
  request.check(item_count)
  track = tracks.lay_out(item_count, request, distance)
  if request.steps >= track.size { fail :too_many_steps(track.size - 1) }

  roles = List.filled_by(track.size, at => if at == 0 { Role.required } else { Role.optional })
  course = Course { roles, start: 0, end: track.size - 1, steps: request.steps }
  found = search.best_chain(course, (from, to) => {
    distance(track[from].item, track[to].item)
  }) catch e {
    fail :bad_distance(track[e.from].item, track[e.to].item)
  }

  chain = found else panic("there are enough stops for the steps")
  stops = chain.positions.map(position => track[position])
  stones = List.filled_by(stops.size, at => Stone {
    item: stops[at].item,
    progress: stops[at].progress,
    jump: if at == 0 { 0.0 } else { distance(stops[at - 1].item, stops[at].item) },
  })

  Plan { chain: stones, largest_jump: chain.largest_jump }
}

// Returns the chain's items, as indexes.
pub fn Plan.indexes(self) -> List<Int> { @chain.map(stone => stone.item) }
