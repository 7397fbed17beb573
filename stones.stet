// Builds a gradual chain of real items from one choice to another, such as a playlist that drifts
// from calm to lively, with the largest jump as small as it can be.

pub module

part proofs/stones

import ./advice
import ./choosing
import ./forward { is_forward_chain, legs_are_apart }
import ./legs
import ./request as requests
import ./search { stays_below, stays_within }
import ./track as tracks { Stop, is_chain }

pub type Request = requests.Request
pub type Refusal = requests.Refusal
pub type Substitute = advice.Substitute
pub type Gap = advice.Gap

// One position in the chain.
pub data Stone {
  item: Int,      // This is an index into the items.
  leg: Int,       // This counts the waypoints before this stone.
  progress: F64,  // This goes from 0 to 1 on each leg.
  jump: F64,      // This is the distance from the stone before, or 0 for the first.

  // Unused items that could take this one's place and keep the chain going forward, best first.
  // Each assumes that the rest of the chain stays as it is. Endpoints and waypoints have none.
  substitutes: List<Substitute>,
}

pub data Plan {
  chain: List<Stone>,
  largest_jump: F64,
  gap: Gap,

  // No forward chain has a largest jump below this. It equals largest_jump, unless legs wanted the
  // same items and the request's sharing_effort ran out.
  lower_bound: F64,
}

// Returns the smoothest chain that meets the request.
//
// distance(a, b) is how large it feels to go from a to b. It has to be finite and not negative, but
// needn't be the same in both directions. It's called a few times for each pair of eligible items.
pub fn plan<T>(items: [T], request: Request, distance: pure fn(T, T) -> F64) -> Plan fails Refusal {
  plan_by_index(items.size, request, (from, to) => distance(items[from], items[to]))
}

// The same as plan, for distances that are looked up by index, as in a table.
pub fn plan_by_index(item_count: Size, request: Request, distance: pure fn(Int, Int) -> F64) -> Plan
    fails Refusal {
  claim if succeeds { meets_request(result.chain, item_count, request) }
  claim if succeeds { goes_forward(result.chain, request, distance) }
  claim if succeeds {
    reports_jumps(result.chain, distance) and reports_largest_jump(result)
  }

  claim if succeeds {
    is_forward_chain(items_in(result.chain), item_count, request, distance)
  }

  claim if succeeds {
    every rival: List<Int> {
      if is_forward_chain(rival, item_count, request, distance) {
        has_jump_of(result.lower_bound, rival, distance)
      }
    }
  }

  claim if succeeds { result.lower_bound <= result.largest_jump }
  claim if succeeds and legs_are_apart(item_count, request, distance) {
    result.lower_bound == result.largest_jump
  }

  claim if succeeds { can_swap_any(result.chain, item_count, request, distance) }

  claim if succeeds { reports_larger_jumps(result.chain, distance) }
  claim if fails refusal { is_justified(refusal, item_count, request, distance) }

  request.check(item_count)
  track = tracks.lay_out(item_count, request, distance)
  most_steps = tracks.most_steps(track)
  if request.steps > most_steps {
    prove every rival: List<Int> { not is_forward_chain(rival, item_count, request, distance) } by {
      forward.forward_chain_is_on_track(rival, track, item_count, request, distance)
    }

    fail :too_many_steps(most_steps)
  }

  found = plan_along(
    track,
    request,
    (from, to) => distance(track[from].item, track[to].item),
  ) catch e {
    fail :bad_distance(track[e.from].item, track[e.to].item)
  }

  prove every positions: List<Int> {
    if follows(found.chain, positions, track, request.steps) {
      meets_request(found.chain, item_count, request)
        and goes_forward(found.chain, request, distance)
        and is_forward_chain(items_in(found.chain), item_count, request, distance)
    }
  } by {
    keeps_rules(found.chain, positions, track, item_count, request, distance)
    forward.track_chain_is_forward(
      items_in(found.chain),
      positions,
      track,
      item_count,
      request,
      distance,
    )
  }

  prove every rival: List<Int> {
    if is_forward_chain(rival, item_count, request, distance) {
      has_jump_of(found.lower_bound, rival, distance)
    }
  } by {
    forward.forward_chain_is_on_track(rival, track, item_count, request, distance)
    prove every positions: List<Int> {
      if forward.lies_at(rival, positions, track) and is_chain(positions, track, request.steps) {
        has_jump_of(found.lower_bound, rival, distance)
      }
    }
  }

  prove every positions: List<Int> {
    if follows(found.chain, positions, track, request.steps) {
      can_swap_any(found.chain, item_count, request, distance)
    }
  } by {
    spares_can_swap(found.chain, positions, track, item_count, request, distance)
  }

  proof forward.apart_legs_share_nothing(track, item_count, request, distance)
  found
}

// From here on, jumps are between positions on the track.
fn plan_along(track: [Stop], request: Request, jump: pure fn(Int, Int) -> F64) -> Plan {
  proved require tracks.repeats_only_across_legs(track), request.steps >= 1
  proved require if request.waypoints.is_empty() { track.all_distinct(stop => stop.item) }

  claim if succeeds {
    is_smoothest(result, track, request, jump) and reports_largest_jump(result)
  }

  claim if succeeds { 0.0 <= result.lower_bound <= result.largest_jump }
  claim if succeeds and track.all_distinct(stop => stop.item) {
    result.lower_bound == result.largest_jump
  }

  claim if fails bad { bad.is_real(track.size, jump) }

  found = choosing.choose(track, request, jump)
  positions = found.chain.positions

  // This keeps the proof below from having to search through each way that choose can end.
  prove is_chain(positions, track, request.steps)

  prove every rival: List<Int> {
    if is_chain(rival, track, request.steps) { has_jump_of(found.lower_bound, rival, jump) }
  } by {
    reaches(found.lower_bound, rival, track, request.steps, jump)
  }

  substitutes = advice.substitutes(positions, track, request.max_substitutes, jump)
  chain = List.filled_by(positions.size, step => {
    stop = track[positions[step]]
    Stone {
      item: stop.item,
      leg: stop.leg,
      progress: stop.progress,
      jump: if step == 0 { 0.0 } else { jump(positions[step - 1], positions[step]) },
      substitutes: substitutes[step],
    }
  })

  prove follows(chain, positions, track, request.steps)
  gap = advice.widest_gap(positions, track, jump)
  proof reaches(found.chain.largest_jump, positions, track, request.steps, jump)
  prove gap.size == found.chain.largest_jump
  Plan { chain, largest_jump: found.chain.largest_jump, gap, lower_bound: found.lower_bound }
}

// Returns the chain's items, as indexes.
pub fn Plan.indexes(self) -> List<Int> { @chain.map(stone => stone.item) }

// The claims are written in these terms.

spec fn items_in(chain: [Stone]) -> [Int] { chain.map(stone => stone.item) }

// The chain has a jump of at least this size.
spec fn has_jump_of(size: F64, chain: [Int], distance: pure fn(Int, Int) -> F64) -> Bool {
  any step in 0..chain.size - 1 { distance(chain[step], chain[step + 1]) >= size }
}

// A request that makes sense is only refused for a distance that really is bad, or if it has no
// forward chain.
spec fn is_justified(
  refusal: Refusal,
  item_count: Int,
  request: Request,
  distance: pure fn(Int, Int) -> F64,
) -> Bool {
  match refusal {
    :no_such_item(_) | :repeated_item(_) | :excluded_item(_) | :too_few_steps(_) =>
      not request.makes_sense(item_count)
    :too_many_steps(_) => every rival: List<Int> {
      not is_forward_chain(rival, item_count, request, distance)
    }
    :bad_distance(from, to) => request.may_use(from, item_count)
      and request.may_use(to, item_count)
      and search.is_bad(from, to, distance)
  }
}

spec fn can_swap_any(
  chain: [Stone],
  item_count: Int,
  request: Request,
  distance: pure fn(Int, Int) -> F64,
) -> Bool {
  every step, stone in chain {
    every other in stone.substitutes {
      can_swap(step, other.item, chain, item_count, request, distance)
    }
  }
}

spec fn reports_larger_jumps(chain: [Stone], distance: pure fn(Int, Int) -> F64) -> Bool {
  every step in 1..chain.size - 1 {
    every other in chain[step].substitutes {
      identical(
        other.larger_jump,
        max(distance(chain[step - 1].item, other.item), distance(other.item, chain[step + 1].item)),
      )
    }
  }
}

// The item is a new one, it doesn't replace an endpoint or a waypoint, and the chain stays forward.
spec fn can_swap(
  step: Int,
  item: Int,
  chain: [Stone],
  item_count: Int,
  request: Request,
  distance: pure fn(Int, Int) -> F64,
) -> Bool {
  0 < step < chain.size - 1
    and item != chain[step].item
    and not request.waypoints.has(chain[step].item)
    and is_forward_chain(items_in(chain).with_item_at(step, item), item_count, request, distance)
}

spec fn meets_request(chain: [Stone], item_count: Int, request: Request) -> Bool {
  request.steps >= 1
    and chain.size == request.steps + 1
    and chain[0].item == request.from
    and chain[request.steps].item == request.to
    and chain.all_distinct(stone => stone.item)
    and (every stone in chain {
      0 <= stone.item < item_count and not request.excluded.has(stone.item)
    })
    and every leg, waypoint in request.waypoints {
      any stone in chain { stone.item == waypoint and stone.leg == leg }
    }
}

// Each waypoint starts the next leg. Within a leg, progress is as the distances say, and never
// falls.
spec fn goes_forward(chain: [Stone], request: Request, distance: pure fn(Int, Int) -> F64) -> Bool {
  every step in 1..chain.size {
    (before, stone) = (chain[step - 1], chain[step])
    (start, end) = (request.anchor(stone.leg), request.anchor(stone.leg + 1))
    progress = if stone.item == end {
      some(1.0)
    } else {
      tracks.progress_between(start, end, stone.item, distance)
    }

    progress == stone.progress
      and if request.waypoints.has(before.item) {
        stone.leg == before.leg + 1
      } else {
        stone.leg == before.leg and stone.progress >= before.progress
      }
  }
}

// Each stone's jump is the distance from the one before.
spec fn reports_jumps(chain: [Stone], distance: pure fn(Int, Int) -> F64) -> Bool {
  every step, stone in chain {
    stone.jump == if step == 0 { 0.0 } else { distance(chain[step - 1].item, stone.item) }
  }
}

// No jump is over largest_jump, and the gap is a jump of just that size.
spec fn reports_largest_jump(found: Plan) -> Bool {
  (chain, gap) = (found.chain, found.gap)
  (every stone in chain { 0.0 <= stone.jump <= found.largest_jump })
    and 0 <= gap.after < chain.size - 1
    and gap.from == chain[gap.after].item
    and gap.to == chain[gap.after + 1].item
    and gap.size == chain[gap.after + 1].jump
    and gap.size == found.largest_jump
}

// The plan is a chain along the track. No chain beats its lower bound, and if it has waypoints, no
// rerouting beats any of its legs.
spec fn is_smoothest(
  found: Plan,
  track: [Stop],
  request: Request,
  jump: pure fn(Int, Int) -> F64,
) -> Bool {
  (every rival: List<Int> {
    if is_chain(rival, track, request.steps) { has_jump_of(found.lower_bound, rival, jump) }
  })
    and any positions: List<Int> {
      follows(found.chain, positions, track, request.steps)
        and (every step, stone in found.chain {
          every substitute in stone.substitutes {
            advice.fits(substitute, step, positions, track, jump)
          }
        })
        and stays_within(positions, found.largest_jump, jump)
        and (every step, stone in found.chain {
          stone.jump == if step == 0 { 0.0 } else { jump(positions[step - 1], positions[step]) }
        })
        and (request.waypoints.is_empty()
          or legs.has_best_legs(positions, positions.size, track, jump))
    }
}

spec fn follows(chain: [Stone], positions: [Int], track: [Stop], steps: Int) -> Bool {
  is_chain(positions, track, steps)
    and chain.size == positions.size
    and every step, stone in chain {
      stop = track[positions[step]]
      stone.item == stop.item
        and stone.leg == stop.leg
        and identical(stone.progress, stop.progress)
        and every other in stone.substitutes { advice.is_spare(other.item, step, positions, track) }
    }
}
