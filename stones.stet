// Builds a gradual chain of real items from one choice to another, such as a playlist that drifts
// from calm to lively, with the largest jump as small as it can be.

pub module

part promises, plan_varied, plan_skipping, proofs/stones, proofs/plan_varied, proofs/plan_skipping

import ./advice
import ./chains {
  are_ties_measured, bounds_varied_chains, is_chain, is_forward, is_forward_jump, is_measured,
  is_ordered_chain, is_rising, is_varied_chain, items_on, visits_anchors,
}
import ./choosing
import ./choosing_varied
import ./filling
import ./forward { is_forward_chain, is_route, keeps_fixed_order, legs_are_apart, nothing_ties }
import ./layout
import ./legs
import ./replacing
import ./request as requests
import ./search { BadJump, Chain, largest_jump, stays_below, stays_within }
import ./sharing { Outcome }
import ./swapping
import ./track as tracks { Stop }
import ./variety as varieties

pub type Request = requests.Request
pub type Refusal = requests.Refusal
pub type Variety = varieties.Variety
pub type VarietyRefusal = varieties.VarietyRefusal
pub type SkipRefusal = replacing.SkipRefusal
pub type Substitute = advice.Substitute
pub type Gap = advice.Gap

// One position in the chain.
pub data Stone {
  item: Int,      // This is an index into the items.
  leg: Int,       // This counts the waypoints before this stone.
  progress: F64,  // This goes from 0 to 1 on each leg.
  jump: F64,      // This is the distance from the stone before, or 0 for the first.

  // Unused items that could take this one's place without progress going backward, best first.
  // Each assumes that the rest of the chain stays as it is. Endpoints and waypoints have none.
  substitutes: List<Substitute>,
}

pub data Plan {
  chain: List<Stone>,
  largest_jump: F64,
  gap: Gap,

  // No forward chain has a largest jump below this, in whatever order it takes ties. It equals
  // largest_jump, unless the request's sharing_effort ran out or a skipped item was replaced. With
  // limits on variety, only varied chains count.
  lower_bound: F64,
}

// Returns the smoothest chain that meets the request.
//
// distance(a, b) is how large it feels to go from a to b. It has to be finite and not negative, but
// needn't be the same in both directions. Its answers aren't kept, so each pair of eligible items
// may be measured several times, more often if they tie, and far more often if legs want the same
// items. Put a costly distance in a table first, and call plan_by_index.
pub fn plan<T>(items: [T], request: Request, distance: pure fn(T, T) -> F64) -> Plan fails Refusal {
  // The claims about substitutes and each leg are on plan_by_index.
  claim if succeeds { meets_request(result.chain, items.size, request) }
  claim if succeeds {
    goes_forward(result.chain, request, (a, b) => between(a, b, items, distance))
  }

  // This one doesn't go through `between`, so that a slip there can't hide behind the others.
  claim if succeeds {
    reports_jumps(result.chain, (a, b) => distance(items[a], items[b]))
      and reports_largest_jump(result)
  }

  // No forward chain beats the lower bound. Unless legs want the same items or items tie, the plan
  // meets it.
  claim if succeeds {
    every rival: List<Int> {
      if is_route(rival, request)
          and is_forward_chain(
            rival,
            items.size,
            request,
            (a, b) => between(a, b, items, distance),
          ) {
        has_jump_of(result.lower_bound, rival, (a, b) => between(a, b, items, distance))
      }
    }
  }

  claim if succeeds
      and legs_are_apart(items.size, request, (a, b) => between(a, b, items, distance))
      and nothing_ties(items.size, request, (a, b) => between(a, b, items, distance)) {
    result.lower_bound == result.largest_jump
  }

  claim if fails refusal {
    is_justified(refusal, items.size, request, (a, b) => between(a, b, items, distance))
  }

  claim terminates

  plan_by_index(items.size, request, (a, b) => between(a, b, items, distance))
}

fn between<T>(from: Int, to: Int, items: [T], distance: pure fn(T, T) -> F64) -> F64 {
  distance(items[from], items[to])
}

// The same as plan, for distances that are looked up by index, as in a table.
pub fn plan_by_index(item_count: Size, request: Request, distance: pure fn(Int, Int) -> F64) -> Plan
    fails Refusal {
  claim if succeeds { keeps_promises(result, item_count, request, distance) }
  claim if fails refusal { is_justified(refusal, item_count, request, distance) }
  claim terminates

  // Skipping relies on this.
  claim if succeeds {
    lies_along(result, track_for(item_count, request, distance), request, distance)
  }

  track = track_for(item_count, request, distance)
  proof forward.knows_track(track, item_count, request, distance)
  found = plan_from_track(track, request, distance)
  proof promises_are_kept(found, track, item_count, request, distance)
  found
}

// Lays out the track, unless the request makes no sense or there are too few items for it.
fn track_for(item_count: Size, request: Request, distance: pure fn(Int, Int) -> F64) -> List<Stop>
    fails Refusal {
  claim if succeeds {
    forward.is_track(result, item_count, request, distance)
      and tracks.repeats_only_across_legs(result)
  }

  claim if succeeds {
    layout.are_measured(request.waypoints.size + 1, item_count, request, distance)
  }

  claim if fails refusal { is_justified(refusal, item_count, request, distance) }

  request.check(item_count)
  track = layout.lay_out(item_count, request, distance)
  most_steps = tracks.most_steps(track)
  if request.steps > most_steps {
    prove every rival: List<Int> { not is_forward_chain(rival, item_count, request, distance) } by {
      forward.forward_chain_is_on_track(rival, track, item_count, request, distance)
    }

    fail :too_many_steps(most_steps)
  }

  track
}

// The claims here say what plan_along's do, in terms of items.
fn plan_from_track(track: [Stop], request: Request, distance: pure fn(Int, Int) -> F64) -> Plan
    fails Refusal {
  proved require can_plan_along(track, request)

  claim if succeeds { is_well_formed(result, track, request) }
  claim if succeeds {
    reports_jumps(result.chain, distance) and reports_larger_jumps(result.chain, distance)
  }

  claim if succeeds { beats_items(result, track, request, distance) }
  claim if succeeds { measures_jumps(track, distance) }
  claim if fails refusal {
    refusal is :bad_distance(from, to)
      and (any stop in track { stop.item == from })
      and (any stop in track { stop.item == to })
      and search.is_bad(from, to, distance)
  }

  found = plan_along(
    track,
    request,
    (from, to) => distance(track[from].item, track[to].item),
  ) catch e {
    fail :bad_distance(track[e.from].item, track[e.to].item)
  }

  prove every rival: List<Int> {
    every theirs: List<Int> {
      if forward.lies_at(rival, theirs, track) and is_chain(theirs, track, request.steps) {
        is_no_better_at(rival, theirs, rival, found, track, request, distance)
      }
    }
  } by {
    prove every last in 0..found.chain.size {
      every first in 0..last {
        if not request.waypoints.is_empty()
            and forward.reroutes(rival, items_in(found.chain), first, last, request)
            and is_rising(theirs, first, last) {
          is_no_smoother(rival, found.chain, first, last, distance)
        }
      }
    } by {
      prove every ours in first + 1..last + 1 {
        found.chain[ours].jump >= 0.0 and any step in first..last {
          distance(track[theirs[step]].item, track[theirs[step + 1]].item) >= found.chain[ours].jump
        }
      }
    }
  }

  found
}

// From here on, jumps are between positions on the track.
fn plan_along(track: [Stop], request: Request, jump: pure fn(Int, Int) -> F64) -> Plan {
  proved require can_plan_along(track, request)

  claim if succeeds { is_well_formed(result, track, request) }
  claim if succeeds { describes_chain(result, track, request, jump) }
  claim if succeeds { beats_rivals(result, track, request, jump) }
  claim if succeeds { is_measured(track, jump) and are_ties_measured(track, jump) }

  claim if fails bad { bad.is_real(track.size, jump) }
  claim terminates

  found = choosing.choose(track, request, jump)
  finished = describe(found.chain, found.lower_bound, [], track, request, varieties.unlimited, jump)
  proof no_rival_is_better(finished, found, track, request, jump)
  finished
}

// Makes a chain into a plan, with its advice.
fn describe(
  chosen: Chain,
  lower_bound: F64,
  skipped: [Int],
  track: [Stop],
  request: Request,
  variety: Variety,
  jump: pure fn(Int, Int) -> F64,
) -> Plan {
  proved require request.steps >= 1, is_chain(chosen.positions, track, request.steps)
  proved require is_measured(track, jump), are_ties_measured(track, jump)
  proved require chosen.largest_jump >= 0.0,
    stays_within(chosen.positions, chosen.largest_jump, jump),
    not stays_below(chosen.positions, chosen.largest_jump, jump)

  claim is_described_at(result, chosen.positions, track, request, jump)
    and reports_largest_jump(result)
  claim identical(result.largest_jump, chosen.largest_jump)
    and identical(result.lower_bound, lower_bound)
  claim every step, stone in result.chain {
    every other in stone.substitutes {
      advice.has_room(other.item, step, items_on(chosen.positions, track), variety)
    }
  }

  claim every stone in result.chain {
    every other in stone.substitutes { not skipped.has(other.item) }
  }

  positions = chosen.positions
  substitutes =
    advice.substitutes(positions, skipped, track, request.max_substitutes, variety, jump)
  chain = List.filled_by(positions.size, step => {
    stop = track[positions[step]]
    Stone {
      item: stop.item,
      leg: stop.leg,
      progress: stop.progress,
      jump: if step == 0 { 0.0 } else { jump(positions[step - 1], positions[step]) },
      substitutes: substitutes[step],
    }
  })

  prove follows(chain, positions, track, request.steps)
  gap = advice.widest_gap(positions, skipped, track, variety, jump)
  proof reaches(chosen.largest_jump, positions, track, request.steps, jump)
  prove gap.size == chosen.largest_jump
  Plan { chain, largest_jump: chosen.largest_jump, gap, lower_bound }
}

// Returns the chain's items, as indexes.
pub fn Plan.indexes(self) -> List<Int> {
  claim result == items_in(@chain)

  @chain.map(stone => stone.item)
}
