// What the calls that plan claim, in terms of the caller's items and distance.

part of stones

// This holds of every plan that's returned. README.md says the same in plain words.
spec fn keeps_promises(
  found: Plan,
  item_count: Int,
  request: Request,
  distance: pure fn(Int, Int) -> F64,
) -> Bool {
  request.makes_sense(item_count)
    and layout.are_measured(request.waypoints.size + 1, item_count, request, distance)
    and keeps_rules(found.chain, item_count, request, distance)
    and reports_jumps(found.chain, distance)
    and reports_larger_jumps(found.chain, distance)
    and reports_largest_jump(found)
    and found.lower_bound <= found.largest_jump
    and (found.lower_bound == found.largest_jump
      or not legs_are_apart(item_count, request, distance)
      or not nothing_ties(item_count, request, distance))
    and every rival: List<Int> {
      // A forward chain is always a route. The proof of plan needs a term here without a distance.
      if is_route(rival, request) and is_forward_chain(rival, item_count, request, distance) {
        is_no_better(rival, found, item_count, request, distance)
      }
    }
}

spec fn keeps_rules(
  chain: [Stone],
  item_count: Int,
  request: Request,
  distance: pure fn(Int, Int) -> F64,
) -> Bool {
  meets_request(chain, item_count, request)
    and goes_forward(chain, request, distance)
    and is_forward_chain(items_in(chain), item_count, request, distance)
    and can_swap_any(chain, item_count, request, distance)
}

// The rival has a jump of at least the plan's lower bound. If it takes ties in the fixed order and
// no item is eligible for two legs, it has one of at least the plan's largest. And if it only takes
// one leg another way, in the fixed order, it's no smoother there.
spec fn is_no_better(
  rival: [Int],
  found: Plan,
  item_count: Int,
  request: Request,
  distance: pure fn(Int, Int) -> F64,
) -> Bool {
  has_jump_of(found.lower_bound, rival, distance)
    and (has_jump_of(found.largest_jump, rival, distance)
      or not keeps_fixed_order(rival, 0, request.steps, request, distance)
      or not legs_are_apart(item_count, request, distance))
    and (request.waypoints.is_empty() or every last in 0..found.chain.size {
      every first in 0..last {
        if forward.reroutes(rival, items_in(found.chain), first, last, request)
            and keeps_fixed_order(rival, first, last, request, distance) {
          is_no_smoother(rival, found.chain, first, last, distance)
        }
      }
    })
}

// The chain has a jump of at least this size.
spec fn has_jump_of(size: F64, chain: [Int], distance: pure fn(Int, Int) -> F64) -> Bool {
  any step in 0..chain.size - 1 { distance(chain[step], chain[step + 1]) >= size }
}

// Between these steps, the rival has a jump that's at least as large as each of the chain's.
spec fn is_no_smoother(
  rival: [Int],
  chain: [Stone],
  first: Int,
  last: Int,
  distance: pure fn(Int, Int) -> F64,
) -> Bool {
  0 <= first < last < chain.size
    and rival.size == chain.size
    and every ours in first + 1..last + 1 {
      chain[ours].jump >= 0.0 and any theirs in first..last {
        distance(rival[theirs], rival[theirs + 1]) >= chain[ours].jump
      }
    }
}

// A request that makes sense is only refused for a distance that really is bad, or if it has no
// forward chain.
spec fn is_justified(
  refusal: Refusal,
  item_count: Int,
  request: Request,
  distance: pure fn(Int, Int) -> F64,
) -> Bool {
  match refusal {
    :no_such_item(_) | :repeated_item(_) | :excluded_item(_) | :too_few_steps(_) =>
      not request.makes_sense(item_count)
    :too_many_steps(_) => every rival: List<Int> {
      not is_forward_chain(rival, item_count, request, distance)
    }
    :bad_distance(from, to) => request.may_use(from, item_count)
      and request.may_use(to, item_count)
      and search.is_bad(from, to, distance)
  }
}

// This holds of every plan that's returned with limits on variety.
spec fn keeps_varied_promises(
  found: Plan,
  item_count: Int,
  request: Request,
  variety: Variety,
  distance: pure fn(Int, Int) -> F64,
) -> Bool {
  request.makes_sense(item_count)
    and variety.makes_sense()
    and variety.groups.size == item_count
    and layout.are_measured(request.waypoints.size + 1, item_count, request, distance)
    and keeps_rules(found.chain, item_count, request, distance)
    and stays_varied(found.chain, variety)
    and reports_jumps(found.chain, distance)
    and reports_larger_jumps(found.chain, distance)
    and reports_largest_jump(found)
    and found.lower_bound <= found.largest_jump
    and every rival: List<Int> {
      if variety.is_varied(rival) and is_forward_chain(rival, item_count, request, distance) {
        has_jump_of(found.lower_bound, rival, distance)
      }
    }
}

// The chain is varied, and stays so with any one substitute.
spec fn stays_varied(chain: [Stone], variety: Variety) -> Bool {
  variety.is_varied(items_in(chain)) and every step, stone in chain {
    every other in stone.substitutes {
      variety.is_varied(items_in(chain).with_item_at(step, other.item))
    }
  }
}

// What the refusal says of the limits is so. Nothing is claimed of when the effort runs out.
spec fn is_justified_by(
  variety: Variety,
  refusal: VarietyRefusal,
  item_count: Int,
  request: Request,
  distance: pure fn(Int, Int) -> F64,
) -> Bool {
  match refusal {
    :no_varied_chain => every rival: List<Int> {
      if variety.is_varied(rival) { not is_forward_chain(rival, item_count, request, distance) }
    }
    :out_of_effort => true
    else => variety.is_at_fault(refusal, request, item_count)
  }
}

// This holds of every plan that's returned with skips. The settled one is the plan without them.
spec fn keeps_skip_promises(
  found: Plan,
  settled: Plan,
  skipped: [Int],
  item_count: Int,
  request: Request,
  distance: pure fn(Int, Int) -> F64,
) -> Bool {
  leaves_out(found.chain, skipped)
    and only_replaces(found, settled, skipped)
    and (not skipped.is_empty() or identical(found, settled))
    and keeps_rules(found.chain, item_count, request, distance)
    and reports_jumps(found.chain, distance)
    and reports_larger_jumps(found.chain, distance)
    and reports_largest_jump(found)
}

// No skipped item is in the chain or among its substitutes.
spec fn leaves_out(chain: [Stone], skipped: [Int]) -> Bool {
  every stone in chain {
    not skipped.has(stone.item) and every other in stone.substitutes { not skipped.has(other.item) }
  }
}

// Every item that isn't skipped keeps its position, and the lower bound stays.
spec fn only_replaces(found: Plan, settled: Plan, skipped: [Int]) -> Bool {
  identical(found.lower_bound, settled.lower_bound)
    and found.chain.size == settled.chain.size
    and every step, stone in settled.chain {
      skipped.has(stone.item) or found.chain[step].item == stone.item
    }
}

// The item that's named is a skipped one, and is what the refusal says. One in the chain is only
// named if there's no way to fill the skipped positions. Nothing is claimed of when the effort runs
// out.
spec fn is_justified_skip(
  refusal: SkipRefusal,
  settled: Plan,
  skipped: [Int],
  item_count: Int,
  request: Request,
  variety: Variety,
  distance: pure fn(Int, Int) -> F64,
) -> Bool {
  match refusal {
    :no_substitute(item) => skipped.has(item)
      and items_in(settled.chain).has(item)
      and has_no_filling(items_in(settled.chain), skipped, item_count, request, variety, distance)
    :out_of_filling_effort => true
    else => replacing.is_at_fault(refusal, skipped, request, item_count)
  }
}

spec fn has_no_filling(
  chain: [Int],
  skipped: [Int],
  item_count: Int,
  request: Request,
  variety: Variety,
  distance: pure fn(Int, Int) -> F64,
) -> Bool {
  opaque

  every rival: List<Int> {
    if filling.fills(rival, chain, skipped) and variety.is_varied(rival) {
      not is_forward_chain(rival, item_count, request, distance)
    }
  }
}

spec fn meets_request(chain: [Stone], item_count: Int, request: Request) -> Bool {
  request.steps >= 1
    and chain.size == request.steps + 1
    and chain[0].item == request.from
    and chain[request.steps].item == request.to
    and chain.all_distinct(stone => stone.item)
    and (every stone in chain {
      0 <= stone.item < item_count and not request.excluded.has(stone.item)
    })
    and every leg, waypoint in request.waypoints {
      any stone in chain { stone.item == waypoint and stone.leg == leg }
    }
}

// Each waypoint starts the next leg. Within a leg, progress is as the distances say, and never
// falls.
spec fn goes_forward(chain: [Stone], request: Request, distance: pure fn(Int, Int) -> F64) -> Bool {
  every step in 1..chain.size {
    (before, stone) = (chain[step - 1], chain[step])
    (start, end) = (request.anchor(stone.leg), request.anchor(stone.leg + 1))
    progress = if stone.item == end {
      some(1.0)
    } else {
      layout.progress_between(start, end, stone.item, distance)
    }

    progress == stone.progress
      and if request.waypoints.has(before.item) {
        stone.leg == before.leg + 1
      } else {
        stone.leg == before.leg and stone.progress >= before.progress
      }
  }
}

spec fn can_swap_any(
  chain: [Stone],
  item_count: Int,
  request: Request,
  distance: pure fn(Int, Int) -> F64,
) -> Bool {
  opaque

  every step, stone in chain {
    every other in stone.substitutes {
      can_swap(step, other.item, chain, item_count, request, distance)
    }
  }
}

// The item is a new one, and with it in this step's place, the chain still meets the request and
// its progress never falls.
spec fn can_swap(
  step: Int,
  item: Int,
  chain: [Stone],
  item_count: Int,
  request: Request,
  distance: pure fn(Int, Int) -> F64,
) -> Bool {
  if not 0 < step < chain.size - 1 { return false }
  stone = chain[step]
  (start, end) = (request.anchor(stone.leg), request.anchor(stone.leg + 1))
  progress = layout.progress_between(start, end, item, distance) else return false
  swapped = chain.with_item_at(step, Stone { ..stone, item, progress })
  item != stone.item
    and meets_request(swapped, item_count, request)
    and goes_forward(swapped, request, distance)
}

// Each stone's jump is the distance from the one before.
spec fn reports_jumps(chain: [Stone], distance: pure fn(Int, Int) -> F64) -> Bool {
  every step, stone in chain {
    stone.jump == if step == 0 { 0.0 } else { distance(chain[step - 1].item, stone.item) }
  }
}

spec fn reports_larger_jumps(chain: [Stone], distance: pure fn(Int, Int) -> F64) -> Bool {
  every step in 1..chain.size - 1 {
    every other in chain[step].substitutes {
      identical(
        other.larger_jump,
        max(distance(chain[step - 1].item, other.item), distance(other.item, chain[step + 1].item)),
      )
    }
  }
}

// No jump is over largest_jump, and the gap is a jump of just that size.
spec fn reports_largest_jump(found: Plan) -> Bool {
  (chain, gap) = (found.chain, found.gap)
  (every stone in chain { 0.0 <= stone.jump <= found.largest_jump })
    and 0 <= gap.after < chain.size - 1
    and gap.from == chain[gap.after].item
    and gap.to == chain[gap.after + 1].item
    and gap.size == chain[gap.after + 1].jump
    and gap.size == found.largest_jump
}

spec fn items_in(chain: [Stone]) -> [Int] { chain.map(stone => stone.item) }
