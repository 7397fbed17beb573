// Says what a forward chain is, in the caller's terms: a list of items, a request and a distance.
// Only claims use this. The search works on the track, and proofs/forward.stet links the two.

part proofs/forward

import ./chains { is_chain, is_forward, is_forward_jump, is_rising }
import ./layout { breaks_ties, is_eligible, is_laid_out, progress_between, wins_tie }
import ./legs { is_leg, is_rerouting }
import ./request { Request }
import ./track { Stop, has_ties, is_tie, repeats_only_across_legs }

// The chain is a route that only moves forward, and so visits the waypoints in order.
pub spec fn is_forward_chain(
  chain: [Int],
  item_count: Int,
  request: Request,
  distance: pure fn(Int, Int) -> F64,
) -> Bool {
  is_route(chain, request) and every step in 1..chain.size {
    may_follow(
      chain[step - 1],
      chain[step],
      leg_at(chain, step, request),
      item_count,
      request,
      distance,
    )
  }
}

// The chain has the requested steps and endpoints, and repeats no item.
pub spec fn is_route(chain: [Int], request: Request) -> Bool {
  request.steps >= 1
    and chain.size == request.steps + 1
    and chain[0] == request.from
    and chain[request.steps] == request.to
    and chain.all_distinct(item => item)
}

// An item's leg is the number of waypoints before it.
pub spec fn leg_at(chain: [Int], step: Int, request: Request) -> Int {
  if step <= 0 or step > chain.size { return 0 }
  leg_at(chain, step - 1, request) + if request.waypoints.has(chain[step - 1]) { 1 } else { 0 }
}

// A jump goes to the end of its leg, or else to an eligible item that's at least as far along.
pub spec fn may_follow(
  before: Int,
  item: Int,
  leg: Int,
  item_count: Int,
  request: Request,
  distance: pure fn(Int, Int) -> F64,
) -> Bool {
  (start, end) = (request.anchor(leg), request.anchor(leg + 1))
  0 <= leg <= request.waypoints.size
    and (item == end
      or (is_eligible(item, leg, item_count, request, distance)
        and (before == start or is_no_further(before, item, start, end, distance))))
}

pub spec fn is_no_further(
  first: Int,
  second: Int,
  start: Int,
  end: Int,
  distance: pure fn(Int, Int) -> F64,
) -> Bool {
  progress_between(start, end, first, distance) is some(ours)
    and progress_between(start, end, second, distance) is some(theirs)
    and ours <= theirs
}

// From the first of these steps to the last, the chain takes ties in the fixed order.
pub spec fn keeps_fixed_order(
  chain: [Int],
  first: Int,
  last: Int,
  request: Request,
  distance: pure fn(Int, Int) -> F64,
) -> Bool {
  0 <= first and last < chain.size and every step in first + 1..last + 1 {
    leg = leg_at(chain, step, request)
    (start, end) = (request.anchor(leg), request.anchor(leg + 1))
    chain[step - 1] == start
      or chain[step] == end
      or comes_before(chain[step - 1], chain[step], start, end, distance)
  }
}

pub spec fn comes_before(
  first: Int,
  second: Int,
  start: Int,
  end: Int,
  distance: pure fn(Int, Int) -> F64,
) -> Bool {
  progress_between(start, end, first, distance) is some(ours)
    and progress_between(start, end, second, distance) is some(theirs)
    and (ours < theirs or (ours == theirs and wins_tie(first, second, start, end, distance)))
}

// No item is eligible for two legs. That's always so without waypoints.
pub spec fn legs_are_apart(
  item_count: Int,
  request: Request,
  distance: pure fn(Int, Int) -> F64,
) -> Bool {
  every later in 0..request.waypoints.size + 1 {
    every earlier in 0..later {
      every item in 0..item_count {
        not is_eligible(item, earlier, item_count, request, distance)
          or not is_eligible(item, later, item_count, request, distance)
      }
    }
  }
}

// No two items that are eligible for a leg have the same progress on it.
pub spec fn nothing_ties(
  item_count: Int,
  request: Request,
  distance: pure fn(Int, Int) -> F64,
) -> Bool {
  every leg in 0..request.waypoints.size + 1 {
    every later in 0..item_count {
      every earlier in 0..later {
        (start, end) = (request.anchor(leg), request.anchor(leg + 1))
        not is_eligible(earlier, leg, item_count, request, distance)
          or not is_eligible(later, leg, item_count, request, distance)
          or progress_between(start, end, earlier, distance)
            != progress_between(start, end, later, distance)
      }
    }
  }
}

// These two steps are the ends of one of the chain's legs, and the rival only differs between them.
pub spec fn reroutes(rival: [Int], chain: [Int], first: Int, last: Int, request: Request) -> Bool {
  0 <= first < last < chain.size
    and rival.size == chain.size
    and (every step in first..last + 1 {
      request.is_anchor(chain[step]) == (step == first or step == last)
    })
    and every step in 0..chain.size { first < step < last or rival[step] == chain[step] }
}
