// Steadies a chain with waypoints, once its jumps are settled. Each change is only taken if it's
// for the better, so the chain's largest jump never grows.

import ./chains { is_chain, stays_rising }
import ./legs
import ./orders
import ./search { Chain, Pace, cost_of, stays_below }
import ./sharing
import ./track { Stop, repeats_only_across_legs }

// Steadies each leg, and then looks for a better way to share out the steps. The old ideal is that
// of the sharing that the chain came from.
internal fn steady(
  even: Chain,
  old_ideal: [Int],
  track: [Stop],
  pace: Pace,
  jump: pure fn(Int, Int) -> F64,
) -> Chain {
  proved require repeats_only_across_legs(track),
    legs.is_sound(even.positions, even.largest_jump, track, jump)

  claim if succeeds { is_finished(result, even.positions.size, track, jump) }
  claim if succeeds { stays_rising(result.positions, even.positions) }

  // Steadiness never costs a larger jump.
  claim if succeeds { result.largest_jump <= even.largest_jump }
  claim if fails bad { bad.is_real(track.size, jump) }
  claim terminates

  var chain = legs.smooth(even, track, :steadier(pace), jump)
  if share_again(chain.positions, old_ideal, track, pace, jump) is some(shared) {
    _ = offer(edit chain, shared, even, track, pace, jump)
  }

  // That search let each leg jump as far as the whole chain does, so it missed ties between legs
  // whose own largest jumps have been lowered.
  share_within_legs(chain, even, track, pace, jump)
}

// Shares out the steps again for as long as that helps, without any leg jumping further.
internal fn share_within_legs(
  smoothed: Chain,
  even: Chain,
  track: [Stop],
  pace: Pace,
  jump: pure fn(Int, Int) -> F64,
) -> Chain {
  proved require repeats_only_across_legs(track),
    is_finished(smoothed, smoothed.positions.size, track, jump)

  claim if succeeds { is_finished(result, smoothed.positions.size, track, jump) }
  claim if succeeds { stays_rising(result.positions, smoothed.positions) }
  claim if succeeds { result.largest_jump <= smoothed.largest_jump }
  claim if fails bad { bad.is_real(track.size, jump) }
  claim terminates

  var chain = smoothed
  loop {
    decreases legs.score_of(legs.rank_of(chain.positions, pace, jump))
    invariant is_finished(chain, smoothed.positions.size, track, jump)
    invariant stays_rising(chain.positions, smoothed.positions)
    invariant chain.largest_jump <= smoothed.largest_jump

    rival = best_within_legs(chain.positions, track, pace, jump) else return chain
    if not offer(edit chain, rival, even, track, pace, jump) { return chain }
  }
}

// Shares out the steps and the items again, in the order that the chain takes ties.
fn share_again(
  positions: [Int],
  old_ideal: [Int],
  track: [Stop],
  pace: Pace,
  jump: pure fn(Int, Int) -> F64,
) -> Chain? {
  proved require repeats_only_across_legs(track), is_chain(positions, track, positions.size - 1)

  claim if succeeds and result is some(chain) {
    chain.positions.size == positions.size
      and legs.is_sound(chain.positions, chain.largest_jump, track, jump)
      and stays_rising(chain.positions, positions)
  }

  claim if fails bad { bad.is_real(track.size, jump) }

  order = orders.own_order(positions, track)
  arranged = orders.arrange(track, order)
  shared = sharing.share_steadily(
    positions.sorted(),
    old_ideal,
    arranged,
    pace,
    (from, to) => jump(order[from], order[to]),
  ) catch bad {
    fail orders.restore_bad(bad, order)
  }

  chain = try shared
  proof orders.chain_is_restored(chain.positions, arranged, order, track)
  orders.restore(chain, order)
}

// Takes the rival in place of the chain if it's better once its legs are smoothed, which can make
// it rougher. Returns whether it did.
fn offer(
  edit chain: Chain,
  rival: Chain,
  even: Chain,
  track: [Stop],
  pace: Pace,
  jump: pure fn(Int, Int) -> F64,
) -> Bool {
  proved require repeats_only_across_legs(track),
    legs.is_sound(rival.positions, rival.largest_jump, track, jump),
    legs.is_sound(chain.positions, chain.largest_jump, track, jump)

  claim if succeeds { chain.largest_jump <= (old chain).largest_jump }
  claim if succeeds {
    identical(chain, old chain)
      or (is_finished(chain, rival.positions.size, track, jump)
        and stays_rising(chain.positions, rival.positions))
  }

  claim if fails bad { bad.is_real(track.size, jump) }
  claim if succeeds and result {
    legs.score_of(legs.rank_of(chain.positions, pace, jump))
      < legs.score_of(legs.rank_of((old chain).positions, pace, jump))
  }

  if not legs.is_better(rival.positions, chain.positions, pace, jump) { return false }
  smoothed = legs.smooth(rival, track, :steadier(pace), jump)
  if not legs.is_better(smoothed.positions, chain.positions, pace, jump) { return false }

  // A smaller jump on some leg may have made the chain rougher than it was before steadying. A
  // rival that gives that up has to win all the evenness back, or steadiness would have cost some.
  if has_smaller_leg(chain.positions, even.positions, track, jump)
      and not has_smaller_leg(smoothed.positions, even.positions, track, jump)
      and is_rougher(smoothed.positions, even, pace, jump) {
    return false
  }

  chain = smoothed
  true
}

pub fn has_smaller_leg(
  positions: [Int],
  other: [Int],
  track: [Stop],
  jump: pure fn(Int, Int) -> F64,
) -> Bool {
  (ours, theirs) = (largest_by_leg(positions, track, jump), largest_by_leg(other, track, jump))
  any leg in 0..ours.size { ours[leg] < theirs[leg] }
}

// None of these positions' jumps may be larger than the other chain's largest.
fn is_rougher(positions: [Int], other: Chain, pace: Pace, jump: pure fn(Int, Int) -> F64) -> Bool {
  cost_of(positions, other.largest_jump, pace, jump).0
    > cost_of(other.positions, other.largest_jump, pace, jump).0
}

pub fn largest_by_leg(
  positions: [Int],
  track: [Stop],
  jump: pure fn(Int, Int) -> F64,
) -> List<F64> {
  var largest = List.filled(track[track.size - 1].leg + 1, 0.0)
  for step in 1..positions.size {
    leg = track[positions[step]].leg
    largest[leg] = max(largest[leg], jump(positions[step - 1], positions[step]))
  }

  largest
}

// Returns the best chain that takes ties in the same order, and in which no leg jumps further than
// it does now, unless that repeats an item.
fn best_within_legs(
  positions: [Int],
  track: [Stop],
  pace: Pace,
  jump: pure fn(Int, Int) -> F64,
) -> Chain? {
  proved require is_chain(positions, track, positions.size - 1)

  claim if succeeds and result is some(chain) {
    chain.positions.size == positions.size
      and legs.is_sound(chain.positions, chain.largest_jump, track, jump)
      and stays_rising(chain.positions, positions)
  }

  claim if fails bad { bad.is_real(track.size, jump) }

  limits = largest_by_leg(positions, track, jump)
  order = orders.own_order(positions, track)
  arranged = orders.arrange(track, order)
  best = sharing.uncontested_ideal(
    arranged,
    positions.size - 1,
    pace,
    (from, to) => inflated(jump(order[from], order[to]), limits[track[to].leg]),
  ) catch bad {
    fail orders.restore_bad(bad, order)
  }

  chain = try best
  proof orders.chain_is_restored(chain.positions, arranged, order, track)
  orders.restore(chain, order)
}

// Makes a jump that's over its limit look huge, so that the search avoids it.
fn inflated(size: F64, limit: F64) -> F64 {
  claim if 0.0 <= result < F64.infinity() { 0.0 <= size <= result }
  claim if 0.0 <= size < F64.infinity() { 0.0 <= result < F64.infinity() }

  if size > limit and 0.0 < size < F64.max_value() { F64.max_value() } else { size }
}

// The claims are written in these terms.

pub spec fn is_finished(
  chain: Chain,
  size: Int,
  track: [Stop],
  jump: pure fn(Int, Int) -> F64,
) -> Bool {
  chain.positions.size == size
    and legs.is_sound(chain.positions, chain.largest_jump, track, jump)
    and not stays_below(chain.positions, chain.largest_jump, jump)
    and legs.has_best_legs(chain.positions, size, track, jump)
}
