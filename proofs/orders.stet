// Why a chain that keeps to an order is a forward chain on the track.

part of orders

pub spec fn is_not_past(a: Int, b: Int, track: [Stop]) -> Bool { a <= b or is_tie(b, a, track) }

spec fn never_falls(positions: [Int], track: [Stop]) -> Bool {
  every later in 0..positions.size {
    every earlier in 0..later + 1 { is_not_past(positions[earlier], positions[later], track) }
  }
}

pub proof fn forward_is_not_past(earlier: Int, later: Int, positions: [Int], track: [Stop]) {
  require moves_forward(positions, track), 0 <= earlier <= later < positions.size
  decreases later

  claim is_not_past(positions[earlier], positions[later], track)

  if earlier < later { forward_is_not_past(earlier, later - 1, positions, track) }
}

// Otherwise, the two would have different numbers of positions that aren't past this step of ours.
proof fn keeps_up(step: Int, theirs: [Int], ours: [Int], track: [Stop]) {
  require is_permutation(theirs, ours), theirs.size == ours.size, 0 <= step < ours.size
  require never_falls(theirs, track), never_falls(ours, track)

  claim is_not_past(theirs[step], ours[step], track)

  mark = ours[step]
  if not is_not_past(theirs[step], mark, track) {
    prove every later in step..theirs.size { not is_not_past(theirs[later], mark, track) }

    // So theirs has none from this step on, where ours has one at every step up to and including
    // it.
    prove theirs[step..].count(at => is_not_past(at, mark, track)) == 0
  }
}

proof fn sorting_keeps_levels(positions: [Int], places: [Int], track: [Stop]) {
  require moves_forward(positions, track)
  require is_permutation(places, positions), places.size == positions.size
  require every later in 0..places.size {
    every earlier in 0..later { places[earlier] <= places[later] }
  }

  claim every step in 0..places.size { is_level(places[step], positions[step], track) }

  prove every later in 0..positions.size {
    every earlier in 0..later + 1 { is_not_past(positions[earlier], positions[later], track) }
  } by {
    forward_is_not_past(earlier, later, positions, track)
  }

  prove every step in 0..places.size { is_level(places[step], positions[step], track) } by {
    keeps_up(step, places, positions, track)
    keeps_up(step, positions, places, track)
  }
}

pub proof fn jump_stays_forward(from: Int, to: Int, order: [Int], track: [Stop]) {
  require is_order(order, track), is_ordered_jump(from, to, track)

  claim is_forward_jump(order[from], order[to], track)
}

pub proof fn chain_is_restored(places: [Int], arranged: [Stop], order: [Int], track: [Stop]) {
  require is_order(order, track), is_arranged(arranged, track, order)
  require is_ordered_chain(places, arranged, places.size - 1)

  claim is_chain(places.map(place => order[place]), track, places.size - 1)

  prove every step in 0..places.size - 1 {
    is_forward_jump(order[places[step]], order[places[step + 1]], track)
  } by {
    jump_stays_forward(places[step], places[step + 1], order, track)
  }
}
