// The search for a varied chain works back from the end. An obstacle is something about the rest of
// the chain, from some step on, that keeps an item from coming just before it.

part proofs/obstacles

import ./track { Stop }
import ./variety as varieties { Variety }

pub type Obstacle =
  | used(Int)       // The rest has this item.
  | near(Int, Int)  // The rest has this group within this many items.
  | many(Int, Int)  // The rest has at least this many of this group.

// Returns what would break a limit if the item came just before the rest, if anything would.
pub fn obstacle_to(item: Int, rest: [Int], variety: Variety) -> Obstacle? {
  claim if result is some(obstacle) {
    obstacle.bars(item, variety)
  } else {
    variety.has_room(item, [], rest)
  }

  group = try variety.group_of(item)
  near = Obstacle.near(group, variety.spacing)
  if near.is_in(rest, variety) { return near }
  many = Obstacle.many(group, try variety.cap)
  if many.is_in(rest, variety) { many } else { none }
}

// Returns the obstacle, if the rest has so many of a group that these items can't all come before
// it.
pub fn crowding_out(items: [Int], rest: [Int], variety: Variety) -> Obstacle? {
  claim if result is some(obstacle) { obstacle.bars_some(items, variety) }

  cap = try variety.cap
  for item in items {
    group = variety.group_of(item) else continue
    many = Obstacle.many(group, cap - variety.count_in(items, group) + 1)
    if many.is_in(rest, variety) { return many }
  }

  none
}

// Returns what's to blame, if the limits leave fewer than this many of the stops' items to come
// before the rest.
internal fn shortage(
  needed: Size,
  stops: [Stop],
  rest: [Int],
  variety: Variety,
) -> List<Obstacle>? {
  proved require variety.makes_sense(), rest.size > 0

  claim if result is some(obstacles) {
    every chain: List<Int> {
      every first in needed..chain.size {
        if draws_on(stops, needed, chain, variety) and chain[first] == rest[0] {
          not all_hold(obstacles, chain, first, variety)
        }
      }
    }
  }

  most = variety.most_spaced(needed)
  var kept = List<Int>(), obstacles = List<Obstacle>()
  for at, stop in stops {
    invariant every done in stops[..at] {
      is_counted(done.item, kept, most, obstacles, rest, variety)
    }

    if kept.size >= needed { return none }
    if stop.item == rest[0] or kept.has(stop.item) { continue }
    if variety.group_of(stop.item) is some(group) {
      (count, taken) = (variety.count_in(kept, group), variety.count_in(rest, group))
      if count >= most { continue }
      if variety.cap is some(cap) and count + taken >= cap {
        if taken > 0 { obstacles.push_unique(:many(group, taken)) }
        continue
      }
    }

    kept.push(stop.item)
  }

  if kept.size >= needed { return none }
  prove every chain: List<Int> {
    every first in needed..chain.size {
      if draws_on(stops, needed, chain, variety) and chain[first] == rest[0] {
        not all_hold(obstacles, chain, first, variety)
      }
    }
  } by {
    too_few_are_kept(chain, first, needed, stops, kept, most, obstacles, rest, variety)
  }

  obstacles
}

pub fn Obstacle.is_in(self, rest: [Int], variety: Variety) -> Bool {
  match self {
    :used(item) => rest.has(item)
    :near(group, within) => variety.count_in(rest.first_items(within), group) > 0
    :many(group, count) => variety.count_in(rest, group) >= count
  }
}

// If the rest starts with this item, returns what has to come after it to make up the obstacle, or
// none if the item is enough.
pub fn Obstacle.past(self, first: Int, variety: Variety) -> Obstacle? {
  claim follows_from(self, result, first, variety)

  match self {
    :used(item) => if item == first { none } else { self }
    :near(group, within) if within > 0 and variety.group_of(first) == group => none
    :near(group, within) => :near(group, within - 1)
    :many(group, count) if variety.group_of(first) == group => if count > 1 {
      :many(group, count - 1)
    } else {
      none
    }
    :many(_, _) => self
  }
}

// The claims are written in these terms.

// The chain has the obstacle from this step on.
pub spec fn Obstacle.holds(self, chain: [Int], first: Int, variety: Variety) -> Bool {
  0 <= first <= chain.size and match self {
    :used(item) => any at in first..chain.size { chain[at] == item }
    :near(group, within) => any at in first..chain.size {
      at - first < within and variety.listed_group(chain[at]) == group
    }
    :many(group, count) => variety.tally(chain[first..], group) >= count
  }
}

pub spec fn all_hold(obstacles: [Obstacle], chain: [Int], first: Int, variety: Variety) -> Bool {
  every obstacle in obstacles { obstacle.holds(chain, first, variety) }
}
