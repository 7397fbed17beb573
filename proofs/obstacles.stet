// Why no varied chain gets past an obstacle.

part of obstacles

// No varied chain has the item just before the obstacle.
pub spec fn Obstacle.bars(self, item: Int, variety: Variety) -> Bool {
  match self {
    :used(other) => other == item
    :near(group, within) => variety.listed_group(item) == group and within <= variety.spacing
    :many(group, count) => variety.listed_group(item) == group and variety.cap == count
  }
}

// No varied chain has all of these items before the obstacle.
pub spec fn Obstacle.bars_some(self, items: [Int], variety: Variety) -> Bool {
  self is :many(group, count)
    and variety.cap is some(cap)
    and variety.tally(items, group) + count > cap
}

pub spec fn is_sound(chain: [Int], variety: Variety) -> Bool {
  variety.is_varied(chain) and chain.all_distinct(item => item)
}

pub proof fn barred_items_are_not_before(
  obstacle: Obstacle,
  items: [Int],
  chain: [Int],
  first: Int,
  variety: Variety,
) {
  require variety.is_varied(chain), 0 <= first <= chain.size, obstacle.bars_some(items, variety)
  require items.all_distinct(item => item), every item in items { chain[..first].has(item) }

  claim not obstacle.holds(chain, first, variety)

  if obstacle is :many(group, _) {
    varieties.part_has_no_more(items, chain[..first], group, variety)
  }
}

// This item, and any other obstacle that comes after it, make up the obstacle.
pub spec fn follows_from(
  obstacle: Obstacle,
  later: Obstacle?,
  item: Int,
  variety: Variety,
) -> Bool {
  every chain: List<Int> {
    every step in 0..chain.size {
      if chain[step] == item
          and not (later is some(other) and not other.holds(chain, step + 1, variety)) {
        obstacle.holds(chain, step, variety)
      }
    }
  }
}

// The chain starts with this many of the stops' items.
pub spec fn draws_on(stops: [Stop], needed: Int, chain: [Int], variety: Variety) -> Bool {
  is_sound(chain, variety) and needed <= chain.size and every step in 0..needed {
    any stop in stops { stop.item == chain[step] }
  }
}

// The item starts the rest or was kept, or else no more of its group would fit.
spec fn is_counted(
  item: Int,
  kept: [Int],
  most: Int,
  obstacles: [Obstacle],
  rest: [Int],
  variety: Variety,
) -> Bool {
  rest.first() == item
    or kept.has(item)
    or (variety.listed_group(item) is some(group)
      and is_full(group, kept, most, obstacles, variety))
}

spec fn is_full(
  group: Int,
  kept: [Int],
  most: Int,
  obstacles: [Obstacle],
  variety: Variety,
) -> Bool {
  count = variety.tally(kept, group)
  count >= most
    or (variety.cap is some(cap)
      and (count >= cap or any obstacle in obstacles {
        obstacle is :many(other, taken) and other == group and count + taken >= cap
      }))
}

proof fn too_few_are_kept(
  chain: [Int],
  first: Int,
  needed: Int,
  stops: [Stop],
  kept: [Int],
  most: Int,
  obstacles: [Obstacle],
  rest: [Int],
  variety: Variety,
) {
  spec spacing = min(variety.spacing, needed)

  require variety.makes_sense(),
    kept.size < needed <= first < chain.size,
    rest.first() == chain[first]
  require draws_on(stops, needed, chain, variety), most * (spacing + 1) >= needed
  require every stop in stops { is_counted(stop.item, kept, most, obstacles, rest, variety) }

  claim not all_hold(obstacles, chain, first, variety)

  if all_hold(obstacles, chain, first, variety) {
    head = chain[..needed]
    prove every group: Int {
      if is_full(group, kept, most, obstacles, variety) {
        variety.tally(head, group) <= variety.tally(kept, group)
      }
    } by {
      varieties.spacing_limits_tally(needed, spacing, group, chain, variety)

      // What the rest has of a group leaves that much less of its cap for the head.
      prove variety.tally(head, group) + variety.tally(chain[first..], group)
        <= variety.tally(chain, group)
    }

    varieties.no_more_than_kept(head, kept, variety)
  }
}
