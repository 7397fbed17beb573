// Why an item that there's room for leaves a chain varied, and how many items a varied chain can
// have.

part of variety

pub spec fn Variety.has_room(self, item: Int, before: [Int], after: [Int]) -> Bool {
  (every at in 0..before.size {
    if @share_group(item, before[at]) { before.size - at > @spacing }
  })
    and (every at in 0..after.size {
      if @share_group(item, after[at]) { at >= @spacing }
    })
    and if @listed_group(item) is some(group) and @cap is some(cap) {
      @tally(before, group) + @tally(after, group) < cap
    }
}

pub proof fn stays_varied_before(step: Int, chain: [Int], variety: Variety) {
  require 0 <= step < chain.size, variety.is_varied(chain[step + 1..])
  require variety.has_room(chain[step], [], chain[step + 1..])

  claim variety.is_varied(chain[step..])
}

pub proof fn stays_varied_with(item: Int, step: Int, chain: [Int], variety: Variety) {
  require 0 <= step < chain.size, variety.is_varied(chain)
  require variety.has_room(item, chain[..step], chain[step + 1..])

  claim variety.is_varied(chain.with_item_at(step, item))
}

// By the loose limits, each of the first items has no group, or the one that the second has there.
spec fn has_fewer_groups(fewer: [Int], loose: Variety, items: [Int], strict: Variety) -> Bool {
  fewer.size == items.size and every at, item in fewer {
    loose.listed_group(item) is none or loose.listed_group(item) == strict.listed_group(items[at])
  }
}

// Each item of a varied chain has room among the others, and still has if some of those give way to
// exempt items.
pub proof fn has_room_among_fewer(
  step: Int,
  chain: [Int],
  fewer: [Int],
  exempt: [Int],
  strict: Variety,
  loose: Variety,
) {
  require 0 <= step < chain.size, fewer.size == chain.size, strict.is_varied(chain)
  require loose.exempts(exempt, strict), not exempt.has(chain[step])
  require every at, item in fewer { item == chain[at] or exempt.has(item) }

  claim loose.has_room(chain[step], fewer[..step], fewer[step + 1..])

  if strict.listed_group(chain[step]) is some(group) {
    // Neither side has gained any of the item's group.
    fewer_have_no_more(fewer[..step], loose, chain[..step], strict, group)
    fewer_have_no_more(fewer[step + 1..], loose, chain[step + 1..], strict, group)
  }
}

proof fn fewer_have_no_more(
  fewer: [Int],
  loose: Variety,
  items: [Int],
  strict: Variety,
  group: Int,
) {
  require has_fewer_groups(fewer, loose, items, strict)
  decreases items.size

  claim loose.tally(fewer, group) <= strict.tally(items, group)

  if items.size > 0 {
    fewer_have_no_more(fewer[1..], loose, items[1..], strict, group)
  }
}

// Each item of a group but the last has a whole spacing of other items after it.
pub proof fn spacing_limits_tally(
  length: Int,
  spacing: Int,
  group: Int,
  chain: [Int],
  variety: Variety,
) {
  require 0 <= length <= chain.size, 0 <= spacing <= variety.spacing, variety.is_varied(chain)
  decreases length

  claim variety.tally(chain[..length], group) * (spacing + 1) <= length + spacing

  if length > 0 {
    if variety.listed_group(chain[length - 1]) == group {
      earlier = max(length - 1 - spacing, 0)
      spacing_limits_tally(earlier, spacing, group, chain, variety)
      prove variety.tally(chain[earlier..length - 1], group) == 0
    } else {
      spacing_limits_tally(length - 1, spacing, group, chain, variety)
    }
  }
}

pub proof fn part_has_no_more(some_items: [Int], items: [Int], group: Int, variety: Variety) {
  require some_items.all_distinct(item => item), every item in some_items { items.has(item) }

  claim variety.tally(some_items, group) <= variety.tally(items, group)

  pigeonhole(
    some_items.filter(item => variety.listed_group(item) == group),
    item => item,
    items.filter(item => variety.listed_group(item) == group),
  )
}

// An item is only missing from the kept ones if they have as many of its group.
pub spec fn is_matched(item: Int, items: [Int], kept: [Int], variety: Variety) -> Bool {
  kept.has(item)
    or (variety.listed_group(item) is some(group)
      and variety.tally(items, group) <= variety.tally(kept, group))
}

// By induction on the groups that have a missing item, there are no more items than were kept.
pub proof fn no_more_than_kept(items: [Int], kept: [Int], variety: Variety) {
  require items.all_distinct(item => item)
  require every item in items { is_matched(item, items, kept, variety) }
  decreases items.size

  claim items.size <= kept.size

  if items.first_where(item => not kept.has(item)) is some(missing)
      and variety.listed_group(missing) is some(group) {
    (others, others_kept) =
      (without_group(items, group, variety), without_group(kept, group, variety))
    prove every item in others { is_matched(item, others, others_kept, variety) } by {
      prove is_matched(item, items, kept, variety)
    }

    no_more_than_kept(others, others_kept, variety)
  } else {
    pigeonhole(items, item => item, kept)
  }
}

spec fn without_group(items: [Int], group: Int, variety: Variety) -> [Int] {
  claim result.size == items.size - variety.tally(items, group)
  claim every other: Int {
    if other != group { variety.tally(result, other) == variety.tally(items, other) }
  }

  items.filter(item => variety.listed_group(item) != group)
}
