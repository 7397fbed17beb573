// Limits on how much one group, such as an artist or a topic, may crowd a chain. A chain that keeps
// them is varied. Chains here are lists of items.

part proofs/variety

import ./request { Request }

pub data Variety {
  groups: List<Int?>,  // This has each item's group. An item that has none is never limited.
  spacing: Int = 0,    // At least this many other items stand between any two of one group.
  cap: Int? = none,    // No group has more items than this in the chain.
}

// These aren't cases of Refusal, so that a program that sets no limits needn't match them.
pub type VarietyRefusal =
  | negative_spacing
  | cap_below_one
  | wrong_group_count(Int)  // This holds the number of items, which is how many there should be.
  | over_cap(Int)           // The endpoints and waypoints alone have too many of this group.
  | no_varied_chain
  | out_of_effort  // No varied chain was found, but more effort might find one.

pub VarietyRefusal is Shown {
  fn text(self) -> Text {
    match self {
      :negative_spacing => "the spacing is negative"
      :cap_below_one => "the cap is less than 1"
      :wrong_group_count(count) => "the groups don't match the {count.with_noun("item", "items")}"
      :over_cap(group) => "the endpoints and waypoints have more of group {group} than the cap"
      :no_varied_chain => "no chain keeps to the spacing and the cap"
      :out_of_effort => "the effort ran out before a varied chain was found"
    }
  }
}

// This stands for a request that sets no limits, so it needn't list the items.
pub const unlimited = Variety { groups: [] }

// Fails if the limits make no sense, or if the items that the chain has to visit exceed the cap.
pub fn Variety.check(self, request: Request, item_count: Size) fails VarietyRefusal {
  claim if succeeds { @makes_sense() and @groups.size == item_count }
  claim if fails refusal { @is_at_fault(refusal, request, item_count) }

  if @spacing < 0 { fail :negative_spacing }
  if @cap is some(cap) and cap < 1 { fail :cap_below_one }
  if @groups.size != item_count { fail :wrong_group_count(item_count) }

  cap = @cap else return
  anchors = request.anchors()
  if @groups_in(anchors).first_where(group => @count_in(anchors, group) > cap) is some(group) {
    fail :over_cap(group)
  }
}

// Returns the same limits, but with these items in no group.
pub fn Variety.exempting(self, items: [Int]) -> Variety {
  claim result.exempts(items, self)

  exempt = Set.of(items)
  groups = List.filled_by(@groups.size, item => if exempt.has(item) { none } else { @groups[item] })
  Variety { groups, spacing: @spacing, cap: @cap }
}

pub fn Variety.group_of(self, item: Int) -> Int? { try @groups.get(item) }

pub fn Variety.count_in(self, items: [Int], group: Int) -> Int {
  claim result == @tally(items, group)

  items.count(item => @group_of(item) == group)
}

// Returns the items' groups, in rising order.
fn Variety.groups_in(self, items: [Int]) -> List<Int> {
  var groups = items.filter_map(item => @group_of(item)).sorted()
  groups.dedup()
  groups
}

internal fn Variety.allows(self, chain: [Int]) -> Bool {
  proved require @makes_sense()

  claim if result { @is_varied(chain) }

  for step in reverse 0..chain.size {
    if not @admits(chain[step], [], chain[step + 1..]) { return false }
  }

  true
}

// Says whether the spacing keeps these two items from being neighbors.
pub fn Variety.parts(self, a: Int, b: Int) -> Bool {
  @spacing > 0 and @group_of(a) is some(group) and @group_of(b) == group
}

// Returns the most of one group that the spacing allows in a row of this many items.
pub fn Variety.most_spaced(self, length: Size) -> Int { length.ceil_div(min(@spacing, length) + 1) }

// Says whether the item can go between these two parts of a varied chain.
pub fn Variety.admits(self, item: Int, before: [Int], after: [Int]) -> Bool {
  claim if result { @has_room(item, before, after) }
  claim if @makes_sense() and @has_room(item, before, after) { result }

  group = @group_of(item) else return true
  not @bars(group, before, after)
}

// Returns the groups that can't be added to a varied chain before this step, in rising order.
pub fn Variety.barred(self, chain: [Int], step: Size) -> List<Int> {
  @groups_in(chain).filter(group => @bars(group, chain[..step], chain[step..]))
}

fn Variety.bars(self, group: Int, before: [Int], after: [Int]) -> Bool {
  @count_in(before.last_items(@spacing), group) > 0
    or @count_in(after.first_items(@spacing), group) > 0
    or (@cap is some(cap) and @count_in(before, group) + @count_in(after, group) >= cap)
}

// The claims are written in these terms.

pub spec fn Variety.makes_sense(self) -> Bool {
  @spacing >= 0 and not (@cap is some(cap) and cap < 1)
}

pub spec fn Variety.is_varied(self, chain: [Int]) -> Bool {
  (every later in 0..chain.size {
    every earlier in 0..later {
      if @share_group(chain[earlier], chain[later]) { later - earlier - 1 >= @spacing }
    }
  })
    and every group: Int {
      if @cap is some(cap) { @tally(chain, group) <= cap }
    }
}

pub spec fn Variety.share_group(self, a: Int, b: Int) -> Bool {
  @listed_group(a) is some(group) and @listed_group(b) == group
}

pub spec fn Variety.tally(self, items: [Int], group: Int) -> Int {
  items.count(item => @listed_group(item) == group)
}

// This doesn't go through group_of, so that a slip there can't hide.
pub spec fn Variety.listed_group(self, item: Int) -> Int? {
  if 0 <= item < @groups.size { @groups[item] } else { none }
}

// These are the strict limits, except that the items have no group.
pub spec fn Variety.exempts(self, items: [Int], strict: Variety) -> Bool {
  @spacing == strict.spacing and @cap == strict.cap and every item: Int {
    @listed_group(item) == if items.has(item) { none } else { strict.listed_group(item) }
  }
}

// The refusal is one that's found without a search, and what it says is so.
pub spec fn Variety.is_at_fault(
  self,
  refusal: VarietyRefusal,
  request: Request,
  item_count: Int,
) -> Bool {
  match refusal {
    :negative_spacing => @spacing < 0
    :cap_below_one => @cap is some(cap) and cap < 1
    :wrong_group_count(count) => count == item_count and @groups.size != count
    :over_cap(group) =>
      @cap is some(cap) and @tally([request.from] + request.waypoints + [request.to], group) > cap
    :no_varied_chain | :out_of_effort => false
  }
}
