// Limits on how much one group, such as an artist or a topic, may crowd a chain. A chain that keeps
// them is varied. Chains here are lists of items.

import ./request { Request }

pub data Variety {
  groups: List<Int?>,  // This has each item's group. An item that has none is never limited.
  spacing: Int = 0,    // At least this many other items stand between any two of one group.
  cap: Int? = none,    // No group has more items than this in the chain.
}

// These aren't cases of Refusal, so that a program that sets no limits needn't match them.
pub type VarietyRefusal =
  | negative_spacing
  | cap_below_one
  | wrong_group_count(Int)  // This holds the number of items, which is how many there should be.
  | over_cap(Int)           // The endpoints and waypoints alone have too many of this group.
  | no_varied_chain
  | out_of_effort  // No varied chain was found, but more effort might find one.

pub VarietyRefusal is Shown {
  fn text(self) -> Text {
    match self {
      :negative_spacing => "the spacing is negative"
      :cap_below_one => "the cap is less than 1"
      :wrong_group_count(count) => "the groups don't match the {count.with_noun("item", "items")}"
      :over_cap(group) => "the endpoints and waypoints have more of group {group} than the cap"
      :no_varied_chain => "no chain keeps to the spacing and the cap"
      :out_of_effort => "the effort ran out before a varied chain was found"
    }
  }
}

// This stands for a request that sets no limits, so it needn't list the items.
pub const unlimited = Variety { groups: [] }

// Fails if the limits make no sense, or if the items that the chain has to visit exceed the cap.
pub fn Variety.check(self, request: Request, item_count: Size) fails VarietyRefusal {
  if @spacing < 0 { fail :negative_spacing }
  if @cap is some(cap) and cap < 1 { fail :cap_below_one }
  if @groups.size != item_count { fail :wrong_group_count(item_count) }

  cap = @cap else return
  anchors = request.anchors()
  if @groups_in(anchors).first_where(group => @count_in(anchors, group) > cap) is some(group) {
    fail :over_cap(group)
  }
}

pub fn Variety.group_of(self, item: Int) -> Int? { try @groups.get(item) }

pub fn Variety.count_in(self, items: [Int], group: Int) -> Int {
  items.count(item => @group_of(item) == group)
}

// Returns the items' groups, in rising order.
fn Variety.groups_in(self, items: [Int]) -> List<Int> {
  var groups = items.filter_map(item => @group_of(item)).sorted()
  groups.dedup()
  groups
}

pub fn Variety.allows(self, chain: [Int]) -> Bool {
  every step, item in chain { @admits(item, [], chain[step + 1..]) }
}

// Says whether the spacing keeps these two items from being neighbors.
pub fn Variety.parts(self, a: Int, b: Int) -> Bool {
  @spacing > 0 and @group_of(a) is some(group) and @group_of(b) == group
}

// Returns the most of one group that the spacing allows in a row of this many items.
pub fn Variety.most_spaced(self, length: Size) -> Int { length.ceil_div(min(@spacing, length) + 1) }

// Says whether the item can go between these two parts of a varied chain.
pub fn Variety.admits(self, item: Int, before: [Int], after: [Int]) -> Bool {
  group = @group_of(item) else return true
  not @bars(group, before, after)
}

// Returns the groups that can't go between these two parts of a varied chain, in rising order.
pub fn Variety.barred(self, before: [Int], after: [Int]) -> List<Int> {
  @groups_in(before + after).filter(group => @bars(group, before, after))
}

fn Variety.bars(self, group: Int, before: [Int], after: [Int]) -> Bool {
  @count_in(before.last_items(@spacing), group) > 0
    or @count_in(after.first_items(@spacing), group) > 0
    or (@cap is some(cap) and @count_in(before, group) + @count_in(after, group) >= cap)
}
