// What a caller asks for, and why it may be refused. Items are named by their indexes.

pub data Request {
  from: Int,
  to: Int,
  steps: Int,                 // This counts jumps, so the chain has one more item than this.
  waypoints: List<Int> = [],  // The chain visits these in this order.
  excluded: List<Int> = [],
  max_substitutes: Size = 3,  // This is for each position.

  // Despite its name, this limits four searches, and each gets the whole of it:
  // - sharing out the items that several legs want
  // - finding the best order of tied items
  // - finding a varied chain
  // - finding a filling, if skipped items can't be replaced in turn
  //
  // A search pays about steps + 50 for each jump that it considers. With the default and a cheap
  // distance, the first two take under a second each, and the last two may take two seconds each.
  sharing_effort: Size = 1_000_000_000,
}

pub type Refusal =
  | no_such_item(Int)
  | repeated_item(Int)      // The chain would have to visit this item twice.
  | excluded_item(Int)      // The chain has to visit this item, but it's excluded.
  | too_few_steps(Int)      // This holds the fewest steps that would work.
  | too_many_steps(Int)     // This holds the most steps that would work.
  | bad_distance(Int, Int)  // The distance between these items is negative, infinite or NaN.

pub Refusal is Shown {
  fn text(self) -> Text {
    match self {
      :no_such_item(item) => "there's no item {item}"
      :repeated_item(item) => "the chain would visit item {item} twice"
      :excluded_item(item) => "the chain has to visit item {item}, but it's excluded"
      :too_few_steps(fewest) => "the chain needs at least {fewest.with_noun("step", "steps")}"
      :too_many_steps(most) => "there are only enough items for {most.with_noun("step", "steps")}"
      :bad_distance(from, to) =>
        "the distance from item {from} to item {to} is negative, infinite or not a number"
    }
  }
}

// Returns the items that the chain has to visit, in order. A leg goes from each to the next.
pub fn Request.anchors(self) -> List<Int> {
  claim result.size == @waypoints.size + 2
    and every at in 0..result.size { result[at] == @anchor(at) }

  [@from] + @waypoints + [@to]
}

// Fails if the request makes no sense for this many items, whatever their distances.
pub fn Request.check(self, item_count: Size) fails Refusal {
  claim succeeds == @makes_sense(item_count)
  claim if fails refusal { refusal is not :too_many_steps(_) | :bad_distance(_, _) }

  anchors = @anchors()
  for item in anchors + @excluded {
    if not 0 <= item < item_count { fail :no_such_item(item) }
  }

  for at, item in anchors {
    if anchors[..at].has(item) { fail :repeated_item(item) }
    if @excluded.has(item) { fail :excluded_item(item) }
  }

  if @steps < anchors.size - 1 { fail :too_few_steps(anchors.size - 1) }
}

pub spec fn Request.makes_sense(self, item_count: Int) -> Bool {
  legs = @waypoints.size + 1
  @steps >= legs
    and (every item in @excluded { 0 <= item < item_count })
    and every at in 0..legs + 1 {
      0 <= @anchor(at) < item_count
        and not @excluded.has(@anchor(at))
        and every earlier in 0..at { @anchor(earlier) != @anchor(at) }
    }
}

// A leg goes from the anchor with its number to the next.
pub spec fn Request.anchor(self, at: Int) -> Int {
  if at <= 0 { @from } else if at <= @waypoints.size { @waypoints[at - 1] } else { @to }
}

pub spec fn Request.may_use(self, item: Int, item_count: Int) -> Bool {
  0 <= item < item_count and not @excluded.has(item)
}

pub spec fn Request.is_anchor(self, item: Int) -> Bool {
  item == @from or item == @to or @waypoints.has(item)
}
