// What the searches that stop when their effort runs out have in common.

// What a search came to. It only gives up if more effort might have found a chain.
pub type Finding = found(List<Int>) | impossible | gave_up

// How much of the effort a search is lent. The halves differ by the last unit of an odd effort,
// which can decide a search, so trading one for the other would change some plans.
pub type Share = smaller_half | larger_half | all

// Runs a search on a share of the effort, so that one which can't finish leaves some for those
// after it. Whatever it doesn't spend comes back.
pub fn lend<T>(share: Share, edit effort: Size, search: fn(edit Size) -> T) -> T {
  var lent: Size = match share {
    :smaller_half => effort / 2
    :larger_half => effort - effort / 2
    :all => effort
  }

  effort -= lent
  outcome = search(edit lent)
  effort += lent
  outcome
}

// The last thing that's paid for may cost more than is left.
pub fn spend(edit effort: Size, cost: Size) { effort = max(effort - cost, 0) }
