# stones
Builds a gradual chain of real items from one choice to another, such as a playlist that drifts from calm to lively, or a course of graded exercises. You give it items, a distance, the endpoints and a number of steps. It keeps the largest jump as small as it can be, evens out the rest, and then makes the progress as steady as it can.

Add it to your project with `stet add PATH_TO_THIS_FOLDER local/stones`, and then:

```stet
import local/stones { Request }

fn main() {
  tempos = [60.0, 140.0, 72.0, 84.0, 88.0, 110.0, 131.0]
  plan = stones.plan(tempos, Request { from: 0, to: 1, steps: 3 }, (a, b) => (a - b).abs())

  Console.print("{plan.indexes().map(item => tempos[item])}")  // [60, 84, 110, 140]
  Console.print("{plan.chain[1].substitutes.map(other => tempos[other.item])}")  // [88, 72]
  Console.print("{tempos[plan.gap.from]} to {tempos[plan.gap.to]}")  // 110 to 140
}
```

Items are of any type, and are named by their indexes. A distance has to be finite and not negative, and may differ by direction. If yours are in a table, call `plan_by_index(item_count, request, distance)`. demo/main.stet plans a playlist with a waypoint.

| Request | |
|-|-|
| `from`, `to` | The endpoints. |
| `steps` | The number of jumps, so the chain has `steps + 1` items. |
| `waypoints` | Items to visit on the way, in order. They split the chain into *legs*, and the steps go to the legs that need them. |
| `excluded` | Items to leave out. To keep the rest of a chain in place, [skip](#skipping) them instead. |
| `max_substitutes` | How many to offer for each position. The default is 3. |
| `sharing_effort` | How long to search when legs want the same items, and as long again when items tie, and again for variety and for skips (see below). |

| Plan | |
|-|-|
| `chain` | For each position, its `item`, `leg`, `progress`, the `jump` that leads to it, and its `substitutes`, best first. |
| `largest_jump` | The chain's largest jump. |
| `gap` | Where new material would help most: the largest jump, or of several, the one with the fewest unused items in it. Duplicates of its ends don't count, and an item that's level with an end only counts if it would split the gap into two smaller jumps. |
| `lower_bound` | No forward chain has a largest jump below this. |

A substitute is an unused eligible item whose progress is between its neighbors', or level with either. They're ranked by the larger of their two jumps, then by the smaller, and then by how near their progress is to that of the item that they replace. One may make the chain rougher, so compare its `larger_jump` with the plan's `largest_jump`. Each assumes that the rest of the chain stays as it is, so two of them may clash.

A request that can't be met fails with a `Refusal` that says why. For example, `:too_many_steps(most)` holds the most steps that there are items for.

## Variety
An artist's songs are alike, so the smoothest playlist stays with one artist. To keep that from happening, give each item a *group* and call `plan_varied`, or `plan_varied_by_index`:

```stet
import local/stones { Request, Variety }

fn main() {
  tempos = [60.0, 70.0, 73.0, 80.0, 84.0, 90.0, 92.0, 100.0]
  artists: List<Int?> = [1, 1, 2, 2, 3, 3, 1, 4]
  request = Request { from: 0, to: 7, steps: 4 }
  variety = Variety { groups: artists, spacing: 1 }
  plan = stones.plan_varied(tempos, request, variety, (a, b) => (a - b).abs())

  // Without variety, this would be [60, 70, 80, 90, 100], which starts with two songs by artist 1.
  Console.print("{plan.indexes().map(item => tempos[item])}")  // [60, 73, 84, 92, 100]
  Console.print("{plan.gap.barred}")  // [1, 2]
}
```

| Variety | |
|-|-|
| `groups` | One for each item: a whole number, or `none` for an item that's never limited. |
| `spacing` | At least this many other items stand between any two of one group, so 1 means never back to back. The default is 0. |
| `cap` | No group has more items than this in the chain. The default is `none`. |

Endpoints and waypoints count, and both limits run across the whole chain. A chain that keeps them is *varied*. If the chain that `plan` gives is varied, you get that one. Otherwise you get the best varied chain by the measures below, as far as the effort allows, and `lower_bound` is true of varied chains. Even if the effort runs out, none of that chain's substitutes would lower its largest jump.

A substitute is only offered if the chain stays varied with it. The gap's `barred` lists the groups whose item would break a limit if it were added there, and their items don't count as spare.

Any `Refusal` comes first. After those, a request may fail with a `VarietyRefusal`:

| VarietyRefusal | |
|-|-|
| `negative_spacing`, `cap_below_one`, `wrong_group_count(items)` | The limits make no sense. |
| `over_cap(group)` | The endpoints and waypoints alone exceed the cap. This is the lowest such group. |
| `no_varied_chain` | There is none. You're told so whatever the effort if the cap leaves too few items, or if there are too few steps to keep your endpoints and waypoints apart. |
| `out_of_effort` | None was found, but more `sharing_effort` might find one. |

This is how far the default effort went, on drawn songs with four measures. A request is *settled* if its `lower_bound` equals its `largest_jump`, or it's shown to have no varied chain.

| Artists × songs | Steps | Spacing, cap | Settled | Slowest |
|-|-|-|-|-|
| 20 × 10 | 12 | 2, 3 | all of 2,000 | 0.01 s |
| 20 × 10 | 12 | 0, 1 | all of 300 | 0.1 s |
| 100 × 20 | 20 | 2, 3 | 299 of 300 | 0.3 s |
| 100 × 20 | 20 | 0, 1 | 91 of 100 | 0.6 s |
| 100 × 20 | 12 | 12, none | all of 300 | 0.3 s |
| 100 × 20 | 20 | 10, none | all of 300 | 1.3 s |
| 50 × 20 | 60 | 3, 4 | 8 of 50 | 2.3 s |

All the others got a plan, but for one of the last row. Chains of 300 steps came back unsettled, and 1,000 steps ran out of effort with no chain. With 30 steps, 10,000 songs took 2 s and 70,000 took 3 minutes. 10,000 exercises on five levels took 3 s, and 38 s by way of a waypoint.

## Skipping
If you've settled on a chain and a few of its items turn out to be unavailable, make the same request with a list of items to *skip*. Only those are replaced:

```stet
import local/stones { Request }

fn main() {
  tempos = [60.0, 70.0, 73.0, 80.0, 82.0, 86.0, 90.0, 100.0]
  request = Request { from: 0, to: 7, steps: 4 }
  plan = stones.plan_skipping(tempos, request, [1], (a, b) => (a - b).abs())

  // Skipping nothing gives [60, 70, 80, 90, 100]. Excluding 70 would also change 80 to 82.
  Console.print("{plan.indexes().map(item => tempos[item])}")  // [60, 73, 80, 90, 100]
}
```

With limits on variety, call `plan_varied_skipping(items, request, variety, skipped, distance)`. Both calls have a `_by_index` form.

The chain is first chosen as if you had skipped nothing. Then, from its start on, each skipped item gives way to the best substitute for the chain as it stands, whatever `max_substitutes` is.

If that leaves one with no substitute, you get the best *filling* instead. A filling puts unused eligible items in all the skipped positions, so that the chain is forward and varied and repeats nothing. The best has the smallest largest jump, and then is the evenest. So with the items 0 4 10 13 20 30 in 3 steps, skipping 10 and 20 gives 0 4 13 30, though 13 is 10's best substitute. That search may take as much `sharing_effort` again, and if that runs out, you get the best filling that it found.

A skipped item is never a replacement or a substitute, and doesn't count as spare in the gap. The plan describes the chain that you get, but its `lower_bound` is the one without skips. What this page says of the smoothest, evenest and steadiest chain, and of `lower_bound` meeting `largest_jump`, is about the chain before the replacements. Unless it has to search for a filling, a call takes about as long as it does without skips.

**Exclude instead** if you haven't settled on a chain yet, if smoothness matters more than keeping the rest in place, or if a skipped item can't be replaced. Exclude an item that has no sound distances too, as skipped items are still measured. Excluding plans afresh, so any position may change.

Any `Refusal` or `VarietyRefusal` comes first. After those, a request may fail with a `SkipRefusal`, in this order:

| SkipRefusal | |
|-|-|
| `unknown_item(item)` | A skipped item doesn't exist. This is the lowest. |
| `required_item(item)` | An endpoint or a waypoint is skipped. This is the first in the chain. |
| `no_substitute(item)` | There's no filling. This is the first skipped item in the chain that had no substitute when its turn came. |
| `out_of_filling_effort` | No filling was found, but more `sharing_effort` might find one. |

## Releasing
`stet release` needs no proof from you, whatever your distance is, as long as your program has no claims of its own. It takes seconds, and doesn't prove this package's claims again.

If your program has any claim, even one that has nothing to do with this package, Stet proves most of the package again for your distance. That takes minutes, and can fail if the distance could panic or has a loop, which includes arithmetic on whole numbers and indexing a table. To release such a program, add a copy of the package that has the same code and no claims:

```sh
PATH_TO_THIS_FOLDER/without_proofs.sh ../stones_without_proofs
stet add ../stones_without_proofs local/stones
```

Your own claims are then proved as usual, but can't rely on this package's.

## How it chooses
An item's *progress* on a leg is how far along it lies, from 0 to 1: `(a² - b² + d²) / 2d²`, where `a` is its distance from the leg's start, `b` is its distance to the end, and `d` is the leg's length. For points in space, that's where its shadow falls on the line between the ends. An item is *eligible* for a leg if it's in that range and isn't excluded. If `a` or `b` is more than `d`, it also has to be in range when each distance is the mean of its two directions. That keeps a one-way distance from letting in items that are behind the start. A *forward* chain takes each leg's items in order of progress, and may take items that *tie* in progress in any order.

Progress is rounded to the nearest 1/131,072,000, and items tie if that makes theirs the same. So progress that differs by a hundred-millionth never ties, and the progress that's reported is within 4 billionths of what your distances give.

Forward chains are ranked by three measures, and each only decides where those before it tie:
1. The smallest **largest jump**.
2. The **evenest**, which has the least sum of squared jumps.
3. The **steadiest**. An item's *place* is the lengths of the legs before it, plus its progress times its own leg's length, as a share of all the legs' lengths. After k of n steps, a perfectly steady chain is at place k/n, and the steadiest has the least sum of squared differences from that.

So with plenty of exercises at each of five levels, 14 steps go `1 1 2 2 2 2 3 3 3 4 4 4 4 5 5`.

With waypoints, the same measures decide how many steps each leg gets. Each leg is then made the best that it can be by all three, with the steps that it has and the items that the other legs leave. Lowering a leg's own largest jump in that way can add to the whole chain's sum of squares.

If a route doubles back, several legs may want the same item, and only one can have it. Sharing such items in the best way is NP-hard, so that search stops after `sharing_effort`.

Finding the best order of ties is just as hard. The chain is first chosen with ties in one *fixed order*, which NOTES.md gives, and a second search with as much effort again looks for orders that lower the largest jump of the whole chain or of a leg. If it finds none, the chain stays as it is. Otherwise it's evened out and steadied again.

If `lower_bound` equals `largest_jump`, no forward chain has a smaller largest jump. If it's less and no skipped item was replaced, the effort ran out, and more might do better. With 60 items and 10 steps, on three ratings from 1 to 5 or on eight yes-or-no tags, the default settled all of 8,838 drawn requests. With 20 steps on the ratings, it settled 99 in 100, and a chain that needs most of a large tie's items may never be settled.

The best varied chain is NP-hard to find too. That search takes ties in any order. It finds a first chain, lowers its largest jump, evens it out and steadies it, and then does the same for each leg with the rest of the chain held still.

Time grows as steps × items², and memory as steps × items, where an item counts once for each leg that it's eligible for. With points in a plane and 30 steps, 1,000 items took 14 ms, 10,000 took 0.9 s and 70,000 took 45 s. Going out and back through 10,000 took 17 s. Items that share a few levels are slower: 10,000 on five levels took 4 s, and a minute out and back. Ordering ties makes such a course about a tenth slower, and a fine grid about a third. Large ties of different items cost more, even with no effort, as each pair in them may be measured once for each step: 10,000 items with 16 tags took up to 16 s, where the fixed order alone takes 4 s.

## Limits
- Items that are exactly level always tie if they have whole-number measures, the distance is the straight line in F64, and no two items are more than 1,000 apart. That covers ratings from 0 to 100. Beyond that, the noise in your distance can split a tie whose progress is almost halfway between two rounded values. In F64 that's rare, unless the items are hundreds of times the leg's length away. In F32 it's usual. A smoother chain or a substitute can then be missed, even where `lower_bound` equals `largest_jump`.
- Evenness and steadiness aren't compared over every order of ties. Each leg is the best in the order that it takes them, and no worse than in the fixed order. So listing tied items another way may give an evener or steadier chain.
- If the effort runs out, a leg may have a larger jump than another order would give it, even where `lower_bound` equals `largest_jump`.
- If the search for a varied chain runs out of effort, the chain may not be the evenest or steadiest, even where `lower_bound` equals `largest_jump`.
- When legs want the same items, the whole chain may not be the evenest or steadiest possible.
- Steps are shared out before each leg's own largest jump is lowered, and then again within the lowered jumps. So a chain that jumps further on one leg and less far on another is now and then evener or steadier, and is missed.
- An item that's further from an end than the leg is long stays eligible, as it may be off to one side. Under a distance that levels off, as a logarithm of the difference does, an item behind the start looks just the same, so exclude those yourself.
- Progress is measured in the direction of travel alone. With a one-way distance on two measures, an item that's a climb away from the line can be placed too far along it.

## What's proved
These hold for any table of distances. They're claimed on the `_by_index` calls, in the words of promises.stet and forward.stet. Each of the other calls just hands its items to one of those, and claims the main rules again.

Of every plan, with or without variety and skips:
- The chain has exactly the requested steps, keeps its endpoints, and visits the waypoints in order. It repeats no item, and has none that was excluded.
- Between waypoints, progress never goes backward.
- Any one substitute can be swapped in, and those two rules still hold. Its `larger_jump` is the one that it makes.
- Each position's `jump` is the distance from the item before. `largest_jump` is the largest of them, and the gap is a jump of just that size.

Of every call:
- It comes to an end, as long as your distance does.
- A request that makes sense only gets a `Refusal` if it has no forward chain, or for a distance that really is negative, infinite or not a number, between items that weren't excluded.

Without variety or skips:
- No forward chain of your length has a largest jump below `lower_bound`, in whatever order it takes ties.
- If no items tie and none is eligible for two legs, `largest_jump` equals `lower_bound`, so no forward chain has a smaller one.
- If no item is eligible for two legs, as is always so without waypoints, no chain in the fixed order has a smaller largest jump, whatever the effort.
- No leg could have a smaller largest jump in the fixed order, with the steps that it has and the items that the other legs leave.
- Trying other orders of ties never adds to the largest jump, and nor does steadying a chain with waypoints. This is proved of those two steps alone (`improve` and `steady`), and not of the whole call.

With limits on variety:
- The chain is varied, whatever the effort, and stays so with any one substitute swapped in.
- No varied forward chain of your length has a largest jump below `lower_bound`, in whatever order it takes ties.
- `no_varied_chain` is only given if there's none. The refusals about the spacing, the cap and the groups are only given if what they say is so.
- Nothing is proved about when `out_of_effort` is given, so that a varied chain is found at all is only tested.

With skips:
- No skipped item is in the chain or among its substitutes.
- Every item that isn't skipped keeps the position that it has without skips, and `lower_bound` doesn't change.
- An empty list gives the same plan as the call without skips.
- A `SkipRefusal` is only given if the request gets a plan without skips, and any item that it names is a skipped one. An `unknown_item` really doesn't exist, and a `required_item` really is an endpoint or a waypoint.
- `no_substitute` is only given if no filling exists, and names an item in the chain without skips.
- Nothing is proved about when `out_of_filling_effort` is given, so that a filling is found at all is only tested.

The proofs stop here:
- Where items tie, legs want the same items or there are limits on variety, `lower_bound` is only proved not to be too high. That enough effort makes the chain meet it is only tested.
- They take progress just as the code works it out and rounds it, and that decides which items are eligible and which tie. [Limits](#limits) says when items that are level can be rounded apart.
- They suppose that your distance returns, and gives the same answer each time. They don't rule out a panic, or say how long a call takes.

## What's only tested
The tests compare plans with a model that tries every forward chain through up to 10 items, and with a plain search through 60. They try any endpoints, distances that differ by direction, and odd tables of distances. Others check items on a line by their levels alone. Only the tests cover:
- The formula for progress, and that on a line it keeps out items that are behind the start or past the end.
- That items with whole-number measures tie if they're level, and that progress which differs by a hundred-millionth doesn't.
- That no call panics. A few of the search's own assumptions are checked on every call, and would panic if they were false.
- That when items tie or legs want the same items, enough effort makes `lower_bound` equal `largest_jump`, and gives each leg the smallest largest jump of any order.
- That `lower_bound` is no less than if items could be repeated freely, and how often the default effort is enough.
- That the chain stays as the fixed order gives it, unless another order lowers a jump.
- That each leg, or a chain without waypoints, is the evenest and then the steadiest that it can be in its own order and the fixed one, and how the steps are shared between legs.
- That steadying only adds to the whole chain's sum of squares if it lowers some leg's own largest jump.
- That there are any substitutes, that they're the best ones and come best first, which of several largest jumps is the gap, and its count of spare items.
- Which reason a request that makes no sense is given, and the numbers in a refusal about steps or items.

Plans with variety are compared with a model that tries every varied chain through 9 items, and with a plain search through 30. Only the tests cover:
- That enough effort finds a varied chain if there is one, makes `lower_bound` equal `largest_jump`, gives each leg its best by all three measures, and shares the steps between legs.
- That no substitute would lower the largest jump of a chain that the limits changed.
- That a wide spacing does no worse than cap 1. slow/wide_spacings.sh tries that on the drawn songs.
- That a chain which is varied already is kept, and that `lower_bound` is no less than without the limits.
- That a cap which leaves too few items is refused at any effort, as are endpoints and waypoints that can't be kept apart, the order of the refusals, and that `over_cap` names the lowest group.
- That no substitute which would fit is left out, and which groups the gap bars.

Plans with skips are compared with a model that makes the replacements itself or tries every filling, among up to 14 items. Only the tests cover:
- That each replacement in turn is the best substitute, and that `no_substitute` names the first item that has none.
- That a filling is only used if that fails, and that enough effort finds the smoothest, then the evenest and then the steadiest.
- That skipped items don't count in the gap, and that the list's order and repeats make no difference.
- The order of the refusals about skips, and that each names the lowest or the first item.
