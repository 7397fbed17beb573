# stones
This package builds a gradual chain of real items from one choice to another, such as a playlist that drifts from calm to lively, or a course of graded exercises. You give it the items, a distance between them, the two endpoints and a number of steps. It chooses the items in between so that no step feels larger than it has to. It also offers other items for each position, and shows where a new item would help most.

## Planning a chain
Add the package to your project with `stet add PATH_TO_THIS_FOLDER local/stones`. This program goes from a tempo of 60 to one of 140 in three steps:

```stet
import local/stones { Request }

fn main() {
  tempos = [60.0, 140.0, 72.0, 84.0, 88.0, 110.0, 131.0]
  plan = stones.plan(tempos, Request { from: 0, to: 1, steps: 3 }, (a, b) => (a - b).abs())

  Console.print("Play {plan.indexes().map(item => tempos[item])}.")
  Console.print("The second could be {plan.chain[1].substitutes.map(other => tempos[other.item])}.")
  Console.print("Add a song between {tempos[plan.gap.from]} and {tempos[plan.gap.to]}.")
}
```
```text
Play [60, 84, 110, 140].
The second could be [88, 72].
Add a song between 110 and 140.
```

Items may be of any type, and are named by their indexes. The *distance* says how large it feels to go from one item to another. It has to be finite and not negative, and may differ by direction. If your distances are in a table, call `plan_by_index(item_count, request, distance)`. Every call on this page has such a `_by_index` form.

| In a `Request` | Meaning |
|-|-|
| `from`, `to` | These are the endpoints. |
| `steps` | The chain has one more item than this. |
| `waypoints` | The chain visits these items on the way, in order. They split it into *legs*, and without them it has one leg. demo/main.stet has an example. |
| `excluded` | The chain leaves these items out. |
| `max_substitutes` | This many other items are offered for each position. The default is 3. |
| `sharing_effort` | This is the *effort*, which limits how long the [hard searches](#effort) run. |

A request that can't be met fails with a `Refusal` that says why. For example, `:too_many_steps(most)` holds the most steps that there are items for.

## How the chain is chosen
An item's *progress* on a leg is how far along the leg it lies, from 0 at the start to 1 at the end. For points in space, that's where its shadow falls on the line between the ends. The formula is `(a² - b² + d²) / 2d²`, where `a` is the item's distance from the start, `b` is its distance to the end, and `d` is the leg's length.

An item is *eligible* for a leg if its progress is from 0 to 1 and it isn't excluded. If `a` or `b` is more than `d`, it also has to be in that range when each distance is the mean of its two directions. That keeps a one-way distance from letting in items that are behind the start.

Items are *level* if they're exactly as far along, and they *tie* if their progress is the same once it's rounded to the nearest 1/131,072,000. A *forward* chain takes each leg's eligible items in order of progress, with ties in any order, and repeats no item. In the *fixed order* of ties, the item with the smaller `a - b` comes first, and then the one with the lower index.

A *jump* is the distance from one item in a chain to the next. Forward chains are ranked by three measures, and each only decides where those before it are equal:
1. The *smoothest* chain has the smallest largest jump.
2. The *evenest* has the least sum of squared jumps.
3. The *steadiest* keeps closest to a constant pace. After k of n steps, a chain should be k/n of the way along all its legs' lengths together, and the steadiest has the least sum of squared differences from that.

So with plenty of exercises at each of five levels, 14 steps go `1 1 2 2 2 2 3 3 3 4 4 4 4 5 5`.

With waypoints, the same measures decide how many steps each leg gets. Each leg is then made the best that it can be, with those steps and the items that the other legs leave.

## Reading a plan
| In a `Plan` | Meaning |
|-|-|
| `chain` | Each position has its `item`, `leg` and `progress`, the `jump` that leads to it, and its `substitutes`. |
| `largest_jump` | This is the chain's largest jump. |
| `lower_bound` | No forward chain has a largest jump below this. If it equals `largest_jump`, the chain is the smoothest, and the request is *settled*. |
| `gap` | This is the largest jump, where a new item would help most. Of several, it's the one with the fewest spare items. |

A *substitute* is an unused eligible item whose progress is between that of a position's neighbors, or ties with either. Substitutes are ranked by the larger of their two jumps, then by the smaller, and then by how near their progress is to that of the item that they replace. One may add to the chain's largest jump, so look at its `larger_jump`. Each assumes that the rest of the chain stays as it is, so two of them may clash.

A *spare* item is an unused one that already lies in the gap. A duplicate of either end doesn't count, and an item that ties with an end only counts if it would split the gap into two smaller jumps.

## Keeping a chain varied
An artist's songs are alike, so the smoothest playlist stays with one artist. To prevent that, give each item a *group* and call `plan_varied`:

```stet
import local/stones { Request, Variety }

fn main() {
  tempos = [60.0, 70.0, 73.0, 80.0, 84.0, 90.0, 92.0, 100.0]
  artists: List<Int?> = [1, 1, 2, 2, 3, 3, 1, 4]
  request = Request { from: 0, to: 7, steps: 4 }
  variety = Variety { groups: artists, spacing: 1 }
  plan = stones.plan_varied(tempos, request, variety, (a, b) => (a - b).abs())

  // Without variety, this would be [60, 70, 80, 90, 100], which starts with two songs by artist 1.
  Console.print("{plan.indexes().map(item => tempos[item])}")
}
```
```text
[60, 73, 84, 92, 100]
```

| In a `Variety` | Meaning |
|-|-|
| `groups` | Each item has a whole number, or `none` if it's never limited. |
| `spacing` | At least this many other items stand between any two of one group, so 1 means never back to back. The default is 0. |
| `cap` | No group has more items than this in the chain. The default is `none`. |

A chain is *varied* if it keeps the spacing and the cap from end to end, counting its endpoints and waypoints. If the chain that `plan` gives is varied, you get that one, and otherwise you get the best varied chain. Only varied chains count toward `lower_bound`, and a substitute is only offered if the chain stays varied with it. The gap's `barred` lists the groups that can't be added there, and their items aren't spare.

A request that gets no `Refusal` may still fail with one of these:

| `VarietyRefusal` | Meaning |
|-|-|
| `negative_spacing`, `cap_below_one`, `wrong_group_count(items)` | The `Variety` makes no sense. |
| `over_cap(group)` | The endpoints and waypoints alone exceed the cap. This is the lowest such group. |
| `no_varied_chain` | No forward chain is varied. |
| `out_of_effort` | No varied chain was found, but more effort might find one. |

## Skipping items
If you like a chain but a few of its items turn out to be unavailable, make the same request with a list of items to *skip*. Only those are replaced:

```stet
import local/stones { Request }

fn main() {
  tempos = [60.0, 70.0, 73.0, 80.0, 82.0, 86.0, 90.0, 100.0]
  request = Request { from: 0, to: 7, steps: 4 }
  plan = stones.plan_skipping(tempos, request, [1], (a, b) => (a - b).abs())

  // Skipping nothing gives [60, 70, 80, 90, 100]. Excluding 70 would also change 80 to 82.
  Console.print("{plan.indexes().map(item => tempos[item])}")
}
```
```text
[60, 73, 80, 90, 100]
```

To keep the chain varied too, call `plan_varied_skipping(items, request, variety, skipped, distance)`.

The chain is first chosen as if you had skipped nothing. Then, from its start on, each skipped item gives way to the best substitute for the chain as it stands, whatever `max_substitutes` is. If that leaves one with no substitute, you get the best *filling* instead. A filling puts unused eligible items in all the skipped positions at once, so that the chain is forward and varied. Fillings are ranked by the same three measures.

A skipped item is never a replacement, a substitute or a spare. The plan describes the chain that you get, but keeps the `lower_bound` that it has without skips. What this page says of the best chain, and of a request being settled, is about the chain before the replacements.

Exclude an item instead if smoothness matters more than keeping the rest in place, or if it can't be replaced. Do so too if it has no sound distances, as skipped items are still measured.

A request that gets neither of the other refusals may still fail with one of these, in this order:

| `SkipRefusal` | Meaning |
|-|-|
| `unknown_item(item)` | A skipped item doesn't exist. This is the lowest. |
| `required_item(item)` | An endpoint or a waypoint is skipped. This is the first in the chain. |
| `no_substitute(item)` | There's no filling. This is the first item that had no substitute when its turn came. |
| `out_of_filling_effort` | No filling was found, but more effort might find one. |

## Effort
Four searches could take far too long to finish, so each stops when it has spent `sharing_effort`, and you get the best that it found. If a request isn't settled, more effort might do better.
1. If a route doubles back, several legs may want the same item. The first search shares such items out.
2. The chain is first chosen with ties in the fixed order. The second search looks for an order that lowers the largest jump of the chain or of a leg, and the chain only changes if it finds one.
3. The third looks for a varied chain.
4. The fourth looks for a filling.

## Limits
**Distances and rounding**
- Level items always tie if they have whole-number measures, the distance is the straight line in F64, and no two items are more than 1,000 apart. Beyond that, noise in your distance can split a tie. In F64 that's rare, unless the items are hundreds of times the leg's length away, and in F32 it's usual. A smoother chain or a substitute can then be missed, even in a settled request.
- A distance that's worked out in F32 can lose an item that's level with an end. From (1,3) to (5,3), the point (1,5) is eligible in F64, and isn't in F32.
- With decimal measures, the last bit of a jump can decide the gap. In the chain 0.1 0.2 0.3 0.4, the last jump is the gap, even if it's the only one with a spare item.
- An item that's further from an end than the leg is long stays eligible, as it may be off to one side. Under a distance that levels off, such as a logarithm of the difference, an item behind the start looks just the same, so exclude those yourself.
- Progress is measured in the direction of travel alone. With a one-way distance on two measures, an item that's a climb away from the line can be placed too far along it.

**Chains that aren't the best**
- Evenness and steadiness aren't compared over every order of ties, so listing tied items another way may give an evener or steadier chain.
- When legs want the same items, the whole chain may not be the evenest or steadiest.
- Steps are shared out before each leg's own largest jump is lowered, and then again within the lowered jumps. So an evener or steadier chain that jumps further on one leg and less far on another is now and then missed.
- If the effort runs out, even a settled request may have a leg that another order of ties would make smoother, or a varied chain that isn't the evenest or steadiest.
- A route that doubles back through most of its items can be far from the smoothest at the default effort. Only `lower_bound` shows it.
- Skipping one more item can move an earlier replacement. With the items 0 4 10 15 20 28 30 in 3 steps, skipping 20 gives 0 10 15 30, and skipping 10 as well gives 0 15 28 30.

**Time**
- Time grows as steps × items², and memory as steps × items, where an item counts once for each leg that it's eligible for. With points in a plane and 30 steps, 1,000 items took 14 ms, 10,000 took 0.9 s and 70,000 took 45 s. Going out and back through 10,000 took 17 s.
- Ties are slower, even with no effort. 10,000 items on five levels took 4 s, or a minute out and back, and 10,000 with 16 yes-or-no tags took up to 16 s.
- With variety and 30 steps, 10,000 songs took 2 s and 70,000 took 3 minutes. 10,000 exercises on five levels took 3 s, or 38 s by way of a waypoint. Skips add little time, unless they need a filling.
- A costly distance is best put in a table first. With 60 items of 1,536 numbers each, three waypoints and 40 steps, a plan took 10 s, and 0.3 s from a finished table.

**How far the default effort goes**
- Among 60 items with three ratings from 1 to 5, it settled every drawn request of 10 steps, and 99 in 100 of 20 steps. A chain that needs most of a large tie's items may never be settled.
- With variety, among 200 to 2,000 drawn songs, it settled at least 9 in 10 requests of 12 or 20 steps, each within 1.3 s. It settled only 8 in 50 of 60 steps, and one of those 50 got no plan. Chains of 300 steps came back unsettled, and 1,000 steps got no chain.

## What's proved
Stet proves these for any table of distances. They're claimed on the `_by_index` calls, in the words of promises.stet and forward.stet. Each of the other calls just hands its items to one of those.

Of every call:
- It comes to an end, as long as your distance does.
- A request that makes sense only gets a `Refusal` if it has no forward chain, or for a distance that really is negative, infinite or not a number, between items that weren't excluded.
- The chain has exactly the requested steps, keeps its endpoints, and visits the waypoints in order. It repeats no item, has none that was excluded, and its progress never goes backward on a leg.
- All of that stays true of the chain with any one substitute swapped in, and a substitute's `larger_jump` is the one that it makes.
- Each position's `jump` is the distance from the item before. `largest_jump` is the largest of them, and the gap is a jump of just that size.

Without variety or skips:
- No forward chain of your length has a largest jump below `lower_bound`.
- If no item is eligible for two legs, no chain in the fixed order is smoother, whatever the effort. If no items tie either, the request is settled.
- No leg could be smoother in the fixed order, with its steps and the items that the other legs leave.
- Trying other orders of ties never adds to the largest jump, and nor does steadying a chain with waypoints. This is proved of those two stages alone, and not of the whole call.

With variety:
- The chain is varied, whatever the effort, and stays so with any one substitute swapped in.
- No varied forward chain of your length has a largest jump below `lower_bound`.
- `no_varied_chain` is only given if there's none, and a refusal about the spacing, the cap or the groups is only given if they're at fault.

With skips:
- No skipped item is in the chain or among its substitutes.
- Every other item keeps its position, `lower_bound` doesn't change, and an empty list changes nothing.
- A `SkipRefusal` is only given if the request gets a plan without skips, and any item that it names is a skipped one. An `unknown_item` doesn't exist, and a `required_item` is an endpoint or a waypoint. `no_substitute` names an item in the chain, and is only given if there's no filling.

The proofs take progress just as the code works it out and rounds it. They suppose that your distance returns, and gives the same answer each time.

## What's only tested
The tests compare plans with models that try every chain or filling among 9 to 14 items, and with plain searches among up to 60. Only the tests cover these:
- Progress follows its formula to within 4 billionths, and on a line it keeps out items that are behind the start or past the end. Level items with whole-number measures tie, and items a hundred-millionth apart don't.
- No call panics. A few of the searches' own assumptions are checked on every call, and would panic if they were false.
- Enough effort settles any request, makes each leg the smoothest in any order of ties, and finds a varied chain or the best filling if there is one. Nothing is proved about when the effort runs out.
- `lower_bound` is no less than if items could be repeated freely, and variety never lowers it.
- The chain is as even and as steady as this page says, and its steps are shared between legs as it says. It only leaves the fixed order to lower a jump, and is kept if it's varied already.
- No substitute is left out, and they come best first. None would lower the largest jump of a chain that variety changed.
- The right jump is the gap, and its spare items and barred groups are right.
- A wide spacing does no worse than cap 1, which slow/wide_spacings.sh also tries on drawn songs.
- Each skipped item gets its best substitute, and a filling is only used if that fails. The order of the skipped items and any repeats make no difference.
- Refusals come in the right order, give the right reason and name the right item, group or number. Those that need no search are given at any effort.

## Releasing your program
If your program has no claims of its own, `stet release` takes seconds and needs no proof from you, whatever your distance is.

If it has any claim, Stet proves most of this package again for your distance. That takes minutes, and can fail if the distance has a loop or could panic, as arithmetic on whole numbers and indexing a table can. To release such a program, add a copy of the package that has the same code and no claims:

```sh
PATH_TO_THIS_FOLDER/without_proofs.sh ../stones_without_proofs
stet add ../stones_without_proofs local/stones
```

Your own claims are then proved as usual, but can't rely on this package's.
