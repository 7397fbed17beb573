# Notes

## Rules that must always hold
1. My chain has exactly the steps that I asked for, starts and ends where I said, and visits my waypoints in order.
2. No item comes up twice, and none that I excluded comes up at all.
3. Between waypoints, progress never goes backward.
4. No chain of my length through the eligible items, whose progress never falls, has a largest jump below my plan's lower bound, whatever the effort. Given enough effort, my largest jump equals that bound, however my items are listed, and no leg could have a smaller one, with the steps that it has and the items that the other legs leave.
5. A sound request is refused only if there's no such chain.
6. I can swap in any one substitute, and rules 1 to 3 still hold.
7. Steadiness never costs me a larger jump or a larger sum of squared jumps. If steadying frees an item that lowers a leg's own largest jump, or another order of ties then lowers it, that comes first, and only then may the sum grow.
8. Without waypoints, no chain that ties with mine on those two is steadier, if it takes ties in my chain's order or in the fixed one.
9. In either of those orders, no leg of my chain can get a smaller largest jump, or be made evener or steadier at no cost, with the steps that it has and the items that the other legs leave, whatever the effort.
10. Running out of effort never leaves me a larger jump than the fixed order gives.

With a spacing or a cap:

11. Every chain that I get is varied, whatever the effort, and stays so if I swap in any one substitute.
12. If the chain that I'd get without the limits is varied, I get that chain. Otherwise rules 1 to 3 and 6 hold as ever, rules 7 to 9 compare varied chains alone and need enough effort, and rules 13 and 14 stand in for 4, 5 and 10.
13. No varied forward chain of my length has a largest jump below my plan's lower bound, which is no less than without the limits. Given enough effort, my largest jump equals that bound, and no leg could have a smaller one, with its steps and the rest of the chain as they stand.
14. I'm only told that no varied chain exists when that's true, and I'm always told so if the cap leaves too few eligible items, or if there are too few steps to keep my endpoints and waypoints apart. If the effort runs out, I get the best varied chain that was found, or a refusal that says that none was.
15. If the limits changed my chain and I skip nothing, none of its substitutes would lower its largest jump, whatever the effort.

With items to skip:

16. No item that I skip is in my chain or among its substitutes.
17. Every item that I don't skip keeps the position that it had.
18. My lower bound is the one that I'd get without skipping, and no chain beats it, as rules 4 and 13 say. Rules 1 to 3, 6 and 11 hold of the chain that I get. The rest are about the chain before the replacements, so a request that passes rules 5 and 14 may still be refused for what it skips.
19. I'm only told that a skipped item can't be replaced when no filling exists.

For a program that has claims of its own:

20. I can release it with the copy of the package that `without_proofs.sh` makes.

## Other rules
- An item behind a leg's start or past its end is never used to make up the length. But a distance that levels off can make one look as if it were off to one side.
- The same request always gets the same plan, even where chains tie on all three measures or every leg has length 0.
- The same jumps in another order always tie. Other sums that differ only by rounding may be ranked either way.
- A chain can't end where it starts, as that repeats an item. Two items at distance 0 are still different items.
- An endpoint or a waypoint that's also excluded is refused. Endpoints and waypoints have no substitutes.
- An item is only taken to be level with an end, though it seems to be outside the leg, if noise could explain that. That's 5 parts in 10¹³ of the leg, or up to half of what progress is rounded to for an item that's far off to one side.
- Steadiness takes progress to 12 decimal places, and tied items all have the place of the first.
- In the fixed order of items with equal progress, the one whose distance from the start less its distance to the end is smaller comes first, and then the one with the lower index.
- A chain's own order is the fixed one, with the chain's items trading places to come as it takes them.
- Unless limits on variety rule it out, the chain is the one that the fixed order gives, unless another order lowers the largest jump of the whole chain or of a leg. If sharing has run out of effort, the whole chain is only reordered to beat the fixed order's lower bound.
- With waypoints, the search for other orders spends at most half of its effort on the whole chain, and then on each leg at most half of what's left once the leg's bound is paid for.
- If a leg's ends are at distance 0, only items at distance 0 from both are eligible for it.
- A distance that's negative, infinite or not a number refuses the request, if it's measured to place an item or to choose the chain. That includes both directions between any two tied items, whatever the effort. Excluded items are never measured.
- A plan whose effort runs out is returned, and isn't refused, unless no varied chain has been found. Its lower bound is no less than the best largest jump if items could be repeated freely.
- Any unused eligible item whose progress is between a position's neighbors', or level with either, can be its substitute, if the chain stays varied.
- Substitutes are ranked by the larger of the two jumps that they'd make, then by the smaller, then by whose progress is nearest to that of the item that they replace, and then in the fixed order. A difference in nearness that rounding could explain doesn't count.
- An item at distance 0, both ways, from an end of a gap doesn't count as lying in it. Any other that's level with an end counts only if it would split the gap into two smaller jumps.
- Of gaps that tie in size and in unused items, the first is reported.
- A program that sets no limits never has to handle a refusal about them, and the same goes for skips. Refusals about limits come after the plain ones, even a bad distance, and refusals about skips come last.
- There has to be one group, or none, for each item, even if both limits are off. So an empty list of groups is refused, and not taken to mean that no item has one. A group may be negative.
- The search for a varied chain compares evenness and steadiness over every order of ties, so the fixed order has no say in it.
- That search may spend all of its effort on finding a first chain. After that, each part of it spends at most half of what's left.
- If that search's effort runs out, substitutes are swapped in for as long as one lowers the largest jump, which costs no effort. The chain isn't evened out again after that.
- With no effort, a request whose chain isn't varied already is always refused. It's still told that no varied chain exists where that needs no search, as when there are too few groups to fill one spacing, or too few eligible items between two endpoints or waypoints of one group.
- A substitute that would break a limit doesn't use up the number that was asked for.
- While skipped items are replaced in turn, the earlier replacements are in, and the later skipped items still count, for progress and for the limits.
- Fillings are compared as whole chains, in every order of ties, so the items that stay count toward the largest jump, and no leg is smoothed by itself. Of the evenest, the steadiest is taken.
- The search for a filling spends its effort as the one for a varied chain does. With none, a request is still told that there's no filling where that needs no search, as when just one item in the chain is skipped, or there are fewer items than skipped neighbors to fill.
- An item may be both skipped and excluded, and is then just excluded.
- A skipped item is measured like any other, so a bad distance to it refuses the request.
