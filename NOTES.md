# Notes

## Open questions about the spec
- **Is one fixed order for ties in progress good enough, when it can cost the smallest largest jump?** The order is kept, as the owner settled, but it matters on a grid. From (0, 0) to (2, 0) in 4 steps, the items (1, -1), (1, 1), (1, 0) give a largest jump and a lower bound of 2, and the same items listed as (1, -1), (1, 0), (1, 1) give 1.41. Of 300 requests straight across a 5 by 5 grid, 109 had a smoother chain whose progress never fell. Trying every order is the traveling salesman's problem, so the alternative is a search with a limit on its effort, as for sharing.
- **Should an item be eligible if it's further from an end than the leg is long?** It is now, as it may be off to one side. But a distance that levels off makes an item behind the start look just the same. With ln(1 + the difference in level), 6 steps from level 4 to level 0 go 4 6 7 3 2 1 0, and aren't refused. Leaving all such items out would stop that, but would refuse some chains that have to go round by the side.
- **Should progress itself use the mean of a one-way distance's two directions?** Now only the eligibility of a far item does. So with two measures, an item that's a climb away from the line can be placed too far along it. The mean would mostly cure that, but would blur a distance that just puts a large penalty on going back.
- **Are steps shared out before or after each leg's own largest jump is lowered?** Before, and then once more within the legs' lowered jumps. So where that lowering changes a leg, a chain that jumps further on one leg and less far on another is now and then evener, or ties and is steadier, and is missed. Ruling that out would take a search for every way to share the steps.

## Rules that must always hold
1. My chain has exactly the steps that I asked for, starts and ends where I said, and visits my waypoints in order.
2. No item comes up twice, and none that I excluded comes up at all.
3. Between waypoints, progress never goes backward.
4. Between waypoints, no other forward chain through the eligible items has a smaller largest jump. Nor does any whole chain, unless the plan's lower bound says that one might.
5. A sound request is refused only if there's no such chain.
6. I can swap in any one substitute, and rules 1 to 3 still hold.
7. Steadiness never costs me a larger jump or a larger sum of squared jumps. If steadying frees an item that lowers a leg's own largest jump, that comes first, and only then may the sum grow.
8. Without waypoints, no forward chain that ties with mine on those two is steadier.
9. No leg of my chain can be made evener or steadier at no cost, with the steps that it has and the items that the other legs leave, whatever the sharing effort.

## Other rules
- An item behind a leg's start or past its end is never used to make up the length. But see the question above on distances that level off.
- The same request always gets the same plan, even where chains tie on all three measures or every leg has length 0.
- The same jumps in another order always tie. Other sums that differ only by rounding may be ranked either way.
- A chain can't end where it starts, as that repeats an item. Two items at distance 0 are still different items.
- An endpoint or a waypoint that's also excluded is refused. Endpoints and waypoints have no substitutes.
- Progress is rounded to 12 decimal places. That hides the noise in a square root, except for an item that's more than about 80 times the leg's length away, which may fall just outside the leg if it's level with an end.
- Of items with equal progress, the one whose distance from the start less its distance to the end is smaller comes first, and then the one with the lower index.
- If a leg's ends are at distance 0, only items at distance 0 from both are eligible for it.
- A distance that's negative, infinite or not a number refuses the request, if it's measured to place an item or to choose the chain. A substitute that would make such a jump is left out. Excluded items are never measured.
- A plan whose sharing effort runs out is returned with its lower bound, and isn't refused.
- Any unused eligible item whose progress is between a position's neighbors', or level with either, can be its substitute.
- Substitutes are ranked by the larger of the two jumps that they'd make, then by the smaller, then by whose progress is nearest to that of the item that they replace, and then in the fixed order. A difference in nearness that rounding could explain doesn't count.
- An item at distance 0, both ways, from an end of a gap doesn't count as lying in it. Any other that's level with an end counts only if it would split the gap into two smaller jumps.
- Of gaps that tie in size and in unused items, the first is reported.
