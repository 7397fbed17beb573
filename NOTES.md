# Notes

## Open questions about the spec
- **Does "a number of steps" count jumps or items?** Here it counts jumps, so a chain of 5 steps has 6 items, with both endpoints.
- **What is progress?** Only a distance is given, so it's how far along the line between two ends an item lies, by the law of cosines. A *leg* is the part of a chain between two neighboring endpoints or waypoints, and each leg has its own progress, from 0 to 1.
- **Which items are eligible?** Those that the caller hasn't excluded, and whose progress on a leg is from 0 to 1. An item behind the start or past the end is never used to make up the length.
- **Which way is forward between items of equal progress?** They're put in one fixed order, and a forward chain keeps to it. Trying every order would be the traveling salesman's problem.
- **Is the smallest largest jump promised for each leg, or for the whole chain?** Both are aimed for. Each leg always has it, where an item that another leg uses isn't eligible. The whole chain has it too, unless legs want the same items and the search for the best way to share them reaches its limit. That problem is NP-hard, so the plan then gives a lower bound, and isn't refused.
- **Where would new material help most?** In the largest jump, since the chain's worst moment can't improve while that stays.
- **What does "evens out the rest" mean?** Of the chains with the smallest largest jump, it takes the one with the least sum of squared jumps.

## Rules that must always hold
1. My chain has exactly the steps that I asked for, starts and ends where I said, and visits my waypoints in order.
2. No item comes up twice, and none that I excluded comes up at all.
3. Between waypoints, progress never goes backward.
4. Between waypoints, no other forward chain through the eligible items has a smaller largest jump. Nor does any whole chain, unless the plan's lower bound says that one might.
5. A sound request is refused only if there's no such chain.
6. I can swap in any one substitute, and rules 1 to 3 still hold.
7. No leg of my chain can be made evener at no cost, with the steps that it has and the items that the other legs leave, whatever the sharing effort.

## Other rules
- A chain can't end where it starts, as that repeats an item. Two items at distance 0 are still different items.
- An endpoint or a waypoint that's also excluded is refused. Endpoints and waypoints have no substitutes.
- Progress is rounded to 12 decimal places. Of items with equal progress, the one whose distance from the start less its distance to the end is smaller comes first, and then the one with the lower index.
- If a leg's ends are at distance 0, only items at distance 0 from both are eligible for it.
- A distance that's negative, infinite or not a number refuses the request, if it's one that gets measured. Excluded items are never measured.
- When legs have had to share items, the largest jumps come first, and the whole chain may not be the evenest possible.
- Substitutes are ranked by the larger of the two jumps that they'd make. Ties keep their forward order.
- Of gaps that tie in size and in unused items, the first is reported.
