# Notes

## Open questions about the spec
- **Does "a number of steps" count jumps or items?** Here it counts jumps, so a chain of 5 steps has 6 items, with both endpoints.
- **What is progress?** Only a distance is given, so it's how far along the line between two ends an item lies, by the law of cosines. A *leg* is the part of a chain between two neighboring endpoints or waypoints, and each leg has its own progress, from 0 to 1.
- **Which items are eligible?** Those that the caller hasn't excluded, and whose progress on a leg is from 0 to 1. An item behind the start or past the end is never used to make up the length.
- **Which way is forward between items of equal progress?** They're put in one fixed order, and a forward chain keeps to it. Trying every order would be the traveling salesman's problem.
- **What if two legs want the same item?** It stays eligible for only one of them. Finding the best way to share such items is NP-hard, so that search has a limit, which the caller can raise. The answer says if a better sharing might exist.
- **What does "evens out the rest" mean?** Of the chains with the smallest largest jump, it takes the one with the least sum of squared jumps.

## Rules that must always hold
1. My chain has exactly the steps that I asked for, starts and ends where I said, and visits my waypoints in order.
2. No item comes up twice, and none that I excluded comes up at all.
3. Between waypoints, progress never goes backward.
4. No other forward chain through the eligible items has a smaller largest jump.
5. A sound request is refused only if there's no such chain.
6. I can swap in any one substitute, and rules 1 to 3 still hold.
