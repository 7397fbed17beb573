# Reviews

## 2027-01-09, at 6e2e2b3 (skipping)
One bug was found. It's rare, and nothing in it is particular to skipping.

### What was tried
- 156,000 drawn requests of up to 12 items, against a new model in exact arithmetic that lists every forward chain. They had up to three waypoints, many ties, one-way tables, limits on variety and several efforts, and 25,000 of the plans then had items replaced by skips. The chains, bounds, refusals, substitutes and gaps all agreed.
- 1.4 million requests of up to 40 items, a million of them on tables with distances from 5e-324 to the largest float, with little effort and extreme groups and caps. None panicked or hung.
- 22,000 requests of up to 120 items, each with no effort, with the default and with variety. More effort never gave a larger jump, and a chain that was varied already was always kept.
- Inputs built from a known answer, the same items in other units, and README.md's three examples from a program of their own.
- Up to 10,000 items, 500 steps, 20 waypoints and 5,000 skips. Times were in line with README.md. The slowest was 49 s, for 2,000 exercises on five levels, going up and down three times in 100 steps.

### Bug: items that are exactly level can fail to tie, and the lower bound then denies a smoother chain
**Input.** The points (0,0), (2521,0), (1626,0), (1626,2300) and (1626,-2300), with the straight-line distance, by `sqrt` or by `hypot`. Call `plan` with `Request { from: 0, to: 1, steps: 4 }`.

**The right answer** is (0,0) (1626,2300) (1626,0) (1626,-2300) (2521,0) or its mirror image, with a largest jump and a lower bound of 2816.71. The three middle points all have progress 1626/2521, so a forward chain may take them in any order (SPEC.md, and rule 4 in NOTES.md). NOTES.md says that the noise in a square root is hidden unless an item is some 80 times the leg's length away, and these are within 1.2 times.

**The program** gives (0,0) (1626,0) (1626,2300) (1626,-2300) (2521,0), with a largest jump of 4600. Its `lower_bound` is 4600 too, which says that no chain is smoother. It gives (1626,0) a progress of 0.64498214994, and the other two 0.644982149941. With the end at 2520 or 2522, the answer is right.

It also happens with whole-number ratings from 0 to 100. Take (0,0,0), (44,67,82), (93,7,15), (36,53,8) and (40,21,32), from the first to the second. The last three all have progress 5791/13149.
- In 4 steps, however those three are listed, the largest jump and the lower bound are 102.42. Taking them as (36,53,8) (93,7,15) (40,21,32) gives 73.58.
- In 3 steps, the chain goes through (36,53,8) and (40,21,32). Skipping (36,53,8) is refused with `no_substitute`, though (93,7,15) is unused and level with its neighbor.

On drawn ratings like those, 1 tie in 42,000 was split.

### For the owner to decide
None of these counts as a bug, but each could hurt a user. On a line, an item is named by its number.
1. **Skips that get in each other's way are refused** (the open question in NOTES.md). With 0 10 20 22 25 30 in 3 steps, the chain is 0 10 20 30. Skipping 10 and 20 is refused, as 10 can't be replaced, though 0 22 25 30 would do. It's the skipped 20 that leaves 10 no room.
2. **A later skip can move an earlier replacement.** With 0 4 10 15 20 28 30 in 3 steps, skipping 20 gives 0 10 15 30. Skipping 10 as well gives 0 15 28 30, so 15 moves though it wasn't skipped. Someone who loses one song today and another tomorrow saw that in about 2 of 100 drawn playlists, even with 400 songs. The ticket only holds still the chain without skips.
3. **A route that doubles back can be far from the smoothest at the default effort.** Take the numbers 1 to 100, two waypoints at 0 and three at 101, and go from 0 up and back three times in 106 steps. Dealing the numbers out in turn gives a largest jump of 6. The plan has 31, and 10 with a hundred times the effort. Going out and back through all of 200 songs missed the best in 30 of 30 draws, by up to 2.4 times, where 100 songs never did. Only `lower_bound` shows it, and README.md doesn't say how far the effort goes here.
4. **Decimal measures can move the gap.** With 10 20 30 35 40 in 3 steps, the gap is from 10 to 20, and is empty. With 0.1 0.2 0.3 0.35 0.4, it's from 0.3 to 0.4, where 0.35 lies unused, as that jump is larger in its last bit. On drawn lines in tenths, 5 in 100 plans passed over an empty gap in that way, and 2 in 100 were less even.
5. **Limits that README.md gives, and that are already accepted:**
   - With the distance ln(1 + difference), the items 100 20 105 110 in 3 steps go 100 20 105 110.
   - With a climb that costs double and the sum of two differences, (0,0) to (10,0) takes (4,0) before (3,6).
   - On small grids, about 2 in 100 plans offer a substitute that's evener than the item chosen, at no cost. Each was level with a neighbor, and outside the fixed order.
