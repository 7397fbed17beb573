# Reviews

## 2027-01-09, at 6e2e2b3 (skipping)
One bug was found. It's rare, and nothing in it is particular to skipping.

### What was tried
- 156,000 drawn requests of up to 12 items, against a new model in exact arithmetic that lists every forward chain. They had up to three waypoints, many ties, one-way tables, limits on variety and several efforts, and 25,000 of the plans then had items replaced by skips. The chains, bounds, refusals, substitutes and gaps all agreed.
- 1.4 million requests of up to 40 items, a million of them on tables with distances from 5e-324 to the largest float, with little effort and extreme groups and caps. None panicked or hung.
- 22,000 requests of up to 120 items, each with no effort, with the default and with variety. More effort never gave a larger jump, and a chain that was varied already was always kept.
- Inputs built from a known answer, the same items in other units, and README.md's three examples from a program of their own.
- Up to 10,000 items, 500 steps, 20 waypoints and 5,000 skips. Times were in line with README.md. The slowest was 49 s, for 2,000 exercises on five levels, going up and down three times in 100 steps.

### Bug: items that are exactly level can fail to tie, and the lower bound then denies a smoother chain
**Input.** The points (0,0), (2521,0), (1626,0), (1626,2300) and (1626,-2300), with the straight-line distance, by `sqrt` or by `hypot`. Call `plan` with `Request { from: 0, to: 1, steps: 4 }`.

**The right answer** is (0,0) (1626,2300) (1626,0) (1626,-2300) (2521,0) or its mirror image, with a largest jump and a lower bound of 2816.71. The three middle points all have progress 1626/2521, so a forward chain may take them in any order (SPEC.md, and rule 4 in NOTES.md). NOTES.md says that the noise in a square root is hidden unless an item is some 80 times the leg's length away, and these are within 1.2 times.

**The program** gives (0,0) (1626,0) (1626,2300) (1626,-2300) (2521,0), with a largest jump of 4600. Its `lower_bound` is 4600 too, which says that no chain is smoother. It gives (1626,0) a progress of 0.64498214994, and the other two 0.644982149941. With the end at 2520 or 2522, the answer is right.

It also happens with whole-number ratings from 0 to 100. Take (0,0,0), (44,67,82), (93,7,15), (36,53,8) and (40,21,32), from the first to the second. The last three all have progress 5791/13149.
- In 4 steps, however those three are listed, the largest jump and the lower bound are 102.42. Taking them as (36,53,8) (93,7,15) (40,21,32) gives 73.58.
- In 3 steps, the chain goes through (36,53,8) and (40,21,32). Skipping (36,53,8) is refused with `no_substitute`, though (93,7,15) is unused and level with its neighbor.

On drawn ratings like those, 1 tie in 42,000 was split.

### For the owner to decide
None of these counts as a bug, but each could hurt a user. On a line, an item is named by its number.
1. **Skips that get in each other's way are refused** (the open question in NOTES.md). With 0 10 20 22 25 30 in 3 steps, the chain is 0 10 20 30. Skipping 10 and 20 is refused, as 10 can't be replaced, though 0 22 25 30 would do. It's the skipped 20 that leaves 10 no room.
2. **A later skip can move an earlier replacement.** With 0 4 10 15 20 28 30 in 3 steps, skipping 20 gives 0 10 15 30. Skipping 10 as well gives 0 15 28 30, so 15 moves though it wasn't skipped. Someone who loses one song today and another tomorrow saw that in about 2 of 100 drawn playlists, even with 400 songs. The ticket only holds still the chain without skips.
3. **A route that doubles back can be far from the smoothest at the default effort.** Take the numbers 1 to 100, two waypoints at 0 and three at 101, and go from 0 up and back three times in 106 steps. Dealing the numbers out in turn gives a largest jump of 6. The plan has 31, and 10 with a hundred times the effort. Going out and back through all of 200 songs missed the best in 30 of 30 draws, by up to 2.4 times, where 100 songs never did. Only `lower_bound` shows it, and README.md doesn't say how far the effort goes here.
4. **Decimal measures can move the gap.** With 10 20 30 35 40 in 3 steps, the gap is from 10 to 20, and is empty. With 0.1 0.2 0.3 0.35 0.4, it's from 0.3 to 0.4, where 0.35 lies unused, as that jump is larger in its last bit. On drawn lines in tenths, 5 in 100 plans passed over an empty gap in that way, and 2 in 100 were less even.
5. **Limits that README.md gives, and that are already accepted:**
   - With the distance ln(1 + difference), the items 100 20 105 110 in 3 steps go 100 20 105 110.
   - With a climb that costs double and the sum of two differences, (0,0) to (10,0) takes (4,0) before (3,6).
   - On small grids, about 2 in 100 plans offer a substitute that's evener than the item chosen, at no cost. Each was level with a neighbor, and outside the fixed order.

## 2027-01-09, at e402640 (a second look at the same code)
Three more bugs were found. The one above is still open.

### What was tried
- `stet release` of 14 small programs that import the package, with different items and distances.
- About 3,000 varied requests of up to 800 items and 200 steps, with spacings up to 10, tight caps, and groups that are lopsided or follow the items' order. Then 540 drawn playlists, each with a spacing and with a cap of 1.
- 4,000 varied requests of 14 to 36 items on a line, against a new exact model of each leg's largest jump, evenness and steadiness. All agreed.
- 10,000 requests of up to 60 items, each also reversed, shuffled, with its groups renumbered, and with items excluded or else removed. All agreed.
- 668 requests of up to 1,500 items, 400 steps and 16 waypoints, most with large ties. None panicked. Six took over 55 s, all with 1,500 items, waypoints and 400 steps, and one of those was stopped at 2 minutes.
- Words as items, embeddings of 1,536 numbers, and distances worked out in F32.

### Bug 1: many programs that use the package can't be released
**Input.** Make a project with `stet new DIR tool`, and `stet add` the package. Take README.md's first example, with whole-number tempos, and run `stet release`:

```stet
import local/stones { Request }

fn main() {
  tempos = [60, 140, 72, 84, 88, 110, 131]
  plan = stones.plan(tempos, Request { from: 0, to: 1, steps: 3 }, (a, b) => F64((a - b).abs()))
  Console.print("{plan.indexes().map(item => tempos[item])}")
}
```

**The right answer** is a release. SPEC.md asks for a package that other programs import, and README.md says that items are of any type, and that its proofs hold for any table of distances. `stet build` accepts this program, and it prints `[60, 84, 110, 140]`.

**The program** isn't released: "the claim at deps/local.stones/choosing.stet:16 isn't proved". The caller's `stet prove` fails too. Seven of the 14 programs failed, each on a claim inside the package, most after about 2 minutes:

| Items and distance | Claim that isn't proved |
|-|-|
| Ints as above (two programs), or Texts by `F64((a.size - b.size).abs())` | choosing.stet:16 |
| `plan_by_index(3, request, (a, b) => sizes[a][b])`, with a `List<List<F64>>` | backtracking.stet:41 |
| Points as `List<F64>`, with the straight-line distance added up in a `for` loop | stones.stet:107 |
| Words, with the letters that differ counted in a `for` loop | stones.stet:107 |
| Words as `Str`, with those letters counted by `count` | backtracking.stet:41 |

The program above and the table also fail with `--fresh`. The last row also fails at f224f5f, before skipping. README.md's three examples as they stand, the demo, records of two F64s or two F32s, and lists of tags were all released.

### Bug 2: a wide spacing gets a wild chain or a refusal, on requests that are easy
**Input.** 100 items, where item i is in group i % 20. Call `plan_varied` from item 0 to item 99 in 10 steps, with spacing 10. The distance is the difference, and item i is:
- (a) the number i, or
- (b) the level 1 + i / 20, which is the course of 20 exercises at each of five levels.

**The right answer.** In 10 steps, spacing 10 allows just the chains that cap 1 does. With cap 1, each request is settled in under a millisecond. (a) gets 0 11 22 33 44 54 63 72 81 90 99, with a largest jump of 11, and (b) gets items 0 9 28 27 46 45 44 63 62 81 99, with a largest jump of 1.

**The program,** with the spacing:

| Effort | (a) | (b) |
|-|-|-|
| The default | 0 90 91 92 93 94 95 96 97 98 99, with a largest jump of 90, in 3 s | `out_of_effort`, in 4 s |
| 10 times that | The same, in 48 s | `out_of_effort`, in 58 s |
| 100 times that | Right, in 79 s | Stopped after 9 minutes |

The default effort gives (a) the same chain with spacing 8 or 9, and refuses (b) with spacing 9. Spacing 7 settles both at once. Rule 14 in NOTES.md lets the effort run out, and `lower_bound` shows that it did. But this is minutes of work where a millisecond would do, on a request far smaller than those in README.md's table.

It happens on README.md's drawn songs too. With 100 artists of 20 songs, 20 steps and spacing 10, 5 of 60 plans had a larger jump than the plan with cap 1, whose chain keeps any spacing. The worst was 5.9 times as large. With 12 steps and spacing 12 it was 10 of 60, and with spacing 5 it was none.

### Bug 3: endpoints that break the spacing by themselves are blamed on the effort
**Input.** The numbers 0 to 400, where i is in group i % 20. Go from 0 to 400 in 5 steps, with spacing 5.

**The right answer** is `no_varied_chain`. Both endpoints are in group 0, and only four items can stand between them. NOTES.md says that a request is told so, even with no effort, "where that needs no search".

**The program** gives `out_of_effort`, both with no effort and with the default, so the user is told that more might find a chain. In 10 steps with spacing 10, it still says so with ten times the default, after 23 s.

### For the owner to decide
1. **A distance that's worked out in F32 loses items that are level with an end.** From (1,3) to (5,3) in 2 steps, with (1,5) as the only other item, a square root in F64 gives a chain. With one in F32, the request is refused, as there are only enough items for 1 step. On a grid, it changed how many items were eligible for 23 of 25 legs. NOTES.md says that rounding hides the noise in a square root, and doesn't say that this needs F64.
2. **A costly distance is worked out again and again when legs want the same items.** With 60 embeddings of 1,536 numbers, three waypoints and 40 steps, plans took 3 to 15 s, against 0.01 s for 20 steps with no waypoints. There are only 3,600 pairs, and the comment on `plan` says that the distance is called "a few times for each pair". README.md could tell such a user to fill a table first, but see bug 1.
