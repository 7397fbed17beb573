# Notes
There are no open questions about the spec. README.md defines the terms.

## Rules that must always hold
Of every request, whatever the effort:

1. My chain has exactly the steps that I asked for, starts and ends where I said, and visits my waypoints in order.
2. No item comes up twice, and none that I excluded or skipped comes up at all.
3. Between waypoints, progress never goes backward.
4. My chain keeps any spacing and cap that I set.
5. I can swap in any one substitute, and rules 1 to 4 still hold.
6. No forward chain of my length that keeps my spacing and cap has a largest jump below my plan's lower bound. Those limits never lower that bound, and skips don't change it.
7. Every item that I don't skip keeps the position that it has without skips.
8. A sound request is only refused if it has no forward chain, no varied one or no filling, or if the effort runs out before a varied chain or a filling is found. The refusal says which.

Of the chain before any skipped item is replaced:

9. Given enough effort, my largest jump equals the lower bound, however my items are listed, and no leg could have a smaller one, with its steps and the rest of the chain as they stand.
10. Whatever the effort, no leg can be made smoother, or evener or steadier at no cost, in my chain's own order of ties or in the fixed one, with its steps and the rest of the chain as they stand. Nor is my largest jump above the one that the fixed order gives with the same effort.
11. Steadiness never costs me a larger jump or a larger sum of squared jumps. If steadying frees an item that lowers a leg's own largest jump, or another order of ties then lowers it, that comes first, and only then may the sum grow.
12. A spacing or a cap only changes a chain that breaks it. Rules 10 and 11 then compare varied chains alone, and need enough effort. But whatever the effort, none of that chain's substitutes would lower its largest jump.

Of a program that has claims of its own:

13. I can release it with the copy of the package that `without_proofs.sh` makes.

## Other rules
Requests:
- The same request always gets the same plan, even where chains tie on all three measures or every leg has length 0.
- A chain can't end where it starts, as that repeats an item. Two items at distance 0 are still different items.
- An endpoint or a waypoint that's also excluded is refused. Any other item may be both skipped and excluded, and is then just excluded.
- A bad distance refuses the request if it's measured to place an item or to choose the chain. That includes both directions between any two tied items, whatever the effort. Excluded items are never measured.
- There has to be one group, or none, for each item, even if both limits are off, so an empty list of groups is refused. A group may be negative.
- A program only has to handle the refusals about variety or skips if it makes a call that takes those.

Progress and ranking:
- If a leg's ends are at distance 0, only items at distance 0 from both are eligible for it.
- An item that seems to be outside a leg is only taken to be level with an end if noise could explain that. That's 5 parts in 10¹³ of the leg, or up to half of what progress is rounded to for an item that's far off to one side.
- Steadiness takes progress to 12 decimal places, and tied items all count as being where the first of them is.
- The same jumps in another order always tie. Other sums that differ only by rounding may be ranked either way.
- A chain's own order is the fixed one, with the chain's items trading places to come as it takes them.
- The searches for a varied chain and for a filling compare chains in every order of ties, so the fixed order has no say in them. A filling is judged as a whole chain, so the items that stay count toward its largest jump, and no leg is smoothed by itself.
- While skipped items are replaced in turn, the later ones still count, for progress and for the limits. In a filling, none does.

Substitutes and the gap:
- Endpoints and waypoints have no substitutes. An item that would break a limit doesn't use up the number that was asked for.
- Substitutes that rank alike come in the fixed order. A difference in nearness that rounding could explain doesn't count.
- A duplicate of a gap's end is at distance 0 from it both ways. Of gaps that tie in size and in spare items, the first is reported.

Effort:
- With waypoints, the search for other orders spends at most half of its effort on the whole chain, and then on each leg at most half of what's left once the leg's bound is paid for. If sharing has run out of effort, the whole chain is only reordered to beat the fixed order's lower bound.
- The searches for a varied chain and for a filling may spend all of their effort on finding a first one. After that, each part spends at most half of what's left.
- If the search for a varied chain runs out, substitutes are swapped in for as long as one lowers the largest jump. That costs no effort, and the chain isn't evened out again.
- With no effort, a request that needs either of those searches is refused.
- At any effort, a request is told that there's no varied chain where that needs no search. That's so if the cap leaves too few eligible items, if there are too few groups to fill one spacing, or if there are too few steps or eligible items to keep the endpoints and waypoints apart.
- It's likewise told that there's no filling if just one item in the chain is skipped and has no substitute, or if there are fewer items than skipped neighbors to fill.
