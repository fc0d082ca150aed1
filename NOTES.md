# Notes

## Open questions about the spec
- **Which way is a "conservative" correction?** For a price it's downward, so that nobody pays more, and for an allowance it's upward, so that nobody gets less. The caller chooses, and the default is downward.
- **What does "stays smooth" allow?** The spec gives no size for a cliff, so the promise carries one: the most that the result may change, up or down, for a given distance along the axis.
- **Does "flattens" allow for rounding?** It doesn't here, since the spec speaks of exact results. A straight line that's rounded to whole numbers breaks the promise of diminishing increments, by 1.
- **Should a check that's too big be refused?** The spec gives no limit. A grid of 10^12 points is accepted, and the program then stops for lack of memory. A search for splits has no limit on time, and takes about 15 seconds for a rounded percentage on 100,000 quantities, or a hundred times that for a million. Options for the most points and the most work could refuse both at once.
- **Should a promise that the grid can't test be refused?** It passes here. That happens to splitting on the quantities 50 to 99, to increments on an axis of two values, and to any promise about an axis of one.
- **Should a correction keep the other promises?** It only mends reversals. Lowering the prices 10, 4, 13 for one to three items gives 4, 4, 13, where three are newly cheaper when split. The caller has to check the corrected table again to learn that.
- **Is one steep threshold one region?** Here only points that touch are connected. Free delivery from quantity × price >= 500, at five prices from 10 to 50, gives five regions of one violation each.

## Rules that must always hold
1. Every violation lists real inputs of the grid, with my formula's exact results, and those break the promise that it names.
2. If a promise is broken anywhere on the grid, I'm told.
3. A cheaper split adds up to the original quantity, and no other split is cheaper still.
4. Each violation is in exactly one connected region, and none in a region is worse than its worst example.
5. The corrected table never goes the wrong way in a promised direction.
6. A correction only moves a value the way that I chose, and no further than it has to.
7. Nothing is evaluated or claimed outside the grid.
8. A check is refused for its size exactly when it's over a limit, and before the memory or time is spent.
9. Any limit that an error asks for can be set, and is the least that lifts that refusal.

## Other rules
- An axis's values may be given in any order, and repeats are dropped. A range has its last value only if a step lands on it.
- An axis with no values, two axes with one name, a range or a grid of over 2^48 points and a promise about an unknown axis are refused. If several promises are refused, the error is about the first.
- A range or a grid that has one of those faults gets that error, even if it's also over its `max_size`.
- A splitting promise that's over both its limits is refused for its totals. The limit that an error asks for lifts just that refusal, so a later promise may need more.
- A grid with no axes has one point.
- A promise that's given twice is checked once.
- A violation's point is a step's end, a bend's middle or a split's whole.
- Regions are in the order of the promises, and then of the grid, where the last axis varies fastest. Of violations that tie for worst, the first is chosen.
- A split has to add up exactly, so buying more than is needed isn't one. A split that costs the same as the whole is no gain.
- Zero and negative quantities are never split, and are never parts.
- A split's parts are listed largest first, and of splits that tie for cheapest, the one with the largest parts is chosen.
- If an axis is promised both never to decrease and never to increase, the corrected table is flat along it.
