# Notes

## Open questions about the spec
- **Which way is a "conservative" correction?** For a price it's downward, so that nobody pays more, and for an allowance it's upward, so that nobody gets less. The caller chooses, and the default is downward.
- **What does "stays smooth" allow?** The spec gives no size for a cliff, so the promise carries one: the most that the result may change, up or down, for a given distance along the axis.
- **Does "flattens" allow for rounding?** It doesn't here, since the spec speaks of exact results. A straight line that's rounded to whole numbers breaks the promise of diminishing increments, by 1.

## Rules that must always hold
1. Every violation lists real inputs of the grid, with my formula's exact results, and those break the promise that it names.
2. If a promise is broken anywhere on the grid, I'm told.
3. A cheaper split adds up to the original quantity, and no other split is cheaper still.
4. Each violation is in exactly one connected region, and none in a region is worse than its worst example.
5. The corrected table never goes the wrong way in a promised direction.
6. A correction only moves a value the way that I chose, and no further than it has to.
7. Nothing is evaluated or claimed outside the grid.

## Other rules
- An axis's values may be given in any order, and repeats are dropped. A range has its last value only if a step lands on it.
- An axis with no values, two axes with one name, a range or a grid of over 2^48 points and a promise about an unknown axis are refused. If several promises are refused, the error is about the first.
- A grid with no axes has one point.
- A promise that's given twice is checked once.
- A violation's point is a step's end, a bend's middle or a split's whole.
- Regions are in the order of the promises, and then of the grid, where the last axis varies fastest. Of violations that tie for worst, the first is chosen.
- A split has to add up exactly, so buying more than is needed isn't one. A split that costs the same as the whole is no gain.
- Zero and negative quantities are never split, and are never parts.
- A split's parts are listed largest first, and of splits that tie for cheapest, the one with the largest parts is chosen.
- If an axis is promised both never to decrease and never to increase, the corrected table is flat along it.
