# Notes

## Open questions about the spec
None.

## Rules that must always hold
1. Nothing is evaluated or claimed outside the grid. Every violation lists real inputs of the grid, with my formula's exact results, and those break the promise that it names.
2. If a promise is broken anywhere on the grid, I'm told. Small slips never add up unseen: with a tolerance, I'm told of every point that's off by more than its rule allows, however far apart the evidence is, and of no other. The exception is a cliff, where each step gets the whole tolerance, so a slope that's a little too steep all the way along passes.
3. No formula could break a promise that's listed as not tested.
4. A cheaper split adds up to the original quantity, and no other split is cheaper still, when any tolerance is counted for each order after the first.
5. Each violation is in exactly one connected region, and none in a region is worse than its worst example.
6. The corrected table never goes the wrong way in a promised direction, whatever the promise's tolerance. Every changed result is a multiple of the number that I gave for corrections, unless that multiple wouldn't fit in 64 bits. A result only moves the way that I chose, and no further than those two things need.
7. A check is refused for its size exactly when it's over a limit, and before the memory or time is spent. Any limit that the error asks for can be set, and is the least that lifts that refusal.
8. `stet add` of this package succeeds in an empty project, and a program that only uses the package can be proved and released, starting from an empty cache.

## Other rules
- An axis's repeated values are dropped. A grid with no axes has one point.
- In the grid's order, the last axis varies fastest.
- A promise that's given twice is checked once. Rates are compared as they're written, so no cliffs at 1 per 1 and at 2 per 2 are different promises.
- A violation's point is a step's end, a bend's middle or a split's whole.
- If an axis is promised both never to decrease and never to increase, the corrected table is flat along it.
- A splitting promise that would be listed as not tested is still refused if it's over a limit.
- The text counts violations and changes with commas, as in "1,000 results". Inputs, results and a part's count have none.
- A new field of a promise, of the options or of a report may make a program that takes one apart field by field need a `..`.
