# Notes

## Open questions about the spec
None.

## Rules that must always hold
1. Every violation lists real inputs of the grid, with my formula's exact results, and those break the promise that it names.
2. If a promise is broken anywhere on the grid, I'm told. Small slips never add up unseen: with a tolerance, I'm told of every point that's off by more than its rule allows, however far apart the evidence is, and of no other. The exception is a cliff, where each step gets the whole tolerance, so a slope that's a little too steep all the way along passes.
3. A cheaper split adds up to the original quantity, and no other split is cheaper still, when any tolerance is counted for each order after the first.
4. Each violation is in exactly one connected region, and none in a region is worse than its worst example.
5. The corrected table never goes the wrong way in a promised direction, whatever the promise's tolerance or the multiple for corrections.
6. A correction only moves a value the way that I chose, and no further than it has to in order to keep rules 5 and 12.
7. Nothing is evaluated or claimed outside the grid.
8. A check is refused for its size exactly when it's over a limit, and before the memory or time is spent.
9. Any limit that an error asks for can be set, and is the least that lifts that refusal.
10. `stet add` of this package succeeds in an empty project, and a program that only uses the package can be proved and released, starting from an empty cache.
11. A program that gives no tolerance gets the regions, corrections and refusals that it got before there were tolerances, no slower.
12. Every changed result is a multiple of the number that I gave for corrections, unless that multiple wouldn't fit in 64 bits.
13. A program that gives no multiple gets the regions, corrections and refusals that it got before there was one, no slower.
14. No formula could break a promise that's listed as not tested.

## Other rules
- A correction lowers by default, so that nobody pays more, and raises on request. It mends only reversals, and may break other promises.
- A changed result is rounded the way that the correction goes, whatever its sign. Where that multiple wouldn't fit in 64 bits, it's corrected without rounding.
- A result that needs no correction isn't rounded. One that a rounded result passes does need it, and goes to the same multiple, so lowering 12, 14 and 13 with a multiple of 5 gives 10, 10 and 13.
- Regions, violations and refusals don't depend on the multiple for corrections.
- A new field of a promise, of the options or of a report may make a program that takes one apart field by field need a `..`.
- The caller gives a cliff's size as a rate.
- Results are compared exactly, rounded or not. So a straight line that's rounded to whole numbers breaks the promise of diminishing increments by 1, unless that has a tolerance of 1 or more.
- Whether a promise is listed as not tested doesn't depend on its tolerance or its rate. A splitting promise that would be listed is still refused if it's over the limit on totals or work.
- Only points that touch are one region, so one steep threshold can give several.
- An axis's values may be given in any order, and repeats are dropped. A range has its last value only if a step lands on it.
- An axis with no values, two axes with one name, a range or a grid of over 2^48 points and a promise about an unknown axis are refused. If several promises are refused, the error is about the first.
- A range or a grid that has one of those faults gets that error, even if it's also over its `max_size`.
- A splitting promise that's over both its limits is refused for its totals. The limit that an error asks for lifts just that refusal, so a later promise may need more.
- A grid with no axes has one point.
- A promise that's given twice is checked once. Promises that differ only in tolerance are different promises, each with its own regions and its own work, and no tolerance differs from 0.
- A violation's point is a step's end, a bend's middle or a split's whole.
- Regions are in the order of the promises, and then of the grid, where the last axis varies fastest. Of violations that tie for worst, the first is chosen.
- A split has to add up exactly, so buying more than is needed isn't one. A split that costs the same as the whole, with any tolerance for its extra orders, is no gain.
- Zero and negative quantities are never split, and are never parts.
- A split's parts are listed largest first, and of splits that tie for cheapest, the one with the largest parts is chosen.
- If an axis is promised both never to decrease and never to increase, the corrected table is flat along it.
- With a tolerance, a reversal is measured from the highest earlier result on its line (the lowest, for never increases), and from the nearest if several tie.
- With a tolerance, a bend is measured from the pair of points on its line whose straight line passes highest above it. Of pairs that tie, the nearest point on each side is chosen.
- A splitting promise's work is counted with its tolerance added to every price. Its totals don't depend on the tolerance.
- The text counts changes with commas, as it does violations, as in "1,000 results". Inputs and results have none.
- A refusal names a promise's axis, and not its tolerance.
- A violation's excess is what's left beyond the tolerance.
