# Reviews

## 2027-01-09, at 7ee7f1b
**No bug found.** All of this was tried from a separate project that added the package.

- 60,000 random checks matched a brute-force model, written for this review, in every region, violation, correction, refusal and line of text. They had up to four axes, every rule, tolerances, multiples, many ties, low limits and numbers at the ends of 64 bits.
- Time and memory were about as README.md says, on up to ten million points, 23 axes, five million regions and 13 million violations. The slowest search for splits that the default limits allowed took 63 seconds.
- README.md's three examples print what it shows. Ranges across all of 64 bits, odd axis names and lookups outside the grid were right. A caller can't forge or edit an axis or a table. slow/add.sh passes.

### For the owner to decide
README.md or NOTES.md allows each of these, but they could hurt a user. The worst is first.

1. **Rounding can change sound prices, even to zero.** On 1 to 100, items cost 10 each, or 8 each in an order of 10 or more, and the price is promised never to decrease. With no multiple, the one change is 9, from 90 to 80. With a multiple of 100, all of 1 to 9 become free. The ticket says that a result that needs no correction stays as it is, which 1 to 8 don't. Leaving them would make a reversal, so this is the open question in NOTES.md. `changes` lists them, but doesn't tell them from the needed one.
2. **A corrected table can break a promise that the original kept,** and the report doesn't say so. On 1 to 100, items cost 199 each, or 177 each from 24, and are promised never to decrease and to give no gain from splitting. No split is cheaper. After correction with a multiple of 1,000, 58 quantities are cheaper when split, such as 24 at 4,248 against 23 and 1 at 4,199. A user has to check the corrected table again.
3. **A promise that the grid can't test is reported as holding.** A price of n² on 50 to 99, promised to give no gain from splitting, prints "Every promise holds on the grid.", though no split was there to compare.
4. **A cliff's tolerance does add up.** A price of 11 each on 1 to 1,000, promised to change by at most 10 for each unit, within 1, is clean. It ends 999 above what the rate allows. Rule 2 in NOTES.md says "Small slips never add up unseen".

## 2027-01-09, at 29e4e2c
**One bug found.** This review looked where the one above didn't, starting with what a user does after `stet add`.

### Bug: a program that calls `Report.of` can't be released
**Input.** With Stet 20270105-b000e3838 and an empty cache:
```
stet new user tool empty
cd user
stet add PATH/TO/shapecheck local/shapecheck
# Put README.md's first example in src/main.stet.
stet release
```
**The right answer** is a release in out/. SPEC.md asks for "a package that other programs import", this is README.md's own example, and `stet release` is how a Stet program ships.

**What it did.** It exits with 1 after about 20 seconds, and builds nothing:
```
release: FAILED: the claim at deps/local.shapecheck/src/cheapest.stet:53 isn't proved.
```
It says that it got stuck at src/proofs/correction.stet:11 and :60 and at src/proofs/rounding.stet:29, and that 54 more claims are held up. The example has no claim of its own, so the user has nothing to mend.

- README.md's other two examples fail the same way. So do `stet prove` and `stet prove --thorough` in the user's project, so a gate like this project's would be red there.
- A program that only makes a `Table` is released.
- `stet add`, `stet run`, `stet build`, `stet test` and `stet prove deps` all pass in the user's project. The release still fails after `stet prove deps`.
- The package's own `stet prove --thorough`, `stet release` and slow/add.sh all pass, so none of them shows it.
- With this Stet, it also fails at 7b3cac0 and 391c03a, which are before round amounts and before tolerances.

### What else was tried
All of this was right.

- 20,000 sound tiered prices, rounded once (down, up, half up or half even, to 1, 5 or 100), passed with the tolerances that README.md advises.
- On 150 uneven axes of up to about 2,800 totals, with many ties, all 9,577 cheaper splits matched a separate model, including which parts are chosen and their order.
- Four programs with no tolerance and no multiple print the same as at 391c03a and 7b3cac0. They take no more instructions than at 7b3cac0, and under 1% more than at 391c03a.
- Eight searches for splits at or near the limit on work, with sparse, noisy or power-of-two quantities, took 9 to 44 seconds and at most 240 MB. Ten million unsorted values, five million short lines and 30,000 promises each took under a second.
- A check inside a formula, inside a constant and in eight tasks, a formula that fails partway, and checking a corrected table again.

### For the owner to decide
README.md or NOTES.md allows each of these, but they could hurt a user. The worst is first.

1. **One stray low result makes everything before it free.** On 1 to 100, items cost 199 each, but the formula gives 0 for 100. The text shows one violation, and the corrected table charges 0 for every quantity. Only `changes` shows that.
2. **Adding a `step` to a range that starts at 1 hides splits.** Items cost 10 each, plus delivery of 400, or 2,500 for over 500. `Axis.range("n", 10, 1000, step: 10)` finds 50 cheaper splits. `Axis.range("n", 1, 1000, step: 10)` is clean, since a split of 1, 11, 21 and so on needs at least eleven parts. Such a range also drops its last value, so 1 to 100 by 10 misses a discount that starts at 100.
3. **A wide gap hides a cliff.** On 1, 10, 100 and 1,000, a price of 1 each that jumps by 5,000 after 500 keeps a promise to change by at most 10 for each unit.
4. **Buying more than is needed isn't reported.** Packs of 6, 10 and 24 cost 300, 900 and 1,100. That's clean for splitting, though two packs of 6 cost less than one of 10.
5. **Memory can be well above README.md's figures.** Ten million points that keep a promise within 1, but have 9,999,999 changes, took 850 MB and not 300. With 200 more axes of one value each, 50,000 separate violations took 1 GB. No limit refuses either.
6. **One threshold can give hundreds of regions.** A drop at x + 3y ≥ 1,000, on 1,000 by 300 points, gives 300 regions of one violation each.
