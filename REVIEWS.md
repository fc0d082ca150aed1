# Reviews

## 2027-01-09, at 7ee7f1b
**No bug found.** All of this was tried from a separate project that added the package.

- 60,000 random checks matched a brute-force model, written for this review, in every region, violation, correction, refusal and line of text. They had up to four axes, every rule, tolerances, multiples, many ties, low limits and numbers at the ends of 64 bits.
- Time and memory were about as README.md says, on up to ten million points, 23 axes, five million regions and 13 million violations. The slowest search for splits that the default limits allowed took 63 seconds.
- README.md's three examples print what it shows. Ranges across all of 64 bits, odd axis names and lookups outside the grid were right. A caller can't forge or edit an axis or a table. slow/add.sh passes.

### For the owner to decide
README.md or NOTES.md allows each of these, but they could hurt a user. The worst is first.

1. **Rounding can change sound prices, even to zero.** On 1 to 100, items cost 10 each, or 8 each in an order of 10 or more, and the price is promised never to decrease. With no multiple, the one change is 9, from 90 to 80. With a multiple of 100, all of 1 to 9 become free. The ticket says that a result that needs no correction stays as it is, which 1 to 8 don't. Leaving them would make a reversal, so this is the open question in NOTES.md. `changes` lists them, but doesn't tell them from the needed one.
2. **A corrected table can break a promise that the original kept,** and the report doesn't say so. On 1 to 100, items cost 199 each, or 177 each from 24, and are promised never to decrease and to give no gain from splitting. No split is cheaper. After correction with a multiple of 1,000, 58 quantities are cheaper when split, such as 24 at 4,248 against 23 and 1 at 4,199. A user has to check the corrected table again.
3. **A promise that the grid can't test is reported as holding.** A price of n² on 50 to 99, promised to give no gain from splitting, prints "Every promise holds on the grid.", though no split was there to compare.
4. **A cliff's tolerance does add up.** A price of 11 each on 1 to 1,000, promised to change by at most 10 for each unit, within 1, is clean. It ends 999 above what the rate allows. Rule 2 in NOTES.md says "Small slips never add up unseen".
