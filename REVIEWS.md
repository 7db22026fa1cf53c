# Reviews

## 2027-01-07, at df34640
**No bug found.**

### What I tried
All of it went through a separate program that adds the package with `stet add`.
- The ticket's eight cases and the README's three examples give the stated answers.
- 30,000 random catalogs agree with a model that I wrote in Python, in their choices, settings, plans and trimmed catalogs. They had every policy, up to five axes, missing values, overlapping ranges, weights around 400 and 500, and both ends of Int. In 134, some variant stayed whole. Trimming a second time changed nothing.
- In 10,000 more, shuffling the variants and the targets, and giving each target twice, shipped the same variants and ranges.
- No axes, no variants, invalid targets, and labels that are empty, invisible or like numbers. The one oddity is harmless: a label of digits that's too large for an Int, such as 9223372036854775808, prints without quotes.
- With 10,000 variants, all needed, and 10,000 targets, a plan took 4 s and trimming 8 s. A chain of 4,000 variants that stay whole took 2.5 s. 100,000 tied variants, 200,000 targets and 200 axes each took under a second.

### For the owner to decide
1. **Should a font ever ship untrimmed?** The ticket says that each range is trimmed. NOTES.md asks about the exception, and an ordinary pair of fonts meets it. Take the axes weight (font weight) and width (closest, ties down), with Sans (100 to 900, width 100) and Flex (100 to 1000, width 25 to 151). The targets are 300/100, 400/100, 700/100, 400/75 and 400/125.
   - By the ticket, Flex becomes weight 400 to 400 and width 75 to 125, and then 400/100 gets Flex in place of Sans.
   - The package keeps that target on Sans, and ships all of Flex, though only one of its weights is used. Nothing in the result says that Flex was left whole, or for which target.
2. **If so, should every one of its ranges stay whole?** Above, Flex with weight 100 to 1000 and width 75 to 125 gives all five targets the same answers, but its width ships as 25 to 151. An axis that plays no part stays whole too: give both fonts in NOTES.md's example an optical size of 8 to 144, with every target at 14, and Text's is trimmed to 14 to 14 while Flex's isn't.
3. **Should a misspelled label get a file left out with no warning?** On an `:exact` axis, theme, take dark (the label dark) and any (no theme), with the targets "Dark" and "light". The plan calls dark unneeded and lists nothing as unserved, and `trimmed` removes it. This follows NOTES.md, but does the same harm as the mix of numbers and labels that's now refused.
4. **Is it acceptable that a device you didn't list can get nothing?** On an `:exact` axis, large (32 to 64) is trimmed to 40 to 48 for the targets 40 and 48. Size 32 then gets no variant. The ticket implies this, and README.md warns of it.
