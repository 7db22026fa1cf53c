# Reviews

## 2027-01-07, at df34640
**No bug found.**

### What I tried
All of it went through a separate program that adds the package with `stet add`.
- The ticket's eight cases and the README's three examples give the stated answers.
- 30,000 random catalogs agree with a model that I wrote in Python, in their choices, settings, plans and trimmed catalogs. They had every policy, up to five axes, missing values, overlapping ranges, weights around 400 and 500, and both ends of Int. In 134, some variant stayed whole. Trimming a second time changed nothing.
- In 10,000 more, shuffling the variants and the targets, and giving each target twice, shipped the same variants and ranges.
- No axes, no variants, invalid targets, and labels that are empty, invisible or like numbers. The one oddity is harmless: a label of digits that's too large for an Int, such as 9223372036854775808, prints without quotes.
- With 10,000 variants, all needed, and 10,000 targets, a plan took 4 s and trimming 8 s. A chain of 4,000 variants that stay whole took 2.5 s. 100,000 tied variants, 200,000 targets and 200 axes each took under a second.

### For the owner to decide
1. **Should a font ever ship untrimmed?** The ticket says that each range is trimmed. NOTES.md asks about the exception, and an ordinary pair of fonts meets it. Take the axes weight (font weight) and width (closest, ties down), with Sans (100 to 900, width 100) and Flex (100 to 1000, width 25 to 151). The targets are 300/100, 400/100, 700/100, 400/75 and 400/125.
   - By the ticket, Flex becomes weight 400 to 400 and width 75 to 125, and then 400/100 gets Flex in place of Sans.
   - The package keeps that target on Sans, and ships all of Flex, though only one of its weights is used. Nothing in the result says that Flex was left whole, or for which target.
2. **If so, should every one of its ranges stay whole?** Above, Flex with weight 100 to 1000 and width 75 to 125 gives all five targets the same answers, but its width ships as 25 to 151. An axis that plays no part stays whole too: give both fonts in NOTES.md's example an optical size of 8 to 144, with every target at 14, and Text's is trimmed to 14 to 14 while Flex's isn't.
3. **Should a misspelled label get a file left out with no warning?** On an `:exact` axis, theme, take dark (the label dark) and any (no theme), with the targets "Dark" and "light". The plan calls dark unneeded and lists nothing as unserved, and `trimmed` removes it. This follows NOTES.md, but does the same harm as the mix of numbers and labels that's now refused.
4. **Is it acceptable that a device you didn't list can get nothing?** On an `:exact` axis, large (32 to 64) is trimmed to 40 to 48 for the targets 40 and 48. Size 32 then gets no variant. The ticket implies this, and README.md warns of it.

## 2027-01-07, at 70f28d6
**No bug found.** This review looked where the one above didn't.

### What I tried
All of it but the demo went through separate programs that add the package with `stet add`.
- **Explanations, refusals, `without` and `combinations`.** 20,000 random catalogs agree with a new Python model, down to the printed text and the order of `combinations`. About 2,000 of them were invalid, and each was refused for a true reason. They had every policy, invalid and empty lists of targets, lists of substitutes that repeat a label or name the wanted one, and numbers near 2^53 and both ends of Int. Names had commas, quotes, line breaks, NUL, direction marks and emoji. I also planned and trimmed what `without` returns.
- **Other builds.** Those cases also agree under `stet run`, and when the caller is built as JavaScript or Wasm.
- **Variants that stay whole.** 30,000 more catalogs had only overlapping ranges. They agree with a model that trims everything, chooses again, and puts back whichever variant took a target. That happened in 344, and never on a single axis. None needed a second pass, so they don't test chains.
- **A caller's own checks.** A program under `must not panic` that makes and trims a catalog passes `stet release`, and can tell `NoTargets` from a range in a target. `stet prove deps` passes there, though `stet add` doesn't copy proofs/. The demo prints what its test says.
- **Other large shapes.** With 5,000 variants and 5,000 targets, on labels, substitutes or nested ranges, a plan took at most 1.4 s and trimming 4.3 s. Printing an explanation of 300,000 variants, `without` on as many, and a million combinations each took under half a second. Long lists of substitutes cost the most: with 1,000 labels that each list all 1,000, a plan took 1.6 s, and each doubling takes eight times as long.

### For the owner to decide
None of these breaks a written rule. The numbers go on from those above.

5. **Should a plan say when a file is unneeded only because of its name?** Take Sans.woff2 and Sans.ttf, both with weight 100 to 900, and the target 400. The plan ships Sans.ttf and calls Sans.woff2 unneeded. Only `explain` shows that they tied, so someone who forgot an axis, such as the format, isn't warned before deleting a file.
6. **Should `without` refuse a name that isn't in the catalog?** In that catalog, `without(["sans.ttf"])` removes nothing, and Sans.ttf is still chosen. NOTES.md says so, but someone who withdraws a file by a mistyped name goes on serving it.
7. **Should a trimmed catalog accept what the full one refuses?** On an `:exact` axis, size, take 16.png (16) and any.svg (no size). The full catalog refuses the label "16" with "size needs a number". Once it's trimmed for the target 24, it gives any.svg for that label. This follows NOTES.md, but the app's mistake is no longer reported in the catalog that ships.

Two more inputs bear on the earlier questions:
- **On 1:** adding a target can make the download smaller. In NOTES.md's example, Flex ships whole. Add the target 100/75, and Flex ships as weight 100 to 600 and width 75 to 125, while the other four targets keep their answers.
- **On 3:** a misspelled substitute does the same harm. If italic lists "obliqe" and then "normal", with the variants Oblique (oblique) and Roman (normal), a plan for italic calls Oblique unneeded.
