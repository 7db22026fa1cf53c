# Notes

## Open questions about the spec
None.

## Rules that must always hold
The code's comments and README.md, under "Where each rule is kept", refer to these by number.

1. If any variant is compatible, I get one. I never get an incompatible variant, even when it's the only one.
2. A better fit on a higher axis beats any fit on lower ones, and "better" means what that axis's policy says. Being narrower never beats a better fit, on any axis.
3. No variant is ever passed over, or called unneeded, because a number was compared with a label.
4. A setting is always one that the chosen variant covers and the policy accepts, and nothing else that it covers is nearer.
5. The rounds that I'm shown are the ones that led to the choice.
6. A plan that succeeds has at least one target.
7. Every variant that I'm told to ship is some target's choice.
8. A plan tells me of every unneeded variant that lost a target only by its name, and lists no other with them.
9. If removing variants succeeds, each name that I gave was in the catalog, and is gone from the result.
10. After I remove the variants reported as unneeded, every target is still accepted, and gets the same choice and the same settings. That goes for a trimmed catalog too.
11. A trimmed range never covers a number that the original didn't, and still covers every setting that my targets used from it.

## Other rules
- Names and labels are compared byte by byte, so "Dark" isn't "dark".
- An explanation, a qualifier or an error prints a name or a label in double quotes, unless it's one word of ASCII letters, digits and `- _ . / @ +`. The label "unspecified" is quoted too, and so is one that's all digits after one optional plus or minus sign, however long it is. Quotes, backslashes and control characters print as `\xhh`. A value that's printed by itself is never quoted.
- A range with equal ends is chosen just as that single number is, but still prints as a range, as in "16 to 16".
- An explanation shows an incompatible variant with its whole range.
- A range in an environment "needs a single value" even if it's backwards, or on an axis of labels. A variant's backwards range on an axis of labels "needs a label".
- If no variant has a value on an `:exact` axis, one plan's targets may mix numbers and labels there.
- A wide range costs no more time or memory than a narrow one.
