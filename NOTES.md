# Notes

## Open questions about the spec
None.

## Rules that must always hold
1. I never get an incompatible variant, even when it's the only one.
2. If any variant is compatible, I get one.
3. A better fit on a higher axis beats any fit on lower ones, and "better" means what that axis's policy says.
4. After I remove the variants reported as unneeded, every target is still accepted, and gets the same choice and the same settings. That goes for a trimmed catalog too.
5. Every variant that I'm told to ship is some target's choice.
6. The rounds that I'm shown are the ones that led to the choice.
7. No variant is ever passed over, or called unneeded, because a number was compared with a label.
8. A plan that succeeds has at least one target.
9. A setting is always one that the chosen variant covers and the policy accepts, and nothing else that it covers is nearer.
10. Being narrower never beats a better fit, on any axis.
11. A trimmed range never covers a number that the original didn't.
12. A trimmed range still covers every setting that my targets used from it.
13. A plan tells me of every unneeded variant that lost a target only by its name, and lists no other with them.
14. If removing variants succeeds, each name that I gave was in the catalog, and is gone from the result.

## Other rules
- A variant may have a range of whole numbers in place of one number. It covers both ends, and counts as a number, also in setting an `:exact` axis's kind.
- A range fits just as the one of its numbers that the policy would try first, and is incompatible if the policy would try none. A wide range costs no more time or memory than a narrow one.
- If variants tie on every axis, the narrowest wins, comparing spans from the highest axis down. Anything but a range has a span of 0. If the spans are all equal too, the name that sorts first wins.
- A choice has a setting for each axis where its variant has a value, in the axes' order: the number that its range offers, or else its own value. Asking for settings refuses just the environments that choosing does.
- A catalog with a backwards range is refused, and so is an environment or a target with any range. A program can tell these refusals from all others without reading their text.
- A range in an environment "needs a single value" even if it's backwards, or on an axis of labels. A variant's backwards range on an axis of labels "needs a label".
- A range with equal ends is chosen just as that single number is, but still prints as a range, as in "16 to 16".
- A variant with no value on an axis is the last resort there: any stated value that the policy accepts is nearer.
- An environment has to give every axis.
- A target that nothing suits is listed as unserved, and doesn't fail the plan.
- In one catalog, each `:exact` axis holds numbers or labels, never both. The first variant that has a value there sets the kind, and a later variant or an environment of the other kind is refused. If no variant has a value there, an environment may give either kind, and a plan's targets may differ.
- Nothing is converted. A label that spells a number is still a label.
- A catalog that `without` returns behaves like one made afresh from the variants that are left.
- `trimmed` removes the variants that a plan calls unneeded, and returns an ordinary catalog. The axes stay, and so do the other variants' names and order, their single numbers and labels, and the order of their qualifiers.
- A range is trimmed to run from the lowest to the highest setting on its axis, among the targets that choose its variant. It's never split, and stays a range if its ends are equal.
- A target keeps its variant, even at the cost of a larger download. Trimming starts from every range trimmed. As long as some variant takes another's target, that variant gets back its whole range on its highest axis that's still trimmed. All other ranges stay trimmed.
- `trimmed` refuses just the lists of targets that `plan` does, for the same reasons. An unserved target uses nothing, so if all are unserved, no variants are left.
- A plan's `lost_by_name` has each unneeded variant that some target's explanation shows as tied with its choice, once. Those variants are still unneeded, and `trimmed` still removes them.
- `plan` refuses an empty list of targets, even when the catalog has no variants. A program can tell that refusal from an invalid target's without reading its text.
- Names and labels are compared byte by byte, so "Dark" isn't "dark".
- An explanation blames an incompatible variant on the highest axis where it conflicts. It has a round for every axis, even once a single variant is left, and no rounds if nothing is compatible.
- A round's nearest value is never a range, but an incompatible variant is shown with its whole range. A "narrowest" line follows the rounds only if some variant lost by its spans alone, and such a variant isn't listed as tied.
- An explanation, a qualifier or an error prints a name or a label in double quotes, unless it's one word of ASCII letters, digits and `- _ . / @ +`. The label "unspecified" is quoted too, and so is one that's all digits after one optional plus or minus sign, however long it is. Quotes, backslashes and control characters print as `\xhh`. A value that's printed by itself is never quoted.
- Lists of names keep the catalog's order.
- One invalid target fails the whole plan, and the error gives the position of the first such target, counting from 0.
- `without` refuses a name that isn't in the catalog, and gives the first such name in the list. A name that's given twice is fine, and so is an empty list.
- `combinations` makes no environments if one of its lists is empty.
