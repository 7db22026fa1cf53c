# Notes

## Open questions about the spec
None.

## Rules that must always hold
1. I never get an incompatible variant, even when it's the only one.
2. If any variant is compatible, I get one.
3. A better fit on a higher axis beats any fit on lower ones, and "better" means what that axis's policy says.
4. After I remove the variants reported as unneeded, every target is still accepted, and gets the same choice.
5. Every variant that I'm told to ship is some target's choice.
6. The rounds that I'm shown are the ones that led to the choice.
7. No variant is ever passed over, or called unneeded, because a number was compared with a label.
8. A plan that succeeds has at least one target.

## Other rules
- If variants tie on every axis, the name that sorts first wins.
- A variant with no value on an axis is the last resort there: any stated value that the policy accepts is nearer.
- An environment has to give every axis.
- A target that nothing suits is listed as unserved, and doesn't fail the plan.
- In one catalog, each `:exact` axis holds numbers or labels, never both. The first variant that has a value there sets the kind, and a later variant or an environment of the other kind is refused. If no variant has a value there, an environment may give either kind, and a plan's targets may differ.
- Nothing is converted. A label that spells a number is still a label.
- A catalog that `without` returns behaves like one made afresh from the variants that are left.
- `plan` refuses an empty list of targets, even when the catalog has no variants. A program can tell that refusal from an invalid target's without reading its text.
- Names and labels are compared byte by byte, so "Dark" isn't "dark".
- An explanation blames an incompatible variant on the highest axis where it conflicts. It has a round for every axis, even once a single variant is left, and no rounds if nothing is compatible.
- An explanation, a qualifier or an error prints a name or a label in double quotes, unless it's one word of ASCII letters, digits and `- _ . / @ +`. A label that spells a number or "unspecified" is quoted too. Quotes, backslashes and control characters print as `\xhh`. A value that's printed by itself is never quoted.
- Lists of names keep the catalog's order.
- One invalid target fails the whole plan, and the error gives the position of the first such target, counting from 0.
- `without` ignores a name that isn't in the catalog.
- `combinations` makes no environments if one of its lists is empty.
