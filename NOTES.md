# Notes

## Open questions about the spec
- **What if two variants tie on every axis?** The name that sorts first, byte by byte, wins. So the order of a folder's listing never decides what ships.
- **What if a variant says nothing about an axis?** It suits every environment there, but as a last resort: any stated value that the policy accepts is nearer. So wanting size 1024 under `:up_then_down`, an 8-pixel bitmap beats an SVG that has no size, and a plan calls the SVG unneeded. The alternative is a value that fits every size, or a range of them, as a variable font would need too.
- **What if an environment says nothing about an axis?** It's refused. Its author may mean "any value", and a guess would report variants as unneeded that some real device uses.
- **What if nothing suits a target?** The shipping plan lists that target as unserved, and still covers the others. With no targets, every variant is unneeded, and one empty list given to `combinations` is enough for that. The alternative is to refuse such a plan.
- **What if an `:exact` axis is given both numbers and labels?** They're accepted, and the number 16 isn't the label "16". So a target that was read as text matches no numbered variant. If some variant has no value on that axis, the plan calls the numbered ones unneeded, and lists nothing as unserved. The alternative is to refuse a mix on one axis.

## Rules that must always hold
1. I never get an incompatible variant, even when it's the only one.
2. If any variant is compatible, I get one.
3. A better fit on a higher axis beats any fit on lower ones, and "better" means what that axis's policy says.
4. Removing the variants reported as unneeded changes no target environment's choice.
5. Every variant that I'm told to ship is some target's choice.
6. The rounds that I'm shown are the ones that led to the choice.

## Other rules
- Names and labels are compared byte by byte, so "Dark" isn't "dark".
- An explanation blames an incompatible variant on the highest axis where it conflicts. It has a round for every axis, even once a single variant is left, and no rounds if nothing is compatible.
- An explanation, a qualifier or an error prints a name or a label in double quotes, unless it's one word of ASCII letters, digits and `- _ . / @ +`. A label that spells a number or "unspecified" is quoted too. Quotes, backslashes and control characters print as `\xhh`. A value that's printed by itself is never quoted.
- Lists of names keep the catalog's order.
- One invalid target fails the whole plan, and the error gives the position of the first such target, counting from 0.
- `without` ignores a name that isn't in the catalog.
- `combinations` makes no environments if one of its lists is empty.
