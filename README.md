# variants
An icon or a typeface comes in many sizes, weights, densities and themes, and the exact one that's wanted is rarely there. This Stet package picks the nearest. You rank the axes on which the variants differ, and give each a policy that says what's nearest there. The package removes the incompatible variants, runs a round among the rest for each axis, and can show you each round. Given your target environments, it lists the variants that need shipping, and trims their ranges to what's used.

## A first program
Make a program, and add this package to it. In place of `PATH_TO_THIS_FOLDER`, write the full path of the folder that holds this README.

```sh
stet new icons tool empty
cd icons
stet add PATH_TO_THIS_FOLDER assets/variants
```

Replace what's in src/main.stet with the program below. It chooses an icon for one screen, explains the choice for another, and then works out which files four screens need.

```stet
import assets/variants { Axis, Catalog, Variant, combinations, label, labels, number, numbers }

fn main() {
  // The most important axis comes first.
  axes: List<Axis> = [
    Axis { name: "theme", policy: :exact },
    Axis { name: "size", policy: :up_then_down },
  ]

  icon = Catalog(axes, [
    Variant("16.png", [number("size", 16)]),
    Variant("32.png", [number("size", 32)]),
    Variant("64.png", [number("size", 64)]),
    Variant("dark-16.png", [label("theme", "dark"), number("size", 16)]),
  ])

  dark_screen = [label("theme", "dark"), number("size", 32)]
  Console.print(icon.choose(dark_screen)?.name else "nothing is compatible")

  Console.print("{icon.explain([label("theme", "light"), number("size", 24)])}")

  plan = icon.plan(combinations([labels("theme", ["light", "dark"]), numbers("size", [16, 24])]))
  Console.print("ship {plan.needed.join(", ")}, and leave out {plan.unneeded.join(", ")}")
  for target in plan.unserved { Console.print("nothing suits {target}") }
}
```

Run it with `stet run`, and it prints:

```text
dark-16.png
dark-16.png is incompatible on theme: wanted light, has dark
theme: wanted light, nearest unspecified; kept 16.png, 32.png, 64.png
size: wanted 24, nearest 32; kept 32.png; dropped 16.png, 64.png
chose 32.png
ship 16.png, 32.png, dark-16.png, and leave out 64.png
```
demo/main.stet does the same for a typeface, and you can run it from this folder with `stet run demo/main.stet`.

## Before you delete files
Look at a plan's `lost_by_name` before you delete the files that it calls unneeded. That list has each unneeded variant that suited some target just as well as the chosen one, and lost only because its name sorts later. The two may differ in a way that you forgot to give an axis, such as their format:

```stet
import assets/variants { Axis, Catalog, Variant, number }

fn main() {
  typeface = Catalog([Axis { name: "weight", policy: :font_weight }], [
    Variant("Regular.woff2", [number("weight", 400)]),
    Variant("Regular.ttf", [number("weight", 400)]),
    Variant("Bold.ttf", [number("weight", 700)]),
  ])

  plan = typeface.plan([[number("weight", 400)]])
  Console.print("ship {plan.needed.join(", ")}, and leave out {plan.unneeded.join(", ")}")
  for name in plan.lost_by_name { Console.print("check {name} first: it lost only by its name") }
}
```
```text
ship Regular.ttf, and leave out Regular.woff2, Bold.ttf
check Regular.woff2 first: it lost only by its name
```
Those variants still count as unneeded, so `trimmed` removes them too. A plan also knows only the targets that you list, and an environment that you didn't list may still want an unneeded variant.

## Policies
A value is a label or a whole number, so write a density of 1.5x as 150. The wanted value itself is always the nearest. After that:

| Policy | What it tries, in order | Wanting 24, of 8 16 32 64 |
|-|-|-|
| `:exact` | Nothing else. It takes numbers or labels, but not both. | nothing |
| `:at_most` | Smaller numbers, from the largest | 16 8 |
| `:at_least` | Larger numbers, from the smallest | 32 64 |
| `:up_then_down` | Larger numbers, and then smaller ones | 32 64 16 8 |
| `:down_then_up` | Smaller numbers, and then larger ones | 16 8 32 64 |
| `:closest(:up)` or `:closest(:down)` | Numbers by distance, with a tie going that way | 32 16 8 64, for `:up` |
| `:font_weight` | As in CSS: down first below 400, and up first above 500. From 400 to 500, up as far as 500, then down, and then the rest | 16 8 32 64 |
| `:substitutes(lists)` | The labels listed for the wanted one, as in `Map.of_pairs([("italic", ["oblique", "normal"])])`, but not their own substitutes | |

A variant is incompatible if, on any axis, it has a value that the policy wouldn't try. A variant with no value on an axis suits every environment there, but comes after every value that the policy would try. If variants tie on every axis, the narrowest wins (see Ranges), and then the name that sorts first.

In one catalog, the first variant that has a value on an `:exact` axis decides whether that axis holds numbers or labels. A later variant or an environment of the other kind is refused, as in "size needs a number", and nothing is converted, so the label "16" is no number. If no variant has a value there, an environment may give either kind.

## Ranges
A variable font covers many weights, so give it a range in place of one number, and ask which weight to draw it at:

```stet
import assets/variants { Axis, Catalog, Variant, number, range }

fn main() {
  typeface = Catalog([Axis { name: "weight", policy: :font_weight }], [
    Variant("Bold", [number("weight", 700)]),
    Variant("Variable", [range("weight", 100, 900)]),
  ])

  for weight in [400, 950] {
    if typeface.choose_with_settings([number("weight", weight)]) is some(choice) {
      Console.print("for {weight}, use {choice.variant.name} with {choice.settings}")
    }
  }

  Console.print("{typeface.explain([number("weight", 700)])}")
}
```
```text
for 400, use Variable with [weight=400]
for 950, use Variable with [weight=900]
weight: wanted 700, nearest 700; kept Bold, Variable
narrowest: kept Bold; dropped Variable
chose Bold
```
A range covers both ends and every number between, and counts as a number wherever the kind of value matters. It offers the one of its numbers that the policy would try first, and fits just as that number would. If the policy would try none of them, the variant is incompatible.

Among the variants that last through every round, the narrowest wins. A range's span is its high end less its low end, and anything else has a span of 0. Spans are compared on the highest axis, then on the next if they're equal, and so on.

A low end above the high end gets the catalog refused, with the flaw `:backwards_range`. An environment or a target can't hold a range, even one with equal ends, and gets `:needs_single_value`.

## Trimming
A font that's cut down to the weights in use is a smaller download. `trimmed` gives the catalog to ship for your targets. Read its ranges to cut the fonts, and use it in your app in place of the full one:

```stet
import assets/variants { Axis, Catalog, Variant, combinations, number, numbers, range }

fn main() {
  typeface = Catalog([Axis { name: "weight", policy: :font_weight }], [
    Variant("Bold", [number("weight", 700)]),
    Variant("Variable", [range("weight", 100, 900)]),
  ])

  shipped = typeface.trimmed(combinations([numbers("weight", [300, 400, 600])]))
  for variant in shipped.variants { Console.print("ship {variant.name} with {variant.qualifiers}") }

  if shipped.choose_with_settings([number("weight", 800)]) is some(choice) {
    Console.print("for 800, use {choice.variant.name} with {choice.settings}")
  }
}
```
```text
ship Variable with [weight=300 to 600]
for 800, use Variable with [weight=600]
```
The variants that a plan calls unneeded are removed. Each range then runs from the lowest to the highest setting among the targets that choose its variant, so a target that wants 950 and is set to 900 uses 900. A range is never split, and one that's used at a single number stays a range. Everything else stays as it was, and an unserved target uses nothing.

Every target gets the same variant and settings from the trimmed catalog as from the full one. To keep that true, a range sometimes ships whole, even though that's a larger download. The narrowest variant wins a tie, so where variants overlap on several axes, trimming one could win it another's target. As long as it would, that variant gets back its whole range on its highest axis that's still trimmed. All other ranges stay trimmed.

Take Sans (weight 100 to 900, width 100) and Flex (weight 100 to 1000, width 25 to 151), with the targets 300/100, 400/100, 700/100, 400/75 and 400/125. With its weight trimmed to 400, Flex would take 400/100 from Sans. So it ships with weight 100 to 1000, and width 75 to 125.

## Calls
| Call | What it does |
|-|-|
| `Catalog(axes, variants)` | Holds one asset. It fails if two axes or two variants share a name, or a qualifier has an unknown axis, a repeated one, the wrong kind of value or a backwards range. |
| `catalog.choose(environment)` | Returns the nearest variant, or none if none is compatible. An environment is a list of qualifiers, and this fails unless it has just one for each axis, of the right kind, and no range. |
| `catalog.choose_with_settings(environment)` | Chooses and fails as `choose` does, and returns the `variant` with its `settings`. There's a qualifier for each axis where the variant has a value, in the axes' order: the number that its range offers, or else its own value. |
| `catalog.explain(environment)` | Returns the `incompatible` variants, the `rounds`, the `chosen` name and any that `tied` with it, to read or to print. If some variant lost only by its spans, `narrowest` has the names that were `kept` and `dropped`, and otherwise it's none. |
| `catalog.plan(targets)` | Returns the names that are `needed` and `unneeded`, and the targets that are `unserved`. `lost_by_name` has those of the unneeded that tied with some target's choice (see Before you delete files). It fails with `NoTargets` if the list is empty, and with `BadTarget`, which has the `position` of the first invalid target, counting from 0, and its `flaw`. |
| `catalog.without(names)` | Returns the catalog less those variants, as if it were made afresh from the rest. If a name isn't in the catalog, it fails with `UnknownVariant`, whose `name` is the first such. A name may be given twice, and the list may be empty. |
| `catalog.trimmed(targets)` | Returns the catalog less its unneeded variants, with its ranges cut down to what the targets use (see Trimming). It fails just as `plan` does. |
| `combinations(lists)` | Makes an environment of every way to take one qualifier from each list. If a list is empty it makes none, which `plan` refuses with "a plan needs at least one target". |
| `value_on(qualifiers, axis)` | Looks up a value, such as one of a choice's settings. A variant's own value may be a range. |

A choice looks at every variant, and a plan makes one choice for each target. With four axes, 10,000 variants and 10,000 targets, a plan has taken from 7 to 13 seconds. When every variant had four ranges and lasted through every round, it took 15, whether they were narrow or wide. Trimming takes about two or three times as long as a plan: from 23 to 34 seconds at that size, with every variant needed.

## Limits
- Nothing in a trimmed catalog marks a range that stayed whole.
- A misspelled label, in a target or among the substitutes, is just another label, so it can get a file called unneeded.
- A device that you didn't list may get another variant, another setting or nothing from a trimmed catalog.
- Once no variant has a value on an `:exact` axis, the smaller catalog that `without` or `trimmed` returns takes either kind of value there.

## What's proved, and what's only tested
It's proved, for every catalog and environment, that you get the nearest compatible variant, set to the nearest values that it covers, and that you get nothing only if none is compatible. An explanation tells of that same choice. A plan needs just the variants that your targets choose. Removing the others, or trimming the catalog, changes no target's variant or settings. Input is only refused for a reason that's true of it.

It's only tested that the proofs' idea of "nearest" matches the table of policies above. All printed text is only tested too, and so are the order of `combinations` and the handling of large catalogs. The proof of trimming rests on one assumed claim of Stet's `sort_with`. The sections below give the details.

### Where each rule is kept
These are the rules that NOTES.md says must always hold. A claim about one call is at the top of its function, and each law that's named here is in proved.stet. Their comments give the rule's number.

| Rule | In short | Claimed by | Laws |
|-|-|-|-|
| 1 | You get a compatible variant, if there is one. | `choose`, in elimination.stet | |
| 2 | A better fit on a higher axis wins. | `choose`, in elimination.stet | `a_better_fit_never_loses` |
| 3 | No number is compared with a label. | | `no_number_meets_a_label` |
| 4 | A setting is the nearest that's covered. | | `a_setting_is_the_best_that_is_covered` |
| 5 | The rounds shown led to the choice. | `explain`, in explanation.stet | `the_choice_is_never_ruled_out`, `no_variant_vanishes` |
| 6 | A plan has at least one target. | `plan`, in shipping.stet | |
| 7 | What ships is some target's choice. | `plan`, and `trimmed` in trimming.stet | |
| 8 | A loss by name is never hidden. | `plan`, in shipping.stet | `a_loss_by_name_is_never_hidden`, `a_plan_agrees_with_the_explanations` |
| 9 | A removed name was there, and is gone. | `without`, in shipping.stet | |
| 10 | Every target keeps its answer. | `trimmed`, in trimming.stet | `unneeded_variants_can_go`, `trimming_changes_no_choice` |
| 11 | A trimmed range gains no number, and loses no setting. | `trimmed`, in trimming.stet | `trimming_covers_nothing_new`, `trimming_loses_no_setting` |

Of the other rules in NOTES.md, `explain` claims that an incompatible variant is shown with its whole range, and `plan` claims to accept any valid targets, even if they mix numbers and labels. The rest are left to tests. tests/choose.tests compares names byte by byte, tests/printing.tests covers quoting, and tests/ranges.tests covers equal ends and which refusal a range gets. test/large.stet runs the widest ranges, but doesn't measure what they cost.

### All that's proved
These hold for every catalog and environment, with any number of axes and variants.

**The choice**
- An incompatible variant is never chosen, and if any variant is compatible, one is chosen.
- The chosen variant fits better than each other compatible one on the highest axis where they differ, by the policies above. If they differ on none, it has the smaller span on the highest axis where their spans differ, and failing that, its name sorts first.
- Of the numbers that a range covers, it offers the one that the policy would try first, and it's only incompatible if the policy would try none.
- Being narrower never beats a better fit: if a compatible variant ties with the chosen one on the higher axes, nothing that it covers on the next is nearer.
- Under every policy, the wanted value is nearer than any other, and a range that covers it fits just as well. If a policy tries a number, it first tries each one between that and the wanted one.

**The settings**
- `choose_with_settings` gives the same variant as `choose`, and refuses the same environments for the same reasons.
- There's one setting for each axis where that variant has a value, in the axes' order.
- A setting is a single value that the variant covers and the policy accepts, and it's nearer than any other such value.

**The explanation**
- `explain` ends in the same choice as `choose`.
- It rejects just the incompatible variants, each with the highest axis where it conflicts and the two values there.
- If any variant is compatible, there's a round for each axis, in order, and otherwise there are none. A round keeps just the compatible variants that no other compatible one beats on the axes so far, and drops just those that first lose there. It gives the wanted value, and the one that the kept variants offer, which is never a range.
- Of the variants that last through every round, `narrowest` keeps just the narrowest, and drops the rest. It's none just when there's nothing to drop.
- The tied variants are just the others that last through every round and are as narrow as the chosen one. All of these lists keep the catalog's order.
- The chosen variant is never shown as rejected or dropped, and every other is shown as rejected, dropped or tied.

**The plan**
- A variant is needed just when some target chooses it, and all the others are unneeded. Each is listed once, in the catalog's order. The unserved targets are just those with no choice.
- `lost_by_name` has just the unneeded variants that fit some target as well as its choice does on every axis, and have the same spans. Those are just the unneeded ones that some target's explanation shows as tied. Each is listed once, in the catalog's order.
- Once the unneeded variants are removed, every target is still accepted, and gets the same choice and the same settings.
- `without` fails just when a name isn't in the catalog, and gives the first such name. Otherwise it removes just the named variants, and keeps the axes and the order. Its result equals a catalog that's made afresh from the rest.
- `combinations` makes every environment that takes one qualifier from each list, and no others. If no list repeats a qualifier, it repeats no environment.

**Trimming**
- `trimmed` refuses just the lists of targets that `plan` does, for the same reasons.
- It keeps the axes, and just the needed variants, with their names and order. Their qualifiers keep their axes and order, single numbers and labels are unchanged, and a range stays a range.
- Each range runs from the lowest to the highest setting among the targets that choose its variant. The exception is that a variant's ranges may be whole on its highest few axes, and then only if, with any fewer of those axes whole, it would take a target from another variant as that one ships.
- A trimmed range never covers a number that the original didn't, and still covers every setting that the targets used from it.
- The trimmed catalog accepts every target that you listed, and gives it the same variant, by name, with the same settings. An unserved target stays unserved.
- The trimmed catalog equals one that's made afresh from its variants.

**The input**
- A catalog or an environment is refused just for the reasons under Calls.
- An `:exact` axis takes the kind of value, numbers or labels, that the first variant with a value there has. If no variant has one, it takes both. `:substitutes` takes only labels, and the other policies take only numbers. Any value of the right kind is valid, and a variant may have any range that isn't backwards in place of a number.
- The reason that a refusal gives is true of the input. A plan fails just when it has no targets or an invalid one. It says which of those it was, and gives the position of the first invalid target.
- A number is never compared with a label: if `choose`, `choose_with_settings`, `explain` or `plan` accepts an environment, then on each axis it has the same kind of value as every variant that has one there.
- `number`, `label`, `range`, `numbers`, `labels` and `Variant` pass on what they're given unchanged.
- `Catalog`, `choose`, `choose_with_settings`, `explain`, `plan`, `without` and `trimmed` always end, and never panic, unless memory runs out.

### Where the proofs stop
The proofs go by their own definitions. What "compatible" and "nearer" mean on one axis is at the end of policy.stet, and all the other terms of the promises are in rules.stet, grouped by subject. It's proved that the wanted value comes first and that no number is skipped. Beyond that, it's only tested that those definitions match the table of policies, and CSS. They're tested by examples, on every whole weight from 1 to 1000, and against a separate plain model, on generated catalogs of up to eight axes with a few values and ranges on each. The model also checks which kinds are refused, in every catalog of three variants on two `:exact` axes that have two numbers and two labels to choose from.

The proofs also trust Stet's standard library. Trimming sorts the variants with its `sort_with`, which has one claim that's assumed and not proved: that it only compares items of the list that it's given. So trimming's proof rests on that claim. `stet prove` lists it under Assumed, as "unproved library code", and counts most of this package's claims as depending on it.

These are only tested:
- The printed text of an explanation, a qualifier or an error. The proofs end at the values that are returned.
- The order of `combinations`.
- That the ranges left whole are just those that you'd get by starting with all of them trimmed, and giving back one at a time. So none is whole if trimming them all would change no target's choice. The model checks this, on catalogs whose ranges overlap.
- Size: test/large.stet runs three catalogs of 10,000 variants, one of them all tied, and one with ranges that cover nearly every Int. It also trims that last one, and a chain of 1,000 variants that each have to keep a range whole. Nothing checks the times that are quoted above, which were measured by hand.

If a catalog or an environment has several faults, which one is reported isn't promised.

## Working on the package
Run `stet prove` to prove the claims, and `stet test --scripts` to run the tests. These are the files:

| Files | What they hold |
|-|-|
| variants.stet, policy.stet, quoting.stet | The types and the checks of input, what's nearest on one axis, and how names print |
| elimination.stet, ties.stet | The four steps of a choice |
| settings.stet, explanation.stet | `choose_with_settings` and `explain` |
| combinations.stet, shipping.stet, trimming.stet | `combinations`, `plan` and `without`, and `trimmed` |
| rules.stet, proved.stet | The terms of the promises, and the laws |
| lemmas.stet, trimming_lemmas.stet | Terms and facts that only help the proofs along |
| tests/ | The tests by subject, their shared helpers and icons, and the slow model in model.tests |
