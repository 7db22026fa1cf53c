// A plan says which variants a set of targets needs.

import variants {
  Axis, BadTarget, Catalog, NoTargets, Plan, Policy, Variant, combinations, label, labels, number,
  numbers,
}
import ./helpers { by_size, by_weight, refusal, sans_files, size, sizes, weight, weights }
import ./icons { icons, screen }
import ./model { Spot, World }

test "only the variants that a target chooses are needed" {
  plan = icons().plan([screen("dark", 32, 5), screen("light", 32, 5), screen("light", 24, 4)])
  expect plan == Plan {
    needed: ["plain-32-v3", "dark-16"],
    unneeded: ["plain-16", "plain-32", "dark-32-v9"],
    unserved: [],
  }
}

test "a target that nothing suits is reported, and the others are still served" {
  catalog = Catalog(icons().axes, [Variant("new", [number("version", 9)])])
  expect catalog.plan([screen("dark", 16, 8), screen("dark", 16, 9)])
    == Plan { needed: ["new"], unneeded: [], unserved: [screen("dark", 16, 8)] }
}

test "an unserved target can be printed" {
  plan = Catalog(icons().axes, []).plan([screen("dark", 16, 8)])
  expect "{plan.unserved[0]}" == "[theme=dark, size=16, version=8]"
}

test "one of two twins is needed" {
  catalog = Catalog(icons().axes, [Variant("b", []), Variant("a", [])])
  expect catalog.plan([screen("dark", 16, 1)])
    == Plan { needed: ["a"], unneeded: ["b"], unserved: [], lost_by_name: ["b"] }
}

test "a plan says which files lost only by name, and they're still unneeded" {
  expect sans_files().plan([weight(400)]) == Plan {
    needed: ["Sans.otf"],
    unneeded: ["Sans.woff2", "Sans.ttf", "Wide"],
    unserved: [],
    lost_by_name: ["Sans.woff2", "Sans.ttf"],
  }

  expect sans_files().trimmed([weight(400)]) == by_weight([weights("Sans.otf", 400, 400)])
}

test "a variant that lost by name is listed once, and only if no other target needs it" {
  catalog = by_size(:exact, [
    sizes("a", 8, 16),
    sizes("b", 16, 24),
    Variant("c", size(64)),
    Variant("d", size(64)),
  ])
  expect catalog.plan([size(16)])
    == Plan { needed: ["a"], unneeded: ["b", "c", "d"], unserved: [], lost_by_name: ["b"] }
  expect catalog.plan([16, 24].map(size))
    == Plan { needed: ["a", "b"], unneeded: ["c", "d"], unserved: [], lost_by_name: [] }
  expect catalog.plan([24, 64, 64].map(size))
    == Plan { needed: ["b", "c"], unneeded: ["a", "d"], unserved: [], lost_by_name: ["d"] }
}

test "only a target's tie is a loss by name, and an unserved target is listed each time" {
  catalog = by_size(:exact, [
    Variant("b", size(16)),
    Variant("a", size(16)),
    Variant("c", size(32)),
    Variant("d", size(32)),
  ])

  expect catalog.plan([24, 16, 24].map(size)) == Plan {
    needed: ["a"],
    unneeded: ["b", "c", "d"],
    unserved: [size(24), size(24)],
    lost_by_name: ["b"],
  }
}

test "a misspelled label in a target can get a variant called unneeded" {
  axes: List<Axis> = [Axis { name: "theme", policy: :exact }]
  catalog = Catalog(axes, [Variant("dark", [label("theme", "dark")]), Variant("any", [])])
  targets = combinations([labels("theme", ["Dark", "light"])])
  expect catalog.plan(targets)
    == Plan { needed: ["any"], unneeded: ["dark"], unserved: [], lost_by_name: [] }
  expect catalog.trimmed(targets) == Catalog(axes, [Variant("any", [])])
}

test "a misspelled substitute can get a variant called unneeded" {
  policy = Policy.substitutes(Map.of_pairs([("italic", ["obliqe", "normal"])]))
  catalog = Catalog(
    [Axis { name: "style", policy }],
    [Variant("Roman", [label("style", "normal")]), Variant("Oblique", [label("style", "oblique")])],
  )

  expect catalog.plan([[label("style", "italic")]])
    == Plan { needed: ["Roman"], unneeded: ["Oblique"], unserved: [] }
}

test "a plan for no targets is refused, even if there are no variants" {
  expect icons().plan([]) fails NoTargets {}
  expect icons().plan(combinations([numbers("size", [])])) fails NoTargets {}
  expect Catalog(icons().axes, []).plan([]) fails NoTargets {}
}

test "either refusal of a plan can be printed as it's caught" {
  catalog = icons()
  expect refusal(() => { _ = catalog.plan([]) }) == "a plan needs at least one target"
  expect refusal(() => { _ = catalog.plan([[]]) })
    == "in the target at position 0, theme isn't given"
}

test "with no axes, one empty environment is a target" {
  expect Catalog([], [Variant("b", []), Variant("a", [])]).plan([[]])
    == Plan { needed: ["a"], unneeded: ["b"], unserved: [], lost_by_name: ["b"] }
}

test "one bad target fails the whole plan" {
  expect icons().plan([screen("dark", 16, 1), [number("size", 16)]]) fails BadTarget {
    position: 1,
    flaw: :missing_axis("theme"),
  }

  expect "{BadTarget { position: 1, flaw: :missing_axis("theme") }}"
    == "in the target at position 1, theme isn't given"
}

test "the plan is the model's" (world: World, spots: List<Spot>) {
  catalog = world.catalog()
  targets = spots.map(spot => world.environment(spot))
  if targets.is_empty() {
    expect catalog.plan(targets) fails NoTargets {}
    return
  }

  choices = targets.filter_map(target => model.choice(catalog, target))
  tied = targets.flat_map(target => model.narrowest(catalog, target))
  names = catalog.variants.map(variant => variant.name)
  expect catalog.plan(targets) == Plan {
    needed: names.filter(name => choices.has(name)),
    unneeded: names.filter(name => not choices.has(name)),
    unserved: targets.filter(target => model.choice(catalog, target) is none),
    lost_by_name: names.filter(name => tied.has(name) and not choices.has(name)),
  }
}

test "removing the unneeded changes no choice, and removing one more does" (
  world: World,
  spots: List<Spot>,
) {
  catalog = world.catalog()
  targets = spots.map(spot => world.environment(spot))
  if targets.is_empty() {
    expect catalog.plan(targets) fails NoTargets {}
    return
  }

  plan = catalog.plan(targets)
  shipped = catalog.without(plan.unneeded)
  expect shipped.variants.map(variant => variant.name) == plan.needed
  expect targets.all(target => shipped.choose(target) == catalog.choose(target))
  expect targets.all(
    target => shipped.choose_with_settings(target) == catalog.choose_with_settings(target)
  )

  for name in plan.needed {
    smaller = shipped.without([name])
    expect targets.any(target => smaller.choose(target) != catalog.choose(target))
  }
}
