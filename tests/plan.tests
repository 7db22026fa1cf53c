import tasks
import variants {
  BadTarget, Catalog, Environment, NoTargets, Plan, UnknownVariant, Variant, combinations, labels,
  number, numbers,
}
import ./helpers { by_size, by_weight, refusal, sans_files, size, sizes, weight, weights }
import ./icons { icons, screen }
import ./model { Spot, World }

test "only the variants that a target chooses are needed" {
  plan = icons().plan([screen("dark", 32, 5), screen("light", 32, 5), screen("light", 24, 4)])
  expect plan == Plan {
    needed: ["plain-32-v3", "dark-16"],
    unneeded: ["plain-16", "plain-32", "dark-32-v9"],
    unserved: [],
  }
}

test "a target that nothing suits is reported, and the others are still served" {
  catalog = Catalog(icons().axes, [Variant("new", [number("version", 9)])])
  expect catalog.plan([screen("dark", 16, 8), screen("dark", 16, 9)])
    == Plan { needed: ["new"], unneeded: [], unserved: [screen("dark", 16, 8)] }
}

test "an unserved target can be printed" {
  plan = Catalog(icons().axes, []).plan([screen("dark", 16, 8)])
  expect "{plan.unserved[0]}" == "[theme=dark, size=16, version=8]"
}

test "one of two twins is needed" {
  catalog = Catalog(icons().axes, [Variant("b", []), Variant("a", [])])
  expect catalog.plan([screen("dark", 16, 1)])
    == Plan { needed: ["a"], unneeded: ["b"], unserved: [], lost_by_name: ["b"] }
}

test "a plan says which files lost only by name, and they're still unneeded" {
  expect sans_files().plan([weight(400)]) == Plan {
    needed: ["Sans.otf"],
    unneeded: ["Sans.woff2", "Sans.ttf", "Wide"],
    unserved: [],
    lost_by_name: ["Sans.woff2", "Sans.ttf"],
  }

  expect sans_files().trimmed([weight(400)]) == by_weight([weights("Sans.otf", 400, 400)])
}

test "a variant that lost by name is listed once, and only if no other target needs it" {
  catalog = by_size(:exact, [
    sizes("a", 8, 16),
    sizes("b", 16, 24),
    Variant("c", size(64)),
    Variant("d", size(64)),
  ])
  expect catalog.plan([size(16)])
    == Plan { needed: ["a"], unneeded: ["b", "c", "d"], unserved: [], lost_by_name: ["b"] }
  expect catalog.plan([16, 24].map(size))
    == Plan { needed: ["a", "b"], unneeded: ["c", "d"], unserved: [], lost_by_name: [] }
  expect catalog.plan([24, 64, 64].map(size))
    == Plan { needed: ["b", "c"], unneeded: ["a", "d"], unserved: [], lost_by_name: ["d"] }
}

test "a plan for no targets is refused, even if there are no variants" {
  expect icons().plan([]) fails NoTargets {}
  expect icons().plan(combinations([numbers("size", [])])) fails NoTargets {}
  expect Catalog(icons().axes, []).plan([]) fails NoTargets {}
}

test "either refusal of a plan can be printed as it's caught" {
  catalog = icons()
  expect refusal(() => { _ = catalog.plan([]) }) == "a plan needs at least one target"
  expect refusal(() => { _ = catalog.plan([[]]) })
    == "in the target at position 0, theme isn't given"
}

test "with no axes, one empty environment is a target" {
  expect Catalog([], [Variant("b", []), Variant("a", [])]).plan([[]])
    == Plan { needed: ["a"], unneeded: ["b"], unserved: [], lost_by_name: ["b"] }
}

test "one bad target fails the whole plan" {
  expect icons().plan([screen("dark", 16, 1), [number("size", 16)]]) fails BadTarget {
    position: 1,
    flaw: :missing_axis("theme"),
  }

  expect "{BadTarget { position: 1, flaw: :missing_axis("theme") }}"
    == "in the target at position 1, theme isn't given"
}

test "the plan is the model's" (world: World, spots: List<Spot>) {
  catalog = world.catalog()
  targets = spots.map(spot => world.environment(spot))
  if targets.is_empty() {
    expect catalog.plan(targets) fails NoTargets {}
    return
  }

  choices = targets.filter_map(target => model.choice(catalog, target))
  tied = targets.flat_map(target => model.narrowest(catalog, target))
  names = catalog.variants.map(variant => variant.name)
  expect catalog.plan(targets) == Plan {
    needed: names.filter(name => choices.has(name)),
    unneeded: names.filter(name => not choices.has(name)),
    unserved: targets.filter(target => model.choice(catalog, target) is none),
    lost_by_name: names.filter(name => tied.has(name) and not choices.has(name)),
  }
}

test "removing the unneeded changes no choice, and removing one more does" (
  world: World,
  spots: List<Spot>,
) {
  catalog = world.catalog()
  targets = spots.map(spot => world.environment(spot))
  if targets.is_empty() {
    expect catalog.plan(targets) fails NoTargets {}
    return
  }

  plan = catalog.plan(targets)
  shipped = catalog.without(plan.unneeded)
  expect shipped.variants.map(variant => variant.name) == plan.needed
  expect targets.all(target => shipped.choose(target) == catalog.choose(target))
  expect targets.all(
    target => shipped.choose_with_settings(target) == catalog.choose_with_settings(target)
  )

  for name in plan.needed {
    smaller = shipped.without([name])
    expect targets.any(target => smaller.choose(target) != catalog.choose(target))
  }
}

test "without removes just the names that match exactly, and refuses any other" {
  name = each("Plain-16", "dark", "")
  expect icons().without(["dark-16", name, "plain-32", "x"]) fails UnknownVariant { name }

  rest = icons().without(["dark-16", "plain-32", "dark-16"])
  expect rest.variants.map(variant => variant.name) == ["plain-16", "plain-32-v3", "dark-32-v9"]
}

test "removing a mistyped name is refused, and the first such name is given" {
  catalog = sans_files()
  expect refusal(() => { _ = catalog.without(["sans.ttf"]) }) == "there's no variant named sans.ttf"
  expect refusal(() => { _ = catalog.without(["Sans.ttf", "Sans Bold.ttf", "x"]) })
    == `there's no variant named "Sans Bold.ttf"`
}

test "a name may be given twice, or none at all, but a variant can't be removed again" {
  rest = sans_files().without(["Sans.otf", "Wide", "Sans.otf"])
  expect rest.variants.map(variant => variant.name) == ["Sans.woff2", "Sans.ttf"]
  expect rest.choose(weight(400))?.name == "Sans.ttf"
  expect refusal(() => { _ = rest.without(["Wide"]) }) == "there's no variant named Wide"
  expect sans_files().without([]) == sans_files()
}

test "combinations takes one value from each axis in every way" {
  themes = labels("theme", ["light", "dark"])
  expect combinations([themes, numbers("size", [16, 32]), numbers("version", [1])]) == [
    screen("light", 16, 1),
    screen("light", 32, 1),
    screen("dark", 16, 1),
    screen("dark", 32, 1),
  ]

  expect combinations([themes, numbers("size", [])]).is_empty()
  expect combinations([]).map(environment => environment.size) == [0]
}

test "combinations of many lists come once each, with the last list changing fastest" {
  bits = List.filled_by(11, place => numbers("bit {place}", [0, 1]))
  expect combinations(bits) == List.filled_by(2048, count => {
    List.filled_by(11, place => number("bit {place}", (count >> (10 - place)) & 1))
  })
}

test "combinations builds nothing when its last list is empty" {
  lists = List.filled_by(6, at => numbers("axis {at}", List.filled_by(10, digit => digit)))
    + [numbers("size", [])]

  expect tasks
    .isolated(limits: tasks.Limits { memory: 4 << 20 }, () => combinations(lists))
    .is_empty()
}

test "lists of different lengths are combined in that order too" {
  sizes = [each(0..=3), each(0..=3), each(0..=3)]
  lists = List.filled_by(3, at => numbers("axis {at}", [32, 16, 24][..sizes[at]]))
  var expected = List<Environment>()
  for a in lists[0] {
    for b in lists[1] {
      for c in lists[2] { expected.push([a, b, c]) }
    }
  }

  expect combinations(lists) == expected
}
