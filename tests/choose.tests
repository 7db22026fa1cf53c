import variants { Axis, Catalog, Variant, label, number, value_on }
import ./icons { icons, screen }
import ./model { Point, SamplePolicy, Scale, Spot, World }

test "the nearest variant is chosen, with its qualifiers" {
  catalog = icons()
  chosen = catalog.choose(screen("light", 20, 1)) else panic("plain-32 is compatible")
  expect chosen.name == "plain-32" and value_on(chosen.qualifiers, "size") == :number(32)
}

fn light_icon(catalog: Catalog, size: Int) -> read Variant? {
  catalog.choose(screen("light", size, 1))
}

test "a choice outlives the environment that it was made for" {
  catalog = icons()
  expect light_icon(catalog, 20)?.name == "plain-32"

  var environment = screen("dark", 16, 1)
  before = catalog.choose(environment)
  environment[0] = label("theme", "light")
  expect before?.name == "dark-16" and catalog.choose(environment)?.name == "plain-16"
}

test "a value outlives the name that it was looked up by" {
  environment = screen("dark", 16, 1)
  var axis: Text = "theme"
  theme = value_on(environment, axis)
  axis = "size"
  expect theme == :label("dark") and value_on(environment, axis) == :number(16)
}

test "a better fit on a higher axis beats a perfect fit on all the lower ones" {
  expect icons().choose(screen("dark", 32, 3))?.name == "dark-16"
}

test "ranking the axes differently changes the choice" {
  catalog = icons()
  reranked = Catalog(catalog.axes.reversed(), catalog.variants)
  expect reranked.choose(screen("dark", 32, 3))?.name == "plain-32-v3"
}

test "a variant that's incompatible on a low axis knocks out nothing on a high one" {
  expect icons().choose(screen("dark", 32, 9))?.name == "dark-32-v9"
  expect icons().choose(screen("dark", 32, 8))?.name == "dark-16"
}

test "an incompatible variant isn't chosen even when it's the only one" {
  catalog = Catalog(icons().axes, [Variant("new", [number("version", 9)])])
  expect catalog.choose(screen("dark", 32, 8)) is none
  expect catalog.choose(screen("dark", 32, 9))?.name == "new"
}

test "a tie goes to the first name, in whichever order they're listed" {
  twins = [Variant("b", [number("size", 16)]), Variant("a", [number("size", 16)])]
  expect Catalog(icons().axes, twins).choose(screen("dark", 32, 1))?.name == "a"
  expect Catalog(icons().axes, twins.reversed()).choose(screen("dark", 32, 1))?.name == "a"
}

test "names and labels are compared byte by byte" {
  catalog = Catalog(icons().axes[..1], [
    Variant("a", [label("theme", "dark")]),
    Variant("A", [label("theme", "Dark")]),
  ])

  expect catalog.choose([label("theme", "dark")])?.name == "a"
  expect catalog.choose([label("theme", "Dark")])?.name == "A"
  expect catalog.choose([label("theme", "dark ")]) is none
  expect catalog.choose([label("Theme", "dark")]) fails :unknown_axis("Theme")
  expect Catalog([], ["a", "Z9", "Z10"].map(name => Variant(name, []))).choose([])?.name == "Z10"
}

test "a number isn't the label that spells it" {
  catalog = Catalog([Axis { name: "size", policy: :exact }], [Variant("a", [number("size", 16)])])
  expect catalog.choose([number("size", 16)])?.name == "a"
  expect catalog.choose([label("size", "16")]) fails :needs_number("size")
}

test "a catalog may have no variants, or no axes" {
  expect Catalog(icons().axes, []).choose(screen("dark", 32, 1)) is none
  expect Catalog(List<Axis>(), [Variant("only", [])]).choose([])?.name == "only"
}

test "an environment has to give each axis one value of the right kind" {
  catalog = icons()
  good = screen("dark", 32, 1)
  expect catalog.choose(good[..2]) fails :missing_axis("version")
  expect catalog.choose(good + [number("dpi", 96)]) fails :unknown_axis("dpi")
  expect catalog.choose(good + [number("size", 16)]) fails :repeated_axis("size")
  expect catalog.choose(good[..2] + [label("version", "1")]) fails :needs_number("version")
}

test "the choice is the model's, in whichever order the variants are listed" (
  world: World,
  spots: List<Spot>,
) {
  catalog = world.catalog()
  reversed = Catalog(catalog.axes, catalog.variants.reversed())
  for spot in spots {
    environment = world.environment(spot)
    expected = model.choice(catalog, environment)
    expect catalog.choose(environment)?.name == expected
    expect reversed.choose(environment)?.name == expected
    expect catalog.choose_with_settings(environment)
      == model.choice_with_settings(catalog, environment)
  }
}

test "every policy decides between any two offers as the model does" {
  offers: List<Point?> = [none, 0, 1, 2, 3, 4, 5, 6]
  scales = List.filled(3, Scale { sample: each(SamplePolicy.all), usual: 0 })
  for a in offers {
    for b in offers {
      world = World {
        scales,
        offers: [[(0, a), (1, none), (2, none)], [(0, b), (1, none), (2, none)]],
      }

      catalog = world.catalog()
      for wanted in 0..=6 {
        environment = world.environment([(0, wanted)])
        expect catalog.choose(environment)?.name == model.choice(catalog, environment)
      }
    }
  }
}

test "every policy decides between any two ranges, and sets the winner, as the model does" {
  ends: List<Point> = [0, 1, 2, 3, 4, 5, 6]
  ranges = ends.flat_map(low => ends[low..].map(high => (low, high)))

  // This usual point gives an exact axis numbers.
  scales: List<Scale> = [
    Scale { sample: each(SamplePolicy.all.filter(sample => sample != :substitutes)), usual: 4 },
  ]
  for a in ranges {
    for b in ranges {
      world = World {
        scales,
        offers: [[(0, a.0)], [(0, b.0)]],
        stretches: [[(0, a.1)], [(0, b.1)]],
      }

      catalog = world.catalog()
      for wanted in ends {
        environment = world.environment([(0, wanted)])
        expect catalog.choose_with_settings(environment)
          == model.choice_with_settings(catalog, environment)
      }
    }
  }
}
