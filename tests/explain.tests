import variants { Axis, Catalog, Rejection, Tiebreak, Variant, number }
import ./icons { icons, screen }
import ./model { Spot, World }

test "an explanation shows what was incompatible, and then each round" {
  expect "{icons().explain(screen("light", 20, 5))}" == """
    dark-16 is incompatible on theme: wanted light, has dark
    dark-32-v9 is incompatible on theme: wanted light, has dark
    theme: wanted light, nearest unspecified; kept plain-16, plain-32, plain-32-v3
    size: wanted 20, nearest 32; kept plain-32, plain-32-v3; dropped plain-16
    version: wanted 5, nearest 3; kept plain-32-v3; dropped plain-32
    chose plain-32-v3
    """
}

test "it says when nothing is compatible" {
  catalog = Catalog(icons().axes, [Variant("new", [number("version", 9)])])
  expect "{catalog.explain(screen("dark", 16, 8))}" == """
    new is incompatible on version: wanted 8, has 9
    no variant is compatible
    """
}

test "it says when a name broke a tie" {
  catalog = Catalog(icons().axes[1..2], [Variant("b", []), Variant("a", [])])
  expect "{catalog.explain([number("size", 16)])}" == """
    size: wanted 16, nearest unspecified; kept b, a
    chose a, by name, in a tie with b
    """

  expect "{Catalog([], catalog.variants).explain([])}" == "chose a, by name, in a tie with b"
}

test "it prints large and negative numbers in full, and everyone in a tie" {
  triplets = ["c", "a", "b"].map(name => Variant(name, [number("size", 1024)]))
  expect "{Catalog(icons().axes[1..2], triplets).explain([number("size", -1)])}" == """
    size: wanted -1, nearest 1024; kept c, a, b
    chose a, by name, in a tie with c, b
    """
}

test "it refuses the environments that choose does" {
  expect icons().explain([]) fails :missing_axis("theme")
}

test "the last of many axes rejects and drops variants as the first does" {
  names = List.filled_by(70, rank => "a{rank}")
  environment = names.map(axis => number(axis, 1))

  // Each axis has one variant that's too large there, and one that's too small.
  var listed: List<Variant> = [Variant("best", environment)]
  for name in names {
    for (prefix, amount) in [("over", 2), ("under", 0)] {
      qualifiers = names.map(axis => number(axis, if axis == name { amount } else { 1 }))
      listed.push(Variant("{prefix}-{name}", qualifiers))
    }
  }

  var lines = names.map(name => "over-{name} is incompatible on {name}: wanted 1, has 2")
  for rank, name in names {
    others = names[rank + 1..].map(later => ", under-{later}").join("")
    lines.push("{name}: wanted 1, nearest 1; kept best{others}; dropped under-{name}")
  }

  lines.push("chose best")
  catalog = Catalog(names.map(name => Axis { name, policy: :at_most }), listed)
  expect "{catalog.explain(environment)}" == lines.join("\n")
}

test "the rejections and rounds are the model's" (world: World, spot: Spot) {
  catalog = world.catalog()
  environment = world.environment(spot)
  explanation = catalog.explain(environment)
  expect explanation.chosen == model.choice(catalog, environment)
  finalists = model.leaders(catalog, environment, catalog.axes.size)
  kept = model.narrowest(catalog, environment)
  dropped = finalists.filter(name => not kept.has(name))
  expect explanation.narrowest == if dropped.is_empty() { none } else { Tiebreak { kept, dropped } }
  expect explanation.tied == kept.filter(name => name != explanation.chosen)

  expect explanation.incompatible == catalog.variants.filter_map(variant => {
    axis = try catalog.axes.first_where(axis => model.turn(axis, environment, variant) is none)
    Rejection {
      variant: variant.name,
      axis: axis.name,
      wanted: try model.value_of(environment, axis),
      offered: try model.value_of(variant.qualifiers, axis),
    }
  })

  expect explanation.rounds.size == if explanation.chosen is none { 0 } else { catalog.axes.size }
  for rank, round in explanation.rounds {
    axis = catalog.axes[rank]
    before = model.leaders(catalog, environment, rank)
    after = model.leaders(catalog, environment, rank + 1)
    expect round.axis == axis.name and round.wanted == model.value_of(environment, axis)
    expect round.kept == after and round.dropped == before.filter(name => not after.has(name))
    for variant in catalog.variants {
      if after.has(variant.name) {
        expect model.first_covered(axis, environment, variant) == round.nearest
      }
    }
  }
}
