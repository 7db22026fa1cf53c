// A catalog can be cut down to what its targets use.

import variants { Axis, BadTarget, Catalog, Environment, NoTargets, Variant, label, number, range }
import ./icons { icons, screen }
import ./kinds { refusal }
import ./ranges {
  by_size, by_weight, face, size, sizes, small_and_large, typeface, weight, weights,
}

fn by_weight_and_width(listed: [Variant]) -> Catalog {
  axes: List<Axis> = [
    Axis { name: "weight", policy: :font_weight },
    Axis { name: "width", policy: :closest(:down) },
  ]

  Catalog(axes, listed)
}

test "a range is trimmed to the weights in use, and the full catalog stays as it was" {
  full = typeface()
  shipped = full.trimmed([300, 400, 600].map(weight))
  expect shipped == by_weight([weights("Variable", 300, 600)])
  expect full == typeface()

  expect shipped.choose(weight(800))?.name == "Variable"
  expect shipped.choose_with_settings(weight(800))?.settings == weight(600)
  expect full.choose(weight(800))?.name == "Variable"
  expect full.choose_with_settings(weight(800))?.settings == weight(800)
}

test "a range that's used at one number stays a range, and a single number stays one" {
  expect typeface().trimmed([400, 700].map(weight))
    == by_weight([Variant("Bold", weight(700)), weights("Variable", 400, 400)])
}

test "a range is trimmed by the settings, and is never split" {
  expect typeface().trimmed([950, 700, 400].map(weight))
    == by_weight([Variant("Bold", weight(700)), weights("Variable", 400, 900)])
}

test "a target between two ranges uses an end of the one that it chooses" {
  full = by_weight([weights("Thin", 100, 300), weights("Heavy", 600, 900)])
  expect full.trimmed([200, 450, 550, 800].map(weight))
    == by_weight([weights("Thin", 200, 300), weights("Heavy", 600, 800)])
}

test "each variant is trimmed by its own targets, keeps its labels, and gains no values" {
  axes: List<Axis> = [
    Axis { name: "style", policy: :exact },
    Axis { name: "weight", policy: :font_weight },
  ]

  full = Catalog(axes, [
    Variant("Roman", [label("style", "normal"), range("weight", 100, 900)]),
    Variant("Italic", [label("style", "italic"), range("weight", 100, 900)]),
    Variant("Fallback", []),
  ])

  targets = [
    ("normal", 300),
    ("normal", 700),
    ("italic", 400),
    ("italic", 500),
    ("oblique", 900),
  ].map(((style, amount)) => [label("style", style)] + weight(amount))

  expect full.trimmed(targets) == Catalog(axes, [
    Variant("Roman", [label("style", "normal"), range("weight", 300, 700)]),
    Variant("Italic", [label("style", "italic"), range("weight", 400, 500)]),
    Variant("Fallback", []),
  ])
}

test "each range is trimmed on its own axis, and the qualifiers keep their order" {
  full =
    by_weight_and_width([Variant("Flex", [range("width", 50, 200), range("weight", 100, 900)])])
  expect full.trimmed([face(400, 100), face(700, 75), face(500, 250)])
    == by_weight_and_width([Variant("Flex", [range("width", 75, 200), range("weight", 400, 700)])])
}

test "an unserved target uses nothing" {
  full = small_and_large(:exact)
  expect full.trimmed([24, 40, 48, 65].map(size)) == by_size(:exact, [sizes("large", 40, 48)])
  expect full.trimmed([size(24)]) == by_size(:exact, [])
}

test "a range that reaches both ends of Int can be trimmed" {
  full = by_size(:up_then_down, [sizes("all", Int.min_value(), Int.max_value())])
  expect full.trimmed([0, Int.min_value()].map(size))
    == by_size(:up_then_down, [sizes("all", Int.min_value(), 0)])
  expect full.trimmed([Int.max_value(), Int.min_value()].map(size)) == full
}

test "trimming refuses what a plan does" {
  catalog = each(typeface(), by_weight([]))
  expect catalog.trimmed([]) fails NoTargets {}
  expect refusal(() => { _ = catalog.trimmed([]) }) == "a plan needs at least one target"

  targets: List<Environment> = [weight(400), [range("weight", 400, 700)]]
  expect catalog.trimmed(targets) fails BadTarget {
    position: 1,
    flaw: :needs_single_value("weight"),
  }

  expect refusal(() => { _ = catalog.trimmed(targets) })
    == "in the target at position 1, weight needs a single value"
}

test "with no ranges, trimming just removes the unneeded" {
  expect icons().trimmed([screen("dark", 32, 5), screen("light", 24, 4)])
    == icons().without(["plain-16", "plain-32", "dark-32-v9"])
}

test "an exact axis takes either kind once trimming has removed its last value" {
  full = by_size(:exact, [sizes("small", 8, 16), Variant("plain", [])])
  expect full.trimmed([size(24)]).choose([label("size", "big")])?.name == "plain"
  expect full.trimmed([size(8)]).choose([label("size", "big")]) fails :needs_number("size")
}
