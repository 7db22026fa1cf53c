// A catalog can be cut down to what its targets use.

import random
import variants {
  Axis, BadTarget, Catalog, Environment, NoTargets, Plan, Variant, combinations, label, number,
  numbers, range,
}
import ./helpers {
  by_size, by_weight, by_weight_and_width, face, refusal, set_for, size, sizes, small_and_large,
  typeface, weight, weight_axis, weights, width_axis,
}
import ./icons { icons, screen }
import ./model { Spot, World }

test "a range is trimmed to the weights in use, and the full catalog stays as it was" {
  full = typeface()
  shipped = full.trimmed([300, 400, 600].map(weight))
  expect shipped == by_weight([weights("Variable", 300, 600)])
  expect full == typeface()

  expect shipped.choose(weight(800))?.name == "Variable"
  expect shipped.choose_with_settings(weight(800))?.settings == weight(600)
  expect full.choose(weight(800))?.name == "Variable"
  expect full.choose_with_settings(weight(800))?.settings == weight(800)
}

test "a range that's used at one number stays a range, and a single number stays one" {
  expect typeface().trimmed([400, 700].map(weight))
    == by_weight([Variant("Bold", weight(700)), weights("Variable", 400, 400)])
}

test "a range is trimmed by the settings, and is never split" {
  expect typeface().trimmed([950, 700, 400].map(weight))
    == by_weight([Variant("Bold", weight(700)), weights("Variable", 400, 900)])
}

test "a target between two ranges uses an end of the one that it chooses" {
  full = by_weight([weights("Thin", 100, 300), weights("Heavy", 600, 900)])
  expect full.trimmed([200, 450, 550, 800].map(weight))
    == by_weight([weights("Thin", 200, 300), weights("Heavy", 600, 800)])
}

test "each variant is trimmed by its own targets, keeps its labels, and gains no values" {
  axes: List<Axis> = [Axis { name: "style", policy: :exact }, weight_axis()]
  full = Catalog(axes, [
    Variant("Roman", [label("style", "normal"), range("weight", 100, 900)]),
    Variant("Italic", [label("style", "italic"), range("weight", 100, 900)]),
    Variant("Fallback", []),
  ])

  targets = [
    ("normal", 300),
    ("normal", 700),
    ("italic", 400),
    ("italic", 500),
    ("oblique", 900),
  ].map(((style, amount)) => [label("style", style)] + weight(amount))

  expect full.trimmed(targets) == Catalog(axes, [
    Variant("Roman", [label("style", "normal"), range("weight", 300, 700)]),
    Variant("Italic", [label("style", "italic"), range("weight", 400, 500)]),
    Variant("Fallback", []),
  ])
}

test "each range is trimmed on its own axis, and the qualifiers keep their order" {
  full =
    by_weight_and_width([Variant("Flex", [range("width", 50, 200), range("weight", 100, 900)])])
  expect full.trimmed([face(400, 100), face(700, 75), face(500, 250)])
    == by_weight_and_width([Variant("Flex", [range("width", 75, 200), range("weight", 400, 700)])])
}

test "an unserved target uses nothing" {
  full = small_and_large(:exact)
  expect full.trimmed([24, 40, 48, 65].map(size)) == by_size(:exact, [sizes("large", 40, 48)])
  expect full.trimmed([size(24)]) == by_size(:exact, [])
}

test "a size that wasn't listed may get nothing from the trimmed catalog" {
  full = by_size(:exact, [sizes("large", 32, 64)])
  expect full.choose(size(32))?.name == "large"

  shipped = full.trimmed([40, 48].map(size))
  expect shipped.choose(size(32)) is none
  expect "{shipped.explain(size(32))}" == """
    large is incompatible on size: wanted 32, has 40 to 48
    no variant is compatible
    """
}

test "a weight that wasn't listed may get another variant from the trimmed catalog" {
  expect set_for(typeface(), weight(600)) == "Variable [weight=600]"
  expect set_for(typeface().trimmed([400, 700].map(weight)), weight(600)) == "Bold [weight=700]"
}

test "a range of negative numbers is set, trimmed and printed as any other" {
  full = Catalog(
    [Axis { name: "slant", policy: :closest(:down) }],
    [Variant("Slanted", [range("slant", -10, 0)])],
  )
  targets = combinations([numbers("slant", [-14, -4])])
  expect targets.map(target => set_for(full, target))
    == ["Slanted [slant=-10]", "Slanted [slant=-4]"]
  expect "{full.trimmed(targets).variants[0].qualifiers[0]}" == "slant=-10 to -4"
}

test "a range that reaches both ends of Int can be trimmed" {
  full = by_size(:up_then_down, [sizes("all", Int.min_value(), Int.max_value())])
  expect full.trimmed([0, Int.min_value()].map(size))
    == by_size(:up_then_down, [sizes("all", Int.min_value(), 0)])
  expect full.trimmed([Int.max_value(), Int.min_value()].map(size)) == full
}

test "trimming refuses what a plan does" {
  catalog = each(typeface(), by_weight([]))
  expect catalog.trimmed([]) fails NoTargets {}
  expect refusal(() => { _ = catalog.trimmed([]) }) == "a plan needs at least one target"

  targets: List<Environment> = [weight(400), [range("weight", 400, 700)]]
  expect catalog.trimmed(targets) fails BadTarget {
    position: 1,
    flaw: :needs_single_value("weight"),
  }

  expect refusal(() => { _ = catalog.trimmed(targets) })
    == "in the target at position 1, weight needs a single value"
}

test "with no ranges, trimming just removes the unneeded" {
  expect icons().trimmed([screen("dark", 32, 5), screen("light", 24, 4)])
    == icons().without(["plain-16", "plain-32", "dark-32-v9"])
}

test "an exact axis takes either kind once trimming has removed its last value" {
  full = by_size(:exact, [sizes("small", 8, 16), Variant("plain", [])])
  expect full.trimmed([size(24)]).choose([label("size", "big")])?.name == "plain"
  expect full.trimmed([size(8)]).choose([label("size", "big")]) fails :needs_number("size")
}

fn flex(name: Str, weight_ends: (Int, Int), width_ends: (Int, Int)) -> Variant {
  Variant(name, [
    range("weight", weight_ends.0, weight_ends.1),
    range("width", width_ends.0, width_ends.1),
  ])
}

fn expect_the_same_answers(full: Catalog, shipped: Catalog, targets: [Environment]) {
  for target in targets {
    before = full.choose_with_settings(target)
    after = shipped.choose_with_settings(target)
    expect after?.variant.name == before?.variant.name
    expect after?.settings == before?.settings
  }
}

// Every target has to get the same answers from the trimmed catalog.
fn trimmed_faces(listed: [Variant], targets: [Environment]) -> List<Variant> {
  full = by_weight_and_width(listed)
  shipped = full.trimmed(targets)
  expect_the_same_answers(full, shipped, targets)
  shipped.variants
}

test "a range stays whole if trimming it would win another's target, and the rest are trimmed" {
  text = Variant("Text", [range("weight", 50, 500), number("width", 100)])
  wide = flex("Flex", (100, 900), (50, 200))
  targets = [face(100, 100), face(500, 100), face(400, 75), face(600, 125)]
  expect trimmed_faces([text, wide], targets) == [
    Variant("Text", [range("weight", 100, 500), number("width", 100)]),
    flex("Flex", (100, 900), (75, 125)),
  ]
}

test "one more target can let a whole range be trimmed" {
  text = Variant("Text", [range("weight", 100, 500), number("width", 100)])
  listed = [text, flex("Flex", (100, 900), (50, 200))]
  targets = [face(100, 100), face(500, 100), face(400, 75), face(600, 125)]
  expect trimmed_faces(listed, targets) == [text, flex("Flex", (100, 900), (75, 125))]
  expect trimmed_faces(listed, targets + [face(100, 75)])
    == [text, flex("Flex", (100, 600), (75, 125))]
}

test "a range stays whole below an axis of labels, and trimming again changes nothing" {
  axes: List<Axis> = [Axis { name: "style", policy: :exact }, weight_axis(), width_axis()]
  normal = label("style", "normal")
  full = Catalog(axes, [
    Variant("Sans", [normal, range("weight", 100, 900), number("width", 100)]),
    Variant("Flex", [normal, range("weight", 100, 1000), range("width", 25, 151)]),
  ])

  faces = [face(300, 100), face(400, 100), face(700, 100), face(400, 75), face(400, 125)]
  targets = faces.map(target => [normal] + target)
  shipped = full.trimmed(targets)
  expect shipped == Catalog(axes, [
    Variant("Sans", [normal, range("weight", 300, 700), number("width", 100)]),
    Variant("Flex", [normal, range("weight", 100, 1000), range("width", 75, 125)]),
  ])

  expect shipped.trimmed(targets) == shipped
}

test "a variant that becomes the narrower is trimmed if it covers none of the other's targets" {
  text = flex("Text", (100, 500), (100, 100))
  targets = [face(100, 100), face(500, 100), face(501, 75), face(600, 125)]
  expect trimmed_faces([text, flex("Flex", (100, 900), (50, 200))], targets)
    == [text, flex("Flex", (501, 600), (75, 125))]
}

test "a variant that covers another's target is trimmed if the other is trimmed narrower still" {
  listed = [flex("Text", (100, 500), (100, 100)), flex("Flex", (100, 900), (50, 200))]
  expect trimmed_faces(listed, [face(450, 100), face(500, 100), face(400, 75), face(600, 125)])
    == [flex("Text", (450, 500), (100, 100)), flex("Flex", (400, 600), (75, 125))]
}

test "if trimming makes the spans equal, the name decides whether a range stays whole" {
  owner = flex("m", (100, 300), (50, 100))
  targets = [face(100, 50), face(300, 100), face(200, 125), face(400, 75)]
  expect trimmed_faces([owner, flex("z", (100, 900), (50, 200))], targets)
    == [owner, flex("z", (200, 400), (75, 125))]

  expect trimmed_faces([owner, flex("a", (100, 900), (50, 200))], targets)
    == [owner, flex("a", (100, 900), (75, 125))]
}

test "a variant with a whole range doesn't lose its own targets to one that's trimmed" {
  listed = [
    flex("a", (100, 500), (100, 100)),
    flex("b", (100, 700), (75, 125)),
    flex("c", (100, 900), (50, 200)),
  ]

  // Trimmed, b would take the second target. c would take the fourth, but only from a wider b.
  targets = [
    face(100, 100),
    face(500, 100),
    face(400, 75),
    face(600, 125),
    face(550, 200),
    face(900, 110),
  ]

  expected = [listed[0], listed[1], flex("c", (100, 900), (110, 200))]
  order = each([0, 1, 2], [0, 2, 1], [1, 0, 2], [1, 2, 0], [2, 0, 1], [2, 1, 0])
  expect trimmed_faces(order.map(at => listed[at]), targets) == order.map(at => expected[at])
  expect trimmed_faces(listed, targets[1..]) == [
    flex("a", (500, 500), (100, 100)),
    flex("b", (400, 600), (75, 125)),
    flex("c", (550, 900), (110, 200)),
  ]
}

fn with_optical_sizes(listed: [Variant]) -> Catalog {
  optical = Axis { name: "optical", policy: :closest(:down) }
  Catalog([weight_axis(), width_axis(), optical], listed)
}

fn at_optical_14(faces: [Environment]) -> List<Environment> {
  faces.map(target => target + [number("optical", 14)])
}

fn optical_flex(weight_ends: (Int, Int), width_ends: (Int, Int), ends: (Int, Int)) -> Variant {
  Variant(
    "Flex",
    flex("Flex", weight_ends, width_ends).qualifiers + [range("optical", ends.0, ends.1)],
  )
}

test "a variant that needs its whole weights is still trimmed on the lower axes" {
  sans =
    Variant("Sans", [range("weight", 100, 900), number("width", 100), range("optical", 8, 144)])
  var wide = optical_flex((100, 1000), (25, 151), (8, 144))
  var expected = optical_flex((100, 1000), (75, 125), (14, 14))
  if each(false, true) {
    wide.qualifiers.reverse()
    expected.qualifiers.reverse()
  }

  full = with_optical_sizes([sans, wide])
  targets =
    at_optical_14([face(300, 100), face(400, 100), face(700, 100), face(400, 75), face(400, 125)])
  expect targets.filter_map(target => full.choose(target)?.name)
    == ["Sans", "Sans", "Sans", "Flex", "Flex"]

  shipped = full.trimmed(targets)
  expect_the_same_answers(full, shipped, targets)
  expect shipped.variants == [
    Variant("Sans", [range("weight", 300, 700), number("width", 100), range("optical", 14, 14)]),
    expected,
  ]
}

test "if one whole range isn't enough, the next is whole too, and the rest are trimmed" {
  text =
    Variant("Text", [range("weight", 100, 900), range("width", 90, 110), number("optical", 14)])
  full = with_optical_sizes([text, optical_flex((200, 1000), (50, 200), (8, 144))])
  targets =
    at_optical_14([face(100, 90), face(900, 110), face(600, 100), face(950, 100), face(500, 85)])
  expect targets.filter_map(target => full.choose(target)?.name)
    == ["Text", "Text", "Text", "Flex", "Flex"]

  shipped = full.trimmed(targets)
  expect_the_same_answers(full, shipped, targets)
  expect shipped.variants == [text, optical_flex((200, 1000), (50, 200), (14, 14))]
}

test "one variant's whole range can make another need its own, and no more" {
  text = Variant("Text", [range("weight", 300, 500), number("width", 100)])
  listed = [text, flex("Flex", (200, 800), (75, 125)), flex("Ultra", (100, 1000), (25, 200))]
  targets = [
    face(300, 100),
    face(500, 100),
    face(500, 80),
    face(500, 120),
    face(500, 50),
    face(850, 90),
  ]
  expect trimmed_faces(listed, targets)
    == [text, flex("Flex", (200, 800), (80, 120)), flex("Ultra", (100, 1000), (50, 90))]
  expect trimmed_faces(listed, targets[2..])
    == [flex("Flex", (500, 500), (80, 120)), flex("Ultra", (500, 850), (50, 90))]
}

fn expect_the_models_catalog(full: Catalog, targets: [Environment]) {
  if targets.is_empty() {
    expect full.trimmed(targets) fails NoTargets {}
    return
  }

  shipped = full.trimmed(targets)
  expect shipped == model.trimmed(full, targets)
  expect_the_same_answers(full, shipped, targets)
  expect shipped.plan(targets) == Plan { ..full.plan(targets), unneeded: [], lost_by_name: [] }
}

test "the trimmed catalog is the model's" (world: World, spots: List<Spot>) {
  expect_the_models_catalog(world.catalog(), spots.map(spot => world.environment(spot)))
}

// A variant only takes a target where ranges overlap on several axes, which a World's seldom do.
// With these sizes it happens for many seeds, and for a few, one whole range leads to another.
test "a crowd of variants whose ranges overlap is trimmed as the model trims it" {
  var rng = random.new(each(0..200))
  axes = ["a", "b", "c"].map(name => {
    Axis { name, policy: model.SamplePolicy.all[1 + rng.below(7)].policy }
  })

  listed = List.filled_by(12, at => {
    Variant("{rng.below(5)}-{at}", axes.map(axis => {
      range(axis.name, 450 - 50 * rng.below(4), 450 + 50 * rng.below(4))
    }))
  })

  targets =
    List.filled_by(40, _ => { axes.map(axis => number(axis.name, 300 + 50 * rng.below(7))) })

  expect_the_models_catalog(Catalog(axes, listed), targets)
}

// Here spans are often equal, so a variant may need several of its ranges whole. Some of its axes
// have a single number or no value, and its qualifiers are in any order.
test "a crowd of variants whose spans are often equal is trimmed as the model trims it" {
  var rng = random.new(each(0..200))
  axes = ["a", "b", "c", "d"].map(name => Axis { name, policy: :closest(:down) })
  listed = List.filled_by(10, at => {
    var qualifiers = axes.filter_map(axis => {
      match rng.below(16) {
        0 => none
        1 => number(axis.name, 450)
        else => range(axis.name, 450 - 50 * rng.below(2), 500 + 50 * rng.below(2))
      }
    })

    rng.shuffle(edit qualifiers)
    Variant("{rng.below(5)}-{at}", qualifiers)
  })

  targets =
    List.filled_by(30, _ => { axes.map(axis => number(axis.name, 400 + 50 * rng.below(4))) })

  expect_the_models_catalog(Catalog(axes, listed), targets)
}
