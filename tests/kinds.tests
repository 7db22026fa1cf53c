// An `:exact` axis holds numbers or labels, never both.

import variants {
  Axis, BadTarget, Catalog, Environment, NoTargets, Plan, Variant, combinations, label, labels,
  number, numbers,
}
import ./helpers { by_size, refusal, size, size_label }
import ./model

fn exact(names: [Str]) -> List<Axis> { names.map(name => Axis { name, policy: :exact }) }

fn pictures() -> Catalog {
  Catalog(exact(["size"]), [
    Variant("16.png", size(16)),
    Variant("32.png", size(32)),
    Variant("any.svg", []),
  ])
}

test "an axis of numbers refuses an environment's label" {
  expect pictures().choose(size(16))?.name == "16.png"
  expect pictures().choose(size(24))?.name == "any.svg"
  expect pictures().choose(size_label("16")) fails :needs_number("size")
  expect pictures().explain(size_label("16")) fails :needs_number("size")
}

test "an axis of labels refuses an environment's number, even one that a label spells" {
  catalog = Catalog(exact(["size"]), [
    Variant("16.png", size_label("16")),
    Variant("any.svg", size_label("scalable")),
  ])
  expect catalog.choose(size_label("16"))?.name == "16.png"
  expect catalog.choose(size(16)) fails :needs_label("size")
}

test "neither slip gets a plan that drops the bitmaps" {
  expect pictures().plan([size(16), size_label("32"), size_label("16")]) fails BadTarget {
    position: 1,
    flaw: :needs_number("size"),
  }

  expect pictures().plan(combinations([numbers("size", [])])) fails NoTargets {}
  expect pictures().plan([size(16), size(32)])
    == Plan { needed: ["16.png", "32.png"], unneeded: ["any.svg"], unserved: [] }
}

test "a target of the right kind that nothing suits is only unserved" {
  expect pictures().without(["any.svg"]).plan([size(24)])
    == Plan { needed: [], unneeded: ["16.png", "32.png"], unserved: [size(24)] }
}

test "the first variant with a value sets the kind" {
  listed = [
    Variant("any.svg", []),
    Variant("16.png", size(16)),
    Variant("32.png", size_label("32")),
  ]
  expect Catalog(exact(["size"]), listed) fails :bad_variant("32.png", :needs_number("size"))
  expect Catalog(exact(["size"]), listed.reversed()) fails :bad_variant(
    "16.png",
    :needs_label("size"),
  )
}

test "a first variant that gives both kinds has repeated the axis" {
  expect Catalog(exact(["size"]), [Variant("a", size(16) + size_label("16"))]) fails :bad_variant(
    "a",
    :repeated_axis("size"),
  )
}

test "each axis has its own kind" {
  catalog = Catalog(exact(["theme", "size"]), [
    Variant("32.png", size(32)),
    Variant("dark-16.png", [label("theme", "dark"), number("size", 16)]),
  ])

  expect catalog.choose([label("theme", "dark"), number("size", 32)])?.name == "32.png"
  expect catalog.choose([number("theme", 1), number("size", 32)]) fails :needs_label("theme")
}

test "an axis takes either kind once its last value has been removed" {
  expect pictures().without(["16.png"]).choose(size_label("16")) fails :needs_number("size")

  rest = pictures().without(["16.png", "32.png"])
  expect rest == Catalog(exact(["size"]), [Variant("any.svg", [])])
  expect rest.choose(size(16))?.name == "any.svg"
  expect rest.choose(size_label("16"))?.name == "any.svg"
  expect rest.plan([size(16), size_label("16")])
    == Plan { needed: ["any.svg"], unneeded: [], unserved: [] }
}

test "once every variant has been removed, targets of either kind are only unserved" {
  emptied = by_size(:exact, [Variant("16", size_label("16"))]).without(["16"])
  expect emptied.variants.is_empty()

  targets = [size_label("16"), size(16)]
  expect emptied.plan(targets) == Plan { needed: [], unneeded: [], unserved: targets }
}

// No value, two numbers and the labels that spell them.
fn offers_on(axis: Str) -> List<Environment> {
  [Environment()] + combinations([numbers(axis, [1, 2]) + labels(axis, ["1", "2"])])
}

test "the refusals are in the words that the other policies use" {
  listed = [Variant("16.png", size(16)), Variant("32.png", size_label("32"))]
  expect refusal(() => { _ = Catalog(exact(["size"]), listed) })
    == "in the variant 32.png, size needs a number"
  expect refusal(() => { _ = Catalog(exact(["size"]), listed.reversed()) })
    == "in the variant 16.png, size needs a label"

  catalog = pictures()
  expect refusal(() => { _ = catalog.choose(size_label("16")) }) == "size needs a number"
  expect refusal(() => { _ = catalog.plan([size(16), size_label("32")]) })
    == "in the target at position 1, size needs a number"
}

fn expect_the_models_answers(catalog: Catalog, targets: [Environment]) {
  for target in targets {
    if model.clash(catalog.variants, target) is some(flaw) {
      expect refusal(() => { _ = catalog.choose(target) }) == "{flaw}"
      expect refusal(() => { _ = catalog.explain(target) }) == "{flaw}"
      expect refusal(() => { _ = catalog.plan([target]) }) == "in the target at position 0, {flaw}"
    } else {
      expect catalog.choose(target)?.name == model.choice(catalog, target)
    }
  }
}

test "any three variants on two exact axes are refused or served as the model says" {
  axes = exact(["a", "b"])
  offers = offers_on("a").flat_map(a => offers_on("b").map(b => b + a))
  targets = offers.filter(offer => offer.size == axes.size)
  listed = [Variant("z", each(offers)), Variant("y", each(offers)), Variant("x", each(offers))]
  for variant in listed {
    if model.clash(listed, variant.qualifiers) is some(flaw) {
      expect refusal(() => { _ = Catalog(axes, listed) }) == "in the variant {variant.name}, {flaw}"
      return
    }
  }

  catalog = Catalog(axes, listed)
  expect_the_models_answers(catalog, targets)

  // Where the axis has no kind, these targets differ in theirs.
  accepted = targets.filter(target => model.clash(listed, target) is none)
  shipped = catalog.without(catalog.plan(accepted).unneeded)
  expect accepted.all(target => shipped.choose(target) == catalog.choose(target))
  expect_the_models_answers(catalog.without(["z"]), targets)
}
