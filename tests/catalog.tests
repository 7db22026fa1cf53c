import variants { Axis, Catalog, Qualifier, Value, Variant, label, number }
import ./helpers { refusal }
import ./model { SamplePolicy }

fn axes() -> List<Axis> {
  [
    Axis { name: "theme", policy: :substitutes(Map.of_pairs([("black", ["dark"])])) },
    Axis { name: "size", policy: :at_most },
  ]
}

test "a catalog keeps its axes and variants in order" {
  listed = [Variant("b", [number("size", 16), label("theme", "dark")]), Variant("a", [])]
  catalog = Catalog(axes(), listed)
  expect catalog.axes == axes() and catalog.variants == listed
}

test "names have to be unique" {
  expect refusal(() => { _ = Catalog(axes() + axes(), []) }) == "two axes are named theme"

  listed = [Variant("a", []), Variant("b", []), Variant("a", [number("size", 1)])]
  expect refusal(() => { _ = Catalog(axes(), listed) }) == "two variants are named a"
}

test "a variant's qualifiers have to suit the axes" {
  expect refusal(() => { _ = Catalog(axes(), [Variant("a", [number("sise", 16)])]) })
    == "in the variant a, there's no axis named sise"
  expect refusal(() => {
    _ = Catalog(axes(), [Variant("a", [number("size", 16), number("size", 24)])])
  }) == "in the variant a, size is given twice"

  expect refusal(() => { _ = Catalog(axes(), [Variant("a", [label("size", "16")])]) })
    == "in the variant a, size needs a number"
  expect refusal(() => { _ = Catalog(axes(), [Variant("a", [number("theme", 1)])]) })
    == "in the variant a, theme needs a label"
}

test "exact takes either kind of value, substitutes takes labels, and the rest take numbers" {
  sample = each(SamplePolicy.all)
  only = [Axis { name: "x", policy: sample.policy }]
  expect (refusal(() => { _ = Catalog(only, [Variant("a", [number("x", 1)])]) }) == "accepted")
    == (sample != :substitutes)
  expect (refusal(() => { _ = Catalog(only, [Variant("a", [label("x", "1")])]) }) == "accepted")
    == (sample is :exact | :substitutes)
}

// Uses the value in a variant and in an environment, through every call that could refuse it.
fn expect_usable(sample: SamplePolicy, value: Value) {
  qualifiers: List<Qualifier> = [Qualifier { axis: "x", value }]
  catalog = Catalog(
    [Axis { name: "x", policy: sample.policy }],
    [Variant("any", []), Variant("just so", qualifiers)],
  )

  expect catalog.choose(qualifiers)?.name == "just so"
  expect catalog.explain(qualifiers).chosen == "just so"
  expect catalog.plan([qualifiers]).needed == ["just so"]
}

test "no number is too large or too small" {
  expect_usable(
    each(SamplePolicy.all.filter(sample => sample != :substitutes)),
    :number(each(Int.min_value(), -1, 0, 1000, 1024, Int.max_value())),
  )
}

test "no label is too odd" {
  long = "x".repeat(10_000)
  expect_usable(
    each(SamplePolicy.exact, :substitutes),
    :label(each("", " ", "16", "Dunkel ü", long[..])),
  )
}
