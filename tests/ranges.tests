// A variant may cover a range of numbers.

import variants {
  Axis, BadTarget, Catalog, Choice, Environment, Plan, Policy, Tiebreak, Variant, label, number,
  range,
}
import ./helpers {
  by_size, by_weight, by_weight_and_width, face, refusal, set_for, size, sizes, small_and_large,
  typeface, weight, weights,
}

fn bitmap_and_drawing() -> Catalog {
  Catalog(
    [Axis { name: "size", policy: :up_then_down }, Axis { name: "theme", policy: :exact }],
    [
      Variant("16.png", size(16)),
      Variant("dark.svg", [range("size", 1, 1024), label("theme", "dark")]),
    ],
  )
}

fn three_faces() -> Catalog {
  by_weight_and_width([
    Variant("a", [range("weight", 100, 900), number("width", 100)]),
    Variant("c", [range("weight", 400, 700), range("width", 50, 200)]),
    Variant("b", [range("weight", 300, 600), range("width", 50, 200)]),
  ])
}

fn widest_ranges() -> Catalog {
  by_size(:up_then_down, [
    sizes("all", Int.min_value(), Int.max_value()),
    sizes("most", Int.min_value() + 1, Int.max_value()),
    Variant("plain", []),
  ])
}

test "a variable font beats a static one that's further from the weight" {
  expect typeface().choose(weight(400))?.name == "Variable"
  expect typeface().choose(weight(950))?.name == "Variable"
  expect typeface().plan([weight(400), weight(700)])
    == Plan { needed: ["Bold", "Variable"], unneeded: [], unserved: [] }
}

test "a round gives the number that's offered, and a rejection the whole range" {
  expect "{small_and_large(:at_most).explain(size(24))}" == """
    large is incompatible on size: wanted 24, has 32 to 64
    size: wanted 24, nearest 16; kept small
    chose small
    """
}

test "an exact axis takes just the numbers that a range covers" {
  expect small_and_large(:exact).plan([24, 32, 64, 65].map(size))
    == Plan { needed: ["large"], unneeded: ["small"], unserved: [size(24), size(65)] }
}

test "variants that offer the same number go on to the next axis together" {
  expect "{bitmap_and_drawing().explain(size(16) + [label("theme", "dark")])}" == """
    size: wanted 16, nearest 16; kept 16.png, dark.svg
    theme: wanted dark, nearest dark; kept dark.svg; dropped 16.png
    chose dark.svg
    """
}

test "a range with equal ends ties with that number, and still prints as a range" {
  listed =
    each([Variant("b", size(16)), sizes("a", 16, 16)], [sizes("b", 16, 16), Variant("a", size(16))])

  expect "{by_size(:up_then_down, listed).explain(size(16))}" == """
    size: wanted 16, nearest 16; kept b, a
    chose a, by name, in a tie with b
    """

  expect "{range("size", 16, 16)}" == "size=16 to 16"
}

test "a range counts as a number" {
  listed = [sizes("any.svg", 1, 1024), Variant("big.png", [label("size", "big")])]
  expect by_size(:exact, listed) fails :bad_variant("big.png", :needs_number("size"))
  expect by_size(:exact, listed.reversed()) fails :bad_variant("any.svg", :needs_label("size"))
  expect by_size(:substitutes(Map()), listed) fails :bad_variant("any.svg", :needs_label("size"))
  expect by_size(:exact, listed[..1]).choose([label("size", "big")]) fails :needs_number("size")

  expect refusal(() => { _ = by_size(:exact, listed) })
    == "in the variant big.png, size needs a number"
  expect refusal(() => { _ = by_size(:exact, listed.reversed()) })
    == "in the variant any.svg, size needs a label"
}

test "a backwards range gets the catalog refused" {
  (low, high) = each((900, 100), (1, 0), (Int.max_value(), Int.min_value()))
  listed = [Variant("Bold", weight(700)), weights("Variable", low, high)]
  expect by_weight(listed) fails :bad_variant("Variable", :backwards_range("weight"))
  expect refusal(() => { _ = by_weight(listed) })
    == "in the variant Variable, weight has a backwards range"
}

test "an environment or a target can't hold a range, even one with equal ends" {
  catalog = typeface()
  ranged: Environment = [range("weight", 400, each(700, 400, 100))]
  expect catalog.choose(ranged) fails :needs_single_value("weight")
  expect catalog.explain(ranged) fails :needs_single_value("weight")
  expect catalog.plan([weight(400), ranged]) fails BadTarget {
    position: 1,
    flaw: :needs_single_value("weight"),
  }

  expect refusal(() => { _ = catalog.plan([weight(400), ranged]) })
    == "in the target at position 1, weight needs a single value"
}

test "an environment's range is refused on an axis of labels, or one of no kind" {
  catalog = by_size(each(Policy.exact, :substitutes(Map())), [Variant("plain", [])])
  expect catalog.choose([range("size", 1, 2)]) fails :needs_single_value("size")
}

test "a backwards range on an axis of labels needs a label" {
  expect by_size(:substitutes(Map()), [sizes("a", 2, 1)]) fails :bad_variant(
    "a",
    :needs_label("size"),
  )
}

test "of the variants that fit equally well, the narrowest wins" {
  shown = typeface().explain(weight(700))
  expect shown.narrowest == Tiebreak { kept: ["Bold"], dropped: ["Variable"] }
  expect "{shown}" == """
    weight: wanted 700, nearest 700; kept Bold, Variable
    narrowest: kept Bold; dropped Variable
    chose Bold
    """

  expect typeface().plan([weight(700)])
    == Plan { needed: ["Bold"], unneeded: ["Variable"], unserved: [] }
}

test "spans are compared from the highest axis down, and then names" {
  expect "{three_faces().explain(face(500, 100))}" == """
    weight: wanted 500, nearest 500; kept a, c, b
    width: wanted 100, nearest 100; kept a, c, b
    narrowest: kept c, b; dropped a
    chose b, by name, in a tie with c
    """

  expect three_faces().plan([face(500, 100), face(800, 120)])
    == Plan { needed: ["a", "b"], unneeded: ["c"], unserved: [], lost_by_name: ["c"] }
}

test "a lower axis's spans decide when the higher one's are equal" {
  catalog = three_faces()
  slim = Variant("slim", [range("weight", 500, 800), range("width", 90, 110)])
  expect Catalog(catalog.axes, catalog.variants + [slim]).explain(face(500, 100)).narrowest
    == Tiebreak { kept: ["slim"], dropped: ["a", "c", "b"] }
}

test "spans that are too large for an Int are compared exactly" {
  expect widest_ranges().explain(size(0)).narrowest == Tiebreak { kept: ["most"], dropped: ["all"] }
}

test "the narrowest line quotes names as a round does" {
  catalog = by_size(:exact, [sizes("wide, too", 1, 9), sizes("just so", 1, 2)])
  tiebreak = catalog.explain(size(1)).narrowest else panic("one is wider")
  expect "{tiebreak}" == `narrowest: kept "just so"; dropped "wide, too"`
}

test "a range is set to the number that it offers, and a single number to itself" {
  expect typeface().choose_with_settings(weight(400))
    == Choice { variant: weights("Variable", 100, 900), settings: weight(400) }
  expect set_for(typeface(), weight(950)) == "Variable [weight=900]"
  expect set_for(typeface(), weight(700)) == "Bold [weight=700]"
}

test "the font weight policy searches ranges in its own order" {
  listed = [weights("Thin", 100, 300), weights("Heavy", 600, 900)]
  expect set_for(by_weight(listed), weight(450)) == "Thin [weight=300]"
  expect set_for(by_weight(listed), weight(550)) == "Heavy [weight=600]"

  with_text = by_weight(listed + [weights("Text", 480, 700)])
  expect set_for(with_text, weight(450)) == "Text [weight=480]"
  expect set_for(with_text, weight(650)) == "Text [weight=650]"
}

test "between two ranges, each policy goes its own way" {
  expect set_for(small_and_large(:at_most), size(24)) == "small [size=16]"
  expect set_for(small_and_large(:at_least), size(24)) == "large [size=32]"
  expect set_for(small_and_large(:closest(:up)), size(24)) == "large [size=32]"
  expect set_for(small_and_large(:closest(:down)), size(24)) == "small [size=16]"
  expect [24, 65, 32, 64].map(amount => set_for(small_and_large(:exact), size(amount)))
    == ["nothing", "nothing", "large [size=32]", "large [size=64]"]
}

test "there's a setting for each axis where the variant has a value, in the axes' order" {
  catalog = bitmap_and_drawing()
  expect set_for(catalog, [label("theme", "dark")] + size(16)) == "dark.svg [size=16, theme=dark]"
  expect set_for(catalog, [label("theme", "light")] + size(256)) == "16.png [size=16]"
  expect set_for(three_faces(), face(800, 120)) == "a [weight=800, width=100]"
  expect set_for(by_weight([Variant("plain", [])]), weight(400)) == "plain []"
}

test "a substitute is set to its own label" {
  policy = Policy.substitutes(Map.of_pairs([("huge", ["big"])]))
  catalog = by_size(policy, [Variant("a", [label("size", "big")])])
  expect set_for(catalog, [label("size", "huge")]) == "a [size=big]"
}

test "a range may reach both ends of Int" {
  expect set_for(widest_ranges(), size(0)) == "most [size=0]"
  expect set_for(widest_ranges(), size(Int.min_value())) == "all [size=-9223372036854775808]"
}

test "asking for settings refuses what choosing does, even if there are no variants" {
  catalog = each(typeface(), by_weight([]))
  expect catalog.choose_with_settings([]) fails :missing_axis("weight")
  expect catalog.choose_with_settings(size(1)) fails :unknown_axis("size")
  expect catalog.choose_with_settings(weight(1) + weight(2)) fails :repeated_axis("weight")
  expect catalog.choose_with_settings([label("weight", "bold")]) fails :needs_number("weight")
  expect catalog.choose_with_settings([range("weight", 1, 1)]) fails :needs_single_value("weight")
}
