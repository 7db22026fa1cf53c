// Picks a typeface's file for one request, shows why, and lists the files that a site has to ship.

import variants { Axis, Catalog, Variant, combinations, label, labels, number, numbers }

fn face(name: Str, style: Str, weight: Int) -> Variant {
  Variant(name, [label("style", style), number("weight", weight)])
}

fn main() {
  // Style comes first, so an italic of any weight beats an upright of just the right one.
  axes: List<Axis> = [
    Axis { name: "style", policy: :substitutes(Map.of_pairs([("italic", ["oblique", "normal"])])) },
    Axis { name: "weight", policy: :font_weight },
  ]

  typeface = Catalog(axes, [
    face("Light", "normal", 300),
    face("Regular", "normal", 400),
    face("Bold", "normal", 700),
    face("Black", "normal", 900),
    face("Italic", "italic", 400),
    face("MediumItalic", "italic", 500),
    face("Outline", "outline", 700),
  ])

  Console.print("{typeface.explain([label("style", "italic"), number("weight", 700)])}\n")

  targets = combinations([labels("style", ["normal", "italic"]), numbers("weight", [400, 600])])
  plan = typeface.plan(targets)
  Console.print("ship: {plan.needed.join(", ")}")
  Console.print("leave out: {plan.unneeded.join(", ")}")
  Console.print("targets with no face: {plan.unserved.size}")
}
