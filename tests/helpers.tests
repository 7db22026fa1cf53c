// The short forms and small catalogs that several files of tests use.

import variants { Axis, Catalog, Environment, Policy, Qualifier, Variant, label, number, range }

// The message that a call is refused with.
pub fn refusal<E: Shown>(call: fn() fails E) -> Text {
  call() catch e { return "{e}" }
  "accepted"
}

// The chosen variant's name and its settings, as in "Variable [weight=400]".
pub fn set_for(catalog: Catalog, environment: [Qualifier]) -> Text {
  choice = catalog.choose_with_settings(environment) else return "nothing"
  "{choice.variant.name} {choice.settings}"
}

// Pictures, by size.

pub fn size(amount: Int) -> Environment { [number("size", amount)] }

pub fn size_label(word: Str) -> Environment { [label("size", word)] }

pub fn sizes(name: Str, low: Int, high: Int) -> Variant {
  Variant(name, [range("size", low, high)])
}

pub fn by_size(policy: Policy, listed: [Variant]) -> Catalog {
  Catalog([Axis { name: "size", policy }], listed)
}

pub fn small_and_large(policy: Policy) -> Catalog {
  by_size(policy, [sizes("small", 8, 16), sizes("large", 32, 64)])
}

// Fonts, by weight and width.

pub fn weight_axis() -> Axis { Axis { name: "weight", policy: :font_weight } }

pub fn width_axis() -> Axis { Axis { name: "width", policy: :closest(:down) } }

pub fn weight(amount: Int) -> Environment { [number("weight", amount)] }

pub fn face(amount: Int, width: Int) -> Environment { weight(amount) + [number("width", width)] }

pub fn weights(name: Str, low: Int, high: Int) -> Variant {
  Variant(name, [range("weight", low, high)])
}

pub fn by_weight(listed: [Variant]) -> Catalog { Catalog([weight_axis()], listed) }

pub fn by_weight_and_width(listed: [Variant]) -> Catalog {
  Catalog([weight_axis(), width_axis()], listed)
}

pub fn typeface() -> Catalog {
  by_weight([Variant("Bold", weight(700)), weights("Variable", 100, 900)])
}

// Three of these differ only in their format, which has no axis.
pub fn sans_files() -> Catalog {
  files = ["Sans.woff2", "Sans.ttf", "Sans.otf"].map(name => weights(name, 100, 900))
  by_weight(files + [weights("Wide", 1, 1000)])
}
