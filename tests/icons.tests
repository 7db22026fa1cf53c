// A small icon set that several tests share.

import variants { Axis, Catalog, Environment, Variant, label, number }

pub fn icons() -> Catalog {
  axes: List<Axis> = [
    Axis { name: "theme", policy: :exact },
    Axis { name: "size", policy: :up_then_down },
    Axis { name: "version", policy: :at_most },
  ]

  Catalog(axes, [
    Variant("plain-16", [number("size", 16)]),
    Variant("plain-32", [number("size", 32)]),
    Variant("plain-32-v3", [number("size", 32), number("version", 3)]),
    Variant("dark-16", [label("theme", "dark"), number("size", 16)]),
    Variant("dark-32-v9", [label("theme", "dark"), number("size", 32), number("version", 9)]),
  ])
}

pub fn screen(theme: Str, size: Int, version: Int) -> Environment {
  [label("theme", theme), number("size", size), number("version", version)]
}
