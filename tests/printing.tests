import variants { Axis, Catalog, Variant, label, number }

test "a label isn't printed as the number that it spells" {
  catalog = Catalog([Axis { name: "size", policy: :exact }], [Variant("a", [number("size", 16)])])
  expect "{catalog.explain([label("size", "16")])}" == """
    a is incompatible on size: wanted "16", has 16
    no variant is compatible
    """

  expect "{catalog.plan([[label("size", "16")]]).unserved[0]}" == `[size="16"]`
}

test "a label isn't printed as the lack of one" {
  theme = [label("theme", "unspecified")]
  catalog =
    Catalog([Axis { name: "theme", policy: :exact }], [Variant("a", theme), Variant("b", [])])
  expect "{catalog.explain(theme).rounds[0]}"
    == `theme: wanted "unspecified", nearest "unspecified"; kept a; dropped b`
}

test "a stray space or line ending can be seen" {
  catalog =
    Catalog([Axis { name: "theme", policy: :exact }], [Variant("a", [label("theme", "dark\r")])])
  expect "{catalog.explain([label("theme", "dark")]).incompatible[0]}"
    == `a is incompatible on theme: wanted dark, has "dark\x0d"`
  expect "{variants.Flaw.unknown_axis("theme ")}" == `there's no axis named "theme "`
}

test "a name can't pass for two names, or for the choice" {
  catalog = Catalog([], ["a@2x.png", "b, c", "d\nchose e"].map(name => Variant(name, [])))
  expect "{catalog.explain([])}" == `chose a@2x.png, by name, in a tie with "b, c", "d\x0achose e"`
}
