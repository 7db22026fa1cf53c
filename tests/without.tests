// Variants can be removed from a catalog by name.

import variants { UnknownVariant }
import ./helpers { refusal, sans_files, weight }
import ./icons { icons }

test "without removes just the names that match exactly, and refuses any other" {
  name = each("Plain-16", "dark", "")
  expect icons().without(["dark-16", name, "plain-32", "x"]) fails UnknownVariant { name }

  rest = icons().without(["dark-16", "plain-32", "dark-16"])
  expect rest.variants.map(variant => variant.name) == ["plain-16", "plain-32-v3", "dark-32-v9"]
}

test "removing a mistyped name is refused, and the first such name is given" {
  catalog = sans_files()
  expect refusal(() => { _ = catalog.without(["sans.ttf"]) }) == "there's no variant named sans.ttf"
  expect refusal(() => { _ = catalog.without(["Sans.ttf", "Sans Bold.ttf", "x"]) })
    == `there's no variant named "Sans Bold.ttf"`
}

test "a name may be given twice, or none at all, but a variant can't be removed again" {
  rest = sans_files().without(["Sans.otf", "Wide", "Sans.otf"])
  expect rest.variants.map(variant => variant.name) == ["Sans.woff2", "Sans.ttf"]
  expect rest.choose(weight(400))?.name == "Sans.ttf"
  expect refusal(() => { _ = rest.without(["Wide"]) }) == "there's no variant named Wide"
  expect sans_files().without([]) == sans_files()
}
