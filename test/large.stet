// Chooses, explains, plans and trims with a catalog of 10,000 variants, with and without ranges.

import variants { Axis, Catalog, Environment, Variant, combinations, number, numbers, range }

const axis_names: List<Text> = ["a", "b", "c", "d"]

fn grid(amounts: [Int]) -> List<Environment> {
  combinations(axis_names.map(axis => numbers(axis, amounts)))
}

// A variant's name is its four digits, as in "0937".
fn name_of(point: Environment) -> Text { point.map(qualifier => "{qualifier.value}").join("") }

fn check(holds: Bool, what: Str) {
  if not holds { panic("wrong {what}") }
}

// Every range covers nearly all of Int, and the greater its digit, the later it starts.
fn check_ranges(axes: [Axis]) {
  options = axis_names.map(axis => {
    List.filled_by(10, digit => range(axis, Int.min_value() + digit, Int.max_value()))
  })

  points = combinations(options)
  catalog = Catalog(axes, List.filled_by(points.size, at => Variant(at.zero_pad(4), points[at])))

  middle = axis_names.map(axis => number(axis, 0))
  shown = catalog.explain(middle)
  check(shown.narrowest?.kept == ["9999"] and shown.narrowest?.dropped.size == 9999, "tiebreak")
  check(catalog.choose_with_settings(middle)?.settings == middle, "settings")

  targets = grid([Int.min_value(), Int.min_value() + 3, Int.max_value()])
  plan = catalog.plan(targets)
  check(plan.needed == grid([0, 3, 9]).map(name_of), "plan for ranges")

  // Each of those variants has one target, so it's trimmed to just that point.
  expected = List.filled_by(targets.size, at => {
    Variant(plan.needed[at], targets[at].map(wanted => {
      :number(amount) = wanted.value else panic("a grid holds numbers")
      range(wanted.axis, amount, amount)
    }))
  })

  check(catalog.trimmed(targets) == Catalog(axes, expected), "trimmed ranges")
}

// The variants differ only in their names, so all but one lose every target that way.
fn check_twins(axes: [Axis]) {
  names = List.filled_by(10_000, at => at.zero_pad(4))
  catalog = Catalog(axes, names.map(name => Variant(name, [range("a", 0, 9)])))
  check(catalog.plan(grid([0, 5, 9])).lost_by_name == names[1..], "losers by name")
}

fn point(a: Int, b: Int, c: Int) -> Environment {
  [number("a", a), number("b", b), number("c", c), number("d", 5)]
}

fn chain(axes: [Axis], size: Int, a: (Int, Int), d: (Int, Int)) -> Catalog {
  Catalog(axes, List.filled_by(size, at => {
    Variant("{at}", [
      range("a", a.0, a.1),
      range("b", at - 1, at),
      range("c", 0, at),
      range("d", d.0, d.1),
    ])
  }))
}

// Each variant would take a target from the one before, if that one's range on a were whole. So
// once the first uses all of that range, they all have to keep it, one after another.
fn check_chain(axes: [Axis], size: Int) {
  catalog = chain(axes, size, (0, 9), (0, 9))
  targets =
    List.filled_by(size, at => [point(5, at - 1, at), point(5, at, 0)]).flat_map(pair => pair)
  check(catalog.trimmed(targets) == chain(axes, size, (5, 5), (5, 5)), "chain that's trimmed")
  check(
    catalog.trimmed(targets + [point(0, 0, 0), point(9, 0, 0)])
      == chain(axes, size, (0, 9), (5, 5)),
    "chain that's whole on one axis",
  )
}

fn main() {
  catalog = Catalog(
    axis_names.map(name => Axis { name, policy: :down_then_up }),
    grid(List.filled_by(10, digit => digit)).map(point => Variant(name_of(point), point)),
  )

  shown = catalog.explain(axis_names.map(axis => number(axis, 1024)))
  check(shown.chosen == "9999", "choice")
  check(shown.rounds.map(round => round.kept.size) == [1000, 100, 10, 1], "numbers kept")
  check(shown.rounds.map(round => round.dropped.size) == [9000, 900, 90, 9], "numbers dropped")

  plan = catalog.plan(grid([-1, 3, 5, 1024]))
  check(plan.needed == grid([0, 3, 5, 9]).map(name_of), "plan")
  check(catalog.without(plan.unneeded).variants.size == 256, "number shipped")

  check_ranges(catalog.axes)
  check_twins(catalog.axes)
  check_chain(catalog.axes, 1000)
}
