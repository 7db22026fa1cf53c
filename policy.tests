// The offers that a policy accepts, nearest first.
fn ranked(policy: Policy, wanted: Value, offers: [Value]) -> List<Value> {
  offers
    .filter(offer => policy.misfit(wanted, offer) is not none)
    .sorted_by(offer => policy.misfit(wanted, offer) else panic("it was accepted"))
}

fn order(policy: Policy, wanted: Int, offers: [Int]) -> Text {
  ranked(policy, :number(wanted), offers.map(n => Value.number(n))).map(v => "{v}").join(" ")
}

fn label_order(policy: Policy, wanted: Str, offers: [Str]) -> Text {
  ranked(policy, :label(wanted), offers.map(word => Value.label(word))).map(v => "{v}").join(" ")
}

const sizes = [32, 8, 64, 24, 16]

test "each policy for numbers has its own order" {
  expect order(:exact, 24, sizes) == "24"
  expect order(:exact, 25, sizes) == ""
  expect order(:at_most, 24, sizes) == "24 16 8"
  expect order(:at_most, 7, sizes) == ""
  expect order(:at_least, 24, sizes) == "24 32 64"
  expect order(:at_least, 65, sizes) == ""
  expect order(:up_then_down, 25, sizes) == "32 64 24 16 8"
  expect order(:down_then_up, 31, sizes) == "24 16 8 32 64"
  expect order(:closest(:up), 24, sizes) == "24 32 16 8 64"
  expect order(:closest(:down), 24, sizes) == "24 16 32 8 64"
}

test "font weights are searched in CSS's order" {
  weights = [100, 300, 400, 450, 500, 600, 900]
  expect order(:font_weight, 399, weights) == "300 100 400 450 500 600 900"
  expect order(:font_weight, 400, weights) == "400 450 500 300 100 600 900"
  expect order(:font_weight, 460, weights) == "500 450 400 300 100 600 900"
  expect order(:font_weight, 500, weights) == "500 450 400 300 100 600 900"
  expect order(:font_weight, 501, weights) == "600 900 500 450 400 300 100"
}

// CSS Fonts 4's search, written out as the weights that it tries.
fn css_search(wanted: Int) -> List<Int> {
  up = List.filled_by(1000 - wanted, step => wanted + step + 1)
  down = List.filled_by(wanted - 1, step => wanted - step - 1)
  if wanted < 400 { return [wanted] + down + up }
  if wanted > 500 { return [wanted] + up + down }
  [wanted] + up[..500 - wanted] + down + up[500 - wanted..]
}

test "every weight that CSS allows finds all the others in CSS's order" {
  for wanted in 1..=1000 {
    misfits = css_search(wanted).map(offer => {
      Policy.font_weight.misfit(:number(wanted), Value.number(offer)) else panic("none is refused")
    })

    expect misfits.size == 1000 and misfits.is_sorted()
  }
}

test "the README's table is right" {
  offers = [8, 16, 32, 64]
  expect order(:exact, 24, offers) == ""
  expect order(:at_most, 24, offers) == "16 8"
  expect order(:at_least, 24, offers) == "32 64"
  expect order(:up_then_down, 24, offers) == "32 64 16 8"
  expect order(:down_then_up, 24, offers) == "16 8 32 64"
  expect order(:closest(:up), 24, offers) == "32 16 8 64"
  expect order(:font_weight, 24, offers) == "16 8 32 64"
}

test "the ends of Int's range are compared exactly" {
  low = Int.min_value()
  high = Int.max_value()
  expect order(:closest(:down), 0, [low, high]) == "{high} {low}"
  expect order(:at_least, low, [high, high - 1]) == "{high - 1} {high}"
  expect order(:at_most, high, [low, low + 1]) == "{low + 1} {low}"
}

test "only the wanted label's own substitutes stand in for it" {
  policy = Policy.substitutes(Map.of_pairs([("black", ["dark", "dim"]), ("dark", ["light"])]))
  themes = ["light", "dim", "dark", "black"]
  expect label_order(policy, "black", themes) == "black dark dim"
  expect label_order(policy, "dark", themes) == "dark light"
  expect label_order(policy, "light", themes) == "light"
}

test "an offer with no value is accepted, after any other" (
  policy: Policy,
  wanted: Value,
  offer: Value,
) {
  last_resort = policy.misfit(wanted, none) else panic("it's always accepted")
  if policy.misfit(wanted, offer) is some(misfit) { expect misfit < last_resort }
}
