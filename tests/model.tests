// A slow, plain version of the package, and small worlds to compare the two in. It walks through
// the values in the order that a policy would try them, and compares whole variants with each
// other.

import variants { Axis, Catalog, Environment, Policy, Qualifier, Value, Variant }

// With few values, variants often tie. A point stands for a label, or for a number from 300 to 600.
pub type Point = Int where 0 <= it <= 6
pub type Spot = (Point, Point, Point)

pub table Kind | policy: Policy {
  exact        | :exact
  at_most      | :at_most
  at_least     | :at_least
  up_then_down | :up_then_down
  down_then_up | :down_then_up
  closest_up   | :closest(:up)
  closest_down | :closest(:down)
  font_weight  | :font_weight
  substitutes  | :substitutes(Map.of_pairs([("0", ["2", "1", "2"]), ("1", ["0", "1", "3"])]))
}

pub data World { kinds: [Kind; 3], offers: List<[Point?; 3]> }

fn World.qualifier(self, rank: Int, point: Point) -> Qualifier {
  is_label = @kinds[rank] is :substitutes | :exact
  Qualifier {
    axis: "axis {rank}",
    value: if is_label { :label("{point % 4}") } else { :number(300 + 50 * point) },
  }
}

pub fn World.catalog(self) -> Catalog {
  axes = List.filled_by(3, rank => Axis { name: "axis {rank}", policy: @kinds[rank].policy })
  var listed = List<Variant>()
  for at, points in @offers {
    qualifiers = [2, 0, 1].filter_map(rank => @qualifier(rank, try points[rank]))

    // The names aren't in the list's order.
    listed.push(Variant("{at * 7 % 5}-{at}", qualifiers))
  }

  Catalog(axes, listed) catch e { panic("{e}") }
}

pub fn World.environment(self, spot: Spot) -> Environment {
  [@qualifier(1, spot.1), @qualifier(2, spot.2), @qualifier(0, spot.0)]
}

// The values that a policy tries, in order.
fn search_order(policy: Policy, wanted: Value) -> List<Value> {
  match wanted {
    :number(goal) => [wanted] + other_numbers(policy, goal).map(n => Value.number(n))
    :label(goal) => {
      :substitutes(lists) = policy else return [wanted]
      words = lists.get(goal) else return [wanted]
      [wanted] + words.map(word => Value.label(word))
    }
  }
}

fn other_numbers(policy: Policy, goal: Int) -> List<Int> {
  up = List.filled_by(6, step => goal + 50 * (step + 1))
  down = List.filled_by(6, step => goal - 50 * (step + 1))
  match policy {
    :exact | :substitutes(_) => []
    :at_most => down
    :at_least => up
    :up_then_down => up + down
    :down_then_up => down + up
    :closest(:up) => List.filled_by(12, i => if i % 2 == 0 { up[i / 2] } else { down[i / 2] })
    :closest(:down) => List.filled_by(12, i => if i % 2 == 0 { down[i / 2] } else { up[i / 2] })
    :font_weight if goal < 400 => down + up
    :font_weight if goal > 500 => up + down
    :font_weight => up.filter(n => n <= 500) + down + up.filter(n => n > 500)
  }
}

pub fn value_of(qualifiers: [Qualifier], axis: Axis) -> Value? {
  for qualifier in qualifiers {
    if qualifier.axis == axis.name { return qualifier.value }
  }

  none
}

// How soon the axis's search reaches the variant, or none if it never does.
pub fn turn(axis: Axis, environment: [Qualifier], variant: Variant) -> Int? {
  wanted = value_of(environment, axis) else panic("an environment gives every axis")
  order = search_order(axis.policy, wanted)
  order.find(value_of(variant.qualifiers, axis) else return order.size)
}

// The names of the compatible variants that are best on the first few axes, in the catalog's order.
pub fn leaders(catalog: Catalog, environment: [Qualifier], axis_count: Int) -> List<Text> {
  var scored = List<(Text, List<Int>)>()
  for variant in catalog.variants {
    turns = catalog.axes.filter_map(axis => turn(axis, environment, variant))
    if turns.size == catalog.axes.size { scored.push((variant.name, copy turns[..axis_count])) }
  }

  scored.filter(entry => scored.all(rival => entry.1 <= rival.1)).map(entry => entry.0)
}

pub fn choice(catalog: Catalog, environment: [Qualifier]) -> Text? {
  leaders(catalog, environment, catalog.axes.size).min()
}
