// A slow, plain version of the package, and small worlds to compare the two in. It walks through
// the values in the order that a policy would try them, and compares whole variants with each
// other.

import variants { Axis, Catalog, Choice, Environment, Flaw, Policy, Qualifier, Value, Variant }

// With few values, variants often tie. A point stands for a label, or for a number from 300 to 600.
pub type Point = Int where 0 <= it <= 6

const max_axes = 8

// Each axis has a usual point, and a variant or an environment departs from that on only a few
// axes. If every point were random, the low axes would seldom have anything left to decide.
// A rank wraps around at the number of axes.
pub type Rank = Int where 0 <= it < max_axes
pub type Offer = List<(Rank, Point?)> where it.size <= 3
pub type Spot = List<(Rank, Point)> where it.size <= 3

// Each of these turns a variant's number on an axis into a range, from there to another point.
pub type Stretches = List<(Rank, Point)> where it.size <= 3

const stand_ins: Map<Text, List<Text>> =
  Map.of_pairs([("0", ["2", "1", "2"]), ("1", ["0", "1", "3"])])

// One policy of each sort, so that a test can draw one or try them all.
pub table SamplePolicy | policy: Policy {
  exact                | :exact
  at_most              | :at_most
  at_least             | :at_least
  up_then_down         | :up_then_down
  down_then_up         | :down_then_up
  closest_up           | :closest(:up)
  closest_down         | :closest(:down)
  font_weight          | :font_weight
  substitutes          | :substitutes(stand_ins)
}

pub data Scale { sample: SamplePolicy, usual: Point }
pub type Scales = List<Scale> where it.size <= max_axes

pub data World {
  scales: Scales,
  offers: List<Offer>,
  // These belong to the first few variants. The rest have no ranges.
  stretches: List<Stretches> = [],
}

fn World.qualifier(self, rank: Int, point: Point) -> Qualifier {
  value: Value = match @scales[rank].sample {
    // An exact axis holds one kind of value, so its usual point picks which.
    :exact if @scales[rank].usual >= 4 => :number(point % 4)
    :exact | :substitutes => :label("{point % 4}")
    else => :number(300 + 50 * point)
  }

  Qualifier { axis: "axis {rank}", value }
}

// These are in the order of the axes.
fn World.qualifiers(self, departures: [(Rank, Point?)]) -> List<Qualifier> {
  var qualifiers = List<Qualifier>()
  for rank, scale in @scales {
    var point: Point? = scale.usual
    for (at, other) in departures {
      if at % @scales.size == rank { point = other }
    }

    if point is some(stated) { qualifiers.push(@qualifier(rank, stated)) }
  }

  qualifiers
}

fn World.stretched(self, qualifier: Qualifier, stretches: [(Rank, Point)]) -> Qualifier {
  for (at, point) in stretches {
    end = @qualifier(at % @scales.size, point)
    if end.axis == qualifier.axis and qualifier.value is :number(a) and end.value is :number(b) {
      return variants.range(end.axis, min(a, b), max(a, b))
    }
  }

  qualifier
}

pub fn World.catalog(self) -> Catalog {
  axes = List.filled_by(@scales.size, rank => {
    Axis { name: "axis {rank}", policy: @scales[rank].sample.policy }
  })

  var listed = List<Variant>()
  for at, offer in @offers {
    var qualifiers = @qualifiers(offer)
    if @stretches.get(at) is some(stretches) {
      qualifiers = qualifiers.map(qualifier => @stretched(qualifier, stretches))
    }

    middle = qualifiers.size / 2

    // The names aren't in the list's order, and the qualifiers aren't in the axes'.
    listed.push(Variant("{at * 7 % 5}-{at}", qualifiers[middle..] + qualifiers[..middle]))
  }

  Catalog(axes, listed) catch e { panic("{e}") }
}

pub fn World.environment(self, spot: Spot) -> Environment {
  @qualifiers(spot.map(((rank, point)) => (rank, some(point)))).reversed()
}

// The values that a policy tries, in order.
fn search_order(policy: Policy, wanted: Value) -> List<Value> {
  match wanted {
    :number(goal) => [wanted] + other_numbers(policy, goal).map(n => Value.number(n))
    :label(goal) => {
      :substitutes(lists) = policy else return [wanted]
      words = lists.get(goal) else return [wanted]
      [wanted] + words.map(word => Value.label(word))
    }
    :range(_, _) => panic("an environment has no ranges")
  }
}

fn other_numbers(policy: Policy, goal: Int) -> List<Int> {
  up = List.filled_by(6, step => goal + 50 * (step + 1))
  down = List.filled_by(6, step => goal - 50 * (step + 1))
  match policy {
    :exact | :substitutes(_) => []
    :at_most => down
    :at_least => up
    :up_then_down => up + down
    :down_then_up => down + up
    :closest(:up) => List.filled_by(12, i => if i % 2 == 0 { up[i / 2] } else { down[i / 2] })
    :closest(:down) => List.filled_by(12, i => if i % 2 == 0 { down[i / 2] } else { up[i / 2] })
    :font_weight if goal < 400 => down + up
    :font_weight if goal > 500 => up + down
    :font_weight => up.filter(n => n <= 500) + down + up.filter(n => n > 500)
  }
}

pub fn value_of(qualifiers: [Qualifier], axis: Axis) -> Value? {
  for qualifier in qualifiers {
    if qualifier.axis == axis.name { return qualifier.value }
  }

  none
}

fn covers(stated: Value, tried: Value) -> Bool {
  :range(low, high) = stated else return stated == tried
  tried is :number(amount) and low <= amount <= high
}

fn tries(axis: Axis, environment: [Qualifier]) -> List<Value> {
  wanted = value_of(environment, axis) else panic("an environment gives every axis")
  search_order(axis.policy, wanted)
}

// The first value in the axis's search that the variant covers.
pub fn first_covered(axis: Axis, environment: [Qualifier], variant: Variant) -> Value? {
  stated = try value_of(variant.qualifiers, axis)
  tries(axis, environment).filter(tried => covers(stated, tried)).first()
}

// How soon the axis's search reaches the variant, or none if it never does.
pub fn turn(axis: Axis, environment: [Qualifier], variant: Variant) -> Int? {
  order = tries(axis, environment)
  stated = value_of(variant.qualifiers, axis) else return order.size
  order.find_where(tried => covers(stated, tried))
}

// The names of the compatible variants that are best on the first few axes, in the catalog's order.
pub fn leaders(catalog: Catalog, environment: [Qualifier], axis_count: Int) -> List<Text> {
  var scored = List<(Text, List<Int>)>()
  for variant in catalog.variants {
    turns = catalog.axes.filter_map(axis => turn(axis, environment, variant))
    if turns.size == catalog.axes.size { scored.push((variant.name, copy turns[..axis_count])) }
  }

  scored.filter(entry => scored.all(rival => entry.1 <= rival.1)).map(entry => entry.0)
}

fn spans(catalog: Catalog, variant: Variant) -> List<Int> {
  catalog.axes.map(axis => {
    if value_of(variant.qualifiers, axis) is some(:range(low, high)) { high - low } else { 0 }
  })
}

// The names of the narrowest variants that are best on every axis, in the catalog's order.
pub fn narrowest(catalog: Catalog, environment: [Qualifier]) -> List<Text> {
  names = leaders(catalog, environment, catalog.axes.size)
  scored = catalog.variants
    .filter(variant => names.has(variant.name))
    .map(variant => (variant.name, spans(catalog, variant)))

  scored.filter(entry => scored.all(rival => entry.1 <= rival.1)).map(entry => entry.0)
}

pub fn choice(catalog: Catalog, environment: [Qualifier]) -> Text? {
  narrowest(catalog, environment).min()
}

pub fn choice_with_settings(catalog: Catalog, environment: [Qualifier]) -> Choice? {
  name = try choice(catalog, environment)
  variant = try catalog.variants.first_where(listed => listed.name == name)
  settings = catalog.axes.filter_map(axis => {
    Qualifier { axis: axis.name, value: try first_covered(axis, environment, variant) }
  })

  Choice { variant, settings }
}

// What's wrong with the first qualifier whose kind isn't that of the first value on its axis.
pub fn clash(listed: [Variant], qualifiers: [Qualifier]) -> Flaw? {
  offers = listed.flat_map(variant => variant.qualifiers)
  for qualifier in qualifiers {
    first = offers.first_where(offer => offer.axis == qualifier.axis) else continue
    match (first.value, qualifier.value) {
      (:number(_) | :range(_, _), :label(_)) => return :needs_number(qualifier.axis)
      (:label(_), :number(_) | :range(_, _)) => return :needs_label(qualifier.axis)
      else => {}
    }
  }

  none
}

// The variant, with each range running from the least to the greatest of its targets' settings.
fn cut(variant: Variant, choices: [Choice]) -> Variant {
  used = choices.filter(made => made.variant == variant).flat_map(made => made.settings)
  Variant(variant.name, variant.qualifiers.map(qualifier => {
    amounts = used
      .filter(setting => setting.axis == qualifier.axis)
      .filter_map(setting => {
        if setting.value is :number(amount) { amount } else { none }
      })
      .sorted()

    if qualifier.value is not :range(_, _) { return qualifier }
    variants.range(qualifier.axis, amounts[0], amounts[amounts.size - 1])
  }))
}

// Cuts every variant that's chosen. Then, for as long as some target's choice has changed, the
// variant that took that target gets back its whole range on its highest axis that's still trimmed.
pub fn trimmed(catalog: Catalog, targets: [Environment]) -> Catalog {
  choices = targets.filter_map(target => choice_with_settings(catalog, target))
  needed = catalog.variants.filter(variant => choices.any(made => made.variant == variant))
  var listed = needed.map(variant => cut(variant, choices))
  loop {
    shipped = Catalog(catalog.axes, listed) catch e { panic("{e}") }
    moved = targets.first_where(target => choice(shipped, target) != choice(catalog, target))
      else return shipped

    at = listed.find_where(variant => variant.name == choice(shipped, moved))
      else panic("a target is no longer served")

    whole = needed[at].qualifiers
    highest = catalog.axes.first_where(
      axis => value_of(listed[at].qualifiers, axis) != value_of(whole, axis)
    ) else panic("a whole variant took a target")

    for place, qualifier in whole {
      if qualifier.axis == highest.name { listed[at].qualifiers[place] = qualifier }
    }
  }
}
