// Picks the variant of an asset, such as an icon or a typeface, that's nearest to what an
// environment wants.

pub module

must only panic explicitly

part elimination
part ties
part settings
part explanation
part combinations
part shipping
part trimming
part rules
part proved
part lemmas
part trimming_lemmas

import ./policy { offer_of }
import ./quoting

pub type Value = policy.Value
pub type Policy = policy.Policy
pub type Direction = policy.Direction

// One way in which variants differ, such as their size or theme.
pub data Axis { name: Text, policy: Policy }

// A value on a named axis.
pub data Qualifier { axis: Text, value: Value }

pub Qualifier is Shown {
  fn text(self) -> Text { "{quoting.name(@axis)}={quoting.value(@value)}" }
}

pub fn number(axis: Str, amount: Int) -> Qualifier {
  claim result.axis == axis and result.value == :number(amount)

  Qualifier { axis, value: :number(amount) }
}

pub fn label(axis: Str, word: Str) -> Qualifier {
  claim result.axis == axis and result.value == :label(word)

  Qualifier { axis, value: :label(word) }
}

// For a variant that covers both ends and every number between, as a variable font does.
pub fn range(axis: Str, low: Int, high: Int) -> Qualifier {
  claim result.axis == axis and result.value == :range(low, high)

  Qualifier { axis, value: :range(low, high) }
}

// A qualifier for each of the amounts, to give to `combinations`.
pub fn numbers(axis: Str, amounts: [Int]) -> List<Qualifier> {
  claim result.size == amounts.size
    and every at, amount in amounts { result[at] == number(axis, amount) }

  amounts.map(amount => number(axis, amount))
}

// The same, for labels.
pub fn labels(axis: Str, words: [Str]) -> List<Qualifier> {
  claim result.size == words.size and every at, word in words { result[at] == label(axis, word) }

  words.map(word => label(axis, word))
}

// One form of the asset, under a name such as its file's. On an axis that it has no qualifier for,
// it suits every environment, but only as a last resort.
pub data Variant { name: Text, qualifiers: List<Qualifier> }

pub fn Variant.new(name: Str, take qualifiers: List<Qualifier>) -> Variant {
  claim result.name == name and result.qualifiers == old qualifiers

  Variant { name, qualifiers }
}

// What a device or a user wants: one qualifier for each axis, in any order, and no ranges.
pub type Environment = List<Qualifier>

// The variants of one asset, and the axes that decide among them, most important first.
pub type Catalog {
  pub readonly axes: List<Axis>,
  pub readonly variants: List<Variant>,
  // These are kept so that checking an environment doesn't search the variants.
  kinds: List<policy.Kind?>,
}
  claim are_distinct(@axes.map(axis => axis.name))
  claim are_distinct(@variants.map(variant => variant.name))
  claim every variant in @variants { are_valid(@axes, @variants, variant.qualifiers) }
  claim every variant in @variants { run_forwards(variant.qualifiers) }
  claim are_kinds(@axes, @variants, @kinds)

pub Catalog is Equal

// What's wrong with a list of qualifiers. Each case holds the name of an axis.
pub type Flaw =
  | unknown_axis(Text)
  | repeated_axis(Text)
  | needs_number(Text)
  | needs_label(Text)
  // Only an environment has to give every axis.
  | missing_axis(Text)
  // An environment has a range.
  | needs_single_value(Text)
  // A variant has a range whose low end is above its high end.
  | backwards_range(Text)

pub type CatalogError = duplicate_axis(Text) | duplicate_variant(Text) | bad_variant(Text, Flaw)

pub Flaw is Shown {
  fn text(self) -> Text {
    match self {
      :unknown_axis(axis) => "there's no axis named {quoting.name(axis)}"
      :repeated_axis(axis) => "{quoting.name(axis)} is given twice"
      :needs_number(axis) => "{quoting.name(axis)} needs a number"
      :needs_label(axis) => "{quoting.name(axis)} needs a label"
      :missing_axis(axis) => "{quoting.name(axis)} isn't given"
      :needs_single_value(axis) => "{quoting.name(axis)} needs a single value"
      :backwards_range(axis) => "{quoting.name(axis)} has a backwards range"
    }
  }
}

pub CatalogError is Shown {
  fn text(self) -> Text {
    match self {
      :duplicate_axis(name) => "two axes are named {quoting.name(name)}"
      :duplicate_variant(name) => "two variants are named {quoting.name(name)}"
      :bad_variant(name, flaw) => "in the variant {quoting.name(name)}, {flaw}"
    }
  }
}

pub fn Catalog.new(take axes: List<Axis>, take variants: List<Variant>) -> Catalog
    fails CatalogError {
  claim never panics
  claim terminates
  claim succeeds
    == (are_distinct(old axes.map(axis => axis.name))
      and are_distinct(old variants.map(variant => variant.name))
      and every variant in old variants {
        are_valid(old axes, old variants, variant.qualifiers) and run_forwards(variant.qualifiers)
      })

  claim if succeeds {
    identical(result.axes, old axes) and result.variants == old variants
  }

  claim if fails :duplicate_axis(name) { is_repeated(old axes.map(axis => axis.name), name) }
  claim if fails :duplicate_variant(name) {
    is_repeated(old variants.map(variant => variant.name), name)
  }

  claim if fails :bad_variant(name, flaw) {
    flaw is not :missing_axis(_) | :needs_single_value(_) and any variant in old variants {
      variant.name == name and has_flaw(old axes, old variants, variant.qualifiers, flaw)
    }
  }

  if first_repeat(axes.map(axis => axis.name)) is some(name) { fail :duplicate_axis(name) }

  // Answers name their variants, so a shared name could get the wrong one deleted.
  if first_repeat(variants.map(variant => variant.name)) is some(name) {
    fail :duplicate_variant(name)
  }

  kinds = kinds_of(axes, variants)
  for variant in variants {
    if first_flaw(axes, kinds, variant.qualifiers) is some(flaw) {
      fail :bad_variant(variant.name, flaw)
    }

    if variant.qualifiers.first_where(is_backwards) is some(qualifier) {
      fail :bad_variant(variant.name, :backwards_range(qualifier.axis))
    }
  }

  Catalog { axes, variants, kinds }
}

fn is_backwards(qualifier: Qualifier) -> Bool {
  qualifier.value is :range(low, high) and low > high
}

// The kind of value that each axis allows, or none if it allows either. Where the policy leaves
// that open, the first variant with a value there decides.
fn kinds_of(axes: [Axis], variants: [Variant]) -> List<policy.Kind?> {
  claim are_kinds(axes, variants, result)

  axes.map(axis => axis.policy.kind() else axis.first_value(variants)?.kind())
}

fn Axis.first_value(self, variants: [Variant]) -> read Value? {
  claim result == first_stated(variants, self)

  @value(try variants.first_where(variant => @value(variant) is not none))
}

fn first_repeat(names: [Text]) -> Text? {
  claim (result is none) == are_distinct(names)
  claim if result is some(name) { is_repeated(names, name) }

  var seen = Set<Text>()
  for at, name in names {
    invariant every other: Text { seen.has(other) == names[..at].has(other) }

    if seen.has(name) { return name }
    seen.add(name)
  }

  none
}

// The environment's values, in the order of the axes.
fn Catalog.wanted_values(self, environment: [Qualifier]) -> List<Value> fails Flaw {
  claim succeeds == @understands(environment)
  claim if fails Flaw(flaw) { has_flaw(@axes, @variants, environment, flaw) }
  claim if succeeds {
    result.size == @axes.size
      and every rank, axis in @axes { stated(environment, axis) == result[rank] }
      and every value in result { value is not :range(_, _) }
  }

  if environment.first_where(qualifier => qualifier.value is :range(_, _)) is some(ranged) {
    fail Flaw.needs_single_value(ranged.axis)
  }

  if first_flaw(@axes, @kinds, environment) is some(flaw) { fail flaw }
  @axes.map(axis => value_on(environment, axis.name) else fail Flaw.missing_axis(axis.name))
}

// The value that a variant's or an environment's qualifiers have on the named axis.
pub fn value_on(qualifiers: [Qualifier], axis: Str) -> read Value? {
  (try qualifiers.first_where(qualifier => qualifier.axis == axis)).value
}

// A misspelled axis is a flaw, since ignoring it would make a variant suit every environment.
fn first_flaw(axes: [Axis], kinds: [policy.Kind?], qualifiers: [Qualifier]) -> Flaw? {
  proved require kinds.size == axes.size

  claim every variants: List<Variant> {
    if are_kinds(axes, variants, kinds) {
      (result is none) == are_valid(axes, variants, qualifiers)
    }
  }

  claim every variants: List<Variant> {
    if are_kinds(axes, variants, kinds) and result is some(flaw) {
      has_flaw(axes, variants, qualifiers, flaw)
        and flaw is not :missing_axis(_) | :needs_single_value(_)
    }
  }

  for at, qualifier in qualifiers {
    name = qualifier.axis
    rank = axes.find_where(axis => axis.name == name) else return :unknown_axis(name)
    if qualifiers[..at].any(earlier => earlier.axis == name) { return :repeated_axis(name) }
    if kinds[rank] is some(kind) and qualifier.value.kind() != kind {
      return match qualifier.value {
        :number(_) | :range(_, _) => :needs_label(name)
        :label(_) => :needs_number(name)
      }
    }
  }

  none
}
