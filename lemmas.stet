// Facts that the proofs of the claims use. Callers needn't read them.

part of variants

proof fn narrowing_makes_the_next_stage(
  catalog: Catalog,
  wanted: [Value],
  rank: Size,
  contenders: [Size],
  kept: [Size],
) {
  require wanted.size == catalog.axes.size and rank < catalog.axes.size
  require catalog.is_stage(wanted, rank, contenders)
  require catalog.is_narrowed(contenders, catalog.axes[rank], wanted[rank], kept)

  claim catalog.is_stage(wanted, rank + 1, kept)
}

proof fn a_stage_holds_the_leaders(catalog: Catalog, wanted: [Value], count: Int, stage: [Size]) {
  require catalog.is_stage(wanted, count, stage)

  claim every at, variant in catalog.variants {
    stage.has(at) == catalog.leads(count, wanted, variant)
  }
}

proof fn the_last_stage_holds_the_narrowest(
  catalog: Catalog,
  wanted: [Value],
  finalists: [Size],
  kept: [Size],
) {
  require catalog.is_stage(wanted, catalog.axes.size, finalists)
  require catalog.is_span_stage(finalists, catalog.axes.size, kept)

  claim every at, variant in catalog.variants {
    kept.has(at) == catalog.is_narrowest(wanted, variant)
  }

  a_stage_holds_the_leaders(catalog, wanted, catalog.axes.size, finalists)
}

// This goes by induction on `count`, the number of variants that have been looked at.
proof fn selecting_is_filtering(
  positions: [Size],
  variants: [Variant],
  count: Int,
  passes: fn(Variant) -> Bool,
) {
  require 0 <= count <= variants.size and selects(positions, variants[..count], passes)
  decreases count

  claim positions.map(at => variants[at].name)
    == variants[..count].filter(passes).map(variant => variant.name)

  if count > 0 {
    if passes(variants[count - 1]) {
      selecting_is_filtering(positions[..positions.size - 1], variants, count - 1, passes)
    } else {
      selecting_is_filtering(positions, variants, count - 1, passes)
    }
  }
}

proof fn the_nearest_always_leads(catalog: Catalog, wanted: [Value], count: Int, chosen: Variant) {
  require catalog.is_nearest(wanted, chosen)

  claim catalog.leads(count, wanted, chosen)
}

proof fn the_nearest_is_narrowest(catalog: Catalog, wanted: [Value], chosen: Variant) {
  require catalog.is_nearest(wanted, chosen)

  claim catalog.is_narrowest(wanted, chosen)
}

proof fn a_tiebreak_names_its_variants(
  catalog: Catalog,
  wanted: [Value],
  tiebreak: Tiebreak,
  variant: Variant,
) {
  require catalog.is_tiebreak(wanted, tiebreak) and catalog.variants.has(variant)

  claim tiebreak.kept.has(variant.name) == catalog.is_narrowest(wanted, variant)
  claim tiebreak.dropped.has(variant.name) == catalog.is_too_wide(wanted, variant)
}

proof fn the_compatible_are_not_blamed(catalog: Catalog, wanted: [Value], variant: Variant) {
  require catalog.variants.has(variant) and catalog.is_compatible(wanted, variant)

  claim every rejection in catalog.variants.filter_map(other => catalog.blame(wanted, other)) {
    rejection.variant != variant.name
  }
}

proof fn a_round_names_its_variants(
  catalog: Catalog,
  wanted: [Value],
  rank: Int,
  round: Round,
  variant: Variant,
) {
  require catalog.is_round(wanted, rank, round) and catalog.variants.has(variant)

  claim round.kept.has(variant.name) == catalog.leads(rank + 1, wanted, variant)
  claim round.dropped.has(variant.name)
    == (catalog.leads(rank, wanted, variant) and not catalog.leads(rank + 1, wanted, variant))
}

// The round in which a compatible variant drops out, if that's one of the first `count`.
spec fn Catalog.losing_round(self, count: Int, wanted: [Value], variant: Variant) -> Int {
  claim if @is_compatible(wanted, variant) and not @leads(count, wanted, variant) {
    0 <= result < count
      and @leads(result, wanted, variant)
      and not @leads(result + 1, wanted, variant)
  }

  if count <= 0 or @leads(count - 1, wanted, variant) { return count - 1 }
  @losing_round(count - 1, wanted, variant)
}

proof fn valid_lists_have_like_kinds(
  axes: [Axis],
  variants: [Variant],
  environment: [Qualifier],
  variant: Variant,
) {
  require variants.has(variant) and are_valid(axes, variants, variant.qualifiers)

  claim if are_valid(axes, variants, environment) {
    have_like_kinds(environment, variant.qualifiers)
  }
}
