// Facts that the proofs of the claims use. Callers needn't read them.

part of variants

proof fn narrowing_makes_the_next_stage(
  catalog: Catalog,
  wanted: [Value],
  rank: Size,
  contenders: [Size],
  kept: [Size],
) {
  require wanted.size == catalog.axes.size and rank < catalog.axes.size
  require catalog.is_stage(wanted, rank, contenders)
  require catalog.is_narrowed(contenders, catalog.axes[rank], wanted[rank], kept)

  claim catalog.is_stage(wanted, rank + 1, kept)
}

proof fn beating_is_one_way(catalog: Catalog, count: Int, wanted: [Value], a: Variant, b: Variant) {
  claim if catalog.beats(count, wanted, a, b) {
    not catalog.beats(count, wanted, b, a) and not catalog.ties(count, b, a)
  }
}

proof fn a_stage_holds_the_leaders(catalog: Catalog, wanted: [Value], count: Int, stage: [Size]) {
  require catalog.is_stage(wanted, count, stage)

  claim every at, variant in catalog.variants {
    stage.has(at) == catalog.leads(count, wanted, variant)
  }

  prove every a in catalog.variants {
    every b in catalog.variants {
      if catalog.beats(count, wanted, a, b) {
        not catalog.beats(count, wanted, b, a) and not catalog.ties(count, b, a)
      }
    }
  } by {
    beating_is_one_way(catalog, count, wanted, a, b)
  }
}

// This goes by induction on `count`, the number of variants that have been looked at.
proof fn selecting_is_filtering(
  positions: [Size],
  variants: [Variant],
  count: Int,
  passes: fn(Variant) -> Bool,
) {
  require 0 <= count <= variants.size and selects(positions, variants[..count], passes)
  decreases count

  claim positions.map(at => variants[at].name)
    == variants[..count].filter(passes).map(variant => variant.name)

  if count > 0 {
    if passes(variants[count - 1]) {
      prove positions.has(count - 1)
      prove positions[positions.size - 1] == count - 1
      selecting_is_filtering(positions[..positions.size - 1], variants, count - 1, passes)
    } else {
      selecting_is_filtering(positions, variants, count - 1, passes)
    }
  }
}
