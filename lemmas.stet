// Facts that the proofs of the claims use. Callers needn't read them.

part of variants

proof fn a_round_makes_the_next_stage(
  catalog: Catalog,
  wanted: [Value],
  rank: Size,
  contenders: [Size],
  kept: [Size],
) {
  require wanted.size == catalog.axes.size and rank < catalog.axes.size
  require catalog.is_stage(wanted, rank, contenders)
  require catalog.keeps_the_nearest(contenders, catalog.axes[rank], wanted[rank], kept)

  claim catalog.is_stage(wanted, rank + 1, kept)
}

proof fn a_stage_holds_the_leaders(catalog: Catalog, wanted: [Value], count: Int, stage: [Size]) {
  require catalog.is_stage(wanted, count, stage)

  claim every at, variant in catalog.variants {
    stage.has(at) == catalog.leads(count, wanted, variant)
  }
}

proof fn the_last_stage_holds_the_narrowest(
  catalog: Catalog,
  wanted: [Value],
  finalists: [Size],
  kept: [Size],
) {
  require catalog.is_stage(wanted, catalog.axes.size, finalists)
  require catalog.is_span_stage(finalists, catalog.axes.size, kept)

  claim every at, variant in catalog.variants {
    kept.has(at) == catalog.is_narrowest(wanted, variant)
  }

  a_stage_holds_the_leaders(catalog, wanted, catalog.axes.size, finalists)
}

// This goes by induction on `count`, the number of variants that have been looked at.
proof fn selecting_is_filtering(
  positions: [Size],
  variants: [Variant],
  count: Int,
  passes: fn(Variant) -> Bool,
) {
  require 0 <= count <= variants.size and selects(positions, variants[..count], passes)
  decreases count

  claim positions.map(at => variants[at].name)
    == variants[..count].filter(passes).map(variant => variant.name)

  if count > 0 {
    if passes(variants[count - 1]) {
      selecting_is_filtering(positions[..positions.size - 1], variants, count - 1, passes)
    } else {
      selecting_is_filtering(positions, variants, count - 1, passes)
    }
  }
}

proof fn filtering_keeps_names_distinct(variants: [Variant], passes: fn(Variant) -> Bool) {
  require are_distinct(variants.map(variant => variant.name))

  claim are_distinct(variants.filter(passes).map(variant => variant.name))
}

proof fn filtering_by_name(
  variants: [Variant],
  passes: fn(Variant) -> Bool,
  is_listed: fn(Text) -> Bool,
) {
  require every variant in variants { passes(variant) == is_listed(variant.name) }

  claim variants.filter(passes).map(variant => variant.name)
    == variants.map(variant => variant.name).filter(is_listed)
}

proof fn the_nearest_always_leads(catalog: Catalog, wanted: [Value], count: Int, chosen: Variant) {
  require catalog.is_nearest(wanted, chosen)

  claim catalog.leads(count, wanted, chosen)
}

proof fn the_nearest_is_narrowest(catalog: Catalog, wanted: [Value], chosen: Variant) {
  require catalog.is_nearest(wanted, chosen)

  claim catalog.is_narrowest(wanted, chosen)
}

proof fn the_narrowest_match_the_choice(
  catalog: Catalog,
  environment: [Qualifier],
  variant: Variant,
) {
  require catalog.variants.has(variant) and catalog.has_a_choice_if_served(environment)

  spec count = catalog.axes.size
  spec wanted = catalog.values_of(environment)
  claim catalog.is_narrowest(wanted, variant) == any chosen in catalog.variants {
    catalog.chooses(environment, chosen)
      and catalog.ties(count, wanted, variant, chosen)
      and catalog.have_equal_spans(count, variant, chosen)
  }

  prove every chosen in catalog.variants {
    if catalog.is_nearest(wanted, chosen) {
      catalog.is_narrowest(wanted, variant)
        == (catalog.ties(count, wanted, variant, chosen)
          and catalog.have_equal_spans(count, variant, chosen))
    }
  } by {
    the_nearest_is_narrowest(catalog, wanted, chosen)
  }
}

proof fn a_name_stands_for_its_variant(
  catalog: Catalog,
  variant: Variant,
  passes: fn(Variant) -> Bool,
) {
  require catalog.variants.has(variant)

  claim catalog.names_where(passes).has(variant.name) == passes(variant)
}

proof fn an_explanation_names_its_ties(
  catalog: Catalog,
  environment: [Qualifier],
  variant: Variant,
) {
  require catalog.variants.has(variant) and not catalog.chooses(environment, variant)

  claim if catalog.choose(environment) returns _ and catalog.explain(environment) returns shown {
    shown.tied.has(variant.name) == catalog.is_narrowest(catalog.values_of(environment), variant)
  }

  if catalog.choose(environment) returns choice and catalog.explain(environment) returns given {
    wanted = catalog.wanted_values(environment)
    prove wanted == catalog.values_of(environment)
    prove choice?.name != variant.name
    a_name_stands_for_its_variant(catalog, variant, listed => {
      catalog.is_narrowest(wanted, listed) and listed.name != given.chosen
    })
  }
}

proof fn a_tiebreak_names_its_variants(
  catalog: Catalog,
  wanted: [Value],
  tiebreak: Tiebreak,
  variant: Variant,
) {
  require catalog.is_tiebreak(wanted, tiebreak) and catalog.variants.has(variant)

  claim tiebreak.kept.has(variant.name) == catalog.is_narrowest(wanted, variant)
  claim tiebreak.dropped.has(variant.name) == catalog.loses_by_span(wanted, variant)
}

proof fn the_compatible_are_not_blamed(catalog: Catalog, wanted: [Value], variant: Variant) {
  require catalog.variants.has(variant) and catalog.is_compatible(wanted, variant)

  claim every rejection in catalog.variants.filter_map(other => catalog.blame(wanted, other)) {
    rejection.variant != variant.name
  }
}

proof fn a_round_names_its_variants(
  catalog: Catalog,
  wanted: [Value],
  rank: Int,
  round: Round,
  variant: Variant,
) {
  require catalog.is_round(wanted, rank, round) and catalog.variants.has(variant)

  claim round.kept.has(variant.name) == catalog.leads(rank + 1, wanted, variant)
  claim round.dropped.has(variant.name)
    == (catalog.leads(rank, wanted, variant) and not catalog.leads(rank + 1, wanted, variant))
}

// The round in which a compatible variant drops out, if that's one of the first `count`.
spec fn Catalog.losing_round(self, count: Int, wanted: [Value], variant: Variant) -> Int {
  claim if @is_compatible(wanted, variant) and not @leads(count, wanted, variant) {
    0 <= result < count
      and @leads(result, wanted, variant)
      and not @leads(result + 1, wanted, variant)
  }

  if count <= 0 or @leads(count - 1, wanted, variant) { return count - 1 }
  @losing_round(count - 1, wanted, variant)
}

proof fn valid_lists_have_like_kinds(
  axes: [Axis],
  variants: [Variant],
  environment: [Qualifier],
  variant: Variant,
) {
  require variants.has(variant) and are_valid(axes, variants, variant.qualifiers)

  claim if are_valid(axes, variants, environment) {
    have_like_kinds(environment, variant.qualifiers)
  }
}

proof fn one_of_two_fits_better(catalog: Catalog, wanted: [Value], a: Variant, b: Variant) {
  require catalog.is_compatible(wanted, a) and catalog.is_compatible(wanted, b)

  spec count = catalog.axes.size
  claim catalog.ties(count, wanted, a, b)
    or catalog.beats(count, wanted, a, b)
    or catalog.beats(count, wanted, b, a)

  if range_list(0, count).find_where(rank => {
    catalog.axes[rank].offered(wanted[rank], a) != catalog.axes[rank].offered(wanted[rank], b)
  }) is some(rank) {
    prove catalog.ties(rank, wanted, a, b) and catalog.ties(rank, wanted, b, a)
  }
}

proof fn one_of_two_wins_a_tie(catalog: Catalog, a: Variant, b: Variant) {
  claim catalog.wins_tie(a, b) or catalog.wins_tie(b, a)

  if catalog.axes.find_where(axis => axis.stated_span(a) != axis.stated_span(b)) is some(rank) {
    prove catalog.have_equal_spans(rank, a, b) and catalog.have_equal_spans(rank, b, a)
  }
}

proof fn only_one_is_nearest(catalog: Catalog, wanted: [Value], a: Variant, b: Variant) {
  require catalog.is_nearest(wanted, a) and catalog.is_nearest(wanted, b)

  claim a == b

  prove every rank, axis in catalog.axes {
    not (axis.prefers(wanted[rank], a, b) and axis.prefers(wanted[rank], b, a))
      and not axis.prefers(wanted[rank], a, a)
      and not axis.prefers(wanted[rank], b, b)
  }
}

proof fn the_nearest_of_all_is_nearest_of_fewer(
  catalog: Catalog,
  fewer: Catalog,
  wanted: [Value],
  chosen: Variant,
) {
  require identical(fewer.axes, catalog.axes)
  require every variant in fewer.variants { catalog.variants.has(variant) }
  require catalog.is_nearest(wanted, chosen) and fewer.variants.has(chosen)

  claim fewer.is_nearest(wanted, chosen)
}

// `fewer` has the same axes, and some of the variants.
proof fn fewer_variants_allow_no_fewer_kinds(
  catalog: Catalog,
  fewer: Catalog,
  environment: [Qualifier],
) {
  require identical(fewer.axes, catalog.axes)
  require every variant in fewer.variants { catalog.variants.has(variant) }
  require catalog.understands(environment)

  claim fewer.understands(environment)

  prove every variant in fewer.variants { have_like_kinds(environment, variant.qualifiers) } by {
    valid_lists_have_like_kinds(catalog.axes, catalog.variants, environment, variant)
  }
}

spec fn Catalog.standing(self, targets: [Environment], variant: Variant) -> Standing {
  if @is_needed(targets, variant) { return :chosen }
  if @is_ever_narrowest(targets, variant) { :tied } else { :beaten }
}

spec fn Catalog.are_standings(self, targets: [Environment], standings: [Standing]) -> Bool {
  standings.size == @variants.size
    and every at, variant in @variants { standings[at] == @standing(targets, variant) }
}

proof fn choose_gives_the_nearest(catalog: Catalog, target: [Qualifier]) {
  claim if catalog.choose(target) returns choice {
    catalog.has_a_choice_if_served(target)
      and (if choice is some(chosen) { catalog.variants.has(chosen) })
      and every variant in catalog.variants {
        catalog.chooses(target, variant) == (choice?.name == variant.name)
      }
  }

  if catalog.choose(target) returns made {
    prove catalog.wanted_values(target) == catalog.values_of(target)
    prove every variant in catalog.variants {
      catalog.chooses(target, variant) == (made?.name == variant.name)
    } by {
      if made is some(chosen) and catalog.chooses(target, variant) {
        only_one_is_nearest(catalog, catalog.values_of(target), variant, chosen)
      }
    }
  }
}

// `plan` says what's needed in terms of `choose`. The proofs that build on a plan go by `is_needed`
// instead, and have to know that a target with a compatible variant has a nearest one.
proof fn the_needed_are_the_chosen(catalog: Catalog, targets: [Environment]) {
  require every target in targets { catalog.choose(target) returns _ }

  claim every target in targets { catalog.has_a_choice_if_served(target) } by {
    choose_gives_the_nearest(catalog, target)
  }

  claim every variant in catalog.variants {
    catalog.is_needed(targets, variant)
      == any target in targets { catalog.choose(target)?.name == variant.name }
  }

  prove every target in targets {
    every variant in catalog.variants {
      catalog.chooses(target, variant) == (catalog.choose(target)?.name == variant.name)
    }
  } by {
    choose_gives_the_nearest(catalog, target)
  }
}

proof fn standings_sort_the_names(
  catalog: Catalog,
  targets: [Environment],
  needed: [Text],
  unneeded: [Text],
  lost: [Text],
) {
  require every target in targets { catalog.choose(target) returns _ }
  require needed == catalog.names_where(variant => catalog.standing(targets, variant) == :chosen)
  require unneeded == catalog.names_where(variant => catalog.standing(targets, variant) != :chosen)
  require lost == catalog.names_where(variant => catalog.standing(targets, variant) == :tied)

  claim every name: Text {
    needed.has(name) == (any target in targets { catalog.choose(target)?.name == name })
      and unneeded.has(name)
        == (not needed.has(name) and any variant in catalog.variants { variant.name == name })
  }

  claim needed == catalog.all_names().filter(name => needed.has(name))
  claim unneeded == catalog.all_names().filter(name => not needed.has(name))
  claim lost == catalog.names_where(variant => {
    not needed.has(variant.name) and catalog.is_ever_narrowest(targets, variant)
  })

  the_needed_are_the_chosen(catalog, targets)
  prove every variant in catalog.variants {
    needed.has(variant.name) == catalog.is_needed(targets, variant)
  } by {
    a_name_stands_for_its_variant(
      catalog,
      variant,
      listed => catalog.standing(targets, listed) == :chosen,
    )
  }

  filtering_by_name(
    catalog.variants,
    variant => catalog.standing(targets, variant) == :chosen,
    name => needed.has(name),
  )
  filtering_by_name(
    catalog.variants,
    variant => catalog.standing(targets, variant) != :chosen,
    name => not needed.has(name),
  )
}
