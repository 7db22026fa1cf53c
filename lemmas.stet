// The terms and facts that only help the proofs along. No promise is made in these terms, so
// callers needn't read them. Those about trimming are in trimming_lemmas.stet.

part of variants

// --- Lists of positions and names ---
// The code works with variants' positions, and the promises with their names.

spec fn is_ascending(positions: [Size]) -> Bool {
  every i in 0..positions.size {
    every j in 0..i { positions[j] < positions[i] }
  }
}

// Whether these are the positions of just the variants that pass a test, in order.
spec fn selects(positions: [Size], variants: [Variant], passes: fn(Variant) -> Bool) -> Bool {
  is_ascending(positions)
    and (every at in positions { at < variants.size })
    and every at, variant in variants { positions.has(at) == passes(variant) }
}

// This goes by induction on `count`, the number of variants that have been looked at.
proof fn selecting_is_filtering(
  positions: [Size],
  variants: [Variant],
  count: Int,
  passes: fn(Variant) -> Bool,
) {
  require 0 <= count <= variants.size and selects(positions, variants[..count], passes)
  decreases count

  claim positions.map(at => variants[at].name)
    == variants[..count].filter(passes).map(variant => variant.name)

  if count > 0 {
    if passes(variants[count - 1]) {
      selecting_is_filtering(positions[..positions.size - 1], variants, count - 1, passes)
    } else {
      selecting_is_filtering(positions, variants, count - 1, passes)
    }
  }
}

proof fn filtering_by_name(
  variants: [Variant],
  passes: fn(Variant) -> Bool,
  is_listed: fn(Text) -> Bool,
) {
  require every variant in variants { passes(variant) == is_listed(variant.name) }

  claim variants.filter(passes).map(variant => variant.name)
    == variants.map(variant => variant.name).filter(is_listed)
}

proof fn filtering_keeps_names_distinct(variants: [Variant], passes: fn(Variant) -> Bool) {
  require are_distinct(variants.map(variant => variant.name))

  claim are_distinct(variants.filter(passes).map(variant => variant.name))
}

proof fn a_name_stands_for_its_variant(
  catalog: Catalog,
  variant: Variant,
  passes: fn(Variant) -> Bool,
) {
  require catalog.variants.has(variant)

  claim catalog.names_where(passes).has(variant.name) == passes(variant)
}

// --- The steps of a choice ---
// What holds after each round, and after the spans are compared.

// What holds after `count` rounds. Those in the stage tie so far, and beat every other variant
// that's compatible. It's only empty if none is.
spec fn Catalog.is_stage(self, wanted: [Value], count: Int, stage: [Size]) -> Bool {
  (every at in stage {
    at < @variants.size and @is_compatible(wanted, @variants[at])
  })
    and (if @serves(wanted) { stage.size > 0 })
    and every at in stage {
      every other, rival in @variants {
        if @is_compatible(wanted, rival) {
          if stage.has(other) {
            @ties(count, wanted, @variants[at], rival)
          } else {
            @beats(count, wanted, @variants[at], rival)
          }
        }
      }
    }
}

// Whether `kept` has just those contenders that are nearest on one axis.
spec fn Catalog.keeps_the_nearest(
  self,
  contenders: [Size],
  axis: Axis,
  wanted: Value,
  kept: [Size],
) -> Bool {
  (if contenders.size > 0 { kept.size > 0 }) and every at in kept {
    contenders.has(at) and at < @variants.size and every other, rival in @variants {
      if kept.has(other) {
        axis.offered(wanted, @variants[at]) == axis.offered(wanted, rival)
      } else if contenders.has(other) {
        axis.prefers(wanted, @variants[at], rival)
      } else {
        true
      }
    }
  }
}

// What holds once spans have been compared on `count` axes. Those that are kept have equal spans
// so far, and narrower than every other finalist.
spec fn Catalog.is_span_stage(self, finalists: [Size], count: Int, kept: [Size]) -> Bool {
  (if finalists.size > 0 { kept.size > 0 }) and every at in kept {
    finalists.has(at) and at < @variants.size and every other, rival in @variants {
      if kept.has(other) {
        @have_equal_spans(count, @variants[at], rival)
      } else if finalists.has(other) {
        @is_narrower(count, @variants[at], rival)
      } else {
        true
      }
    }
  }
}

proof fn a_round_makes_the_next_stage(
  catalog: Catalog,
  wanted: [Value],
  rank: Size,
  contenders: [Size],
  kept: [Size],
) {
  require wanted.size == catalog.axes.size and rank < catalog.axes.size
  require catalog.is_stage(wanted, rank, contenders)
  require catalog.keeps_the_nearest(contenders, catalog.axes[rank], wanted[rank], kept)

  claim catalog.is_stage(wanted, rank + 1, kept)
}

proof fn a_stage_holds_the_leaders(catalog: Catalog, wanted: [Value], count: Int, stage: [Size]) {
  require catalog.is_stage(wanted, count, stage)

  claim every at, variant in catalog.variants {
    stage.has(at) == catalog.leads(count, wanted, variant)
  }
}

proof fn the_last_stage_holds_the_narrowest(
  catalog: Catalog,
  wanted: [Value],
  finalists: [Size],
  kept: [Size],
) {
  require catalog.is_stage(wanted, catalog.axes.size, finalists)
  require catalog.is_span_stage(finalists, catalog.axes.size, kept)

  claim every at, variant in catalog.variants {
    kept.has(at) == catalog.is_narrowest(wanted, variant)
  }

  a_stage_holds_the_leaders(catalog, wanted, catalog.axes.size, finalists)
}

// --- The nearest variant ---
// There's only one, and it's the one that `choose` gives.

spec fn Catalog.has_a_choice_if_served(self, environment: [Qualifier]) -> Bool {
  if @serves(@values_of(environment)) {
    any variant in @variants { @chooses(environment, variant) }
  }
}

proof fn one_of_two_fits_better(catalog: Catalog, wanted: [Value], a: Variant, b: Variant) {
  require catalog.is_compatible(wanted, a) and catalog.is_compatible(wanted, b)

  spec count = catalog.axes.size
  claim catalog.ties(count, wanted, a, b)
    or catalog.beats(count, wanted, a, b)
    or catalog.beats(count, wanted, b, a)

  if range_list(0, count).find_where(rank => {
    catalog.axes[rank].offered(wanted[rank], a) != catalog.axes[rank].offered(wanted[rank], b)
  }) is some(rank) {
    prove catalog.ties(rank, wanted, a, b) and catalog.ties(rank, wanted, b, a)
  }
}

proof fn one_of_two_wins_a_tie(catalog: Catalog, a: Variant, b: Variant) {
  claim catalog.wins_tie(a, b) or catalog.wins_tie(b, a)

  if catalog.axes.find_where(axis => axis.stated_span(a) != axis.stated_span(b)) is some(rank) {
    prove catalog.have_equal_spans(rank, a, b) and catalog.have_equal_spans(rank, b, a)
  }
}

proof fn only_one_is_nearest(catalog: Catalog, wanted: [Value], a: Variant, b: Variant) {
  require catalog.is_nearest(wanted, a) and catalog.is_nearest(wanted, b)

  claim a == b

  prove every rank, axis in catalog.axes {
    not (axis.prefers(wanted[rank], a, b) and axis.prefers(wanted[rank], b, a))
      and not axis.prefers(wanted[rank], a, a)
      and not axis.prefers(wanted[rank], b, b)
  }
}

proof fn the_nearest_always_leads(catalog: Catalog, wanted: [Value], count: Int, chosen: Variant) {
  require catalog.is_nearest(wanted, chosen)

  claim catalog.leads(count, wanted, chosen)
}

proof fn the_nearest_is_narrowest(catalog: Catalog, wanted: [Value], chosen: Variant) {
  require catalog.is_nearest(wanted, chosen)

  claim catalog.is_narrowest(wanted, chosen)
}

proof fn the_narrowest_match_the_choice(
  catalog: Catalog,
  environment: [Qualifier],
  variant: Variant,
) {
  require catalog.variants.has(variant) and catalog.has_a_choice_if_served(environment)

  spec count = catalog.axes.size
  spec wanted = catalog.values_of(environment)
  claim catalog.is_narrowest(wanted, variant) == any chosen in catalog.variants {
    catalog.chooses(environment, chosen)
      and catalog.ties(count, wanted, variant, chosen)
      and catalog.have_equal_spans(count, variant, chosen)
  }

  prove every chosen in catalog.variants {
    if catalog.is_nearest(wanted, chosen) {
      catalog.is_narrowest(wanted, variant)
        == (catalog.ties(count, wanted, variant, chosen)
          and catalog.have_equal_spans(count, variant, chosen))
    }
  } by {
    the_nearest_is_narrowest(catalog, wanted, chosen)
  }
}

proof fn choose_gives_the_nearest(catalog: Catalog, target: [Qualifier]) {
  claim if catalog.choose(target) returns choice {
    catalog.has_a_choice_if_served(target)
      and (if choice is some(chosen) { catalog.variants.has(chosen) })
      and every variant in catalog.variants {
        catalog.chooses(target, variant) == (choice?.name == variant.name)
      }
  }

  if catalog.choose(target) returns made {
    prove catalog.wanted_values(target) == catalog.values_of(target)
    prove every variant in catalog.variants {
      catalog.chooses(target, variant) == (made?.name == variant.name)
    } by {
      if made is some(chosen) and catalog.chooses(target, variant) {
        only_one_is_nearest(catalog, catalog.values_of(target), variant, chosen)
      }
    }
  }
}

// --- Explanations ---
// Where an explanation shows each variant.

// The round in which a compatible variant drops out, if that's one of the first `count`.
spec fn Catalog.losing_round(self, count: Int, wanted: [Value], variant: Variant) -> Int {
  claim if @is_compatible(wanted, variant) and not @leads(count, wanted, variant) {
    0 <= result < count
      and @leads(result, wanted, variant)
      and not @leads(result + 1, wanted, variant)
  }

  if count <= 0 or @leads(count - 1, wanted, variant) { return count - 1 }
  @losing_round(count - 1, wanted, variant)
}

proof fn the_compatible_are_not_blamed(catalog: Catalog, wanted: [Value], variant: Variant) {
  require catalog.variants.has(variant) and catalog.is_compatible(wanted, variant)

  claim every rejection in catalog.variants.filter_map(other => catalog.blame(wanted, other)) {
    rejection.variant != variant.name
  }
}

proof fn a_round_names_its_variants(
  catalog: Catalog,
  wanted: [Value],
  rank: Int,
  round: Round,
  variant: Variant,
) {
  require catalog.is_round(wanted, rank, round) and catalog.variants.has(variant)

  claim round.kept.has(variant.name) == catalog.leads(rank + 1, wanted, variant)
  claim round.dropped.has(variant.name)
    == (catalog.leads(rank, wanted, variant) and not catalog.leads(rank + 1, wanted, variant))
}

proof fn a_tiebreak_names_its_variants(
  catalog: Catalog,
  wanted: [Value],
  tiebreak: Tiebreak,
  variant: Variant,
) {
  require catalog.is_tiebreak(wanted, tiebreak) and catalog.variants.has(variant)

  claim tiebreak.kept.has(variant.name) == catalog.is_narrowest(wanted, variant)
  claim tiebreak.dropped.has(variant.name) == catalog.loses_by_span(wanted, variant)
}

proof fn an_explanation_names_its_ties(
  catalog: Catalog,
  environment: [Qualifier],
  variant: Variant,
) {
  require catalog.variants.has(variant) and not catalog.chooses(environment, variant)

  claim if catalog.choose(environment) returns _ and catalog.explain(environment) returns shown {
    shown.tied.has(variant.name) == catalog.is_narrowest(catalog.values_of(environment), variant)
  }

  if catalog.choose(environment) returns choice and catalog.explain(environment) returns given {
    wanted = catalog.wanted_values(environment)
    prove wanted == catalog.values_of(environment)
    prove choice?.name != variant.name
    a_name_stands_for_its_variant(catalog, variant, listed => {
      catalog.is_narrowest(wanted, listed) and listed.name != given.chosen
    })
  }
}

// --- Plans ---
// How the variants' standings give a plan's lists.

spec fn Catalog.standing(self, targets: [Environment], variant: Variant) -> Standing {
  if @is_needed(targets, variant) { return :chosen }
  if @is_ever_narrowest(targets, variant) { :tied } else { :beaten }
}

spec fn Catalog.are_standings(self, targets: [Environment], standings: [Standing]) -> Bool {
  standings.size == @variants.size
    and every at, variant in @variants { standings[at] == @standing(targets, variant) }
}

// `plan` says what's needed in terms of `choose`. The proofs that build on a plan go by `is_needed`
// instead, and have to know that a target with a compatible variant has a nearest one.
proof fn the_needed_are_the_chosen(catalog: Catalog, targets: [Environment]) {
  require every target in targets { catalog.choose(target) returns _ }

  claim every target in targets { catalog.has_a_choice_if_served(target) } by {
    choose_gives_the_nearest(catalog, target)
  }

  claim every variant in catalog.variants {
    catalog.is_needed(targets, variant)
      == any target in targets { catalog.choose(target)?.name == variant.name }
  }
}

proof fn standings_sort_the_names(
  catalog: Catalog,
  targets: [Environment],
  needed: [Text],
  unneeded: [Text],
  lost: [Text],
) {
  require every target in targets { catalog.choose(target) returns _ }
  require needed == catalog.names_where(variant => catalog.standing(targets, variant) == :chosen)
  require unneeded == catalog.names_where(variant => catalog.standing(targets, variant) != :chosen)
  require lost == catalog.names_where(variant => catalog.standing(targets, variant) == :tied)

  claim every name: Text {
    needed.has(name) == (any target in targets { catalog.choose(target)?.name == name })
      and unneeded.has(name)
        == (not needed.has(name) and any variant in catalog.variants { variant.name == name })
  }

  claim needed == catalog.all_names().filter(name => needed.has(name))
  claim unneeded == catalog.all_names().filter(name => not needed.has(name))
  claim lost == catalog.names_where(variant => {
    not needed.has(variant.name) and catalog.is_ever_narrowest(targets, variant)
  })

  the_needed_are_the_chosen(catalog, targets)
  prove every variant in catalog.variants {
    needed.has(variant.name) == catalog.is_needed(targets, variant)
  } by {
    a_name_stands_for_its_variant(
      catalog,
      variant,
      listed => catalog.standing(targets, listed) == :chosen,
    )
  }

  filtering_by_name(
    catalog.variants,
    variant => catalog.standing(targets, variant) == :chosen,
    name => needed.has(name),
  )
  filtering_by_name(
    catalog.variants,
    variant => catalog.standing(targets, variant) != :chosen,
    name => not needed.has(name),
  )
}

// --- Fewer variants ---
// A smaller catalog accepts the same environments, and keeps a choice that it still has.

proof fn valid_lists_have_like_kinds(
  axes: [Axis],
  variants: [Variant],
  environment: [Qualifier],
  variant: Variant,
) {
  require variants.has(variant) and are_valid(axes, variants, variant.qualifiers)

  claim if are_valid(axes, variants, environment) {
    have_like_kinds(environment, variant.qualifiers)
  }
}

// `fewer` has the same axes, and some of the variants.
proof fn fewer_variants_allow_no_fewer_kinds(
  catalog: Catalog,
  fewer: Catalog,
  environment: [Qualifier],
) {
  require identical(fewer.axes, catalog.axes)
  require every variant in fewer.variants { catalog.variants.has(variant) }
  require catalog.understands(environment)

  claim fewer.understands(environment)

  prove every variant in fewer.variants { have_like_kinds(environment, variant.qualifiers) } by {
    valid_lists_have_like_kinds(catalog.axes, catalog.variants, environment, variant)
  }
}

proof fn the_nearest_of_all_is_nearest_of_fewer(
  catalog: Catalog,
  fewer: Catalog,
  wanted: [Value],
  chosen: Variant,
) {
  require identical(fewer.axes, catalog.axes)
  require every variant in fewer.variants { catalog.variants.has(variant) }
  require catalog.is_nearest(wanted, chosen) and fewer.variants.has(chosen)

  claim fewer.is_nearest(wanted, chosen)
}
