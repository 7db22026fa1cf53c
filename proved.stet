// The laws: every promise that compares several calls, or that words a harm from the user's side.
// What a single call returns is claimed at the top of its function. "Rule N" is a rule of NOTES.md.

part of variants

// --- One axis ---
// The last three hold whatever `accepts` and `prefers` say, so a slip that's made both there and in
// the code can't hide from them.

// Of all that a value covers, it offers the one that the policy would try first. So if the policy
// refuses that one, it refuses them all.
pub proof fn a_range_offers_its_best(policy: Policy, wanted: Value, value: Value, other: Value) {
  require wanted is not :range(_, _)

  claim if value.covers(other) and policy.accepts(wanted, other) {
    offer_of(wanted, value) is some(offer)
      and value.covers(offer)
      and policy.accepts(wanted, offer)
      and (offer == other or policy.prefers(wanted, offer, other))
  }
}

// Nobody gets a stand-in when the value that they wanted is there.
pub proof fn the_wanted_value_is_never_passed_over(policy: Policy, wanted: Value, other: Value?) {
  require offer_of(wanted, other) != wanted

  claim policy.misfit(wanted, wanted) is some(best)
    and (if policy.misfit(wanted, other) is some(rival) { best < rival })
}

// Nor when a range covers it.
pub proof fn a_covered_number_fits_perfectly(policy: Policy, wanted: Int, low: Int, high: Int) {
  require low <= wanted <= high

  claim policy.misfit(:number(wanted), Value.range(low, high))
    == policy.misfit(:number(wanted), Value.number(wanted))
}

// Nobody who wants 24 gets 64 when there's a 32, or 8 when there's a 16.
pub proof fn a_search_never_skips_a_number(policy: Policy, wanted: Int, near: Int, far: Int) {
  require wanted < near < far or far < near < wanted

  claim if policy.misfit(:number(wanted), Value.number(far)) is some(worse) {
    policy.misfit(:number(wanted), Value.number(near)) is some(better) and better < worse
  }
}

// --- The choice and its settings ---

// Rule 2: being narrower never beats a better fit. However wide a rival is, if it ties on the
// higher axes, then nothing that it covers on the next is nearer than what the chosen variant
// offers.
pub proof fn a_better_fit_never_loses(
  catalog: Catalog,
  environment: [Qualifier],
  rival: Variant,
  rank: Size,
  other: Value,
) {
  require catalog.understands(environment) and catalog.variants.has(rival)
  require rank < catalog.axes.size

  spec wanted = catalog.wanted_values(environment)
  spec axis = catalog.axes[rank]
  claim if catalog.choose(environment) is some(chosen)
      and catalog.is_compatible(wanted, rival)
      and catalog.ties(rank, wanted, chosen, rival)
      and stated(rival.qualifiers, axis) is some(value)
      and value.covers(other)
      and axis.policy.accepts(wanted[rank], other) {
    not axis.policy.prefers(wanted[rank], other, axis.offered(wanted[rank], chosen))
  }
}

// Rule 3: no variant is passed over, or called unneeded, because a number was compared with a
// label. This looks at every qualifier under every policy, and doesn't go by which variant sets a
// kind.
pub proof fn no_number_meets_a_label(
  catalog: Catalog,
  environment: Environment,
  targets: [Environment],
  variant: Variant,
) {
  require catalog.variants.has(variant)

  spec is_like_for_like = have_like_kinds(environment, variant.qualifiers)
  claim if catalog.choose(environment) returns _ { is_like_for_like }
  claim if catalog.choose_with_settings(environment) returns _ { is_like_for_like }
  claim if catalog.explain(environment) returns _ { is_like_for_like }
  claim if catalog.plan(targets) returns _ and targets.has(environment) { is_like_for_like }

  valid_lists_have_like_kinds(catalog.axes, catalog.variants, environment, variant)
}

// Rule 4: the renderer is never told to use a value that the variant lacks, that the policy rules
// out, or that's further off than it has to be. This doesn't go by what a range is said to offer.
pub proof fn a_setting_is_the_best_that_is_covered(
  catalog: Catalog,
  environment: [Qualifier],
  setting: Qualifier,
  other: Value,
) {
  claim if catalog.choose_with_settings(environment) returns some(choice)
      and choice.settings.has(setting) {
    any axis in catalog.axes {
      axis.name == setting.axis
        and stated(environment, axis) is some(wanted)
        and stated(choice.variant.qualifiers, axis) is some(value)
        and value.covers(setting.value)
        and axis.policy.accepts(wanted, setting.value)
        and if value.covers(other) and axis.policy.accepts(wanted, other) {
          other == setting.value or axis.policy.prefers(wanted, setting.value, other)
        }
    }
  }
}

// --- The explanation ---

// Rule 5: nobody is given a variant, and then told that it was ruled out.
pub proof fn the_choice_is_never_ruled_out(catalog: Catalog, environment: [Qualifier]) {
  claim if catalog.explain(environment) returns shown
      and catalog.choose(environment) returns some(chosen) {
    (every rejection in shown.incompatible { rejection.variant != chosen.name })
      and (every round in shown.rounds {
        round.kept.has(chosen.name) and not round.dropped.has(chosen.name)
      })
      and if shown.narrowest is some(tiebreak) {
        tiebreak.kept.has(chosen.name) and not tiebreak.dropped.has(chosen.name)
      }
  }

  if catalog.explain(environment) returns shown
      and catalog.choose(environment) returns some(chosen) {
    wanted = catalog.wanted_values(environment)
    the_compatible_are_not_blamed(catalog, wanted, chosen)
    prove every rank, round in shown.rounds {
      round.kept.has(chosen.name) and not round.dropped.has(chosen.name)
    } by {
      the_nearest_always_leads(catalog, wanted, rank + 1, chosen)
      a_round_names_its_variants(catalog, wanted, rank, round, chosen)
    }

    if shown.narrowest is some(tiebreak) {
      a_tiebreak_names_its_variants(catalog, wanted, tiebreak, chosen)
    }
  }
}

// Rule 5: whoever asks why a variant wasn't chosen finds an answer.
pub proof fn no_variant_vanishes(catalog: Catalog, environment: [Qualifier], variant: Variant) {
  require catalog.variants.has(variant)

  claim if catalog.explain(environment) returns shown and shown.chosen != variant.name {
    (any rejection in shown.incompatible { rejection.variant == variant.name })
      or (any round in shown.rounds { round.dropped.has(variant.name) })
      or (shown.narrowest is some(tiebreak) and tiebreak.dropped.has(variant.name))
      or shown.tied.has(variant.name)
  }

  if catalog.explain(environment) returns shown and shown.chosen != variant.name {
    wanted = catalog.wanted_values(environment)

    // A variant that's neither rejected nor a finalist has to have lost some round.
    if catalog.blame(wanted, variant) is none
        and not catalog.leads(catalog.axes.size, wanted, variant) {
      rank = catalog.losing_round(catalog.axes.size, wanted, variant)
      a_round_names_its_variants(catalog, wanted, rank, shown.rounds[rank], variant)
    }

    // A finalist is either tied, or loses by its spans.
    prove if catalog.is_narrowest(wanted, variant) { shown.tied.has(variant.name) }
    if shown.narrowest is some(tiebreak) {
      a_tiebreak_names_its_variants(catalog, wanted, tiebreak, variant)
    }
  }
}

// --- The plan ---

// Rule 8: nobody deletes a file without being told that it fits some target just as well as the one
// that's chosen, and is just as narrow. Nor are they told so of any other.
pub proof fn a_loss_by_name_is_never_hidden(
  catalog: Catalog,
  targets: [Environment],
  variant: Variant,
) {
  require catalog.variants.has(variant)

  spec count = catalog.axes.size
  claim if catalog.plan(targets) returns plan {
    plan.lost_by_name.has(variant.name)
      == (plan.unneeded.has(variant.name) and any target in targets {
        any chosen in catalog.variants {
          catalog.chooses(target, chosen)
            and catalog.ties(count, catalog.values_of(target), variant, chosen)
            and catalog.have_equal_spans(count, variant, chosen)
        }
      })
  }

  if catalog.plan(targets) returns made {
    the_needed_are_the_chosen(catalog, targets)
    a_name_stands_for_its_variant(catalog, variant, listed => {
      not made.needed.has(listed.name) and catalog.is_ever_narrowest(targets, listed)
    })

    prove every target in targets {
      catalog.is_narrowest(catalog.values_of(target), variant) == any chosen in catalog.variants {
        catalog.chooses(target, chosen)
          and catalog.ties(count, catalog.values_of(target), variant, chosen)
          and catalog.have_equal_spans(count, variant, chosen)
      }
    } by {
      the_narrowest_match_the_choice(catalog, target, variant)
    }
  }
}

// Rule 8: a plan tells of just the ties that its targets' explanations show.
pub proof fn a_plan_agrees_with_the_explanations(
  catalog: Catalog,
  targets: [Environment],
  name: Text,
) {
  // Once the plan has accepted a target, these can only fail to return if memory runs out.
  claim if catalog.plan(targets) returns plan and every target in targets {
    catalog.choose(target) returns _ and catalog.explain(target) returns _
  } {
    plan.lost_by_name.has(name)
      == (plan.unneeded.has(name)
        and any target in targets { catalog.explain(target).tied.has(name) })
  }

  if catalog.plan(targets) returns made
      and catalog.variants.first_where(listed => listed.name == name) is some(variant) {
    the_needed_are_the_chosen(catalog, targets)
    a_name_stands_for_its_variant(catalog, variant, listed => {
      not made.needed.has(listed.name) and catalog.is_ever_narrowest(targets, listed)
    })

    prove every target in targets {
      if catalog.choose(target) returns _
          and catalog.explain(target) returns shown
          and not made.needed.has(name) {
        shown.tied.has(name) == catalog.is_narrowest(catalog.values_of(target), variant)
      }
    } by {
      an_explanation_names_its_ties(catalog, target, variant)
    }
  }
}

// --- Removing variants ---

// Removing any variants but the chosen one leaves the choice as it was.
pub proof fn only_the_chosen_variant_matters(
  catalog: Catalog,
  names: [Text],
  environment: [Qualifier],
) {
  require catalog.understands(environment)
  require every name in names { catalog.all_names().has(name) }
  require if catalog.choose(environment) is some(chosen) { not names.has(chosen.name) }

  claim catalog.without(names).choose(environment) == catalog.choose(environment)

  smaller = catalog.without(names)
  fewer_variants_allow_no_fewer_kinds(catalog, smaller, environment)
  wanted = catalog.values_of(environment)
  prove catalog.wanted_values(environment) == wanted
  prove smaller.wanted_values(environment) == wanted
  if catalog.choose(environment) is some(before) {
    prove smaller.is_nearest(wanted, before)
    if smaller.choose(environment) is some(after) {
      only_one_is_nearest(smaller, wanted, before, after)
    }
  }
}

// Rule 10: removing the variants reported as unneeded changes no target environment's choice or
// settings.
pub proof fn unneeded_variants_can_go(
  catalog: Catalog,
  targets: [Environment],
  target: Environment,
) {
  require targets.has(target)

  claim if catalog.plan(targets) returns plan {
    catalog.without(plan.unneeded).choose(target) == catalog.choose(target)
      and catalog.without(plan.unneeded).choose_with_settings(target)
        == catalog.choose_with_settings(target)
  }

  if catalog.plan(targets) returns made {
    only_the_chosen_variant_matters(catalog, made.unneeded, target)
  }
}

// It makes no difference to a catalog how it was made.
pub proof fn only_axes_and_variants_matter(a: Catalog, b: Catalog) {
  require identical(a.axes, b.axes) and a.variants == b.variants

  claim a == b

  prove every rank, axis in a.axes { a.kinds[rank] == b.kinds[rank] } by {
    prove axis.allows_kind_of(a.variants, :number(0)) == axis.allows_kind_of(b.variants, :number(0))
    prove axis.allows_kind_of(a.variants, :label("")) == axis.allows_kind_of(b.variants, :label(""))
  }
}

// A smaller catalog remembers nothing of the variants that were removed, such as their kinds.
pub proof fn a_smaller_catalog_is_as_new(catalog: Catalog, names: [Text]) {
  claim if catalog.without(names) returns smaller {
    smaller == Catalog(catalog.axes, smaller.variants)
  }

  if catalog.without(names) returns rest and Catalog(catalog.axes, rest.variants) returns afresh {
    only_axes_and_variants_matter(rest, afresh)
  }
}

// --- Trimming ---
// The two for rule 11 don't go by how a range is said to be trimmed.

// Rule 10: the app can use the trimmed catalog in place of the full one.
pub proof fn trimming_changes_no_choice(
  catalog: Catalog,
  targets: [Environment],
  target: Environment,
) {
  require targets.has(target)

  claim if catalog.trimmed(targets) returns shipped {
    shipped.choose(target)?.name == catalog.choose(target)?.name
      and shipped.choose_with_settings(target)?.settings
        == catalog.choose_with_settings(target)?.settings
  }

  if catalog.trimmed(targets) returns trimmed {
    alike_answers_are_the_same(catalog, trimmed, target)
  }
}

// Rule 11: no font is said to have a weight that it never had.
pub proof fn trimming_covers_nothing_new(
  catalog: Catalog,
  targets: [Environment],
  before: Variant,
  after: Variant,
  axis: Axis,
  value: Value,
) {
  require catalog.variants.has(before) and after.name == before.name

  claim if catalog.trimmed(targets) returns shipped
      and shipped.variants.has(after)
      and after.covers(axis, value) {
    before.covers(axis, value)
  }

  if catalog.trimmed(targets) returns trimmed and trimmed.variants.has(after) {
    a_part_has_the_same_axes(after, before, axis)
  }
}

// Rule 11: no font loses a weight that a target is drawn at.
pub proof fn trimming_loses_no_setting(
  catalog: Catalog,
  targets: [Environment],
  target: Environment,
  after: Variant,
  axis: Axis,
  setting: Qualifier,
) {
  require targets.has(target) and catalog.axes.has(axis) and setting.axis == axis.name

  claim if catalog.trimmed(targets) returns shipped
      and shipped.variants.has(after)
      and catalog.choose_with_settings(target) returns some(choice)
      and choice.variant.name == after.name
      and choice.settings.has(setting) {
    after.covers(axis, setting.value)
  }

  if catalog.trimmed(targets) returns trimmed
      and trimmed.variants.has(after)
      and catalog.choose_with_settings(target) returns some(made)
      and made.variant.name == after.name
      and made.settings.has(setting) {
    prove catalog.wanted_values(target) == catalog.values_of(target)
    a_part_covers_the_setting(catalog, trimmed, target, made.variant, after, setting, axis)
  }
}

// A trimmed catalog is an ordinary one, and remembers nothing of the ranges that it was cut from.
pub proof fn a_trimmed_catalog_is_as_new(catalog: Catalog, targets: [Environment]) {
  claim if catalog.trimmed(targets) returns shipped {
    shipped == Catalog(catalog.axes, shipped.variants)
  }

  if catalog.trimmed(targets) returns trimmed
      and Catalog(catalog.axes, trimmed.variants) returns afresh {
    only_axes_and_variants_matter(trimmed, afresh)
  }
}
