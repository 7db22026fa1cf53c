// Works out which variants a set of target environments would use.

part of variants

// Each variant's name is in just one of the first two lists, in the catalog's order.
pub data Plan {
  needed: List<Text>,
  unneeded: List<Text>,
  // The targets that no variant is compatible with.
  unserved: List<Environment>,
  // The unneeded variants that tied with some target's choice, in the catalog's order. They may
  // differ from it in a way that no axis covers, such as their format.
  lost_by_name: List<Text> = [],
}

// The position counts from 0.
pub data BadTarget { position: Size, flaw: Flaw }

pub BadTarget is Shown {
  fn text(self) -> Text { "in the target at position {@position}, {@flaw}" }
}

// A plan for no targets would call every variant unneeded.
pub data NoTargets {}

pub NoTargets is Shown {
  fn text(self) -> Text { "a plan needs at least one target" }
}

// A variant is needed if it's the choice of at least one target. The plan says nothing about an
// environment that isn't listed, which may have chosen an unneeded variant.
pub fn Catalog.plan(self, targets: [Environment]) -> Plan fails BadTarget | NoTargets {
  claim never panics
  claim terminates
  claim succeeds == (targets.size > 0 and every target in targets { @understands(target) })
  claim (fails NoTargets) == (targets.size == 0)
  claim if fails BadTarget { position, flaw } {
    position < targets.size
      and has_flaw(@axes, @variants, targets[position], flaw)
      and every earlier in targets[..position] { @understands(earlier) }
  }

  claim if succeeds {
    every name: Text {
      result.needed.has(name) == (any target in targets { @choose(target)?.name == name })
        and result.unneeded.has(name)
          == (not result.needed.has(name) and any variant in @variants { variant.name == name })
    }
  }

  claim if succeeds {
    every variant in @variants {
      result.needed.has(variant.name) == @is_needed(targets, variant)
    }
  }

  claim if succeeds {
    every target in targets { @has_a_choice_if_served(target) }
  }

  // The names keep the catalog's order, and none is repeated.
  claim if succeeds {
    result.needed == @all_names().filter(name => result.needed.has(name))
      and result.unneeded == @all_names().filter(name => not result.needed.has(name))
  }

  claim if succeeds {
    result.unserved == targets.filter(target => @choose(target) is none)
  }

  claim if succeeds {
    result.lost_by_name == @names_where(variant => {
      not result.needed.has(variant.name) and @is_ever_narrowest(targets, variant)
    })
  }

  if targets.is_empty() { fail NoTargets {} }

  var chosen = Set<Text>(), unserved = List<Environment>()
  var is_ever_best = List.filled(@variants.size, false)
  for position, target in targets {
    invariant every name: Text {
      chosen.has(name) == any done in targets[..position] { @choose(done)?.name == name }
    }

    invariant every name: Text {
      if chosen.has(name) { @all_names().has(name) }
    }

    invariant every done in targets[..position] { @has_a_choice_if_served(done) }
    invariant every variant in @variants {
      chosen.has(variant.name) == @is_needed(targets[..position], variant)
    }

    invariant is_ever_best.size == @variants.size
    invariant every at, variant in @variants {
      is_ever_best[at] == @is_ever_narrowest(targets[..position], variant)
    }

    wanted = @wanted_values(target) catch flaw { fail BadTarget { position, flaw } }
    prove wanted == @values_of(target)
    best = @left_before_names(wanted)
    mark(edit is_ever_best, best)

    winner = @first_by_name(best)
    spec choice = @choose(target)
    prove if winner is some(at) { choice == @variants[at] } else { choice is none }
    prove every variant in @variants {
      @chooses(target, variant) == (choice?.name == variant.name)
    } by {
      if choice is some(nearest) and @chooses(target, variant) {
        only_one_is_nearest(self, @values_of(target), variant, nearest)
      }
    }

    if winner is some(at) { chosen.add(@variants[at].name) } else { unserved.push(target) }
  }

  names = @variants.map(variant => variant.name)
  positions: List<Size> = List.filled_by(names.size, at => at)
  lost = positions.filter(at => is_ever_best[at] and not chosen.has(names[at]))
  needed = names.filter(name => chosen.has(name))
  proof selecting_is_filtering(lost, @variants, @variants.size, variant => {
    not needed.has(variant.name) and @is_ever_narrowest(targets, variant)
  })

  Plan {
    needed,
    unneeded: names.filter(name => not chosen.has(name)),
    unserved,
    lost_by_name: @names(lost),
  }
}

fn mark(edit is_marked: List<Bool>, positions: [Size]) {
  proved require every at in positions { at < is_marked.size }

  claim is_marked.size == old is_marked.size
  claim every at, was_marked in old is_marked { is_marked[at] == (was_marked or positions.has(at)) }

  for at in positions { is_marked[at] = true }
}

// The first of the names to remove that isn't in the catalog.
pub data UnknownVariant { name: Text }

pub UnknownVariant is Shown {
  fn text(self) -> Text { "there's no variant named {quoting.name(@name)}" }
}

// The same catalog, less the variants that have these names. A name may be given twice.
pub fn Catalog.without(self, names: [Text]) -> Catalog fails UnknownVariant {
  claim never panics
  claim terminates

  // Nobody goes on serving a file that they think they've withdrawn.
  claim succeeds == every name in names { @all_names().has(name) }
  claim if succeeds {
    every name in names { not result.all_names().has(name) }
  }

  claim if fails UnknownVariant(unknown) {
    names.find_where(name => not @all_names().has(name)) is some(at) and unknown.name == names[at]
  }

  claim if succeeds {
    identical(result.axes, @axes)
      and result.variants == @variants.filter(variant => not names.has(variant.name))
  }

  claim if succeeds {
    every variant: Variant {
      result.variants.has(variant) == (@variants.has(variant) and not names.has(variant.name))
    }
  }

  known = Set.of(@variants.map(variant => variant.name))
  if names.first_where(name => not known.has(name)) is some(name) { fail UnknownVariant { name } }

  removed = Set.of(names)
  variants = @variants.filter(variant => not removed.has(variant.name))

  // Without this step, the proof that the names are still distinct takes most of a minute.
  proof filtering_keeps_names_distinct(@variants, variant => not removed.has(variant.name))
  kinds = kinds_of(@axes, variants)
  Catalog { axes: @axes, variants, kinds }
}

// Removing any variants but the chosen one leaves the choice as it was.
pub proof fn only_the_chosen_variant_matters(
  catalog: Catalog,
  names: [Text],
  environment: [Qualifier],
) {
  require catalog.understands(environment)
  require every name in names { catalog.all_names().has(name) }
  require if catalog.choose(environment) is some(chosen) { not names.has(chosen.name) }

  claim catalog.without(names).choose(environment) == catalog.choose(environment)

  smaller = catalog.without(names)
  fewer_variants_take_no_fewer_kinds(catalog, smaller, environment)
  wanted = catalog.values_of(environment)
  prove catalog.wanted_values(environment) == wanted
  prove smaller.wanted_values(environment) == wanted
  if catalog.choose(environment) is some(before) {
    prove smaller.is_nearest(wanted, before)
    if smaller.choose(environment) is some(after) {
      only_one_is_nearest(smaller, wanted, before, after)
    }
  }
}

// Nobody deletes a file without being told that it fits some target just as well as the one that's
// chosen, and is just as narrow. Nor are they told so of any other.
pub proof fn a_loss_by_name_is_never_hidden(
  catalog: Catalog,
  targets: [Environment],
  variant: Variant,
) {
  require catalog.variants.has(variant)

  spec count = catalog.axes.size
  claim if catalog.plan(targets) returns plan {
    plan.lost_by_name.has(variant.name)
      == (plan.unneeded.has(variant.name) and any target in targets {
        any chosen in catalog.variants {
          catalog.chooses(target, chosen)
            and catalog.ties(count, catalog.values_of(target), variant, chosen)
            and catalog.have_equal_spans(count, variant, chosen)
        }
      })
  }

  if catalog.plan(targets) returns made {
    a_name_stands_for_its_variant(catalog, variant, listed => {
      not made.needed.has(listed.name) and catalog.is_ever_narrowest(targets, listed)
    })

    prove every target in targets {
      catalog.is_narrowest(catalog.values_of(target), variant) == any chosen in catalog.variants {
        catalog.chooses(target, chosen)
          and catalog.ties(count, catalog.values_of(target), variant, chosen)
          and catalog.have_equal_spans(count, variant, chosen)
      }
    } by {
      the_narrowest_match_the_choice(catalog, target, variant)
    }
  }
}

// A plan tells of just the ties that its targets' explanations show.
pub proof fn a_plan_agrees_with_the_explanations(
  catalog: Catalog,
  targets: [Environment],
  name: Text,
) {
  // Once the plan has accepted a target, these can only fail to return if memory runs out.
  claim if catalog.plan(targets) returns plan and every target in targets {
    catalog.choose(target) returns _ and catalog.explain(target) returns _
  } {
    plan.lost_by_name.has(name)
      == (plan.unneeded.has(name)
        and any target in targets { catalog.explain(target).tied.has(name) })
  }

  if catalog.plan(targets) returns made
      and catalog.variants.first_where(listed => listed.name == name) is some(variant) {
    a_name_stands_for_its_variant(catalog, variant, listed => {
      not made.needed.has(listed.name) and catalog.is_ever_narrowest(targets, listed)
    })

    prove every target in targets {
      if catalog.choose(target) returns _
          and catalog.explain(target) returns shown
          and not made.needed.has(name) {
        shown.tied.has(name) == catalog.is_narrowest(catalog.values_of(target), variant)
      }
    } by {
      an_explanation_names_its_ties(catalog, target, variant)
    }
  }
}

// No variant is passed over, or called unneeded, because a number was compared with a label. This
// looks at every qualifier under every policy, and doesn't go by which variant sets a kind.
pub proof fn no_number_meets_a_label(
  catalog: Catalog,
  environment: Environment,
  targets: [Environment],
  variant: Variant,
) {
  require catalog.variants.has(variant)

  spec is_like_for_like = have_like_kinds(environment, variant.qualifiers)
  claim if catalog.choose(environment) returns _ { is_like_for_like }
  claim if catalog.choose_with_settings(environment) returns _ { is_like_for_like }
  claim if catalog.explain(environment) returns _ { is_like_for_like }
  claim if catalog.plan(targets) returns _ and targets.has(environment) { is_like_for_like }

  valid_lists_have_like_kinds(catalog.axes, catalog.variants, environment, variant)
}
