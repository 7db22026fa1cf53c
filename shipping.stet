// Works out which variants a set of target environments would use.

part of variants

// Each variant's name is in just one of the first two lists, in the catalog's order.
pub data Plan {
  needed: List<Text>,
  unneeded: List<Text>,
  // The targets that no variant is compatible with.
  unserved: List<Environment>,
  // The unneeded variants that tied with some target's choice, in the catalog's order. They may
  // differ from it in a way that no axis covers, such as their format.
  lost_by_name: List<Text> = [],
}

// The position counts from 0.
pub data BadTarget { position: Size, flaw: Flaw }

pub BadTarget is Shown {
  fn text(self) -> Text { "in the target at position {@position}, {@flaw}" }
}

// A plan for no targets would call every variant unneeded.
pub data NoTargets {}

pub NoTargets is Shown {
  fn text(self) -> Text { "a plan needs at least one target" }
}

// A variant is needed if it's the choice of at least one target. The plan says nothing about an
// environment that isn't listed, which may have chosen an unneeded variant.
pub fn Catalog.plan(self, targets: [Environment]) -> Plan fails BadTarget | NoTargets {
  claim never panics
  claim terminates
  claim succeeds == (targets.size > 0 and every target in targets { @understands(target) })
  claim (fails NoTargets) == (targets.size == 0)
  claim if fails BadTarget { position, flaw } {
    position < targets.size
      and has_flaw(@axes, @variants, targets[position], flaw)
      and every earlier in targets[..position] { @understands(earlier) }
  }

  claim if succeeds {
    every name: Text {
      result.needed.has(name) == (any target in targets { @choose(target)?.name == name })
        and result.unneeded.has(name)
          == (not result.needed.has(name) and any variant in @variants { variant.name == name })
    }
  }

  // The names keep the catalog's order, and none is repeated.
  claim if succeeds {
    result.needed == @all_names().filter(name => result.needed.has(name))
      and result.unneeded == @all_names().filter(name => not result.needed.has(name))
  }

  claim if succeeds {
    result.unserved == targets.filter(target => @choose(target) is none)
  }

  claim if succeeds {
    result.lost_by_name == @names_where(variant => {
      not result.needed.has(variant.name) and @is_ever_narrowest(targets, variant)
    })
  }

  if targets.is_empty() { fail NoTargets {} }

  Tally { standings, unserved } = @tally(targets)
  needed = @names_by_standing(targets, standings, standing => standing == :chosen)
  unneeded = @names_by_standing(targets, standings, standing => standing != :chosen)
  lost_by_name = @names_by_standing(targets, standings, standing => standing == :tied)
  proof standings_sort_the_names(self, targets, needed, unneeded, lost_by_name)
  Plan { needed, unneeded, unserved, lost_by_name }
}

// The best that a variant has done with any target. One that's `tied` has lost only by its name.
type Standing = beaten | tied | chosen

// There's a standing for each variant, in the catalog's order.
type Tally { standings: List<Standing>, unserved: List<Environment> }

// Makes each target's choice, and keeps track of how every variant has done.
fn Catalog.tally(self, targets: [Environment]) -> Tally fails BadTarget {
  claim succeeds == every target in targets { @understands(target) }
  claim if fails BadTarget { position, flaw } {
    position < targets.size
      and has_flaw(@axes, @variants, targets[position], flaw)
      and every earlier in targets[..position] { @understands(earlier) }
  }

  claim if succeeds { @are_standings(targets, result.standings) }
  claim if succeeds {
    result.unserved == targets.filter(target => @choose(target) is none)
  }

  // `plan` claims what `choose` gives for each target, and a proof can't take for granted that
  // those calls have the memory to return.
  claim if succeeds {
    every target in targets { @choose(target) returns _ }
  }

  var standings = List.filled(@variants.size, Standing.beaten), unserved = List<Environment>()
  for position, target in targets {
    invariant @are_standings(targets[..position], standings)
    invariant every done in targets[..position] { @choose(done) returns _ }

    wanted = @wanted_values(target) catch flaw { fail BadTarget { position, flaw } }
    prove wanted == @values_of(target)
    is_served = @raise_standings(edit standings, wanted)
    spec choice = @choose(target)
    prove is_served == (choice is not none)
    if not is_served { unserved.push(target) }
  }

  Tally { standings, unserved }
}

// Counts one more target. Returns false if no variant is compatible with it.
fn Catalog.raise_standings(self, edit standings: List<Standing>, wanted: [Value]) -> Bool {
  proved require wanted.size == @axes.size and standings.size == @variants.size

  claim result == @serves(wanted)
  claim standings.size == old standings.size
  claim every at, variant in @variants {
    standings[at]
      == if @is_nearest(wanted, variant) {
        Standing.chosen
      } else if @is_narrowest(wanted, variant) and (old standings)[at] == :beaten {
        Standing.tied
      } else {
        (old standings)[at]
      }
  }

  left = @left_before_names(wanted)
  winner = @first_by_name(left) else return false
  for done, at in left {
    invariant standings.size == old standings.size
    invariant every other, was in old standings {
      standings[other]
        == if was == :beaten and left[..done].has(other) { Standing.tied } else { was }
    }

    if standings[at] == :beaten { standings[at] = :tied }
  }

  prove every at, variant in @variants {
    if @is_nearest(wanted, variant) { at == winner }
  } by {
    only_one_is_nearest(self, wanted, variant, @variants[winner])
  }

  standings[winner] = :chosen
  true
}

// The names are in the catalog's order. Only the claims read `targets`.
fn Catalog.names_by_standing(
  self,
  targets: [Environment],
  standings: [Standing],
  passes: fn(Standing) -> Bool,
) -> List<Text> {
  proved require @are_standings(targets, standings)

  claim result == @names_where(variant => passes(@standing(targets, variant)))

  positions: List<Size> = List.filled_by(standings.size, at => at)
  passed = positions.filter(at => passes(standings[at]))
  proof selecting_is_filtering(
    passed,
    @variants,
    @variants.size,
    variant => passes(@standing(targets, variant)),
  )
  @names(passed)
}

// The first of the names to remove that isn't in the catalog.
pub data UnknownVariant { name: Text }

pub UnknownVariant is Shown {
  fn text(self) -> Text { "there's no variant named {quoting.name(@name)}" }
}

// The same catalog, less the variants that have these names. A name may be given twice.
pub fn Catalog.without(self, names: [Text]) -> Catalog fails UnknownVariant {
  claim never panics
  claim terminates

  // Rule 9: nobody goes on serving a file that they think they've withdrawn. The claim about the
  // filter, below, implies the second of these, which stays because it's the rule in its own words.
  claim succeeds == every name in names { @all_names().has(name) }
  claim if succeeds {
    every name in names { not result.all_names().has(name) }
  }

  claim if fails UnknownVariant(unknown) {
    names.find_where(name => not @all_names().has(name)) is some(at) and unknown.name == names[at]
  }

  claim if succeeds {
    identical(result.axes, @axes)
      and result.variants == @variants.filter(variant => not names.has(variant.name))
  }

  known = Set.of(@variants.map(variant => variant.name))
  if names.first_where(name => not known.has(name)) is some(name) { fail UnknownVariant { name } }

  removed = Set.of(names)
  variants = @variants.filter(variant => not removed.has(variant.name))

  // Without this step, the proof that the names are still distinct takes most of a minute.
  proof filtering_keeps_names_distinct(@variants, variant => not removed.has(variant.name))
  kinds = kinds_of(@axes, variants)
  Catalog { axes: @axes, variants, kinds }
}

// Removing any variants but the chosen one leaves the choice as it was.
pub proof fn only_the_chosen_variant_matters(
  catalog: Catalog,
  names: [Text],
  environment: [Qualifier],
) {
  require catalog.understands(environment)
  require every name in names { catalog.all_names().has(name) }
  require if catalog.choose(environment) is some(chosen) { not names.has(chosen.name) }

  claim catalog.without(names).choose(environment) == catalog.choose(environment)

  smaller = catalog.without(names)
  fewer_variants_allow_no_fewer_kinds(catalog, smaller, environment)
  wanted = catalog.values_of(environment)
  prove catalog.wanted_values(environment) == wanted
  prove smaller.wanted_values(environment) == wanted
  if catalog.choose(environment) is some(before) {
    prove smaller.is_nearest(wanted, before)
    if smaller.choose(environment) is some(after) {
      only_one_is_nearest(smaller, wanted, before, after)
    }
  }
}

// Nobody deletes a file without being told that it fits some target just as well as the one that's
// chosen, and is just as narrow. Nor are they told so of any other.
pub proof fn a_loss_by_name_is_never_hidden(
  catalog: Catalog,
  targets: [Environment],
  variant: Variant,
) {
  require catalog.variants.has(variant)

  spec count = catalog.axes.size
  claim if catalog.plan(targets) returns plan {
    plan.lost_by_name.has(variant.name)
      == (plan.unneeded.has(variant.name) and any target in targets {
        any chosen in catalog.variants {
          catalog.chooses(target, chosen)
            and catalog.ties(count, catalog.values_of(target), variant, chosen)
            and catalog.have_equal_spans(count, variant, chosen)
        }
      })
  }

  if catalog.plan(targets) returns made {
    the_needed_are_the_chosen(catalog, targets)
    a_name_stands_for_its_variant(catalog, variant, listed => {
      not made.needed.has(listed.name) and catalog.is_ever_narrowest(targets, listed)
    })

    prove every target in targets {
      catalog.is_narrowest(catalog.values_of(target), variant) == any chosen in catalog.variants {
        catalog.chooses(target, chosen)
          and catalog.ties(count, catalog.values_of(target), variant, chosen)
          and catalog.have_equal_spans(count, variant, chosen)
      }
    } by {
      the_narrowest_match_the_choice(catalog, target, variant)
    }
  }
}

// A plan tells of just the ties that its targets' explanations show.
pub proof fn a_plan_agrees_with_the_explanations(
  catalog: Catalog,
  targets: [Environment],
  name: Text,
) {
  // Once the plan has accepted a target, these can only fail to return if memory runs out.
  claim if catalog.plan(targets) returns plan and every target in targets {
    catalog.choose(target) returns _ and catalog.explain(target) returns _
  } {
    plan.lost_by_name.has(name)
      == (plan.unneeded.has(name)
        and any target in targets { catalog.explain(target).tied.has(name) })
  }

  if catalog.plan(targets) returns made
      and catalog.variants.first_where(listed => listed.name == name) is some(variant) {
    the_needed_are_the_chosen(catalog, targets)
    a_name_stands_for_its_variant(catalog, variant, listed => {
      not made.needed.has(listed.name) and catalog.is_ever_narrowest(targets, listed)
    })

    prove every target in targets {
      if catalog.choose(target) returns _
          and catalog.explain(target) returns shown
          and not made.needed.has(name) {
        shown.tied.has(name) == catalog.is_narrowest(catalog.values_of(target), variant)
      }
    } by {
      an_explanation_names_its_ties(catalog, target, variant)
    }
  }
}

// No variant is passed over, or called unneeded, because a number was compared with a label. This
// looks at every qualifier under every policy, and doesn't go by which variant sets a kind.
pub proof fn no_number_meets_a_label(
  catalog: Catalog,
  environment: Environment,
  targets: [Environment],
  variant: Variant,
) {
  require catalog.variants.has(variant)

  spec is_like_for_like = have_like_kinds(environment, variant.qualifiers)
  claim if catalog.choose(environment) returns _ { is_like_for_like }
  claim if catalog.choose_with_settings(environment) returns _ { is_like_for_like }
  claim if catalog.explain(environment) returns _ { is_like_for_like }
  claim if catalog.plan(targets) returns _ and targets.has(environment) { is_like_for_like }

  valid_lists_have_like_kinds(catalog.axes, catalog.variants, environment, variant)
}
