// The terms and facts that only the proofs about trimming use. Callers needn't read them. The
// sections follow the steps of trimming, and each uses only those above it. trimming.stet explains
// the words.

part of variants

// --- 1. Parts ---
// A part differs from its whole only in covering less, so it never fits better, though it may win
// more ties.

spec fn are_single(values: [Value]) -> Bool {
  every value in values { value is not :range(_, _) }
}

proof fn a_part_has_the_same_axes(part: Variant, whole: Variant, axis: Axis) {
  require is_part_of(part, whole)

  claim if stated(whole.qualifiers, axis) is some(outer) {
    stated(part.qualifiers, axis) is some(inner) and lies_within(inner, outer)
  } else {
    stated(part.qualifiers, axis) is none
  }
}

proof fn parts_allow_the_same_kinds(parts: [Variant], wholes: [Variant], axis: Axis) {
  require are_parts_of(parts, wholes)

  claim every value: Value {
    axis.allows_kind_of(parts, value) == axis.allows_kind_of(wholes, value)
  }

  prove every at, whole in wholes {
    if stated(whole.qualifiers, axis) is some(outer) {
      stated(parts[at].qualifiers, axis) is some(inner) and are_comparable(inner, outer)
    } else {
      stated(parts[at].qualifiers, axis) is none
    }
  }
}

proof fn parts_make_a_catalog(catalog: Catalog, parts: [Variant]) {
  require are_parts_of(parts, catalog.variants)

  claim are_distinct(parts.map(variant => variant.name))
  claim every variant in parts { are_valid(catalog.axes, parts, variant.qualifiers) }
  claim every variant in parts { run_forwards(variant.qualifiers) }
  claim are_kinds(catalog.axes, parts, catalog.kinds)

  prove every axis in catalog.axes {
    every value: Value {
      axis.allows_kind_of(parts, value) == axis.allows_kind_of(catalog.variants, value)
    }
  } by {
    parts_allow_the_same_kinds(parts, catalog.variants, axis)
  }
}

proof fn a_compatible_part_has_a_compatible_whole(
  catalog: Catalog,
  wanted: [Value],
  part: Variant,
  whole: Variant,
) {
  require are_single(wanted) and is_part_of(part, whole) and catalog.is_compatible(wanted, part)

  claim catalog.is_compatible(wanted, whole)
}

proof fn a_part_of_a_loser_never_beats(
  catalog: Catalog,
  wanted: [Value],
  chosen: Variant,
  part: Variant,
  whole: Variant,
) {
  require catalog.is_nearest(wanted, chosen) and every value in wanted { value is not :range(_, _) }
  require catalog.variants.has(whole) and is_part_of(part, whole)
  require catalog.is_compatible(wanted, part)

  claim not catalog.beats(catalog.axes.size, wanted, part, chosen)

  prove every rank, axis in catalog.axes {
    axis.policy.accepts(wanted[rank], axis.offered(wanted[rank], whole))
      and (axis.offered(wanted[rank], whole) == axis.offered(wanted[rank], part)
        or axis.prefers(wanted[rank], whole, part))
  }

  prove every rank, axis in catalog.axes {
    (if axis.prefers(wanted[rank], part, chosen) { axis.prefers(wanted[rank], whole, chosen) })
      and (if axis.prefers(wanted[rank], chosen, whole) {
        axis.prefers(wanted[rank], chosen, part)
      })
      and not (axis.prefers(wanted[rank], chosen, whole)
        and axis.prefers(wanted[rank], whole, chosen))
      and not axis.prefers(wanted[rank], chosen, chosen)
  }
}

proof fn a_part_only_ties_if_its_whole_does(
  catalog: Catalog,
  wanted: [Value],
  chosen: Variant,
  part: Variant,
  whole: Variant,
) {
  require are_single(wanted) and catalog.is_nearest(wanted, chosen)
  require catalog.variants.has(whole) and is_part_of(part, whole)
  require catalog.ties(catalog.axes.size, wanted, part, chosen)

  claim catalog.wins_tie(chosen, whole)

  a_compatible_part_has_a_compatible_whole(catalog, wanted, part, whole)
  prove every rank, axis in catalog.axes { not axis.prefers(wanted[rank], chosen, whole) } by {
    a_part_has_the_same_axes(part, whole, axis)
  }
}

proof fn beating_a_part_in_a_tie(catalog: Catalog, rival: Variant, part: Variant, whole: Variant) {
  require is_part_of(part, whole) and catalog.wins_tie(rival, part)

  claim catalog.wins_tie(rival, whole)

  prove every axis in catalog.axes { axis.stated_span(part) <= axis.stated_span(whole) }
}

// --- 2. Removing the unneeded ---
// `trimmed` starts from the catalog of just the needed variants. Sections 3 to 6 are about that
// one.

// Whether `needed` is this catalog, less the variants that no target chooses.
spec fn Catalog.needs_just(self, targets: [Environment], needed: Catalog) -> Bool {
  identical(needed.axes, @axes) and every variant: Variant {
    needed.variants.has(variant) == (@variants.has(variant) and @is_needed(targets, variant))
  }
}

spec fn Catalog.is_all_needed(self, targets: [Environment]) -> Bool {
  (every target in targets { @understands(target) })
    and every variant in @variants { @is_needed(targets, variant) }
}

proof fn the_needed_serve_as_all_did(catalog: Catalog, needed: Catalog, targets: [Environment]) {
  require catalog.needs_just(targets, needed)
  require every target in targets { catalog.understands(target) }

  claim needed.is_all_needed(targets)

  prove every target in targets { needed.understands(target) } by {
    fewer_variants_allow_no_fewer_kinds(catalog, needed, target)
  }

  prove every target in targets {
    every variant in needed.variants {
      if catalog.chooses(target, variant) { needed.chooses(target, variant) }
    }
  }
}

// --- 3. Demands and cuts ---
// A cut runs from the lowest to the highest setting of its demand, and offers that demand just what
// the whole did.

// Whether a demand has the values of just those targets that choose a variant.
spec fn Catalog.is_demand(self, targets: [Environment], variant: Variant, demand: Demand) -> Bool {
  (every target in targets {
    if @chooses(target, variant) {
      any wanted in demand { wanted == @values_of(target) }
    }
  })
    and every wanted in demand {
      any target in targets { @chooses(target, variant) and wanted == @values_of(target) }
    }
}

spec fn Catalog.are_demands(self, targets: [Environment], demands: [Demand]) -> Bool {
  demands.size == @variants.size
    and every at, demand in demands { @is_demand(targets, @variants[at], demand) }
}

spec fn Catalog.wins_all(self, variant: Variant, demand: Demand) -> Bool {
  every wanted in demand { are_single(wanted) and @is_nearest(wanted, variant) }
}

// Whether a qualifier, if it's a range, runs forwards and is set to a number by every target.
spec fn Catalog.can_cut(self, qualifier: Qualifier, demand: Demand) -> Bool {
  :range(low, high) = qualifier.value else return true
  low <= high
    and demand.size > 0
    and @axes.find_where(axis => axis.name == qualifier.axis) is some(rank)
    and every wanted in demand { wanted.size == @axes.size and wanted[rank] is :number(_) }
}

// Whether a qualifier, if it's a range, runs from the lowest to the highest number that `whole` is
// set to.
spec fn Catalog.spans_the_settings(
  self,
  qualifier: Qualifier,
  whole: Value,
  demand: Demand,
) -> Bool {
  :range(low, high) = qualifier.value else return true
  @axes.find_where(axis => axis.name == qualifier.axis) is some(rank)
    and (every wanted in demand {
      wanted.size == @axes.size
        and offer_of(wanted[rank], whole) is some(:number(setting))
        and low <= setting <= high
    })
    and (any wanted in demand { offer_of(wanted[rank], whole) == Value.number(low) })
    and any wanted in demand { offer_of(wanted[rank], whole) == Value.number(high) }
}

spec fn Catalog.is_cut(self, cut: Variant, whole: Variant, demand: Demand) -> Bool {
  is_part_of(cut, whole) and every at, qualifier in cut.qualifiers {
    @spans_the_settings(qualifier, whole.qualifiers[at].value, demand)
  }
}

spec fn Catalog.offers_as_before(self, part: Variant, whole: Variant, demand: Demand) -> Bool {
  every wanted in demand { @ties(@axes.size, wanted, part, whole) }
}

proof fn a_winner_can_be_cut(
  catalog: Catalog,
  variant: Variant,
  qualifier: Qualifier,
  demand: Demand,
) {
  require catalog.variants.has(variant) and variant.qualifiers.has(qualifier)
  require demand.size > 0 and catalog.wins_all(variant, demand)

  claim catalog.can_cut(qualifier, demand)
}

proof fn a_cut_offers_as_before(catalog: Catalog, cut: Variant, whole: Variant, demand: Demand) {
  require catalog.is_cut(cut, whole, demand)
  require every wanted in demand { wanted.size == catalog.axes.size }

  claim catalog.offers_as_before(cut, whole, demand)

  prove every wanted in demand {
    every rank, axis in catalog.axes {
      axis.offered(wanted[rank], cut) == axis.offered(wanted[rank], whole)
    }
  }
}

proof fn a_cut_is_cut_to_use(
  catalog: Catalog,
  targets: [Environment],
  cut: Variant,
  whole: Variant,
  demand: Demand,
) {
  require catalog.is_demand(targets, whole, demand) and catalog.is_cut(cut, whole, demand)
  require every target in targets { catalog.understands(target) }

  claim catalog.is_cut_to_use(targets, cut, whole)

  prove every rank, axis in catalog.axes {
    if stated(cut.qualifiers, axis) is some(:range(low, high)) {
      catalog.is_used(targets, whole, axis, low)
        and catalog.is_used(targets, whole, axis, high)
        and every amount: Int {
          if catalog.is_used(targets, whole, axis, amount) { low <= amount <= high }
        }
    }
  } by {
    prove catalog.axes.find_where(other => other.name == axis.name) == rank
    prove cut.qualifiers.find_where(qualifier => qualifier.axis == axis.name)
      == whole.qualifiers.find_where(qualifier => qualifier.axis == axis.name)
    prove every target in targets {
      axis.due_setting(target, whole)?.value == axis.offered(catalog.values_of(target)[rank], whole)
    }

    if cut.qualifiers.find_where(qualifier => qualifier.axis == axis.name) is some(at) {
      prove catalog.spans_the_settings(cut.qualifiers[at], whole.qualifiers[at].value, demand)
    }
  }
}

// --- 4. Taking a target ---
// Ties put the variants in one order, and a part can only take a target from a variant that's ahead
// of its own.

// This is `takes_a_target` for a single owner, given that owner's part and its demand.
spec fn Catalog.takes_a_target_from(self, rival: Variant, owner: Variant, demand: Demand) -> Bool {
  opaque
  @wins_tie(rival, owner) and any wanted in demand { @ties(@axes.size, wanted, rival, owner) }
}

// Whether each variant wins its demand, and its part offers those targets just what it does.
spec fn Catalog.still_serve(self, parts: [Variant], demands: [Demand]) -> Bool {
  are_parts_of(parts, @variants)
    and demands.size == @variants.size
    and every at, demand in demands {
      @wins_all(@variants[at], demand) and @offers_as_before(parts[at], @variants[at], demand)
    }
}

// Whether a draft is sound so far, and has settled each variant that's ahead of the one at `at`.
spec fn Catalog.is_ready_to_settle(self, at: Size, draft: Draft) -> Bool {
  @are_demands(draft.targets, draft.demands)
    and @still_serve(draft.parts, draft.demands)
    and at < @variants.size
    and (every owner in draft.settled { owner < @variants.size and owner != at })
    and every owner, variant in @variants {
      if owner != at and @wins_tie(variant, @variants[at]) { draft.settled.has(owner) }
    }
}

proof fn winning_a_tie_is_transitive(catalog: Catalog, a: Variant, b: Variant, c: Variant) {
  require catalog.wins_tie(a, b) and catalog.wins_tie(b, c)

  claim catalog.wins_tie(a, c)
}

proof fn ties_put_variants_in_order(catalog: Catalog) {
  claim every a in catalog.variants {
    every b in catalog.variants {
      (catalog.wins_tie(a, b) or catalog.wins_tie(b, a))
        and if catalog.wins_tie(a, b) and catalog.wins_tie(b, a) { a.name == b.name }
    }
  } by {
    one_of_two_wins_a_tie(catalog, a, b)
  }

  claim every a in catalog.variants {
    every b in catalog.variants {
      every c in catalog.variants {
        if catalog.wins_tie(a, b) and catalog.wins_tie(b, c) { catalog.wins_tie(a, c) }
      }
    }
  } by {
    winning_a_tie_is_transitive(catalog, a, b, c)
  }
}

proof fn a_taken_target_is_in_a_demand(
  catalog: Catalog,
  targets: [Environment],
  demands: [Demand],
  parts: [Variant],
  at: Size,
  rival: Variant,
) {
  require catalog.are_demands(targets, demands) and are_parts_of(parts, catalog.variants)
  require at < parts.size and rival.name == catalog.variants[at].name

  claim catalog.takes_a_target(targets, rival, parts) == any owner in 0..demands.size {
    owner != at and catalog.takes_a_target_from(rival, parts[owner], demands[owner])
  }

  prove every owner, variant in catalog.variants {
    every other, part in parts { (part.name == variant.name) == (other == owner) }
  }
}

proof fn only_those_ahead_can_lose_a_target(
  catalog: Catalog,
  targets: [Environment],
  demands: [Demand],
  parts: [Variant],
  at: Size,
  rival: Variant,
) {
  require catalog.are_demands(targets, demands) and catalog.still_serve(parts, demands)
  require at < parts.size and is_part_of(rival, catalog.variants[at])

  claim catalog.takes_a_target(targets, rival, parts) == any owner in 0..demands.size {
    owner != at and catalog.takes_a_target_from(rival, parts[owner], demands[owner])
  }

  claim every owner, demand in demands {
    if catalog.takes_a_target_from(rival, parts[owner], demand) {
      catalog.wins_tie(catalog.variants[owner], catalog.variants[at])
    }
  }

  a_taken_target_is_in_a_demand(catalog, targets, demands, parts, at, rival)
  prove every owner, demand in demands {
    every wanted in demand {
      if catalog.ties(catalog.axes.size, wanted, rival, parts[owner]) {
        catalog.wins_tie(catalog.variants[owner], catalog.variants[at])
      }
    }
  } by {
    a_part_only_ties_if_its_whole_does(
      catalog,
      wanted,
      catalog.variants[owner],
      rival,
      catalog.variants[at],
    )
  }
}

// --- 5. Restoring ---
// Each cut is restored just enough to be safe, and settling a later variant doesn't change that.

// Whether a part can ship beside these others: it's whole, or else it takes no target.
spec fn Catalog.is_safe(
  self,
  targets: [Environment],
  part: Variant,
  whole: Variant,
  parts: [Variant],
) -> Bool {
  part == whole or not @takes_a_target(targets, part, parts)
}

// Whether `part` is a cut with just enough of its highest axes restored to be safe.
spec fn Catalog.is_restored_enough(
  self,
  targets: [Environment],
  part: Variant,
  cut: Variant,
  whole: Variant,
  parts: [Variant],
) -> Bool {
  opaque
  @is_safe(targets, part, whole, parts) and any count in 0..=@axes.size {
    @is_restored(count, part, cut, whole) and every fewer in 0..count {
      @takes_a_target_when_restored(targets, fewer, cut, whole, parts)
    }
  }
}

proof fn skipped_axes_are_not_enough(
  catalog: Catalog,
  targets: [Environment],
  parts: [Variant],
  count: Int,
  rank: Int,
  part: Variant,
  cut: Variant,
  whole: Variant,
) {
  require catalog.takes_a_target(targets, part, parts)
  require catalog.is_restored(count, part, cut, whole)
    and catalog.is_restored(rank, part, cut, whole)

  claim every fewer in count..=rank {
    catalog.takes_a_target_when_restored(targets, fewer, cut, whole, parts)
  }
}

proof fn restoring_the_next_axis(
  catalog: Catalog,
  rank: Size,
  place: Size,
  before: Variant,
  after: Variant,
  cut: Variant,
  whole: Variant,
) {
  require rank < catalog.axes.size and catalog.is_restored(rank, before, cut, whole)
  require whole.qualifiers.find_where(qualifier => qualifier.axis == catalog.axes[rank].name)
    == place
  require after.name == before.name and run_forwards(whole.qualifiers)
  require after.qualifiers == before.qualifiers.with_item_at(place, whole.qualifiers[place])

  claim catalog.is_restored(rank + 1, after, cut, whole)

  prove is_part_of(after, whole)
}

proof fn all_restored_is_whole(catalog: Catalog, part: Variant, cut: Variant, whole: Variant) {
  require catalog.variants.has(whole) and catalog.is_restored(catalog.axes.size, part, cut, whole)

  claim part == whole
}

proof fn a_safe_part_is_restored_enough(
  catalog: Catalog,
  targets: [Environment],
  demand: Demand,
  parts: [Variant],
  count: Int,
  part: Variant,
  cut: Variant,
  whole: Variant,
) {
  require catalog.offers_as_before(cut, whole, demand)
  require 0 <= count <= catalog.axes.size and catalog.is_restored(count, part, cut, whole)
  require every fewer in 0..count {
    catalog.takes_a_target_when_restored(targets, fewer, cut, whole, parts)
  }

  require catalog.is_safe(targets, part, whole, parts)

  claim catalog.offers_as_before(part, whole, demand)
  claim catalog.is_restored_enough(targets, part, cut, whole, parts)
}

// `after` is `before` with a new part for a variant that isn't ahead of the one at `at`.
proof fn a_later_part_changes_nothing(
  catalog: Catalog,
  targets: [Environment],
  demands: [Demand],
  before: [Variant],
  after: [Variant],
  changed: Size,
  at: Size,
  cut: Variant,
) {
  require catalog.are_demands(targets, demands)
  require catalog.still_serve(before, demands) and catalog.still_serve(after, demands)
  require changed < after.size and at < after.size
  require every other, part in after { other == changed or part == before[other] }
  require changed == at or not catalog.wins_tie(catalog.variants[changed], catalog.variants[at])
  require catalog.is_restored_enough(targets, after[at], cut, catalog.variants[at], before)

  claim catalog.is_restored_enough(targets, after[at], cut, catalog.variants[at], after)

  whole = catalog.variants[at]
  prove every tried: Variant {
    if is_part_of(tried, whole) {
      catalog.takes_a_target(targets, tried, after)
        == catalog.takes_a_target(targets, tried, before)
    }
  } by {
    only_those_ahead_can_lose_a_target(catalog, targets, demands, before, at, tried)
    only_those_ahead_can_lose_a_target(catalog, targets, demands, after, at, tried)
  }

  prove every fewer in 0..catalog.axes.size {
    if catalog.takes_a_target_when_restored(targets, fewer, cut, whole, before) {
      catalog.takes_a_target_when_restored(targets, fewer, cut, whole, after)
    }
  }
}

proof fn a_restored_cut_ships(
  catalog: Catalog,
  targets: [Environment],
  demand: Demand,
  parts: [Variant],
  at: Size,
  cut: Variant,
) {
  require at < parts.size and at < catalog.variants.size
  require every target in targets { catalog.understands(target) }
  require catalog.is_demand(targets, catalog.variants[at], demand)
  require catalog.is_cut(cut, catalog.variants[at], demand)
  require catalog.is_restored_enough(targets, parts[at], cut, catalog.variants[at], parts)

  claim catalog.ships_trimmed(targets, catalog.variants[at], parts)

  a_cut_is_cut_to_use(catalog, targets, cut, catalog.variants[at], demand)
}

// --- 6. Every target keeps its answer ---
// If every part is safe, each target chooses the part of the variant that it chose before.

// `part` is what ships of the chosen variant, and `rival` is what ships of another.
proof fn a_safe_rival_still_loses(
  catalog: Catalog,
  wanted: [Value],
  chosen: Variant,
  part: Variant,
  whole: Variant,
  rival: Variant,
) {
  spec count = catalog.axes.size

  require are_single(wanted) and catalog.is_nearest(wanted, chosen)
  require is_part_of(part, chosen) and catalog.ties(count, wanted, part, chosen)
  require catalog.variants.has(whole) and whole.name != chosen.name
  require is_part_of(rival, whole) and catalog.is_compatible(wanted, rival)
  require rival == whole
    or not (catalog.ties(count, wanted, rival, part) and catalog.wins_tie(rival, part))

  claim catalog.beats(count, wanted, part, rival)
    or (catalog.ties(count, wanted, part, rival) and catalog.wins_tie(part, rival))

  a_part_of_a_loser_never_beats(catalog, wanted, chosen, rival, whole)
  one_of_two_fits_better(catalog, wanted, chosen, rival)
  one_of_two_wins_a_tie(catalog, part, rival)
  if rival == whole
      and catalog.ties(count, wanted, chosen, rival)
      and catalog.wins_tie(rival, part) {
    beating_a_part_in_a_tie(catalog, rival, part, chosen)
  }
}

proof fn a_safe_part_is_still_nearest(
  catalog: Catalog,
  shipped: Catalog,
  targets: [Environment],
  target: Environment,
  owner: Size,
) {
  spec count = catalog.axes.size
  spec wanted = catalog.values_of(target)

  require identical(shipped.axes, catalog.axes) and are_parts_of(shipped.variants, catalog.variants)
  require every at, part in shipped.variants {
    catalog.is_safe(targets, part, catalog.variants[at], shipped.variants)
  }

  require targets.has(target) and are_single(wanted)
  require owner < catalog.variants.size and catalog.chooses(target, catalog.variants[owner])
  require catalog.ties(count, wanted, shipped.variants[owner], catalog.variants[owner])

  claim shipped.is_nearest(wanted, shipped.variants[owner])

  part = shipped.variants[owner]
  prove every at, rival in shipped.variants {
    if at != owner and catalog.is_compatible(wanted, rival) {
      catalog.beats(count, wanted, part, rival)
        or (catalog.ties(count, wanted, part, rival) and catalog.wins_tie(part, rival))
    }
  } by {
    prove rival.name != catalog.variants[owner].name and part.name == catalog.variants[owner].name

    // A rival that tied and won would take this target, so it can only be safe by being whole.
    prove if catalog.ties(count, wanted, rival, part) and catalog.wins_tie(rival, part) {
      catalog.takes_a_target(targets, rival, shipped.variants)
    }

    a_safe_rival_still_loses(
      catalog,
      wanted,
      catalog.variants[owner],
      part,
      catalog.variants[at],
      rival,
    )
  }
}

proof fn safe_parts_answer_alike(
  catalog: Catalog,
  shipped: Catalog,
  targets: [Environment],
  demands: [Demand],
  target: Environment,
) {
  require identical(shipped.axes, catalog.axes) and are_parts_of(shipped.variants, catalog.variants)
  require every at, part in shipped.variants {
    catalog.is_safe(targets, part, catalog.variants[at], shipped.variants)
  }

  require catalog.are_demands(targets, demands)
  require every at, demand in demands {
    catalog.offers_as_before(shipped.variants[at], catalog.variants[at], demand)
  }

  require targets.has(target) and catalog.understands(target)

  claim catalog.answers_alike(shipped, target)

  wanted = catalog.values_of(target)
  prove every axis in catalog.axes {
    every value: Value {
      axis.allows_kind_of(shipped.variants, value) == axis.allows_kind_of(catalog.variants, value)
    }
  } by {
    parts_allow_the_same_kinds(shipped.variants, catalog.variants, axis)
  }

  prove every at, part in shipped.variants {
    if catalog.is_compatible(wanted, part) { catalog.is_compatible(wanted, catalog.variants[at]) }
  } by {
    a_compatible_part_has_a_compatible_whole(catalog, wanted, part, catalog.variants[at])
  }

  prove every at, variant in catalog.variants {
    if catalog.is_nearest(wanted, variant) {
      shipped.is_nearest(wanted, shipped.variants[at])
        and catalog.ties(catalog.axes.size, wanted, shipped.variants[at], variant)
    }
  } by {
    a_safe_part_is_still_nearest(catalog, shipped, targets, target, at)
  }
}

// --- 7. Back to the full catalog ---
// What's been shown of the needed variants holds of the catalog that they came from. The last lemma
// puts this together for `trimmed`.

proof fn a_name_picks_out_the_whole(catalog: Catalog, fewer: [Variant], parts: [Variant]) {
  require are_parts_of(parts, fewer) and every variant in fewer { catalog.variants.has(variant) }

  claim every part in parts {
    every whole in catalog.variants {
      if part.name == whole.name { is_part_of(part, whole) }
    }
  }
}

proof fn the_needed_stand_in_for_all(
  catalog: Catalog,
  needed: Catalog,
  shipped: Catalog,
  targets: [Environment],
  target: Environment,
) {
  require catalog.needs_just(targets, needed)
  require targets.has(target) and needed.answers_alike(shipped, target)

  claim catalog.answers_alike(shipped, target)

  prove needed.values_of(target) == catalog.values_of(target)
  prove every variant in catalog.variants {
    if catalog.chooses(target, variant) { needed.chooses(target, variant) }
  }
}

proof fn the_needed_choose_as_all_do(
  catalog: Catalog,
  needed: Catalog,
  targets: [Environment],
  target: Environment,
  variant: Variant,
) {
  require catalog.needs_just(targets, needed) and targets.has(target)
  require catalog.has_a_choice_if_served(target)

  claim needed.chooses(target, variant) == catalog.chooses(target, variant)

  wanted = catalog.values_of(target)
  prove every listed in catalog.variants {
    if catalog.is_nearest(wanted, listed) { needed.is_nearest(wanted, listed) }
  } by {
    the_nearest_of_all_is_nearest_of_fewer(catalog, needed, wanted, listed)
  }

  if needed.chooses(target, variant) {
    if catalog.variants.first_where(listed => catalog.chooses(target, listed)) is some(chosen) {
      only_one_is_nearest(needed, wanted, variant, chosen)
    }
  }
}

proof fn the_same_choices_lose_the_same_targets(
  a: Catalog,
  b: Catalog,
  targets: [Environment],
  cut: Variant,
  shipped: [Variant],
) {
  require identical(a.axes, b.axes) and a.takes_a_target(targets, cut, shipped)
  require every target in targets {
    every owner in a.variants {
      if a.chooses(target, owner) { b.chooses(target, owner) }
    }
  }

  claim b.takes_a_target(targets, cut, shipped)
}

proof fn the_needed_are_trimmed_as_all_are(
  catalog: Catalog,
  needed: Catalog,
  targets: [Environment],
  variant: Variant,
  shipped: [Variant],
) {
  require identical(needed.axes, catalog.axes)
  require every target in targets {
    every listed: Variant {
      needed.chooses(target, listed) == catalog.chooses(target, listed)
    }
  }

  require needed.ships_trimmed(targets, variant, shipped)

  claim catalog.ships_trimmed(targets, variant, shipped)

  prove every cut: Variant {
    needed.is_cut_to_use(targets, cut, variant) == catalog.is_cut_to_use(targets, cut, variant)
  }

  prove every cut: Variant {
    if needed.takes_a_target(targets, cut, shipped) {
      catalog.takes_a_target(targets, cut, shipped)
    }
  } by {
    the_same_choices_lose_the_same_targets(needed, catalog, targets, cut, shipped)
  }

  prove every cut: Variant {
    every fewer in 0..catalog.axes.size {
      if needed.takes_a_target_when_restored(targets, fewer, cut, variant, shipped) {
        catalog.takes_a_target_when_restored(targets, fewer, cut, variant, shipped)
      }
    }
  }
}

proof fn trimming_the_needed_trims_all(
  catalog: Catalog,
  needed: Catalog,
  shipped: Catalog,
  targets: [Environment],
) {
  require catalog.needs_just(targets, needed)
  require are_parts_of(shipped.variants, needed.variants)
  require every target in targets { catalog.has_a_choice_if_served(target) }
  require every target in targets { needed.answers_alike(shipped, target) }
  require every variant in needed.variants {
    needed.ships_trimmed(targets, variant, shipped.variants)
  }

  claim every part in shipped.variants {
    every whole in catalog.variants {
      if part.name == whole.name { is_part_of(part, whole) }
    }
  }

  claim every target in targets { catalog.answers_alike(shipped, target) }
  claim every variant in needed.variants {
    catalog.ships_trimmed(targets, variant, shipped.variants)
  }

  a_name_picks_out_the_whole(catalog, needed.variants, shipped.variants)
  prove every target in targets { catalog.answers_alike(shipped, target) } by {
    the_needed_stand_in_for_all(catalog, needed, shipped, targets, target)
  }

  prove every target in targets {
    every variant: Variant {
      needed.chooses(target, variant) == catalog.chooses(target, variant)
    }
  } by {
    the_needed_choose_as_all_do(catalog, needed, targets, target, variant)
  }

  prove every variant in needed.variants {
    catalog.ships_trimmed(targets, variant, shipped.variants)
  } by {
    the_needed_are_trimmed_as_all_are(catalog, needed, targets, variant, shipped.variants)
  }
}

// --- 8. For the laws ---
// These turn `answers_alike` into facts about the calls that a user makes.

proof fn alike_answers_are_the_same(catalog: Catalog, other: Catalog, environment: [Qualifier]) {
  require identical(other.axes, catalog.axes)
  require catalog.understands(environment) and catalog.answers_alike(other, environment)

  claim other.choose(environment)?.name == catalog.choose(environment)?.name
  claim other.choose_with_settings(environment)?.settings
    == catalog.choose_with_settings(environment)?.settings

  wanted = catalog.values_of(environment)
  prove catalog.wanted_values(environment) == wanted
  prove other.wanted_values(environment) == wanted
  if catalog.choose(environment) returns some(before)
      and other.choose(environment) returns some(after) {
    prove every part in other.variants {
      if other.is_nearest(wanted, part) { part == after }
    } by {
      only_one_is_nearest(other, wanted, part, after)
    }

    prove after.name == before.name and catalog.ties(catalog.axes.size, wanted, after, before)
    prove every axis in catalog.axes {
      axis.due_setting(environment, after) == axis.due_setting(environment, before)
    }
  }
}

proof fn a_part_covers_the_setting(
  catalog: Catalog,
  other: Catalog,
  environment: [Qualifier],
  chosen: Variant,
  part: Variant,
  setting: Qualifier,
  axis: Axis,
) {
  require catalog.understands(environment) and catalog.answers_alike(other, environment)
  require catalog.chooses(environment, chosen)
    and other.variants.has(part)
    and part.name == chosen.name
  require catalog.axes.has(axis) and setting.axis == axis.name
  require catalog.axes.filter_map(listed => listed.due_setting(environment, chosen)).has(setting)

  claim part.covers(axis, setting.value)

  wanted = catalog.values_of(environment)
  prove every listed in other.variants {
    if listed.name == chosen.name { listed == part }
  }

  prove catalog.ties(catalog.axes.size, wanted, part, chosen)
  prove run_forwards(part.qualifiers) and are_single(wanted)
  if catalog.axes.find_where(listed => listed.name == axis.name) is some(rank) {
    prove catalog.axes[rank].offered(wanted[rank], part) == setting.value
  }
}
