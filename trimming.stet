// Cuts a catalog down to the variants and the ranges that a set of targets uses.
//
// The code, its claims and its lemmas use these words:
// - A variant is *whole* as the full catalog has it. A *part* is the same variant with ranges that
//   may be narrower, and one part of each needed variant ships.
// - A variant *owns* the targets that choose it in the full catalog, and those are its *demand*.
// - Its *cut* is the part that has each range trimmed to what that demand uses.
// - A part *takes* a target if it ties for it with the owner's part, and wins the tie.
// - To *restore* an axis is to give a part back its whole range there.
// - One variant is *ahead* of another if, both whole, it would win their tie, by span or by name.

part of variants

// The catalog to ship for these targets. It has just the variants that a plan needs, and each range
// runs from the lowest to the highest setting of the targets that choose its variant. But for as
// long as a variant would take a target from another, it gets back its whole range on its highest
// axis that's still trimmed. So every target gets the same choice and settings as it does here.
pub fn Catalog.trimmed(self, targets: [Environment]) -> Catalog fails BadTarget | NoTargets {
  claim never panics
  claim terminates
  claim succeeds == (@plan(targets) returns _)
  claim (fails NoTargets) == (@plan(targets) fails NoTargets)
  claim if fails BadTarget(bad) { @plan(targets) fails BadTarget(same) and same == bad }

  // Rule 7: just the needed variants ship.
  claim if succeeds {
    identical(result.axes, @axes)
      and are_parts_of(result.variants, @without(@plan(targets).unneeded).variants)
  }

  // Rule 10: every target keeps its answer.
  claim if succeeds {
    every target in targets { @answers_alike(result, target) }
  }

  // Rule 11: no range grows.
  claim if succeeds {
    every part in result.variants {
      every whole in @variants {
        if part.name == whole.name { is_part_of(part, whole) }
      }
    }
  }

  // Each range is cut to what's used, unless it has to be restored.
  claim if succeeds {
    every variant in @variants {
      if @is_needed(targets, variant) { @ships_trimmed(targets, variant, result.variants) }
    }
  }

  unneeded = @plan(targets).unneeded
  needed = @without(unneeded) catch _ { panic("a plan only names the catalog's variants") }
  proof the_needed_are_the_chosen(self, targets)
  proof the_needed_serve_as_all_did(self, needed, targets)
  shipped = needed.with_ranges_trimmed(targets)
  proof trimming_the_needed_trims_all(self, needed, shipped, targets)
  shipped
}

fn Catalog.with_ranges_trimmed(self, targets: [Environment]) -> Catalog {
  proved require @is_all_needed(targets)

  claim identical(result.axes, @axes) and are_parts_of(result.variants, @variants)
  claim every target in targets { @answers_alike(result, target) }
  claim every variant in @variants { @ships_trimmed(targets, variant, result.variants) }

  demands = @demands(targets)
  cuts = List.filled_by(demands.size, at => @cut(@variants[at], demands[at]))
  prove every at, cut in cuts { @offers_as_before(cut, @variants[at], demands[at]) } by {
    a_cut_offers_as_before(self, cut, @variants[at], demands[at])
  }

  variants = @keeping_choices(targets, demands, cuts)
  proof parts_make_a_catalog(self, variants)
  shipped = Catalog { axes: @axes, variants, kinds: @kinds }
  prove every target in targets { @answers_alike(shipped, target) } by {
    safe_parts_answer_alike(self, shipped, targets, demands, target)
  }

  prove every at, variant in @variants { @ships_trimmed(targets, variant, shipped.variants) } by {
    a_restored_cut_ships(self, targets, demands[at], shipped.variants, at, cuts[at])
  }

  shipped
}

// The targets that choose one variant. Each is given as its values, in the order of the axes.
type Demand = List<List<Value>>

// There's one for each variant, in the catalog's order.
fn Catalog.demands(self, targets: [Environment]) -> List<Demand> {
  proved require @is_all_needed(targets)

  claim @are_demands(targets, result)
  claim every at, demand in result { demand.size > 0 and @wins_all(@variants[at], demand) }

  var demands = List.filled(@variants.size, Demand())
  for done, target in targets {
    invariant every at, demand in demands { @is_demand(targets[..done], @variants[at], demand) }
    invariant every at, demand in demands { @wins_all(@variants[at], demand) }

    wanted = @wanted_values(target) catch _ { panic("the plan accepted every target") }
    prove wanted == @values_of(target)
    choice = @chosen_position(wanted)
    prove every at, variant in @variants {
      if @chooses(target, variant) { choice == at }
    } by {
      if choice is some(chosen) {
        only_one_is_nearest(self, wanted, variant, @variants[chosen])
      }
    }

    if choice is some(at) { demands[at].push(wanted) }
  }

  demands
}

fn Catalog.cut(self, variant: Variant, demand: Demand) -> Variant {
  proved require @variants.has(variant) and demand.size > 0 and @wins_all(variant, demand)

  claim @is_cut(result, variant, demand)

  prove every qualifier in variant.qualifiers { @can_cut(qualifier, demand) } by {
    a_winner_can_be_cut(self, variant, qualifier, demand)
  }

  Variant(variant.name, variant.qualifiers.map(qualifier => @cut_range(qualifier, demand)))
}

// Anything but a range stays as it is.
fn Catalog.cut_range(self, qualifier: Qualifier, demand: Demand) -> Qualifier {
  proved require @can_cut(qualifier, demand)

  claim result.axis == qualifier.axis and lies_within(result.value, qualifier.value)
  claim @spans_the_settings(result, qualifier.value, demand)

  if qualifier.value is not :range(_, _) { return qualifier }

  rank = @axes.find_where(axis => axis.name == qualifier.axis) else panic("the axis is known")
  settings = demand.map(wanted => {
    :number(amount) = qualifier.value.offer(wanted[rank]) else panic("a range offers a number")
    amount
  })

  low = settings.min() else panic("some target chooses a needed variant")
  high = settings.max() else panic("some target chooses a needed variant")
  range(qualifier.axis, low, high)
}

// Trimming under way. There's a demand and a part for each variant, in the catalog's order.
type Draft {
  // Only the claims read the targets. The code goes by the demands.
  targets: [Environment],
  demands: [Demand],
  parts: [Variant],
  // The positions of the variants whose parts won't change again.
  settled: [Size],
}

// A cut makes a variant narrower, so it may win a tie that it used to lose. This restores each cut
// until it takes no target. It can only take one from a variant that's ahead of it, so those are
// settled first, and none has to be looked at twice.
fn Catalog.keeping_choices(
  self,
  targets: [Environment],
  demands: [Demand],
  cuts: [Variant],
) -> List<Variant> {
  proved require @are_demands(targets, demands) and @still_serve(cuts, demands)

  claim @still_serve(result, demands)
  claim every at, part in result { @is_safe(targets, part, @variants[at], result) }
  claim every at, cut in cuts {
    @is_restored_enough(targets, result[at], cut, @variants[at], result)
  }

  order = @in_tie_order()
  var parts = copy cuts
  for done, next in order {
    invariant @still_serve(parts, demands)
    invariant every at in order[..done] {
      @is_restored_enough(targets, parts[at], cuts[at], @variants[at], parts)
    }

    spec before = parts
    parts[next] =
      @restored(next, cuts[next], Draft { targets, demands, parts, settled: order[..done] })
    prove every at in order[..done + 1] {
      @is_restored_enough(targets, parts[at], cuts[at], @variants[at], parts)
    } by {
      a_later_part_changes_nothing(self, targets, demands, before, parts, next, at, cuts[at])
    }
  }

  parts
}

// The variants' positions, so that each is ahead of all those after it.
fn Catalog.in_tie_order(self) -> List<Size> {
  claim every at in result { at < @variants.size }
  claim every at in 0..@variants.size { result.has(at) }
  claim every later in 0..result.size {
    every earlier in 0..later {
      not @wins_tie(@variants[result[later]], @variants[result[earlier]])
    }
  }

  var order: List<Size> = List.filled_by(@variants.size, at => at)
  proof ties_put_variants_in_order(self)
  order.sort_with((a, b) => not @breaks_tie_for(@variants[b], @variants[a]))
  order
}

// Restores a cut, from the highest axis down, until it takes no target.
fn Catalog.restored(self, at: Size, cut: Variant, draft: Draft) -> Variant {
  proved require @is_ready_to_settle(at, draft)
  proved require is_part_of(cut, @variants[at])
    and @offers_as_before(cut, @variants[at], draft.demands[at])

  claim is_part_of(result, @variants[at])
    and @offers_as_before(result, @variants[at], draft.demands[at])
  claim @is_restored_enough(draft.targets, result, cut, @variants[at], draft.parts)

  whole = @variants[at]
  var part = copy cut, owner: Size? = none
  spec var count = 0
  for rank, axis in @axes {
    invariant @is_restored(count, part, cut, whole) and @is_restored(rank, part, cut, whole)

    // No axis is restored unless the part took a target without it.
    invariant every fewer in 0..count {
      @takes_a_target_when_restored(draft.targets, fewer, cut, whole, draft.parts)
    }

    place = whole.qualifiers.find_where(qualifier => qualifier.axis == axis.name) else continue
    if part.qualifiers[place] == whole.qualifiers[place] { continue }

    owner = @owner_taken_from(at, part, owner, draft)
    if owner is none { return part }

    // The axes that were skipped made no difference, so restoring just those wasn't enough either.
    proof skipped_axes_are_not_enough(
      self, draft.targets, draft.parts, count, rank, part, cut, whole,
    )

    spec before = part
    part.qualifiers[place] = whole.qualifiers[place]
    proof restoring_the_next_axis(self, rank, place, before, part, cut, whole)
    spec count = rank + 1
  }

  // With every axis restored it's the whole variant, which took no target.
  proof all_restored_is_whole(self, part, cut, whole)

  // The prover finds these last two steps by itself, but only after a long search.
  proof a_safe_part_is_restored_enough(
    self,
    draft.targets,
    draft.demands[at],
    draft.parts,
    count,
    part,
    cut,
    whole,
  )
  part
}

// The position of an owner that this part takes a target from, if it takes any. A part may still
// take from the same one after an axis is restored, so trying that `suspect` first saves a search.
fn Catalog.owner_taken_from(self, at: Size, part: Variant, suspect: Size?, draft: Draft) -> Size? {
  proved require @is_ready_to_settle(at, draft) and is_part_of(part, @variants[at])
  proved require if suspect is some(owner) { draft.settled.has(owner) }

  claim if result is some(owner) { draft.settled.has(owner) }
  claim (result is not none) == @takes_a_target(draft.targets, part, draft.parts)

  proof only_those_ahead_can_lose_a_target(
    self, draft.targets, draft.demands, draft.parts, at, part,
  )
  if suspect is some(owner) and @takes_from(part, owner, draft) { return owner }
  draft.settled.first_where(owner => @takes_from(part, owner, draft))
}

// Whether a rival part takes a target from the owner at one position. A part never fits better than
// its whole did, so winning a tie is the only way for it to be chosen in the owner's place.
fn Catalog.takes_from(self, rival: Variant, owner: Size, draft: Draft) -> Bool {
  proved require owner < draft.parts.size and owner < draft.demands.size
  proved require every wanted in draft.demands[owner] { wanted.size == @axes.size }

  claim result == @takes_a_target_from(rival, draft.parts[owner], draft.demands[owner])

  part = draft.parts[owner]
  draft.demands[owner].any(wanted => @offer_the_same(wanted, rival, part))
    and @breaks_tie_for(rival, part)
}

fn Catalog.offer_the_same(self, wanted: [Value], a: Variant, b: Variant) -> Bool {
  proved require wanted.size == @axes.size

  claim result == @ties(@axes.size, wanted, a, b)

  for rank, axis in @axes {
    if axis.offer(wanted[rank], a) != axis.offer(wanted[rank], b) { return false }
  }

  true
}
