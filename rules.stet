// The terms that the promises are written in: the claims of the public types and functions, and the
// laws in proved.stet. The proofs trust these definitions, and those of `accepts`, `prefers` and a
// few more at the end of policy.stet, which say what a policy means on one axis.
//
// They compare whole variants, know nothing of misfits, and are never compiled. `wanted` holds an
// environment's values, in the order of the axes.

part of variants

// --- Reading qualifiers and names ---

// The value of the first qualifier for an axis. A valid list has no second one.
spec fn stated(qualifiers: [Qualifier], axis: Axis) -> Value? {
  qualifiers[try qualifiers.find_where(qualifier => qualifier.axis == axis.name)].value
}

// The value of the first variant that has one on an axis.
spec fn first_stated(variants: [Variant], axis: Axis) -> Value? {
  at = try variants.find_where(variant => stated(variant.qualifiers, axis) is not none)
  stated(variants[at].qualifiers, axis)
}

// An environment's values, in the order of the axes. A valid one leaves none to be filled in.
spec fn Catalog.values_of(self, environment: [Qualifier]) -> [Value] {
  @axes.map(axis => stated(environment, axis) else Value.number(0))
}

spec fn Variant.covers(self, axis: Axis, single: Value) -> Bool {
  stated(@qualifiers, axis) is some(value) and value.covers(single)
}

spec fn Catalog.all_names(self) -> [Text] { @variants.map(variant => variant.name) }

// The names of the variants that pass a test, in the catalog's order.
spec fn Catalog.names_where(self, passes: fn(Variant) -> Bool) -> [Text] {
  @variants.filter(passes).map(variant => variant.name)
}

spec fn are_distinct<T: Equal>(items: [T]) -> Bool {
  every i in 0..items.size {
    every j in 0..i { items[i] != items[j] }
  }
}

spec fn is_repeated(names: [Text], name: Str) -> Bool {
  any i in 0..names.size {
    names[i] == name and any j in 0..i { names[j] == name }
  }
}

// --- Valid input ---
// What a catalog and an environment have to be, and what a refusal says of them.

// Whether both are numbers, or both are labels. A range counts as a number.
spec fn are_comparable(a: Value, b: Value) -> Bool { (a is :label(_)) == (b is :label(_)) }

// Whether there's no axis on which one list has a number, and the other a label.
spec fn have_like_kinds(these: [Qualifier], those: [Qualifier]) -> Bool {
  every a in these {
    every b in those {
      if a.axis == b.axis { are_comparable(a.value, b.value) }
    }
  }
}

// Whether a value is of the right kind for an axis, in a catalog of these variants.
spec fn Axis.allows_kind_of(self, variants: [Variant], value: Value) -> Bool {
  @policy.allows_kind_of(value)
    and if @policy is :exact and first_stated(variants, self) is some(first) {
      are_comparable(first, value)
    }
}

// Whether `kinds` has the kind of value that each axis allows, or none where it allows either.
spec fn are_kinds(axes: [Axis], variants: [Variant], kinds: [policy.Kind?]) -> Bool {
  kinds.size == axes.size and every rank, axis in axes {
    every value: Value {
      axis.allows_kind_of(variants, value) == (kinds[rank] is none or kinds[rank] == value.kind())
    }
  }
}

// Each qualifier is for an axis of its own, and has the kind of value that the axis compares.
spec fn are_valid(axes: [Axis], variants: [Variant], qualifiers: [Qualifier]) -> Bool {
  every i, qualifier in qualifiers {
    axes.find_where(axis => axis.name == qualifier.axis) is some(rank)
      and axes[rank].allows_kind_of(variants, qualifier.value)
      and every j in 0..i { qualifiers[j].axis != qualifier.axis }
  }
}

spec fn run_forwards(qualifiers: [Qualifier]) -> Bool {
  every qualifier in qualifiers {
    if qualifier.value is :range(low, high) { low <= high }
  }
}

// Whether an environment is valid: it has a single value of the right kind for each axis.
spec fn Catalog.understands(self, environment: [Qualifier]) -> Bool {
  are_valid(@axes, @variants, environment)
    and (every qualifier in environment { qualifier.value is not :range(_, _) })
    and every axis in @axes { stated(environment, axis) is not none }
}

spec fn is_wrong_kind(axes: [Axis], variants: [Variant], qualifier: Qualifier) -> Bool {
  any axis in axes {
    axis.name == qualifier.axis and not axis.allows_kind_of(variants, qualifier.value)
  }
}

// Whether what a flaw says is true of these qualifiers.
spec fn has_flaw(axes: [Axis], variants: [Variant], qualifiers: [Qualifier], flaw: Flaw) -> Bool {
  match flaw {
    :unknown_axis(name) => (any qualifier in qualifiers { qualifier.axis == name })
      and every axis in axes { axis.name != name }
    :missing_axis(name) => (any axis in axes { axis.name == name })
      and every qualifier in qualifiers { qualifier.axis != name }
    :repeated_axis(name) => is_repeated(qualifiers.map(qualifier => qualifier.axis), name)
    :needs_number(name) => any qualifier in qualifiers {
      qualifier.axis == name
        and qualifier.value is :label(_)
        and is_wrong_kind(axes, variants, qualifier)
    }
    :needs_label(name) => any qualifier in qualifiers {
      qualifier.axis == name
        and qualifier.value is not :label(_)
        and is_wrong_kind(axes, variants, qualifier)
    }
    :needs_single_value(name) => any qualifier in qualifiers {
      qualifier.axis == name and qualifier.value is :range(_, _)
    }
    :backwards_range(name) => any qualifier in qualifiers {
      qualifier.axis == name and qualifier.value is :range(low, high) and high < low
    }
  }
}

// --- Fit ---
// Which variants are compatible, and which of two fits better.

spec fn Axis.offered(self, wanted: Value, variant: Variant) -> Value? {
  offer_of(wanted, stated(variant.qualifiers, self))
}

spec fn Catalog.is_compatible(self, wanted: [Value], variant: Variant) -> Bool {
  wanted.size == @axes.size and every rank, axis in @axes {
    axis.policy.accepts(wanted[rank], axis.offered(wanted[rank], variant))
  }
}

spec fn Catalog.serves(self, wanted: [Value]) -> Bool {
  any variant in @variants { @is_compatible(wanted, variant) }
}

spec fn Axis.prefers(self, wanted: Value, a: Variant, b: Variant) -> Bool {
  @policy.prefers(wanted, @offered(wanted, a), @offered(wanted, b))
}

// Whether a and b offer the same on the highest `count` axes.
spec fn Catalog.ties(self, count: Int, wanted: [Value], a: Variant, b: Variant) -> Bool {
  wanted.size == @axes.size and every rank, axis in @axes {
    if rank < count {
      axis.offered(wanted[rank], a) == axis.offered(wanted[rank], b)
    }
  }
}

// Whether a and b differ on one of the highest `count` axes, and a fits better on the first such.
spec fn Catalog.beats(self, count: Int, wanted: [Value], a: Variant, b: Variant) -> Bool {
  wanted.size == @axes.size and any rank in 0..@axes.size {
    rank < count and @ties(rank, wanted, a, b) and @axes[rank].prefers(wanted[rank], a, b)
  }
}

// --- Breaking a tie ---
// By span, and then by name.

spec fn Axis.stated_span(self, variant: Variant) -> Int {
  :range(low, high) = stated(variant.qualifiers, self) else return 0
  high - low
}

// Whether a and b have equal spans on the highest `count` axes.
spec fn Catalog.have_equal_spans(self, count: Int, a: Variant, b: Variant) -> Bool {
  every rank, axis in @axes {
    if rank < count { axis.stated_span(a) == axis.stated_span(b) }
  }
}

// Whether their spans differ on one of the highest `count` axes, and a's is less on the first such.
spec fn Catalog.is_narrower(self, count: Int, a: Variant, b: Variant) -> Bool {
  any rank in 0..@axes.size {
    rank < count
      and @have_equal_spans(rank, a, b)
      and @axes[rank].stated_span(a) < @axes[rank].stated_span(b)
  }
}

spec fn Catalog.wins_tie(self, a: Variant, b: Variant) -> Bool {
  @is_narrower(@axes.size, a, b) or (@have_equal_spans(@axes.size, a, b) and a.name <= b.name)
}

// --- The choice and its settings ---

// Whether a variant is the one to choose: it's compatible, and against each other that is, it fits
// better or else wins the tie.
spec fn Catalog.is_nearest(self, wanted: [Value], chosen: Variant) -> Bool {
  @variants.has(chosen) and @is_compatible(wanted, chosen) and every rival in @variants {
    if @is_compatible(wanted, rival) {
      @beats(@axes.size, wanted, chosen, rival)
        or (@ties(@axes.size, wanted, chosen, rival) and @wins_tie(chosen, rival))
    }
  }
}

spec fn Catalog.chooses(self, environment: [Qualifier], variant: Variant) -> Bool {
  @is_nearest(@values_of(environment), variant)
}

spec fn Axis.due_setting(self, environment: [Qualifier], variant: Variant) -> Qualifier? {
  Qualifier { axis: @name, value: try @offered(try stated(environment, self), variant) }
}

// --- The explanation ---

// The rank of the highest axis on which a variant is incompatible.
spec fn Catalog.conflict(self, wanted: [Value], variant: Variant) -> Int? {
  if wanted.size != @axes.size { return none }

  range_list(0, @axes.size).find_where(rank => {
    not @axes[rank].policy.accepts(wanted[rank], @axes[rank].offered(wanted[rank], variant))
  })
}

spec fn Catalog.blame(self, wanted: [Value], variant: Variant) -> Rejection? {
  claim if wanted.size == @axes.size { (result is none) == @is_compatible(wanted, variant) }

  rank = try @conflict(wanted, variant)
  offered = try stated(variant.qualifiers, @axes[rank])
  Rejection { variant: variant.name, axis: @axes[rank].name, wanted: wanted[rank], offered }
}

// Whether a variant is still in the running after `count` rounds: it's compatible, and no
// compatible variant beats it on those axes.
spec fn Catalog.leads(self, count: Int, wanted: [Value], variant: Variant) -> Bool {
  @is_compatible(wanted, variant) and every rival in @variants {
    not (@is_compatible(wanted, rival) and @beats(count, wanted, rival, variant))
  }
}

spec fn Catalog.is_round(self, wanted: [Value], rank: Int, round: Round) -> Bool {
  wanted.size == @axes.size
    and 0 <= rank < @axes.size
    and round.axis == @axes[rank].name
    and round.wanted == wanted[rank]
    and round.nearest is not some(:range(_, _))
    and round.kept == @names_where(variant => @leads(rank + 1, wanted, variant))
    and round.dropped == @names_where(variant => {
      @leads(rank, wanted, variant) and not @leads(rank + 1, wanted, variant)
    })
    and every variant in @variants {
      if @leads(rank + 1, wanted, variant) {
        round.nearest == @axes[rank].offered(wanted[rank], variant)
      }
    }
}

// Whether a variant lasts through every round, and no other that does is narrower.
spec fn Catalog.is_narrowest(self, wanted: [Value], variant: Variant) -> Bool {
  @leads(@axes.size, wanted, variant) and every rival in @variants {
    not (@leads(@axes.size, wanted, rival) and @is_narrower(@axes.size, rival, variant))
  }
}

spec fn Catalog.loses_by_span(self, wanted: [Value], variant: Variant) -> Bool {
  @leads(@axes.size, wanted, variant) and not @is_narrowest(wanted, variant)
}

// Whether there's a tiebreak just when some variant loses only by its spans, with the right names.
spec fn Catalog.is_tiebreak(self, wanted: [Value], shown: Tiebreak?) -> Bool {
  losers = @names_where(variant => @loses_by_span(wanted, variant))
  tiebreak = shown else return losers.size == 0
  losers.size > 0
    and tiebreak.dropped == losers
    and tiebreak.kept == @names_where(variant => @is_narrowest(wanted, variant))
}

// --- Targets and plans ---

spec fn has_one_of_each(options: [List<Qualifier>], environment: [Qualifier]) -> Bool {
  environment.size == options.size and every at, choices in options { choices.has(environment[at]) }
}

spec fn Catalog.is_needed(self, targets: [Environment], variant: Variant) -> Bool {
  any target in targets { @chooses(target, variant) }
}

// Whether, for some target, a variant is either chosen or tied with the choice.
spec fn Catalog.is_ever_narrowest(self, targets: [Environment], variant: Variant) -> Bool {
  any target in targets { @is_narrowest(@values_of(target), variant) }
}

// --- Trimming ---
// trimming.stet explains the words.

// Whether `part` is the same single value as `whole`, or a range inside that range.
spec fn lies_within(part: Value, whole: Value) -> Bool {
  :range(low, high) = whole else return part == whole
  part is :range(start, end) and low <= start <= end <= high
}

// Whether they differ in nothing, except that `part` may have narrower ranges.
spec fn is_part_of(part: Variant, whole: Variant) -> Bool {
  part.name == whole.name
    and part.qualifiers.size == whole.qualifiers.size
    and every at, qualifier in whole.qualifiers {
      part.qualifiers[at].axis == qualifier.axis
        and lies_within(part.qualifiers[at].value, qualifier.value)
    }
}

spec fn are_parts_of(parts: [Variant], wholes: [Variant]) -> Bool {
  parts.size == wholes.size and every at, whole in wholes { is_part_of(parts[at], whole) }
}

// Whether another catalog accepts an environment, and chooses a variant with the same name and the
// same offers as this one does, or else none.
spec fn Catalog.answers_alike(self, other: Catalog, environment: [Qualifier]) -> Bool {
  wanted = @values_of(environment)
  other.understands(environment)
    and (if other.serves(wanted) { @serves(wanted) })
    and every variant in @variants {
      if @is_nearest(wanted, variant) {
        any part in other.variants {
          other.is_nearest(wanted, part)
            and part.name == variant.name
            and @ties(@axes.size, wanted, part, variant)
        }
      }
    }
}

// Whether some target chooses a variant, and has this number as its setting on an axis.
spec fn Catalog.is_used(
  self,
  targets: [Environment],
  variant: Variant,
  axis: Axis,
  amount: Int,
) -> Bool {
  any target in targets {
    @chooses(target, variant)
      and axis.due_setting(target, variant)?.value is some(:number(setting))
      and setting == amount
  }
}

// Whether `cut` is `whole`, with each range running from its lowest setting to its highest.
spec fn Catalog.is_cut_to_use(self, targets: [Environment], cut: Variant, whole: Variant) -> Bool {
  is_part_of(cut, whole) and every axis in @axes {
    if stated(cut.qualifiers, axis) is some(:range(low, high)) {
      @is_used(targets, whole, axis, low)
        and @is_used(targets, whole, axis, high)
        and every amount: Int {
          if @is_used(targets, whole, axis, amount) { low <= amount <= high }
        }
    }
  }
}

// Whether some target chooses another variant, and the part of that one that ships would lose a tie
// for it to `rival`.
spec fn Catalog.takes_a_target(
  self,
  targets: [Environment],
  rival: Variant,
  shipped: [Variant],
) -> Bool {
  opaque
  any target in targets {
    any owner in @variants {
      owner.name != rival.name and @chooses(target, owner) and any part in shipped {
        part.name == owner.name
          and @ties(@axes.size, @values_of(target), rival, part)
          and @wins_tie(rival, part)
      }
    }
  }
}

// Whether `part` has the ranges of `whole` on the highest `count` axes, and of `cut` on the rest.
spec fn Catalog.is_restored(self, count: Int, part: Variant, cut: Variant, whole: Variant) -> Bool {
  is_part_of(part, whole) and every rank, axis in @axes {
    stated(part.qualifiers, axis)
      == if rank < count { stated(whole.qualifiers, axis) } else { stated(cut.qualifiers, axis) }
  }
}

// Whether a variant would take another's target with just its highest `count` axes whole.
spec fn Catalog.takes_a_target_when_restored(
  self,
  targets: [Environment],
  count: Int,
  cut: Variant,
  whole: Variant,
  shipped: [Variant],
) -> Bool {
  opaque
  any tried: Variant {
    @is_restored(count, tried, cut, whole) and @takes_a_target(targets, tried, shipped)
  }
}

// Whether a variant ships cut down to what's used, except on some of its highest axes, and would
// take another's target if any fewer of those were whole.
spec fn Catalog.ships_trimmed(
  self,
  targets: [Environment],
  whole: Variant,
  shipped: [Variant],
) -> Bool {
  any cut: Variant {
    @is_cut_to_use(targets, cut, whole) and any count in 0..=@axes.size {
      (any part in shipped { @is_restored(count, part, cut, whole) }) and every fewer in 0..count {
        @takes_a_target_when_restored(targets, fewer, cut, whole, shipped)
      }
    }
  }
}
