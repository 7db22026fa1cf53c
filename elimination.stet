// Chooses a variant in four steps, each of which works on what the one before has left:
// 1. `keep_compatible` removes the variants that some axis rules out.
// 2. `run_round` keeps those that are nearest on one axis. There's a round for each axis, from the
//    highest down, and the variants that last through them all are the finalists.
// 3. `keep_narrowest` keeps the finalists with the least spans. "Narrow" is only said of spans.
// 4. `first_by_name` picks one of those.
// The last two are in ties.stet.

part of variants

// Returns the nearest compatible variant, or none if no variant is compatible.
pub fn Catalog.choose(self, environment: [Qualifier]) -> read Variant? fails Flaw {
  from self

  claim never panics
  claim terminates
  claim succeeds == @understands(environment)
  claim if fails Flaw(flaw) { has_flaw(@axes, @variants, environment, flaw) }

  // Rule 1 and rule 2: the choice is compatible and the nearest, and there's one if any can be.
  claim if succeeds {
    if result is some(chosen) {
      @is_nearest(@wanted_values(environment), chosen)
    } else {
      not @serves(@wanted_values(environment))
    }
  }

  @variants[try @chosen_position(@wanted_values(environment))]
}

// Takes all four steps, and gives the position of the variant to choose.
fn Catalog.chosen_position(self, wanted: [Value]) -> Size? {
  proved require wanted.size == @axes.size

  claim if result is some(at) {
    at < @variants.size and @is_nearest(wanted, @variants[at])
  } else {
    not @serves(wanted)
  }

  @first_by_name(@left_before_names(wanted))
}

// Takes the first three steps, which leave the variants that only their names can decide among.
fn Catalog.left_before_names(self, wanted: [Value]) -> Stage {
  proved require wanted.size == @axes.size

  claim selects(result, @variants, variant => @is_narrowest(wanted, variant))
  claim if @first_by_name(result) is some(at) {
    @is_nearest(wanted, @variants[at])
  } else {
    not @serves(wanted)
  }

  stages = @run_rounds(wanted)
  narrowest = @keep_narrowest(stages[@axes.size])
  proof the_last_stage_holds_the_narrowest(self, wanted, stages[@axes.size], narrowest)
  narrowest
}

// The positions of the variants that are still in the running, in the catalog's order.
type Stage = List<Size>

// Takes the first two steps. Returns the compatible variants, and then those that are left after
// each round.
fn Catalog.run_rounds(self, wanted: [Value]) -> List<Stage> {
  proved require wanted.size == @axes.size

  claim result.size == @axes.size + 1
  claim every count, stage in result { @is_stage(wanted, count, stage) }
  claim every stage in result { is_ascending(stage) }

  var stages: List<Stage> = [@keep_compatible(wanted)]
  for rank in 0..@axes.size {
    // Whatever was dropped has lost on a higher axis, so no later round could favor it.
    invariant every count, stage in stages { @is_stage(wanted, count, stage) }

    next = @run_round(stages[rank], @axes[rank], wanted[rank])
    proof a_round_makes_the_next_stage(self, wanted, rank, stages[rank], next)
    stages.push(next)
  }

  stages
}

// This looks at every axis before any round is run. Otherwise a variant could knock out the others
// on a high axis, and then turn out to be unusable on a low one.
fn Catalog.keep_compatible(self, wanted: [Value]) -> Stage {
  proved require wanted.size == @axes.size

  claim @is_stage(wanted, 0, result)
  claim is_ascending(result)

  var stage = Stage()
  for at, variant in @variants {
    if @first_conflict(wanted, variant) is none { stage.push(at) }
  }

  stage
}

// The rank of the highest axis on which the variant is incompatible.
fn Catalog.first_conflict(self, wanted: [Value], variant: Variant) -> Size? {
  proved require wanted.size == @axes.size

  claim (result is none) == @is_compatible(wanted, variant)
  claim result == @conflict(wanted, variant)

  for rank, axis in @axes {
    if axis.misfit(wanted[rank], variant) is none { return rank }
  }

  none
}

// Keeps the contenders that are nearest on one axis.
fn Catalog.run_round(self, contenders: [Size], axis: Axis, wanted: Value) -> Stage {
  proved require every at in contenders {
    at < @variants.size and axis.policy.accepts(wanted, axis.offered(wanted, @variants[at]))
  }

  claim @keeps_the_nearest(contenders, axis, wanted, result)
  claim if is_ascending(contenders) { is_ascending(result) }

  kept = all_least(contenders, at => axis.misfit_of_contender(wanted, @variants[at]))
  prove every at in kept {
    every other in contenders {
      if kept.has(other) {
        axis.offered(wanted, @variants[at]) == axis.offered(wanted, @variants[other])
      } else {
        axis.prefers(wanted, @variants[at], @variants[other])
      }
    }
  } by {
    policy.misfits_follow_the_policy(
      axis.policy,
      wanted,
      axis.value(@variants[at]),
      axis.value(@variants[other]),
    )
  }

  kept
}

// Every contender that has the least cost. Each cost is only worked out once.
fn all_least<Cost: Ordered + Equal + Plain>(
  contenders: [Size],
  cost_of: fn(Size) -> Cost,
) -> Stage {
  claim (result.size > 0) == (contenders.size > 0)
  claim every at in result {
    contenders.has(at) and every other in contenders {
      if result.has(other) { cost_of(at) == cost_of(other) } else { cost_of(at) < cost_of(other) }
    }
  }

  claim if is_ascending(contenders) { is_ascending(result) }

  var kept = Stage(), least: Cost? = none
  for done, at in contenders {
    invariant (kept.size > 0) == (done > 0) and (least is none) == (done == 0)
    invariant every held in kept { contenders[..done].has(held) and least == cost_of(held) }
    invariant every other in contenders[..done] {
      kept.has(other) or (least is some(best) and best < cost_of(other))
    }

    cost = cost_of(at)
    if least is some(best) and best < cost { continue }
    if least != cost { kept.clear() }
    least = cost
    kept.push(at)
  }

  kept
}

fn Axis.value(self, variant: Variant) -> read Value? {
  claim result == stated(variant.qualifiers, self)

  value_on(variant.qualifiers, @name)
}

fn Axis.offer(self, wanted: Value, variant: Variant) -> Value? {
  claim result == @offered(wanted, variant)

  (try @value(variant)).offer(wanted)
}

fn Axis.misfit(self, wanted: Value, variant: Variant) -> policy.Misfit? {
  @policy.misfit(wanted, @value(variant))
}

fn Axis.misfit_of_contender(self, wanted: Value, variant: Variant) -> policy.Misfit {
  @misfit(wanted, variant) else panic("incompatible variants have been removed")
}
