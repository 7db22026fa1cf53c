// Chooses a variant by removing the incompatible ones, and narrowing the rest one axis at a time.

part of variants

// Returns the nearest compatible variant, or none if no variant is compatible.
pub fn Catalog.choose(self, environment: [Qualifier]) -> read Variant? fails Flaw {
  wanted = @wanted_values(environment)
  stages = @eliminate(wanted)
  @variants[try @winner(stages[@axes.size])]
}

// The positions of the variants that are still in the running, in the catalog's order.
type Stage = List<Size>

// Returns the compatible variants, and then those that are left after each axis.
fn Catalog.eliminate(self, wanted: [Value]) -> List<Stage> {
  var stages: List<Stage> = [@compatible(wanted)]
  for rank in 0..@axes.size {
    stages.push(@narrow(stages[rank], @axes[rank], wanted[rank]))
  }

  stages
}

// This looks at every axis before any is narrowed. Otherwise a variant could knock out the others
// on a high axis, and then turn out to be unusable on a low one.
fn Catalog.compatible(self, wanted: [Value]) -> Stage {
  var stage = Stage()
  for at, variant in @variants {
    if @first_conflict(wanted, variant) is none { stage.push(at) }
  }

  stage
}

// The rank of the highest axis on which the variant is incompatible.
fn Catalog.first_conflict(self, wanted: [Value], variant: Variant) -> Size? {
  for rank, axis in @axes {
    if axis.misfit(wanted[rank], variant) is none { return rank }
  }

  none
}

// Keeps the contenders that are nearest on one axis.
fn Catalog.narrow(self, contenders: [Size], axis: Axis, wanted: Value) -> Stage {
  nearest = contenders.min_by(at => axis.misfit_of_contender(wanted, @variants[at])) else return []
  offer = axis.offer(@variants[nearest])
  contenders.filter(at => axis.offer(@variants[at]) == offer)
}

// The finalists tie on every axis. Going by name keeps the order of the list from mattering.
fn Catalog.winner(self, finalists: [Size]) -> Size? {
  finalists.min_by(at => @variants[at].name[..])
}

fn Axis.offer(self, variant: Variant) -> read Value? { value_on(variant.qualifiers, @name) }

fn Axis.misfit(self, wanted: Value, variant: Variant) -> policy.Misfit? {
  @policy.misfit(wanted, @offer(variant))
}

fn Axis.misfit_of_contender(self, wanted: Value, variant: Variant) -> policy.Misfit {
  @misfit(wanted, variant) else panic("incompatible variants have been removed")
}
