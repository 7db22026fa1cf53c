// Cuts a catalog down to the variants and the ranges that a set of targets uses.

part of variants

// The catalog to ship for these targets. It has just the variants that a plan needs, and each range
// runs from the lowest to the highest setting of the targets that choose its variant.
pub fn Catalog.trimmed(self, targets: [Environment]) -> Catalog fails BadTarget | NoTargets {
  needed = @without(@plan(targets).unneeded)
  demands = needed.demands(targets)
  variants = List.filled_by(demands.size, at => needed.cut(needed.variants[at], demands[at]))
  Catalog { ..needed, variants }
}

// The targets that choose one variant. Each is given as its values, in the order of the axes.
type Demand = List<List<Value>>

// There's one for each variant, in the catalog's order.
fn Catalog.demands(self, targets: [Environment]) -> List<Demand> {
  var demands = List.filled(@variants.size, Demand())
  for target in targets {
    wanted = @wanted_values(target) catch _ { panic("the plan accepted every target") }
    if @nearest(wanted) is some(at) { demands[at].push(wanted) }
  }

  demands
}

fn Catalog.cut(self, variant: Variant, demand: Demand) -> Variant {
  Variant(variant.name, variant.qualifiers.map(qualifier => @cut_range(qualifier, demand)))
}

// Anything but a range stays as it is.
fn Catalog.cut_range(self, qualifier: Qualifier, demand: Demand) -> Qualifier {
  if qualifier.value is not :range(_, _) { return qualifier }

  rank = @axes.find_where(axis => axis.name == qualifier.axis) else panic("the axis is known")
  settings = demand.map(wanted => {
    :number(amount) = qualifier.value.offer(wanted[rank]) else panic("a range offers a number")
    amount
  })

  low = settings.min() else panic("some target chooses a needed variant")
  high = settings.max() else panic("some target chooses a needed variant")
  range(qualifier.axis, low, high)
}
