// Cuts a catalog down to the variants and the ranges that a set of targets uses.

part of variants

// The catalog to ship for these targets. It has just the variants that a plan needs, and each range
// runs from the lowest to the highest setting of the targets that choose its variant. But a
// variant stays whole if it would otherwise take a target from another, so every target gets the
// same choice and settings as it does here.
pub fn Catalog.trimmed(self, targets: [Environment]) -> Catalog fails BadTarget | NoTargets {
  needed = @without(@plan(targets).unneeded)
  demands = needed.demands(targets)
  cuts = List.filled_by(demands.size, at => needed.cut(needed.variants[at], demands[at]))
  Catalog { ..needed, variants: needed.keeping_choices(cuts, demands) }
}

// The targets that choose one variant. Each is given as its values, in the order of the axes.
type Demand = List<List<Value>>

// There's one for each variant, in the catalog's order.
fn Catalog.demands(self, targets: [Environment]) -> List<Demand> {
  var demands = List.filled(@variants.size, Demand())
  for target in targets {
    wanted = @wanted_values(target) catch _ { panic("the plan accepted every target") }
    if @nearest(wanted) is some(at) { demands[at].push(wanted) }
  }

  demands
}

fn Catalog.cut(self, variant: Variant, demand: Demand) -> Variant {
  Variant(variant.name, variant.qualifiers.map(qualifier => @cut_range(qualifier, demand)))
}

// Anything but a range stays as it is.
fn Catalog.cut_range(self, qualifier: Qualifier, demand: Demand) -> Qualifier {
  if qualifier.value is not :range(_, _) { return qualifier }

  rank = @axes.find_where(axis => axis.name == qualifier.axis) else panic("the axis is known")
  settings = demand.map(wanted => {
    :number(amount) = qualifier.value.offer(wanted[rank]) else panic("a range offers a number")
    amount
  })

  low = settings.min() else panic("some target chooses a needed variant")
  high = settings.max() else panic("some target chooses a needed variant")
  range(qualifier.axis, low, high)
}

// A cut makes a variant narrower, so it may win a tie that it used to lose. This puts back whole
// each variant whose cut would take another's target.
fn Catalog.keeping_choices(self, cuts: [Variant], demands: [Demand]) -> List<Variant> {
  var shipped = copy cuts, is_whole = List.filled(cuts.size, false)
  var unchecked = List.filled_by(cuts.size, at => at)
  while unchecked.pop() is some(owner) {
    for at, cut in cuts {
      if at == owner or is_whole[at] { continue }
      if @takes_from(cut, shipped[owner], demands[owner]) {
        shipped[at] = @variants[at]
        is_whole[at] = true

        // Now that it's wider again, it may lose a target of its own.
        unchecked.push(at)
      }
    }
  }

  shipped
}

// Whether a rival would tie with the owner for one of the owner's targets, and win. A cut never
// fits better than the whole did, so that's the only way for it to take one.
fn Catalog.takes_from(self, rival: Variant, owner: Variant, demand: Demand) -> Bool {
  demand.any(wanted => @offer_the_same(wanted, rival, owner)) and @breaks_tie_for(rival, owner)
}

fn Catalog.offer_the_same(self, wanted: [Value], a: Variant, b: Variant) -> Bool {
  for rank, axis in @axes {
    if axis.offer(wanted[rank], a) != axis.offer(wanted[rank], b) { return false }
  }

  true
}

fn Catalog.breaks_tie_for(self, a: Variant, b: Variant) -> Bool {
  axis = @axes.first_where(axis => axis.span(a) != axis.span(b)) else return a.name <= b.name
  axis.span(a) < axis.span(b)
}
