// Laws about several calls. This file is only here for its proofs, and users can't import it.

import ./variants { Catalog, Environment }

// Removing the variants reported as unneeded changes no target environment's choice or settings.
pub fn unneeded_variants_can_go(catalog: Catalog, targets: [Environment], position: Size) -> Bool {
  require position < targets.size

  claim succeeds and result

  plan = catalog.plan(targets) catch _ { return true }
  target = targets[position]
  proof variants.only_the_chosen_variant_matters(catalog, plan.unneeded, target)
  shipped = catalog.without(plan.unneeded)
  shipped.choose(target) == catalog.choose(target)
    and shipped.choose_with_settings(target) == catalog.choose_with_settings(target)
}

// A smaller catalog remembers nothing of the variants that were removed, such as their kinds.
pub fn a_smaller_catalog_is_as_new(catalog: Catalog, names: [Text]) -> Bool {
  claim succeeds and result

  smaller = catalog.without(names) catch _ { return true }
  smaller == Catalog(catalog.axes, smaller.variants)
}

// A trimmed catalog is an ordinary one, and remembers nothing of the ranges that it was cut from.
pub fn a_trimmed_catalog_is_as_new(catalog: Catalog, targets: [Environment]) -> Bool {
  claim succeeds and result

  shipped = catalog.trimmed(targets) catch _ { return true }
  afresh = Catalog(catalog.axes, shipped.variants)
  proof variants.only_axes_and_variants_matter(shipped, afresh)
  shipped == afresh
}
