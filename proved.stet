// Laws about several calls. This file is only here for its proofs, and users can't import it.

import ./variants { Catalog, Environment }

// Removing the variants reported as unneeded changes no target environment's choice.
pub fn unneeded_variants_can_go(catalog: Catalog, targets: [Environment], position: Size) -> Bool {
  require position < targets.size

  claim succeeds and result

  plan = catalog.plan(targets) catch _ { return true }
  target = targets[position]
  proof variants.only_the_chosen_variant_matters(catalog, plan.unneeded, target)
  catalog.without(plan.unneeded).choose(target) == catalog.choose(target)
}
