// Says what to set the chosen variant to, such as the weight to draw a variable font at.

part of variants

pub data Choice {
  variant: Variant,
  // One for each axis where the variant has a value, in the axes' order. None of them is a range.
  settings: List<Qualifier>,
}

// Makes the same choice as `choose`, and gives the number that each of its ranges offers.
pub fn Catalog.choose_with_settings(self, environment: [Qualifier]) -> Choice? fails Flaw {
  claim never panics
  claim terminates
  claim succeeds == @understands(environment)
  claim if fails Flaw(flaw) { @choose(environment) fails Flaw(same) and same == flaw }
  claim if succeeds { result?.variant == @choose(environment) }
  claim if succeeds and result is some(choice) {
    choice.settings == @axes.filter_map(axis => axis.due_setting(environment, choice.variant))
  }

  variant = try @choose(environment)
  Choice { variant, settings: @axes.filter_map(axis => axis.setting(environment, variant)) }
}

fn Axis.setting(self, environment: [Qualifier], variant: Variant) -> Qualifier? {
  proved require stated(environment, self) is not none

  claim result == @due_setting(environment, variant)

  wanted = value_on(environment, @name) else panic("an environment gives every axis")
  Qualifier { axis: @name, value: try @offer(wanted, variant) }
}
