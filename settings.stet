// Says what to set the chosen variant to, such as the weight to draw a variable font at.

part of variants

pub data Choice {
  variant: Variant,
  // One for each axis where the variant has a value, in the axes' order. None of them is a range.
  settings: List<Qualifier>,
}

// Makes the same choice as `choose`, and gives the number that each of its ranges offers.
pub fn Catalog.choose_with_settings(self, environment: [Qualifier]) -> Choice? fails Flaw {
  claim never panics
  claim terminates
  claim succeeds == @understands(environment)
  claim if fails Flaw(flaw) { @choose(environment) fails Flaw(same) and same == flaw }
  claim if succeeds { result?.variant == @choose(environment) }
  claim if succeeds and result is some(choice) {
    choice.settings == @axes.filter_map(axis => axis.due_setting(environment, choice.variant))
  }

  variant = try @choose(environment)
  Choice { variant, settings: @axes.filter_map(axis => axis.setting(environment, variant)) }
}

fn Axis.setting(self, environment: [Qualifier], variant: Variant) -> Qualifier? {
  proved require stated(environment, self) is not none

  claim result == @due_setting(environment, variant)

  wanted = value_on(environment, @name) else panic("an environment gives every axis")
  Qualifier { axis: @name, value: try @offer(wanted, variant) }
}

// The renderer is never told to use a value that the variant lacks, that the policy rules out, or
// that's further off than it has to be. This doesn't go by what a range is said to offer.
pub proof fn a_setting_is_the_best_that_is_covered(
  catalog: Catalog,
  environment: [Qualifier],
  setting: Qualifier,
  other: Value,
) {
  claim if catalog.choose_with_settings(environment) returns some(choice)
      and choice.settings.has(setting) {
    any axis in catalog.axes {
      axis.name == setting.axis
        and stated(environment, axis) is some(wanted)
        and stated(choice.variant.qualifiers, axis) is some(value)
        and value.covers(setting.value)
        and axis.policy.accepts(wanted, setting.value)
        and if value.covers(other) and axis.policy.accepts(wanted, other) {
          other == setting.value or axis.policy.prefers(wanted, setting.value, other)
        }
    }
  }
}
