// What "compatible" and "nearest" mean on a single axis.

must only panic explicitly

// A place on an axis. Numbers are whole, so pick a unit that fits, such as 150 for a 1.5x density.
pub type Value =
  | number(Int)
  | label(Text)
  // A low end, a high end and every number between them. Only a variant may have one.
  | range(Int, Int)

// A value prints bare, so that it can go in a file's name. A message uses `quoting.value` instead.
pub Value is Shown {
  fn text(self) -> Text {
    match self {
      :number(amount) => "{amount}"
      :label(word) => word
      :range(low, high) => "{low} to {high}"
    }
  }
}

internal type Kind = number | label

internal fn Value.kind(self) -> Kind {
  match self {
    :number(_) | :range(_, _) => :number
    :label(_) => :label
  }
}

// The single value that a variant offers, when it has this one.
internal fn Value.offer(self, wanted: Value) -> Value {
  claim result == offer_of(wanted, self)

  if self is :range(low, high) and wanted is :number(goal) {
    return :number(nearest_within(low, high, goal))
  }

  self
}

// No policy skips a number, so this is the one in the range that any of them would try first.
fn nearest_within(low: Int, high: Int, wanted: Int) -> Int {
  if wanted < low { low } else { min(wanted, high) }
}

pub type Direction = up | down

// Under every policy, the wanted value itself is the nearest.
pub type Policy =
  // Only the wanted number or label.
  | exact
  // The largest number that doesn't exceed the wanted one.
  | at_most
  // The smallest number that isn't below the wanted one.
  | at_least
  // The next number up, or if there's none, the next one down.
  | up_then_down
  // The next number down, or if there's none, the next one up.
  | down_then_up
  // The number at the least distance. The direction decides between two that are equally far.
  | closest(Direction)
  // CSS's rule. Below 400 it looks down first, and above 500 up first. From 400 to 500 it looks up
  // as far as 500, then down, and then above 500.
  | font_weight
  // For each wanted label, the labels that may stand in for it, best first. A substitute's own
  // substitutes aren't tried.
  | substitutes(Map<Text, List<Text>>)

// The kind of value that the policy compares, or none if it can compare either.
internal fn Policy.kind(self) -> Kind? {
  claim every value: Value {
    @allows_kind_of(value) == (result is none or result == value.kind())
  }

  match self {
    :exact => none
    :substitutes(_) => :label
    :at_most | :at_least | :up_then_down | :down_then_up | :closest(_) | :font_weight => :number
  }
}

// How far an offer is from what's wanted, where less is nearer. The parts are the pass of the
// search that finds it, its distance, and whether it loses to another at the same distance. The
// distance between two Ints needn't fit in an Int.
internal type Misfit = (Int, i128, Bool)

// A variant with no value on an axis is only found after every search has come up empty.
const last_pass = 3

// Returns none if the value is incompatible. A value of none is a variant that has no value here.
internal fn Policy.misfit(self, wanted: Value, value: Value?) -> Misfit? {
  claim (result is not none) == @accepts(wanted, offer_of(wanted, value))

  stated = value else return (last_pass, 0, false)
  if stated == wanted { return (0, 0, false) }

  if wanted is :number(goal) and stated is :number(amount) { return @number_misfit(goal, amount) }
  if wanted is :number(goal) and stated is :range(low, high) {
    amount = nearest_within(low, high, goal)
    return if amount == goal { (0, 0, false) } else { @number_misfit(goal, amount) }
  }

  if self is :substitutes(lists) and wanted is :label(goal) and stated is :label(word) {
    position = try (try lists.get(goal)).find(word)
    return (1, position, false)
  }

  none
}

fn Policy.number_misfit(self, wanted: Int, offered: Int) -> Misfit? {
  is_above = offered > wanted
  distance = if is_above { i128(offered) - wanted } else { i128(wanted) - offered }

  match self {
    :exact | :substitutes(_) => none
    :at_most => if is_above { none } else { (0, distance, false) }
    :at_least => if is_above { (0, distance, false) } else { none }
    :up_then_down => (if is_above { 0 } else { 1 }, distance, false)
    :down_then_up => (if is_above { 1 } else { 0 }, distance, false)
    :closest(tie) => (0, distance, is_above != (tie == :up))
    :font_weight => (font_weight_pass(wanted, offered), distance, false)
  }
}

fn font_weight_pass(wanted: Int, offered: Int) -> Int {
  if offered < wanted { return 1 }
  if wanted > 500 or (wanted >= 400 and offered <= 500) { 0 } else { 2 }
}

// The rest of this file says what each policy means without distances or passes. Claims are written
// in these terms, which are never compiled. The laws about them are at the top of proved.stet.

// Only a value's kind matters, so no number is too large or too small, and no label is too odd.
internal spec fn Policy.allows_kind_of(self, value: Value) -> Bool {
  match value {
    :number(_) | :range(_, _) => self is not :substitutes(_)
    :label(_) => self is :exact | :substitutes(_)
  }
}

// Whether a variant with this value can be set to a single value.
internal spec fn Value.covers(self, single: Value) -> Bool {
  :range(low, high) = self else return single == self
  single is :number(amount) and low <= amount <= high
}

// What a variant's value puts forward, for `accepts` and `prefers` to judge.
internal spec fn offer_of(wanted: Value, value: Value?) -> Value? {
  if wanted is :number(goal) and value is some(:range(low, high)) {
    if goal < low { Value.number(low) } else if goal > high { Value.number(high) } else { wanted }
  } else {
    value
  }
}

internal spec fn Policy.accepts(self, wanted: Value, offer: Value?) -> Bool {
  offered = offer else return true
  if offered == wanted { return true }

  match self {
    :exact => false
    :at_most => wanted is :number(goal) and offered is :number(amount) and amount <= goal
    :at_least => wanted is :number(goal) and offered is :number(amount) and amount >= goal
    :up_then_down | :down_then_up | :closest(_) | :font_weight =>
      wanted is :number(_) and offered is :number(_)
    :substitutes(lists) => wanted is :label(goal)
      and offered is :label(word)
      and lists.get(goal) is some(list)
      and list.has(word)
  }
}

// Whether a is strictly nearer than b, given that the policy accepts both.
internal spec fn Policy.prefers(self, wanted: Value, a: Value?, b: Value?) -> Bool {
  first = a else return false
  second = b else return true
  if second == wanted { return false }
  if first == wanted { return true }

  if wanted is :number(goal) and first is :number(x) and second is :number(y) {
    return @prefers_number(goal, x, y)
  }

  self is :substitutes(lists)
    and wanted is :label(goal)
    and lists.get(goal) is some(list)
    and first is :label(x)
    and list.find(x) is some(i)
    and second is :label(y)
    and list.find(y) is some(j)
    and i < j
}

// Neither a nor b is the wanted number.
spec fn Policy.prefers_number(self, wanted: Int, a: Int, b: Int) -> Bool {
  looking_up = if a > wanted { b < wanted or a < b } else { b < a }
  looking_down = if a < wanted { b > wanted or a > b } else { b > a }

  match self {
    :exact | :substitutes(_) => false
    :at_most => a > b
    :at_least => a < b
    :up_then_down => looking_up
    :down_then_up => looking_down
    :closest(tie) => if (a - wanted).abs() != (b - wanted).abs() {
      (a - wanted).abs() < (b - wanted).abs()
    } else {
      if tie == :up { a > b } else { a < b }
    }
    :font_weight => if wanted > 500 or (wanted >= 400 and a <= 500 and b <= 500) {
      looking_up
    } else if wanted >= 400 and a > wanted and b > wanted {
      a < b
    } else {
      looking_down
    }
  }
}

// Misfits put offers in the order that the policy describes, and two different offers never tie.
internal proof fn misfits_follow_the_policy(policy: Policy, wanted: Value, a: Value?, b: Value?) {
  claim if policy.misfit(wanted, a) is some(x) and policy.misfit(wanted, b) is some(y) {
    (x < y) == policy.prefers(wanted, offer_of(wanted, a), offer_of(wanted, b))
      and (x == y) == (offer_of(wanted, a) == offer_of(wanted, b))
  }
}
