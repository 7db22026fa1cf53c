// Works out which variants a set of target environments would use.

part of variants

// Each variant's name is in just one of the first two lists, in the catalog's order.
pub data Plan {
  needed: List<Text>,
  unneeded: List<Text>,
  // The targets that no variant is compatible with.
  unserved: List<Environment>,
  // The unneeded variants that tied with some target's choice, in the catalog's order. They may
  // differ from it in a way that no axis covers, such as their format.
  lost_by_name: List<Text> = [],
}

// The position counts from 0.
pub data BadTarget { position: Size, flaw: Flaw }

pub BadTarget is Shown {
  fn text(self) -> Text { "in the target at position {@position}, {@flaw}" }
}

// A plan for no targets would call every variant unneeded.
pub data NoTargets {}

pub NoTargets is Shown {
  fn text(self) -> Text { "a plan needs at least one target" }
}

// A variant is needed if it's the choice of at least one target. The plan says nothing about an
// environment that isn't listed, which may have chosen an unneeded variant.
pub fn Catalog.plan(self, targets: [Environment]) -> Plan fails BadTarget | NoTargets {
  claim never panics
  claim terminates

  // Rule 6: a plan that succeeds has at least one target.
  claim succeeds == (targets.size > 0 and every target in targets { @understands(target) })
  claim (fails NoTargets) == (targets.size == 0)
  claim if fails BadTarget { position, flaw } {
    position < targets.size
      and has_flaw(@axes, @variants, targets[position], flaw)
      and every earlier in targets[..position] { @understands(earlier) }
  }

  // Rule 7: a variant is needed just when some target chooses it.
  claim if succeeds {
    every name: Text {
      result.needed.has(name) == (any target in targets { @choose(target)?.name == name })
        and result.unneeded.has(name)
          == (not result.needed.has(name) and any variant in @variants { variant.name == name })
    }
  }

  // The names keep the catalog's order, and none is repeated.
  claim if succeeds {
    result.needed == @all_names().filter(name => result.needed.has(name))
      and result.unneeded == @all_names().filter(name => not result.needed.has(name))
  }

  claim if succeeds {
    result.unserved == targets.filter(target => @choose(target) is none)
  }

  // Rule 8: these are just the unneeded variants that tied with some target's choice.
  claim if succeeds {
    result.lost_by_name == @names_where(variant => {
      not result.needed.has(variant.name) and @is_ever_narrowest(targets, variant)
    })
  }

  if targets.is_empty() { fail NoTargets {} }

  Tally { standings, unserved } = @tally(targets)
  needed = @names_by_standing(targets, standings, standing => standing == :chosen)
  unneeded = @names_by_standing(targets, standings, standing => standing != :chosen)
  lost_by_name = @names_by_standing(targets, standings, standing => standing == :tied)
  proof standings_sort_the_names(self, targets, needed, unneeded, lost_by_name)
  Plan { needed, unneeded, unserved, lost_by_name }
}

// The best that a variant has done with any target. One that's `tied` has lost only by its name.
type Standing = beaten | tied | chosen

// There's a standing for each variant, in the catalog's order.
type Tally { standings: List<Standing>, unserved: List<Environment> }

// Makes each target's choice, and keeps track of how every variant has done.
fn Catalog.tally(self, targets: [Environment]) -> Tally fails BadTarget {
  claim succeeds == every target in targets { @understands(target) }
  claim if fails BadTarget { position, flaw } {
    position < targets.size
      and has_flaw(@axes, @variants, targets[position], flaw)
      and every earlier in targets[..position] { @understands(earlier) }
  }

  claim if succeeds { @are_standings(targets, result.standings) }
  claim if succeeds {
    result.unserved == targets.filter(target => @choose(target) is none)
  }

  // `plan` claims what `choose` gives for each target, and a proof can't take for granted that
  // those calls have the memory to return.
  claim if succeeds {
    every target in targets { @choose(target) returns _ }
  }

  var standings = List.filled(@variants.size, Standing.beaten), unserved = List<Environment>()
  for position, target in targets {
    // The standings are those for the targets so far.
    invariant @are_standings(targets[..position], standings)
    invariant every done in targets[..position] { @choose(done) returns _ }

    wanted = @wanted_values(target) catch flaw { fail BadTarget { position, flaw } }
    prove wanted == @values_of(target)
    is_served = @raise_standings(edit standings, wanted)
    if not is_served { unserved.push(target) }
  }

  Tally { standings, unserved }
}

// Counts one more target. Returns false if no variant is compatible with it.
fn Catalog.raise_standings(self, edit standings: List<Standing>, wanted: [Value]) -> Bool {
  proved require wanted.size == @axes.size and standings.size == @variants.size

  claim result == @serves(wanted)
  claim standings.size == old standings.size
  claim every at, variant in @variants {
    standings[at]
      == if @is_nearest(wanted, variant) {
        Standing.chosen
      } else if @is_narrowest(wanted, variant) and (old standings)[at] == :beaten {
        Standing.tied
      } else {
        (old standings)[at]
      }
  }

  left = @left_before_names(wanted)
  winner = @first_by_name(left) else return false
  for done, at in left {
    invariant every other, was in old standings {
      standings[other]
        == if was == :beaten and left[..done].has(other) { Standing.tied } else { was }
    }

    if standings[at] == :beaten { standings[at] = :tied }
  }

  // No other variant is the nearest too.
  prove every at, variant in @variants {
    if @is_nearest(wanted, variant) { at == winner }
  } by {
    only_one_is_nearest(self, wanted, variant, @variants[winner])
  }

  standings[winner] = :chosen
  true
}

// The names are in the catalog's order. Only the claims read `targets`.
fn Catalog.names_by_standing(
  self,
  targets: [Environment],
  standings: [Standing],
  passes: fn(Standing) -> Bool,
) -> List<Text> {
  proved require @are_standings(targets, standings)

  claim result == @names_where(variant => passes(@standing(targets, variant)))

  positions: List<Size> = List.filled_by(standings.size, at => at)
  passed = positions.filter(at => passes(standings[at]))
  proof selecting_is_filtering(
    passed,
    @variants,
    @variants.size,
    variant => passes(@standing(targets, variant)),
  )
  @names(passed)
}

// The first of the names to remove that isn't in the catalog.
pub data UnknownVariant { name: Text }

pub UnknownVariant is Shown {
  fn text(self) -> Text { "there's no variant named {quoting.name(@name)}" }
}

// The same catalog, less the variants that have these names. A name may be given twice.
pub fn Catalog.without(self, names: [Text]) -> Catalog fails UnknownVariant {
  claim never panics
  claim terminates

  // Rule 9: nobody goes on serving a file that they think they've withdrawn. The claim about the
  // filter, below, implies the second of these, which stays because it's the rule in its own words.
  claim succeeds == every name in names { @all_names().has(name) }
  claim if succeeds {
    every name in names { not result.all_names().has(name) }
  }

  claim if fails UnknownVariant(unknown) {
    names.find_where(name => not @all_names().has(name)) is some(at) and unknown.name == names[at]
  }

  claim if succeeds {
    identical(result.axes, @axes)
      and result.variants == @variants.filter(variant => not names.has(variant.name))
  }

  known = Set.of(@variants.map(variant => variant.name))
  if names.first_where(name => not known.has(name)) is some(name) { fail UnknownVariant { name } }

  removed = Set.of(names)
  variants = @variants.filter(variant => not removed.has(variant.name))

  // Without this step, the proof that the names are still distinct takes most of a minute.
  proof filtering_keeps_names_distinct(@variants, variant => not removed.has(variant.name))
  kinds = kinds_of(@axes, variants)
  Catalog { axes: @axes, variants, kinds }
}
