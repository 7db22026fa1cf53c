// Shows how a choice was reached.

part of variants

// Printing one gives a line for each incompatible variant, each round, any tiebreak and the
// choice.
pub data Explanation {
  incompatible: List<Rejection>,
  // One for each axis, in order, or none at all if no variant is compatible.
  rounds: List<Round>,
  // This is none unless some variant lost only by its spans.
  narrowest: Tiebreak? = none,
  chosen: Text?,
  // The variants that lasted through every round too and are as narrow, but whose names sort later.
  tied: List<Text>,
}

// A variant that was removed before the rounds, and the highest axis on which it's incompatible.
// `offered` is its own value there, so a range is given whole.
pub data Rejection { variant: Text, axis: Text, wanted: Value, offered: Value }

pub data Round {
  axis: Text,
  wanted: Value,
  // What the kept variants offer, which is never a range. It's none if they have no value here.
  nearest: Value?,
  kept: List<Text>,
  dropped: List<Text>,
}

// The variants that lasted through every round: the narrowest, and then the rest.
pub data Tiebreak { kept: List<Text>, dropped: List<Text> }

// Makes the same choice as `choose`, and says what happened to every variant.
pub fn Catalog.explain(self, environment: [Qualifier]) -> Explanation fails Flaw {
  claim never panics
  claim terminates
  claim succeeds == @understands(environment)
  claim if fails Flaw(flaw) { has_flaw(@axes, @variants, environment, flaw) }

  // Rule 5: it ends in the same choice, and each round keeps just the variants that lead so far.
  claim if succeeds { result.chosen == @choose(environment)?.name }
  claim if succeeds {
    result.rounds.size == (if @serves(@wanted_values(environment)) { @axes.size } else { 0 })
      and every rank, round in result.rounds { @is_round(@wanted_values(environment), rank, round) }
  }

  claim if succeeds {
    result.incompatible
      == @variants.filter_map(variant => @blame(@wanted_values(environment), variant))
  }

  claim if succeeds { @is_tiebreak(@wanted_values(environment), result.narrowest) }
  claim if succeeds {
    result.tied == @names_where(variant => {
      @is_narrowest(@wanted_values(environment), variant) and variant.name != result.chosen
    })
  }

  wanted = @wanted_values(environment)
  stages = @run_rounds(wanted)
  incompatible = @variants.filter_map(variant => @rejection(wanted, variant))
  finalists = stages[@axes.size]
  narrowest = @keep_narrowest(finalists)
  winner = @first_by_name(narrowest)
    else return Explanation { incompatible, rounds: [], chosen: none, tied: [] }

  proof the_last_stage_holds_the_narrowest(self, wanted, finalists, narrowest)

  var rounds = List<Round>()
  for rank in 0..@axes.size {
    invariant rounds.size == rank

    kept = stages[rank + 1]
    rounds.push(@round(wanted, rank, stages[rank], kept))
  }

  Explanation {
    incompatible,
    rounds,
    narrowest: @tiebreak(wanted, finalists, narrowest),
    chosen: @variants[winner].name,
    tied: @tied(wanted, narrowest, winner),
  }
}

fn Catalog.tiebreak(self, wanted: [Value], finalists: [Size], kept: [Size]) -> Tiebreak? {
  proved require @is_stage(wanted, @axes.size, finalists) and is_ascending(finalists)
  proved require selects(kept, @variants, variant => @is_narrowest(wanted, variant))

  claim @is_tiebreak(wanted, result)

  is_kept = Set.of(kept)
  dropped = finalists.filter(at => not is_kept.has(at))
  proof a_stage_holds_the_leaders(self, wanted, @axes.size, finalists)
  proof selecting_is_filtering(
    kept,
    @variants,
    @variants.size,
    variant => @is_narrowest(wanted, variant),
  )
  proof selecting_is_filtering(
    dropped,
    @variants,
    @variants.size,
    variant => @loses_by_span(wanted, variant),
  )

  if dropped.is_empty() { return none }
  Tiebreak { kept: @names(kept), dropped: @names(dropped) }
}

fn Catalog.tied(self, wanted: [Value], narrowest: [Size], winner: Size) -> List<Text> {
  proved require selects(narrowest, @variants, variant => @is_narrowest(wanted, variant))
  proved require winner < @variants.size

  claim result == @names_where(variant => {
    @is_narrowest(wanted, variant) and variant.name != @variants[winner].name
  })

  spec chosen = @variants[winner].name
  others = narrowest.filter(at => at != winner)
  proof selecting_is_filtering(others, @variants, @variants.size, variant => {
    @is_narrowest(wanted, variant) and variant.name != chosen
  })

  @names(others)
}

fn Catalog.round(self, wanted: [Value], rank: Size, contenders: [Size], kept: [Size]) -> Round {
  proved require wanted.size == @axes.size and rank < @axes.size and kept.size > 0
  proved require wanted[rank] is not :range(_, _)
  proved require @is_stage(wanted, rank, contenders) and is_ascending(contenders)
  proved require @is_stage(wanted, rank + 1, kept) and is_ascending(kept)

  claim @is_round(wanted, rank, result)

  is_kept = Set.of(kept)
  dropped = contenders.filter(at => not is_kept.has(at))
  proof a_stage_holds_the_leaders(self, wanted, rank, contenders)
  proof a_stage_holds_the_leaders(self, wanted, rank + 1, kept)
  proof selecting_is_filtering(
    kept,
    @variants,
    @variants.size,
    variant => @leads(rank + 1, wanted, variant),
  )
  proof selecting_is_filtering(dropped, @variants, @variants.size, variant => {
    @leads(rank, wanted, variant) and not @leads(rank + 1, wanted, variant)
  })

  Round {
    axis: @axes[rank].name,
    wanted: wanted[rank],
    nearest: @axes[rank].offer(wanted[rank], @variants[kept[0]]),
    kept: @names(kept),
    dropped: @names(dropped),
  }
}

fn Catalog.rejection(self, wanted: [Value], variant: Variant) -> Rejection? {
  proved require wanted.size == @axes.size

  claim result == @blame(wanted, variant)

  rank = try @first_conflict(wanted, variant)
  offered = @axes[rank].value(variant) else panic("having no value is never a conflict")
  Rejection { variant: variant.name, axis: @axes[rank].name, wanted: wanted[rank], offered }
}

fn Catalog.names(self, stage: [Size]) -> List<Text> {
  proved require every at in stage { at < @variants.size }

  stage.map(at => @variants[at].name)
}

pub Rejection is Shown {
  fn text(self) -> Text {
    conflict = "wanted {quoting.value(@wanted)}, has {quoting.value(@offered)}"
    "{quoting.name(@variant)} is incompatible on {quoting.name(@axis)}: {conflict}"
  }
}

pub Round is Shown {
  fn text(self) -> Text {
    nearest = if @nearest is some(value) { quoting.value(value) } else { quoting.no_value }
    search = "wanted {quoting.value(@wanted)}, nearest {nearest}"
    dropped = if @dropped.is_empty() { "" } else { "; dropped {quoting.names(@dropped)}" }
    "{quoting.name(@axis)}: {search}; kept {quoting.names(@kept)}{dropped}"
  }
}

pub Tiebreak is Shown {
  fn text(self) -> Text {
    "narrowest: kept {quoting.names(@kept)}; dropped {quoting.names(@dropped)}"
  }
}

pub Explanation is Shown {
  fn text(self) -> Text {
    verdict: Text = match @chosen {
      none => "no variant is compatible"
      some(name) if @tied.is_empty() => "chose {quoting.name(name)}"
      some(name) => "chose {quoting.name(name)}, by name, in a tie with {quoting.names(@tied)}"
    }

    var lines = @incompatible.map(rejection => "{rejection}") + @rounds.map(round => "{round}")
    if @narrowest is some(tiebreak) { lines.push("{tiebreak}") }
    (lines + [verdict]).join("\n")
  }
}
