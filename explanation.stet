// Shows how a choice was reached.

part of variants

// Printing one gives a line for each incompatible variant, each round and the choice.
pub data Explanation {
  incompatible: List<Rejection>,
  // One for each axis, in order, or none at all if no variant is compatible.
  rounds: List<Round>,
  chosen: Text?,
  // The variants that lasted through every round too, but whose names sort later.
  tied: List<Text>,
}

// A variant that was removed before the rounds, and the highest axis on which it's incompatible.
pub data Rejection { variant: Text, axis: Text, wanted: Value, offered: Value }

pub data Round {
  axis: Text,
  wanted: Value,
  // What the kept variants offer, which is none if they have no value on this axis.
  nearest: Value?,
  kept: List<Text>,
  dropped: List<Text>,
}

// Makes the same choice as `choose`, and says what happened to every variant.
pub fn Catalog.explain(self, environment: [Qualifier]) -> Explanation fails Flaw {
  claim succeeds == @understands(environment)
  claim if succeeds { result.chosen == @choose(environment)?.name }

  wanted = @wanted_values(environment)
  stages = @eliminate(wanted)
  incompatible = @variants.filter_map(variant => @rejection(wanted, variant))
  winner = @winner(stages[@axes.size])
    else return Explanation { incompatible, rounds: [], chosen: none, tied: [] }

  var rounds = List<Round>()
  for rank, axis in @axes {
    kept = stages[rank + 1]
    is_kept = Set.of(kept)
    rounds.push(Round {
      axis: axis.name,
      wanted: wanted[rank],
      nearest: axis.offer(@variants[winner]),
      kept: @names(kept),
      dropped: @names(stages[rank].filter(at => not is_kept.has(at))),
    })
  }

  tied = @names(stages[@axes.size].filter(at => at != winner))
  Explanation { incompatible, rounds, chosen: @variants[winner].name, tied }
}

fn Catalog.rejection(self, wanted: [Value], variant: Variant) -> Rejection? {
  proved require wanted.size == @axes.size

  rank = try @first_conflict(wanted, variant)
  offered = @axes[rank].offer(variant) else panic("having no value is never a conflict")
  Rejection { variant: variant.name, axis: @axes[rank].name, wanted: wanted[rank], offered }
}

fn Catalog.names(self, stage: [Size]) -> List<Text> {
  proved require every at in stage { at < @variants.size }

  stage.map(at => @variants[at].name)
}

pub Rejection is Shown {
  fn text(self) -> Text {
    "{@variant} is incompatible on {@axis}: wanted {@wanted}, has {@offered}"
  }
}

pub Round is Shown {
  fn text(self) -> Text {
    nearest = if @nearest is some(value) { "{value}" } else { "unspecified" }
    dropped = if @dropped.is_empty() { "" } else { "; dropped {@dropped.join(", ")}" }
    "{@axis}: wanted {@wanted}, nearest {nearest}; kept {@kept.join(", ")}{dropped}"
  }
}

pub Explanation is Shown {
  fn text(self) -> Text {
    verdict: Text = match @chosen {
      none => "no variant is compatible"
      some(name) if @tied.is_empty() => "chose {name}"
      some(name) => "chose {name}, by name, in a tie with {@tied.join(", ")}"
    }

    lines = @incompatible.map(rejection => "{rejection}") + @rounds.map(round => "{round}")
    (lines + [verdict]).join("\n")
  }
}
