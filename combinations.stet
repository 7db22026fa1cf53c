// Makes a list of targets from the values that each axis may have.

part of variants

// Every environment that takes one qualifier from each list, with the last list changing fastest.
// So if a list is empty, there are none.
pub fn combinations(options: [List<Qualifier>]) -> List<Environment> {
  // A missing target could get a variant that it needs left out.
  claim every environment: Environment {
    result.has(environment) == has_one_of_each(options, environment)
  }

  claim if every choices in options { are_distinct(choices) } { are_distinct(result) }

  if options.any(choices => choices.is_empty()) { return [] }

  var environments: List<Environment> = [[]]
  for choices in options { environments = extended(environments, choices) }

  environments
}

// Each of the starts, followed by each of the choices.
fn extended(starts: [Environment], choices: [Qualifier]) -> List<Environment> {
  proved require choices.size > 0

  claim every environment: Environment {
    result.has(environment)
      == (environment.last() is some(choice)
        and choices.has(choice)
        and starts.has(environment[..environment.size - 1]))
  }

  claim if are_distinct(starts) and are_distinct(choices) { are_distinct(result) }

  // Nothing that was built is thrown away, so no step holds more than the final answer does.
  claim result.size >= starts.size

  starts.flat_map(start => choices.map(choice => start + [choice]))
}
