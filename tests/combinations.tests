// Lists of qualifiers can be combined into targets.

import tasks
import variants { Environment, combinations, labels, number, numbers }
import ./icons { screen }

test "combinations takes one value from each axis in every way" {
  themes = labels("theme", ["light", "dark"])
  expect combinations([themes, numbers("size", [16, 32]), numbers("version", [1])]) == [
    screen("light", 16, 1),
    screen("light", 32, 1),
    screen("dark", 16, 1),
    screen("dark", 32, 1),
  ]

  expect combinations([themes, numbers("size", [])]).is_empty()
  expect combinations([]).map(environment => environment.size) == [0]
}

test "combinations of many lists come once each, with the last list changing fastest" {
  bits = List.filled_by(11, place => numbers("bit {place}", [0, 1]))
  expect combinations(bits) == List.filled_by(2048, count => {
    List.filled_by(11, place => number("bit {place}", (count >> (10 - place)) & 1))
  })
}

test "combinations builds nothing when its last list is empty" {
  lists = List.filled_by(6, at => numbers("axis {at}", List.filled_by(10, digit => digit)))
    + [numbers("size", [])]

  expect tasks
    .isolated(limits: tasks.Limits { memory: 4 << 20 }, () => combinations(lists))
    .is_empty()
}

test "lists of different lengths are combined in that order too" {
  sizes = [each(0..=3), each(0..=3), each(0..=3)]
  lists = List.filled_by(3, at => numbers("axis {at}", [32, 16, 24][..sizes[at]]))
  var expected = List<Environment>()
  for a in lists[0] {
    for b in lists[1] {
      for c in lists[2] { expected.push([a, b, c]) }
    }
  }

  expect combinations(lists) == expected
}
