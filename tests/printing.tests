import random
import variants {
  Axis, BadTarget, Catalog, CatalogError, Explanation, Qualifier, Rejection, Round, Tiebreak, Value,
  Variant, label, number,
}
import ./helpers { by_size, refusal, size_label }

test "a label isn't printed as the number that it spells" {
  catalog = Catalog([Axis { name: "size", policy: :exact }], [Variant("a", [label("size", "32")])])
  expect "{catalog.explain([label("size", "16")])}" == """
    a is incompatible on size: wanted "16", has "32"
    no variant is compatible
    """

  expect "{catalog.plan([[label("size", "16")]]).unserved[0]}" == `[size="16"]`

  mixed = Rejection { variant: "a", axis: "size", wanted: :label("16"), offered: :number(16) }
  expect "{mixed}" == `a is incompatible on size: wanted "16", has 16`
}

test "a name of digits is bare though such a label is quoted, and an empty name is quoted" {
  catalog = by_size(:exact, [Variant("16", size_label("16"))])
  expect "{catalog.explain(size_label("16"))}".lines()[0]
    == `size: wanted "16", nearest "16"; kept 16`
  expect refusal(() => { _ = catalog.without([""]) }) == `there's no variant named ""`
}

test "a label of digits is quoted even if it's too large for an Int" {
  word = each(
    "9223372036854775807",
    "9223372036854775808",
    "-9223372036854775809",
    "+99999999999999999999",
    "+5",
    "007",
  )
  expect "{label("id", word)}" == "id=\"{word}\""
}

test "a label that isn't all digits is still bare" {
  word = each("12345678901234567890x", "1_000", "1.5", "-", "+", "+-5", "5-")
  expect "{label("id", word)}" == "id={word}"
}

test "digits of any length are quoted wherever a label is printed, unless a letter joins them" {
  var rng = random.new(0)
  digits = List.filled_by(each(1..=45), _ => "{rng.below(10)}").join("")
  letter = each("", "x")
  word = "{each("", "+", "-")}{digits}{letter}"
  printed: Text = if letter.is_empty() { "\"{word}\"" } else { word }

  value = Value.label(word)
  expect "{Qualifier { axis: "id", value }}" == "id={printed}"
  expect "{Rejection { variant: "a", axis: "id", wanted: value, offered: value }}"
    == "a is incompatible on id: wanted {printed}, has {printed}"
  expect "{Round { axis: "id", wanted: value, nearest: value, kept: ["a"], dropped: [] }}"
    == "id: wanted {printed}, nearest {printed}; kept a"
}

test "a label isn't printed as the lack of one" {
  theme = [label("theme", "unspecified")]
  catalog =
    Catalog([Axis { name: "theme", policy: :exact }], [Variant("a", theme), Variant("b", [])])
  expect "{catalog.explain(theme).rounds[0]}"
    == `theme: wanted "unspecified", nearest "unspecified"; kept a; dropped b`
}

test "a stray space or line ending can be seen" {
  catalog =
    Catalog([Axis { name: "theme", policy: :exact }], [Variant("a", [label("theme", "dark\r")])])
  expect "{catalog.explain([label("theme", "dark")]).incompatible[0]}"
    == `a is incompatible on theme: wanted dark, has "dark\x0d"`
  expect "{variants.Flaw.unknown_axis("theme ")}" == `there's no axis named "theme "`
}

test "a name can't pass for two names, or for the choice" {
  catalog = Catalog([], ["a@2x.png", "b, c", "d\nchose e"].map(name => Variant(name, [])))
  expect "{catalog.explain([])}" == `chose a@2x.png, by name, in a tie with "b, c", "d\x0achose e"`
}

test "quoting keeps other alphabets readable, and leaves a value by itself alone" {
  qualifier = label("größe", "\"ü\\\u{202e}")
  expect "{qualifier}" == `"größe"="\x22ü\x5c\xe2\x80\xae"`
  expect "{Value.label("high contrast")}-{Value.label("16")}.png" == "high contrast-16.png"
}

fn expect_lines(printed: Str, count: Int) {
  expect printed.split('\n').count() == count
  expect printed.chars.all(c => c == '\n' or not c.is_unsafe_to_print())
}

test "no name or label adds a line, or moves the cursor" (
  shown: Explanation,
  qualifier: Qualifier,
  refusal: CatalogError,
  bad_target: BadTarget,
) {
  tiebreaks = if shown.narrowest is none { 0 } else { 1 }
  expect_lines("{shown}", shown.incompatible.size + shown.rounds.size + tiebreaks + 1)
  expect_lines("{qualifier}", 1)
  expect_lines("{refusal}", 1)
  expect_lines("{bad_target}", 1)
}

// Every text of up to three pieces, each of which means something when it's printed.
fn awkward_words() -> List<Text> {
  pieces = ["", "a", "1", "-", "unspecified", ", ", "; dropped ", "=", "\"", "\n", `\x0a`]
  Set.of(pieces.flat_map(a => pieces.flat_map(b => pieces.map(c => "{a}{b}{c}")))).keys()
}

fn awkward_values() -> List<Value> {
  awkward_words().map(word => Value.label(word))
    + [-1, 1, 11].map(n => Value.number(n))
    + [Value.range(1, 1), Value.range(-1, 1), Value.range(1, 11), Value.label("1 to 11")]
}

fn expect_told_apart<T: Shown>(things: [T]) {
  var seen = Set<Text>()
  for thing in things {
    printed = "{thing}"
    expect not seen.has(printed)
    seen.add(printed)
  }
}

fn plain_round() -> Round {
  Round { axis: "a", wanted: :number(0), nearest: none, kept: ["a"], dropped: [] }
}

test "different values never print alike, wherever they stand" {
  values = awkward_values()
  rejection = Rejection { variant: "a", axis: "a", wanted: :number(0), offered: :number(0) }
  round = plain_round()
  expect_told_apart(values.map(wanted => Rejection { ..rejection, wanted }))
  expect_told_apart(values.map(offered => Rejection { ..rejection, offered }))
  expect_told_apart(values.map(wanted => Round { ..round, wanted }))
  expect_told_apart(values.map(nearest => Round { ..round, nearest }) + [round])
  expect_told_apart(["a", "a=a"].flat_map(axis => values.map(value => Qualifier { axis, value })))
}

test "different lists of names never print alike, wherever they stand" {
  var lists: List<List<Text>> = [[]]
  for word in awkward_words() { lists += [[word], [word, "a"], ["a", "a", word]] }

  round = plain_round()
  expect_told_apart(lists.flat_map(kept => lists[..3].map(dropped => Round {
    ..round,
    kept,
    dropped,
  })))

  expect_told_apart(lists.map(dropped => Round { ..round, dropped }))
  expect_told_apart(lists.flat_map(kept => lists[..3].map(dropped => Tiebreak { kept, dropped })))
  expect_told_apart(lists.map(dropped => Tiebreak { kept: ["a"], dropped }))
  expect_told_apart(lists.map(tied => Explanation {
    incompatible: [],
    rounds: [],
    chosen: "a",
    tied,
  }))
}
