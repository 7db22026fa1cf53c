// Breaks a tie among variants that fit equally well. The least span wins, on the highest axis where
// the spans differ, and failing that, the name that sorts first.
//
// That rule has two shapes here, so change them together. A choice applies it to all the finalists,
// by `keep_narrowest` and then `first_by_name`, since an explanation and a plan tell of the
// variants that are left between the two. Trimming applies it to a pair, by `breaks_tie_for`. The
// claims hold both shapes to `wins_tie` in rules.stet.

part of variants

// Keeps the finalists with the least spans. This waits until after the last round, so that being
// narrower never beats a better fit.
fn Catalog.keep_narrowest(self, finalists: [Size]) -> Stage {
  proved require every at in finalists { at < @variants.size }

  claim @is_span_stage(finalists, @axes.size, result)
  claim if is_ascending(finalists) { is_ascending(result) }

  var kept = copy finalists
  for rank, axis in @axes {
    invariant @is_span_stage(finalists, rank, kept)

    kept = all_least(kept, at => axis.span(@variants[at]))
  }

  kept
}

// These tie in fit and in span. Going by name keeps the order of the list from mattering.
fn Catalog.first_by_name(self, finalists: [Size]) -> Size? {
  proved require every at in finalists { at < @variants.size }

  claim if result is some(first) {
    finalists.has(first) and every at in finalists { @variants[first].name <= @variants[at].name }
  } else {
    finalists.is_empty()
  }

  finalists.min_by(at => @variants[at].name[..])
}

// Whether a would win a tie with b.
fn Catalog.breaks_tie_for(self, a: Variant, b: Variant) -> Bool {
  claim result == @wins_tie(a, b)

  axis = @axes.first_where(axis => axis.span(a) != axis.span(b)) else return a.name <= b.name
  axis.span(a) < axis.span(b)
}

// A span needn't fit in an Int.
fn Axis.span(self, variant: Variant) -> i128 {
  claim result == @stated_span(variant)

  if @value(variant) is some(:range(low, high)) { i128(high) - low } else { 0 }
}
