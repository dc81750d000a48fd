type Small = Int where 0 <= it <= 12

fn spans_of(pairs: [(Small, Small)]) -> Spans {
  Spans.of(pairs.map(((low, high)) => Span { low, high }))
}

fn covers(pairs: [(Small, Small)], x: Int) -> Bool { pairs.any(((low, high)) => low <= x <= high) }

fn expect_members(spans: Spans, is_member: fn(Int) -> Bool) {
  for x in -1..26 { expect spans.has(x) == is_member(x) }
  for at, run in spans.runs {
    expect run.low <= run.high and (at == 0 or spans.runs[at - 1].high + 1 < run.low)
  }
}

test "spans agree with testing each number" (
  first: List<(Small, Small)>,
  second: List<(Small, Small)>,
  low: Small,
  high: Small,
) {
  (a, b) = (spans_of(first), spans_of(second))
  expect_members(a, x => covers(first, x))
  if a.nearest(low) is some(nearest) {
    expect covers(first, nearest)
    for x in 0..=12 {
      expect not covers(first, x) or (x - low).abs() >= (nearest - low).abs()
    }
  } else {
    expect a.is_empty()
  }

  expect_members(a.union(b), x => covers(first, x) or covers(second, x))
  expect_members(a.intersection(b), x => covers(first, x) and covers(second, x))
  expect_members(a.without(b), x => covers(first, x) and not covers(second, x))
  expect_members(a.within(low, high), x => covers(first, x) and low <= x <= high)
  expect_members(a.advanced(low, high), x => {
    for step in low..=high {
      if covers(first, x - step) { return true }
    }

    false
  })
}
