// Sets of whole millimeters, kept as runs, so that work doesn't grow with the size of the tank.

// Both ends are included. A span whose `high` is below its `low` is empty.
pub data Span { low: Int, high: Int }

// The runs are in ascending order, and none is empty or touches the next.
pub type Spans { pub readonly runs: List<Span> }

pub fn Spans.of(spans: [Span]) -> Spans {
  var runs = List<Span>()
  for span in spans.sorted_by(span => span.low) {
    if span.high < span.low { continue }
    if runs.last() is some(last) and span.low <= last.high + 1 {
      runs[runs.size - 1].high = max(last.high, span.high)
    } else {
      runs.push(span)
    }
  }

  Spans { runs }
}

pub fn Spans.between(low: Int, high: Int) -> Spans { Spans.of([Span { low, high }]) }

pub fn Spans.is_empty(self) -> Bool { @runs.is_empty() }

// Returns the position of the run that holds x.
pub fn Spans.find(self, x: Int) -> Size? {
  at = @runs.partition_point(run => run.high < x)
  if at < @runs.size and @runs[at].low <= x { at } else { none }
}

pub fn Spans.has(self, x: Int) -> Bool { @find(x) is not none }

// Returns the member that's nearest to x.
pub fn Spans.nearest(self, x: Int) -> Int? {
  @runs.map(run => x.clamp(run.low, run.high)).min_by(member => (member - x).abs())
}

pub fn Spans.union(take self, other: Spans) -> Spans { Spans.of(@runs + other.runs) }

// Returns the members from `low` to `high`.
pub fn Spans.within(self, low: Int, high: Int) -> Spans {
  var runs = List<Span>()
  for run in @runs[@runs.partition_point(run => run.high < low)..] {
    part = Span { low: max(run.low, low), high: min(run.high, high) }
    if part.high < part.low { break }
    runs.push(part)
  }

  Spans { runs }
}

pub fn Spans.without(self, other: Spans) -> Spans {
  var runs = List<Span>()
  for run in @runs {
    var low = run.low
    for gap in other.within(run.low, run.high).runs {
      if low < gap.low { runs.push(Span { low, high: gap.low - 1 }) }
      low = gap.high + 1
    }

    if low <= run.high { runs.push(Span { low, high: run.high }) }
  }

  Spans { runs }
}

pub fn Spans.intersection(self, other: Spans) -> Spans { @without(@without(other)) }

// Returns every place that's from `least` to `most` past a member.
pub fn Spans.advanced(self, least: Int, most: Int) -> Spans {
  if most < least { return Spans.of([]) }
  Spans.of(@runs.map(run => Span { low: run.low + least, high: run.high + most }))
}
