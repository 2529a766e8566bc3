// Stretches of time and sets of minutes. A minute is an Int, counted from the start of 1970 in UTC,
// so a clock change doesn't affect any length.

// The minutes from `start` up to `end`, without `end` itself.
pub data Span { start: Int, end: Int } where start < end

pub fn Span.length(self) -> Int { @end - @start }

// Returns how many minutes the two spans share.
pub fn Span.overlap(self, other: Span) -> Int {
  max(0, min(@end, other.end) - max(@start, other.start))
}

// The spans are in order and never touch, so equal sets have equal spans.
pub type MinuteSet { pub readonly spans: List<Span> }

pub fn MinuteSet.new() -> MinuteSet { MinuteSet { spans: [] } }

// The spans may be in any order, and may overlap.
pub fn MinuteSet.of(spans: [Span]) -> MinuteSet {
  var merged = List<Span>()
  for span in spans.sorted_by(span => span.start) {
    if merged.last() is some(last) and span.start <= last.end {
      merged[merged.size - 1] = Span { start: last.start, end: max(last.end, span.end) }
    } else {
      merged.push(span)
    }
  }

  MinuteSet { spans: merged }
}

pub fn MinuteSet.is_empty(self) -> Bool { @spans.is_empty() }

pub fn MinuteSet.count(self) -> Int { @spans.sum(span => span.length()) }

pub fn MinuteSet.union(self, other: MinuteSet) -> MinuteSet { MinuteSet.of(@spans + other.spans) }

pub fn MinuteSet.add(edit self, other: MinuteSet) {
  @spans = MinuteSet.of(@spans + other.spans).spans
}

pub fn MinuteSet.without(self, other: MinuteSet) -> MinuteSet {
  var kept = List<Span>()
  for span in @spans {
    var start = span.start
    for cut in other.spans[other.spans.partition_point(cut => cut.end <= span.start)..] {
      if cut.start >= span.end { break }
      if start < cut.start { kept.push(Span { start, end: cut.start }) }
      start = cut.end
    }

    if start < span.end { kept.push(Span { start, end: span.end }) }
  }

  MinuteSet { spans: kept }
}

pub fn MinuteSet.intersection(self, other: MinuteSet) -> MinuteSet { @without(@without(other)) }

// Returns the last `count` minutes, or all of them if there are fewer. A count below 1 gives none.
pub fn MinuteSet.last_minutes(self, count: Int) -> MinuteSet {
  var taken = List<Span>(), wanted = count
  for span in reverse @spans {
    if wanted <= 0 { break }
    length = min(wanted, span.length())
    taken.push(Span { start: span.end - length, end: span.end })
    wanted -= length
  }

  MinuteSet.of(taken)
}
