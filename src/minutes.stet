// Stretches of time and sets of minutes. A minute is an Int, counted from the start of 1970 in UTC,
// so a clock change doesn't affect any length.

// The minutes from `start` up to `end`, without `end` itself.
pub data Span { start: Int, end: Int } where start < end

pub fn Span.length(self) -> Int { @end - @start }

// Returns how many minutes the two spans share.
pub fn Span.overlap(self, other: Span) -> Int {
  max(0, min(@end, other.end) - max(@start, other.start))
}

pub spec fn covers(spans: [Span], minute: Int) -> Bool {
  any span in spans { span.start <= minute < span.end }
}

spec fn are_apart(spans: [Span]) -> Bool {
  every later in 0..spans.size {
    every earlier in 0..later { spans[earlier].end < spans[later].start }
  }
}

// The spans are in order and never touch, so equal sets have equal spans.
pub type MinuteSet { pub readonly spans: List<Span> }
  claim are_apart(@spans)

pub spec fn MinuteSet.has(self, minute: Int) -> Bool { covers(@spans, minute) }

pub spec fn MinuteSet.is_within(self, other: MinuteSet) -> Bool {
  every minute: Int {
    if @has(minute) { other.has(minute) }
  }
}

pub spec fn MinuteSet.is_inside(self, outer: Span) -> Bool {
  every minute: Int {
    if @has(minute) { outer.start <= minute < outer.end }
  }
}

pub spec fn length_of(spans: [Span]) -> Int { spans.sum(span => span.end - span.start) }

// A set has no more minutes than a span that it's inside.
pub proof fn fits_inside(set: MinuteSet, outer: Span) {
  require set.is_inside(outer)

  claim length_of(set.spans) <= outer.end - outer.start

  prove every span in set.spans { set.has(span.start) and set.has(span.end - 1) }

  fit_between(set.spans, outer.start, outer.end)
}

proof fn fit_between(spans: [Span], start: Int, end: Int) {
  require are_apart(spans), start <= end
  require every span in spans { start <= span.start and span.end <= end }

  claim length_of(spans) <= end - start

  if spans.last() is some(last) { fit_between(spans[..spans.size - 1], start, last.start) }
}

pub fn MinuteSet.new() -> MinuteSet { MinuteSet { spans: [] } }

// The spans may be in any order, and may overlap.
pub fn MinuteSet.of(spans: [Span]) -> MinuteSet {
  claim every minute: Int { result.has(minute) == covers(spans, minute) }

  sorted = spans.sorted_by(span => span.start)
  var merged = List<Span>()
  for at, span in sorted {
    invariant every done in merged {
      every later in at..sorted.size { done.start <= sorted[later].start }
    }

    invariant every minute: Int { covers(merged, minute) == covers(sorted[..at], minute) }

    if merged.last() is some(last) and span.start <= last.end {
      merged[merged.size - 1] = Span { start: last.start, end: max(last.end, span.end) }
    } else {
      merged.push(span)
    }
  }

  MinuteSet { spans: merged }
}

pub fn MinuteSet.is_empty(self) -> Bool { @spans.is_empty() }

pub fn MinuteSet.count(self) -> Int {
  claim result == @spans.sum(span => span.end - span.start) and result >= 0

  @spans.sum(span => span.end - span.start)
}

pub fn MinuteSet.union(self, other: MinuteSet) -> MinuteSet {
  claim every minute: Int { result.has(minute) == (@has(minute) or other.has(minute)) }

  MinuteSet.of(@spans + other.spans)
}

pub fn MinuteSet.add(edit self, other: MinuteSet) {
  claim every minute: Int {
    @has(minute) == ((old self).has(minute) or other.has(minute))
  }

  @spans = MinuteSet.of(@spans + other.spans).spans
}

pub fn MinuteSet.without(self, other: MinuteSet) -> MinuteSet {
  claim every minute: Int {
    result.has(minute) == (@has(minute) and not other.has(minute))
  }

  var kept = List<Span>()
  for at, span in @spans {
    invariant every done in kept {
      every later in at..@spans.size { done.end < @spans[later].start }
    }

    invariant every minute: Int {
      covers(kept, minute) == (covers(@spans[..at], minute) and not other.has(minute))
    }

    kept.append(other.gaps_in(span))
  }

  MinuteSet { spans: kept }
}

// Returns the parts of a span that aren't in the set.
fn MinuteSet.gaps_in(self, span: Span) -> List<Span> {
  claim are_apart(result)
  claim every gap in result { span.start <= gap.start and gap.end <= span.end }
  claim every minute: Int {
    covers(result, minute) == (span.start <= minute < span.end and not @has(minute))
  }

  var gaps = List<Span>(), start = span.start
  var next = @spans.partition_point(cut => cut.end <= span.start)
  while next < @spans.size and @spans[next].start < span.end {
    invariant span.start <= start and are_apart(gaps)
    invariant every gap in gaps {
      span.start <= gap.start and gap.end <= span.end and gap.end < start
    }

    invariant every at in 0..@spans.size { (@spans[at].end <= start) == (at < next) }
    invariant every minute: Int {
      covers(gaps, minute) == (span.start <= minute < min(start, span.end) and not @has(minute))
    }

    cut = @spans[next]
    if start < cut.start { gaps.push(Span { start, end: cut.start }) }
    start = cut.end
    next += 1
  }

  if start < span.end { gaps.push(Span { start, end: span.end }) }
  gaps
}

pub fn MinuteSet.intersection(self, other: MinuteSet) -> MinuteSet {
  claim every minute: Int { result.has(minute) == (@has(minute) and other.has(minute)) }

  @without(@without(other))
}

// Returns the minutes that come before `end`.
pub fn MinuteSet.before(self, end: Int) -> MinuteSet {
  claim every minute: Int { result.has(minute) == (@has(minute) and minute < end) }

  last = @spans.last() else return self
  if last.end <= end { self } else { @without(MinuteSet.of([Span { start: end, end: last.end }])) }
}

// Returns the last `count` minutes, or all of them if there are fewer. A count below 1 gives none.
pub fn MinuteSet.last_minutes(self, count: Int) -> MinuteSet {
  claim result.is_within(self)
  claim if count >= length_of(@spans) { @is_within(result) }

  var taken = List<Span>(), wanted = count
  for at, span in reverse @spans {
    invariant if count >= length_of(@spans) {
      wanted >= length_of(@spans[..at])
        and every done in at..@spans.size { taken.has(@spans[done]) }
    }

    invariant every minute: Int {
      if covers(taken, minute) { @has(minute) }
    }

    if wanted <= 0 { break }
    length = min(wanted, span.length())
    taken.push(Span { start: span.end - length, end: span.end })
    wanted -= length
  }

  MinuteSet.of(taken)
}
