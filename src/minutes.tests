type Start = Int where -5 <= it < 15
type Length = Int where 1 <= it <= 6
type Count = Int where -2 <= it <= 30

fn spans_of(pairs: [(Start, Length)]) -> List<Span> {
  pairs.map(((start, length)) => Span { start, end: start + length })
}

// Lists each minute that any of the spans has, once and in order.
fn listed(spans: [Span]) -> List<Int> {
  var found = List<Int>()
  for minute in -5..25 {
    if spans.any(span => span.start <= minute < span.end) { found.push(minute) }
  }

  found
}

fn expect_minutes(set: MinuteSet, expected: [Int]) {
  expect listed(set.spans) == expected
  expect set.count() == expected.size
  for at in 1..set.spans.size { expect set.spans[at - 1].end < set.spans[at].start }
}

test "sets agree with plain lists of minutes" (
  first: List<(Start, Length)>,
  second: List<(Start, Length)>,
  count: Count,
) {
  a = MinuteSet.of(spans_of(first))
  b = MinuteSet.of(spans_of(second))
  in_a = listed(spans_of(first))
  in_b = listed(spans_of(second))
  expect_minutes(a, in_a)
  expect_minutes(a.union(b), listed(spans_of(first + second)))
  expect_minutes(a.without(b), in_a.filter(minute => not in_b.has(minute)))
  expect_minutes(a.intersection(b), in_a.filter(minute => in_b.has(minute)))
  expect_minutes(a.before(count), in_a.filter(minute => minute < count))
  expect_minutes(a.last_minutes(count), in_a.last_items(max(count, 0)))
}

test "spans that only touch don't overlap" {
  expect Span { start: 0, end: 5 }.overlap(Span { start: 5, end: 9 }) == 0
  expect Span { start: 0, end: 5 }.overlap(Span { start: 3, end: 9 }) == 2
}
