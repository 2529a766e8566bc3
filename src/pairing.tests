// Takes hours, counted from midnight on a Monday.
fn span(start: Int, end: Int) -> Span { Span { start: start * 60, end: end * 60 } }

// Describes each pairing by its starts, with a dash for a missing shift.
fn starts(removed: [Span], added: [Span]) -> Text {
  pair(removed, added, 24 * 60)
    .map(pairing => "{label(pairing.before)}>{label(pairing.after)}")
    .join(" ")
}

fn label(shift: Span?) -> Text {
  if shift is some(found) { "{found.start / 60}" } else { "-" }
}

test "a shift moves up to the reach, and past it is a cancellation and an addition" {
  expect starts([span(7, 15)], [span(31, 39)]) == "7>31"
  expect starts([span(7, 15)], [span(32, 40)]) == "7>- ->32"
  expect starts([span(31, 39)], [span(7, 15)]) == "31>7"
  expect starts([], []) == ""
}

test "a series of days that become nights is a series of moves" {
  expect starts([span(7, 15), span(31, 39)], [span(23, 31), span(47, 55)]) == "7>23 31>47"
}

type Handover = Int where 0 <= it <= 60
type Days = Int where 1 <= it <= 7

// Returns the same shift on each day. Each runs into the next shift of the day by its handover.
fn daily(days: Days, start: Int, hours: Int, handover: Handover) -> List<Span> {
  List.filled_by(days, day => {
    shift = span(day * 24 + start, day * 24 + start + hours)
    Span { ..shift, end: shift.end + handover }
  })
}

test "a series that changes to another shift of the day is all moves, with any handover up to an hour" (
  days: Days,
  handover: Handover,
) {
  hours = each(6, 8, 12)
  before = daily(days, 7 + each(0..24 / hours) * hours, hours, handover)
  after = daily(days, 7 + each(0..24 / hours) * hours, hours, handover)
  expect pair(before, after, 24 * 60)
    == List.filled_by(days, day => Pairing { before: before[day], after: after[day] })
}

test "shifts that share more than an hour stay together" {
  [before, after] = [7, 23].map(start => {
    daily(2, start, 8, 60).map(shift => Span { ..shift, end: shift.end + 1 })
  }) else panic("there are two")

  expect starts(before, after) == "7>- 31>23 ->47"
}

test "shifts that only share a handover can still be a move, even out of reach" {
  expect pair([span(7, 16)], [span(15, 24)], 0)
    == [Pairing { before: span(7, 16), after: span(15, 24) }]
}

test "a shift that's only nudged stays with itself" {
  expect starts([span(7, 15), span(31, 39)], [span(30, 38), span(55, 63)]) == "7>- 31>30 ->55"
}

test "a tie goes to the earlier shift" {
  expect starts([span(19, 27)], [span(7, 15), span(31, 39)]) == "19>7 ->31"
  expect starts([span(7, 15), span(31, 39)], [span(19, 27)]) == "7>19 31>-"
}

// These count half hours, so that two shifts may share less than an hour, just that, or more.
type Gap = Int where 0 <= it <= 6
type Length = Int where 1 <= it <= 6
type Layout = List<(Gap, Length)> where it.size <= 5
type Reach = Int where 0 <= it <= 12

fn shifts_of(layout: Layout) -> List<Span> {
  var shifts = List<Span>(), end = 0
  for (gap, length) in layout {
    shifts.push(Span { start: (end + gap) * 30, end: (end + gap + length) * 30 })
    end += gap + length
  }

  shifts
}

// Adds a move to a score of kept minutes, moves and negated distance, if the move is allowed.
fn with_move(score: (Int, Int, Int), from: Span, to: Span, reach: Int) -> (Int, Int, Int)? {
  shared = min(from.end, to.end) - max(from.start, to.start)
  distance = (from.start - to.start).abs()
  if shared <= 0 and distance > reach { return none }
  (score.0 + (if shared <= 60 { 0 } else { shared }), score.1 + 1, score.2 - distance)
}

fn best_score(removed: [Span], added: [Span], reach: Int) -> (Int, Int, Int) {
  if removed.is_empty() { return (0, 0, 0) }
  var best = best_score(removed[1..], added, reach)
  for at, shift in added {
    rest = best_score(removed[1..], added[at + 1..], reach)
    if with_move(rest, removed[0], shift, reach) is some(score) and score > best { best = score }
  }

  best
}

test "every shift is used once, and no other pairing is better" (
  first: Layout,
  second: Layout,
  half_hours: Reach,
) {
  reach = half_hours * 30
  removed = shifts_of(first)
  added = shifts_of(second)
  pairings = pair(removed, added, reach)
  expect pairings.filter_map(pairing => pairing.before) == removed
  expect pairings.filter_map(pairing => pairing.after).sorted_by(shift => shift.start) == added

  var score = (0, 0, 0)
  for pairing in pairings {
    if pairing.before is some(from) and pairing.after is some(to) {
      score = with_move(score, from, to, reach) else panic("a move is out of reach")
    }
  }

  expect score == best_score(removed, added, reach)
}
