// Finds the minutes of rest that one version's changes took away.
import ./changes { Change }
import ./minutes { MinuteSet, Span }

// Returns, for each change, its new minutes that cut into the minimum rest before or after its
// shift. Rest that was already short only counts as far as it got shorter.
//
// `before` and `after` are the person's rostered minutes without these changes and with them.
pub fn lost(made: [Change], before: MinuteSet, after: MinuteSet, minimum: Int) -> List<MinuteSet> {
  claim result.size == made.size and every at, part in result { part.is_within(made[at].gained) }

  var found = List.filled(made.size, MinuteSet.new())

  // If the shifts on both sides of a rest changed, it's only lost once. So this has the minutes
  // that the later shift has taken from each rest, by the minute at which that rest starts.
  var counted = Map<Int, Int>()
  in_order = List.filled_by(made.size, at => at).sorted_by(at => made[at].after?.start else 0)
  for at in reverse in_order {
    change = made[at]
    shift = change.after else continue
    (had_earlier, had_later) = if change.before is some(old_shift) {
      rests_around(with_joined(old_shift, shift, before), before, minimum)
    } else {
      (minimum, minimum)
    }

    (has_earlier, has_later) = rests_around(shift, after, minimum)
    lost_later = had_later - has_later - (counted.get(shift.end) else 0)
    at_start = within(change.gained, shift.start, shift.start + had_earlier - has_earlier)
    at_end = within(change.gained, shift.end - lost_later, shift.end)
    if not at_start.is_empty() { counted[shift.start - has_earlier] = at_start.count() }
    found[at] = at_start.union(at_end)
  }

  found
}

// Stretches an old shift over any other work that the new one takes in, since the rest that can be
// lost is the one beyond that.
fn with_joined(old_shift: Span, shift: Span, rostered: MinuteSet) -> Span {
  var start = old_shift.start, end = old_shift.end
  for work in rostered.spans {
    if shift.start <= work.start < shift.end { start = min(start, work.start) }
    if shift.start < work.end <= shift.end { end = max(end, work.end) }
  }

  Span { start, end }
}

// Returns the free minutes just before a shift and just after it, each counted up to `minimum`.
fn rests_around(shift: Span, rostered: MinuteSet, minimum: Int) -> (Int, Int) {
  earlier = within(rostered, shift.start - minimum, shift.start).spans.last()
  later = within(rostered, shift.end, shift.end + minimum).spans.first()
  (
    if earlier is some(work) { shift.start - work.end } else { minimum },
    if later is some(work) { work.start - shift.end } else { minimum },
  )
}

fn within(set: MinuteSet, start: Int, end: Int) -> MinuteSet {
  if start < end { MinuteSet.of([Span { start, end }]).intersection(set) } else { MinuteSet.new() }
}
