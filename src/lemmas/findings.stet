// Follows a change from the input to the edits that are left once withdrawals are erased.
part of findings

// One person's history at each step. `whole` has the edits before erasing, and `left` after.
spec data Trail {
  given: Input,
  view: View,
  person: Size,
  history: List<Roster>,
  whole: List<Edit>,
  left: List<Edit>,
}

spec fn Trail.window(self) -> Duration { 1m * @given.agreement.correction_window.minutes }

spec fn Trail.is_valid(self) -> Bool {
  rosters.match_versions(@history, @given.versions, @person, @view)
    and (every found in @whole { found.is_from(@history, @person) })
    and (every version in 1..@history.size {
      edits.cover(@whole, @history, version, @person, @view.id)
    })
    and edits.are_in_order(@whole)
    and corrections.only_withdrawn(@whole, @left, @window())
}

spec fn is_gained(all_edits: [Edit], minute: Int, moment: Moment) -> Bool {
  any found in all_edits {
    found.gained.has(minute) and found.published == moment and not found.is_requested
  }
}

proof fn new_minute_stands(trail: Trail, version: Int, minute: Int, moment: Moment) {
  require trail.is_valid(), trail.view.is_given(minute, trail.given, version, moment)

  claim is_gained(trail.left, minute, moment)

  prove every at, roster in trail.history {
    minutes.covers(roster.shifts[trail.person], minute)
      == trail.view.works(trail.given.versions[at].shifts, minute)
  }

  prove is_gained(trail.whole, minute, moment)

  // An edit that lost the minute is outside the window.
  prove every found in trail.whole {
    if found.lost.has(minute) {
      not trail.view.is_near(trail.given.versions[found.version], moment, trail.given)
    }
  }
}

proof fn cancellation_stands(
  trail: Trail,
  unrequested: [Change],
  version: Int,
  minute: Int,
  moment: Moment,
) {
  require trail.is_valid(), trail.view.is_canceled(minute, trail.given, version, moment)
  require joins.keep_cancellations(unrequested, trail.left, trail.window())

  claim changes.cancel(unrequested, minute, moment)

  is_in_an_edit(trail, version, minute, moment)
  prove every found in trail.whole {
    if is_near(found, moment, trail.window()) { found.after is none }
  } by {
    adds_no_shift(trail, found, version, minute, moment)
  }

  prove every at, found in trail.whole {
    if loses(found, minute, moment) { changes.cancel(unrequested, minute, moment) }
  } by {
    is_not_erased(trail.whole, trail.left, unrequested, at, minute, trail.window())
  }
}

spec fn loses(found: Edit, minute: Int, moment: Moment) -> Bool {
  found.lost.has(minute) and found.published == moment and not found.is_requested
}

spec fn is_near(found: Edit, moment: Moment, window: Duration) -> Bool {
  found.published - moment <= window and moment - found.published <= window
}

spec fn stays_in_its_shifts(found: Edit) -> Bool {
  (found.before is not none or found.after is not none) and every minute: Int {
    (if found.gained.has(minute) { found.after is not none })
      and if found.lost.has(minute) {
        found.before is some(shift) and shift.start <= minute < shift.end
      }
  }
}

proof fn is_in_an_edit(trail: Trail, version: Int, minute: Int, moment: Moment) {
  require trail.is_valid(), trail.view.is_canceled(minute, trail.given, version, moment)

  claim any found in trail.whole { loses(found, minute, moment) }

  prove every at, roster in trail.history {
    minutes.covers(roster.shifts[trail.person], minute)
      == trail.view.works(trail.given.versions[at].shifts, minute)
  }
}

proof fn adds_no_shift(trail: Trail, found: Edit, version: Int, minute: Int, moment: Moment) {
  require rosters.match_versions(trail.history, trail.given.versions, trail.person, trail.view)
  require trail.view.is_canceled(minute, trail.given, version, moment)
  require found.is_from(trail.history, trail.person), is_near(found, moment, trail.window())

  claim found.after is none

  versions = trail.given.versions
  if found.after is some(shift) {
    prove trail.view.is_listed(versions[found.version - 1].shifts, shift.start, shift.end)
  }
}

proof fn is_not_erased(
  whole: [Edit],
  left: [Edit],
  unrequested: [Change],
  at: Int,
  minute: Int,
  window: Duration,
) {
  require corrections.only_withdrawn(whole, left, window), edits.are_in_order(whole), window >= 0m
  require joins.keep_cancellations(unrequested, left, window)
  require 0 <= at < whole.size and whole[at].lost.has(minute)
  require Int.min_value() <= minute <= Int.max_value()
  require every found in whole {
    stays_in_its_shifts(found)
      and if is_near(found, whole[at].published, window) { found.after is none }
  }

  require not whole[at].is_requested

  claim changes.cancel(unrequested, minute, whole[at].published)

  // Every edit in the window is a cancellation, so none gives the minute back.
  prove left[at].lost.has(minute)

  // A set that has no minutes has no spans.
  if left[at].gained.spans.first() is some(span) { prove left[at].gained.has(span.start) }
}

proof fn changes_stand(trail: Trail, unrequested: [Change]) {
  require trail.is_valid(), joins.keep_cancellations(unrequested, trail.left, trail.window())
  require every found in trail.left { joins.keep_new_minutes(unrequested, found) }

  claim has_new_minutes(unrequested, trail.given, trail.view)
  claim has_cancellations(unrequested, trail.given, trail.view)

  prove every version in 1..trail.given.versions.size {
    every minute: Int {
      every moment: Moment {
        if trail.view.is_given(minute, trail.given, version, moment) {
          is_gained(trail.left, minute, moment)
        }
      }
    }
  } by {
    new_minute_stands(trail, version, minute, moment)
  }

  prove every version in 1..trail.given.versions.size {
    every minute: Int {
      every moment: Moment {
        if trail.view.is_canceled(minute, trail.given, version, moment) {
          changes.cancel(unrequested, minute, moment)
        }
      }
    }
  } by {
    cancellation_stands(trail, unrequested, version, minute, moment)
  }
}
