// Follows a change from the input to the edits that are left once withdrawals are erased.
part of findings

// One person's history at each step. `whole` has the edits before erasing, and `left` after.
spec data Trail {
  given: Input,
  view: View,
  person: Size,
  history: List<Roster>,
  whole: List<Edit>,
  left: List<Edit>,
}

spec fn Trail.is_valid(self) -> Bool {
  rosters.match_versions(@history, @given.versions, @person, @view)
    and (every found in @whole { found.is_from(@history, @person) })
    and (every version in 1..@history.size {
      edits.cover(@whole, @history, version, @person, @view.id)
    })
    and edits.are_in_order(@whole)
    and corrections.only_withdrawn(@whole, @left, 1m * @given.agreement.correction_window.minutes)
}

spec fn is_gained(published: [Edit], minute: Int, moment: Moment) -> Bool {
  any found in published {
    found.gained.has(minute) and found.published == moment and not found.is_requested
  }
}

proof fn new_minute_stands(trail: Trail, version: Int, minute: Int, moment: Moment) {
  require trail.is_valid(), trail.view.is_given(minute, trail.given, version, moment)

  claim is_gained(trail.left, minute, moment)

  prove every at, roster in trail.history {
    minutes.covers(roster.shifts[trail.person], minute)
      == trail.view.works(trail.given.versions[at].shifts, minute)
  }

  prove is_gained(trail.whole, minute, moment)

  // An edit that lost the minute is outside the window.
  prove every found in trail.whole {
    if found.lost.has(minute) {
      not trail.view.is_near(trail.given.versions[found.version], moment, trail.given)
    }
  }
}
