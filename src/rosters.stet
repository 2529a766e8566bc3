// Checks the published versions, and sorts out each person's shifts.
import zone
import ./clock_times { Time, minute_of, moment_of }
import ./input { Input, Invalid, Problem, Shift, Version, employer }
import ./minutes { Span }

// One version of the roster. A person is known by their position in the staff list.
pub data Roster {
  published: Moment,
  shifts: List<List<Span>>,  // Each person's are in order, and don't overlap.
  requested_by: Map<(Size, Span), List<Text>>,
}

// Returns a Roster for each version, and there's at least one.
pub fn read_all(given: Input, time_zone: zone.Zone) -> List<Roster> {
  if given.versions.is_empty() { fail Invalid { place: "versions", problem: :no_versions } }
  var people = Map<Text, Size>()
  for at, person in given.staff {
    if people.has(person.id) or person.id == employer {
      fail Invalid { place: "staff[{at}].id", problem: :repeated_id }
    }

    if person.guaranteed_hours.minutes > 0 and given.agreement.guarantee is none {
      fail Invalid { place: "staff[{at}].guaranteed_hours", problem: :no_guarantee }
    }

    people[person.id] = at
  }

  reader = Reader { time_zone, people }
  var rosters = List<Roster>(), ids = Set<Text>()
  for at, version in given.versions {
    if ids.has(version.id) {
      fail Invalid { place: "versions[{at}].id", problem: :repeated_id }
    }

    ids.add(version.id)
    roster = reader.roster(version, rosters.last()) catch e {
      fail Invalid { ..e, place: "versions[{at}].{e.place}" }
    }

    rosters.push(roster)
  }

  rosters
}

type Reader { time_zone: read zone.Zone, people: Map<Text, Size> }

fn Reader.roster(self, version: Version, previous: read Roster?) -> Roster {
  published = version.published.moment_in(@time_zone)
    else fail Invalid { place: "published", problem: :unclear_time }
  if previous is some(earlier) and published < earlier.published {
    fail Invalid { place: "published", problem: :out_of_order }
  }

  shifts = @shifts_by_person(version.shifts)
  var requested_by = Map<(Size, Span), List<Text>>()
  for at, request in version.requests {
    if request.by.find_where(id => id != employer and not @people.has(id)) is some(unknown) {
      fail Invalid { place: "requests[{at}].by[{unknown}]", problem: :unknown_person }
    }

    for index, shift in request.shifts {
      place = "requests[{at}].shifts[{index}]"
      (person, span) = @shift(shift) catch problem { fail Invalid { place, problem } }

      // If a mistyped request were ignored, the edit that it meant would be paid as the employer's.
      is_edit =
        previous is some(earlier) and earlier.shifts[person].has(span) != shifts[person].has(span)
      if not is_edit { fail Invalid { place, problem: :not_an_edit } }
      for id in request.by {
        requested_by.get_or_insert((person, span), []).push_unique(id)
      }
    }
  }

  Roster { published, shifts, requested_by }
}

fn Reader.shifts_by_person(self, shifts: [Shift]) -> List<List<Span>> {
  var listed = List.filled(@people.size, List<(Span, Size)>())
  for at, shift in shifts {
    (person, span) = @shift(shift) catch problem { fail Invalid { place: "shifts[{at}]", problem } }
    listed[person].push((span, at))
  }

  for edit own in listed {
    own.sort_by(((span, _)) => span.start)
    for next in 1..own.size {
      (span, at) = own[next]
      if span.start < own[next - 1].0.end {
        fail Invalid { place: "shifts[{at}]", problem: :overlap }
      }
    }
  }

  listed.map(own => own.map(((span, _)) => span))
}

fn Reader.shift(self, shift: Shift) -> (Size, Span) {
  person = @people.get(shift.person) else fail Problem.unknown_person
  start = @minute(shift.start)
  end = @minute(shift.end)
  if end <= start { fail Problem.empty_shift }
  (person, Span { start, end })
}

fn Reader.minute(self, written: Time) -> Int {
  moment = written.moment_in(@time_zone) else fail Problem.unclear_time
  minute = minute_of(moment)
  if moment_of(minute) != moment { fail Problem.partial_minute }
  minute
}
