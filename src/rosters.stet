// Checks the published versions, and sorts out each person's shifts.
import zone
import ./clock_times { Length, Time, minute_of, moment_of }
import ./input { Input, Invalid, Problem, Request, Shift, Version, employer }
import ./minutes { Span }
import ./promises { View, lasts_at_most }

// One version of the roster. A person is known by their position in the staff list.
pub data Roster {
  published: Moment,
  shifts: List<List<Span>>,  // Each person's are in order, and don't overlap.
  requested_by: Requesters,

  // The positions of the requests that list each person's shift, among those that they made.
  own_requests: Map<(Size, Span), List<Size>> = Map(),
}

// Who asked for each person's shift to be removed or added.
pub type Requesters = Map<(Size, Span), List<Text>>

pub spec fn Roster.is_asked(self, person: Size, name: Str, shift: Span?) -> Bool {
  shift is some(span) and has_name(@requested_by, person, span, name)
}

spec fn has_name(requested_by: Requesters, person: Size, span: Span, name: Str) -> Bool {
  requested_by.get((person, span)) is some(names) and names.has(name)
}

spec fn has_shifts(own: [Span], shifts: [Shift], view: View) -> Bool {
  (every span in own { view.is_listed(shifts, span.start, span.end) }) and every shift in shifts {
    if shift.person == view.id {
      any span in own { view.owns(shift, span.start, span.end) }
    }
  }
}

spec fn has_requests(
  requested_by: Requesters,
  requests: [Request],
  person: Size,
  view: View,
) -> Bool {
  every span: Span {
    every name: Text {
      has_name(requested_by, person, span, name)
        == view.is_asked(requests, name, span.start, span.end)
    }
  }
}

// Says that a roster has just the shifts and the requests that a version lists for one person.
pub spec fn Roster.matches(self, version: Version, person: Size, view: View) -> Bool {
  version.published.moment_in(view.time_zone) == @published
    and person < @shifts.size
    and has_shifts(@shifts[person], version.shifts, view)
    and has_requests(@requested_by, version.requests, person, view)
}

pub spec fn match_versions(
  history: [Roster],
  versions: [Version],
  person: Size,
  view: View,
) -> Bool {
  history.size == versions.size
    and every at, roster in history { roster.matches(versions[at], person, view) }
}

pub spec fn are_in_order(history: [Roster]) -> Bool {
  every later in 0..history.size {
    every earlier in 0..later { history[earlier].published <= history[later].published }
  }
}

// Returns a Roster for each version, and there's at least one.
pub fn read_all(given: Input, time_zone: zone.Zone) -> List<Roster> {
  claim if succeeds {
    every at, person in given.staff {
      match_versions(result, given.versions, at, View { id: person.id, time_zone })
    }
  }

  claim if succeeds { are_in_order(result) }
  claim if succeeds { promises.has_no_long_shift(given, time_zone) }

  if given.versions.is_empty() { fail Invalid { place: "versions", problem: :no_versions } }
  var people = Map<Text, Size>()
  for at, person in given.staff {
    invariant people.size == at
    invariant every done in 0..at { people.get(given.staff[done].id) == done }

    if people.has(person.id) or person.id == employer {
      fail Invalid { place: "staff[{at}].id", problem: :repeated_id }
    }

    if person.guaranteed_hours.minutes > 0 and given.agreement.guarantee is none {
      fail Invalid { place: "staff[{at}].guaranteed_hours", problem: :no_guarantee }
    }

    people[person.id] = at
  }

  reader = Reader { time_zone, people, longest_shift: given.agreement.longest_shift }
  var rosters = List<Roster>(), ids = Set<Text>()
  for at, version in given.versions {
    invariant rosters.size == at and are_in_order(rosters)
    invariant every done in 0..at {
      every id, person in reader.people {
        rosters[done].matches(given.versions[done], person, reader.view(id))
      }
    }

    if ids.has(version.id) {
      fail Invalid { place: "versions[{at}].id", problem: :repeated_id }
    }

    ids.add(version.id)
    roster = reader.roster(version, rosters.last()) catch e {
      fail Invalid { ..e, place: "versions[{at}].{e.place}" }
    }

    rosters.push(roster)
  }

  rosters
}

type Reader { time_zone: read zone.Zone, people: Map<Text, Size>, longest_shift: Length }

spec fn Reader.view(self, id: Str) -> View { View { id, time_zone: @time_zone } }

// Says that each person has a position of their own.
spec fn Reader.is_valid(self) -> Bool {
  every id, person in @people {
    person < @people.size and every other, position in @people { position != person or other == id }
  }
}

fn Reader.roster(self, version: Version, previous: read Roster?) -> Roster {
  proved require @is_valid()

  claim if succeeds {
    every id, person in @people { result.matches(version, person, @view(id)) }
  }

  claim if succeeds and previous is some(earlier) { earlier.published <= result.published }
  claim if succeeds {
    every shift in version.shifts { lasts_at_most(shift, @longest_shift, @time_zone) }
  }

  published = version.published.moment_in(@time_zone)
    else fail Invalid { place: "published", problem: :unclear_time }
  if previous is some(earlier) and published < earlier.published {
    fail Invalid { place: "published", problem: :out_of_order }
  }

  shifts = @shifts_by_person(version.shifts)
  var requested_by = Map<(Size, Span), List<Text>>()
  var own_requests = Map<(Size, Span), List<Size>>()
  for at, request in version.requests {
    invariant every id, person in @people {
      has_requests(requested_by, version.requests[..at], person, @view(id))
    }

    if request.by.find_where(id => id != employer and not @people.has(id)) is some(unknown) {
      fail Invalid { place: "requests[{at}].by[{unknown}]", problem: :unknown_person }
    }

    spec before = requested_by
    for index, shift in request.shifts {
      invariant every id, owner in @people {
        every times: Span {
          every name: Text {
            has_name(requested_by, owner, times, name)
              == (has_name(before, owner, times, name)
                or (request.by.has(name)
                  and @view(id).is_listed(request.shifts[..index], times.start, times.end)))
          }
        }
      }

      place = "requests[{at}].shifts[{index}]"
      (person, span) = @shift(shift) catch problem { fail Invalid { place, problem } }

      // If a mistyped request were ignored, the edit that it meant would be paid as the employer's.
      is_edit =
        previous is some(earlier) and earlier.shifts[person].has(span) != shifts[person].has(span)
      if not is_edit { fail Invalid { place, problem: :not_an_edit } }
      add_names(edit requested_by, person, span, request.by)
      if request.by.has(shift.person) { own_requests.get_or_insert((person, span), []).push(at) }
    }
  }

  Roster { published, shifts, requested_by, own_requests }
}

fn add_names(edit requested_by: Requesters, person: Size, span: Span, names: [Text]) {
  claim every owner: Size {
    every times: Span {
      every name: Text {
        has_name(requested_by, owner, times, name)
          == (has_name(old requested_by, owner, times, name)
            or (owner == person and times == span and names.has(name)))
      }
    }
  }

  for id in names {
    requested_by.get_or_insert((person, span), []).push_unique(id)
  }
}

fn Reader.shifts_by_person(self, shifts: [Shift]) -> List<List<Span>> {
  proved require @is_valid()

  claim if succeeds {
    result.size == @people.size
      and every id, person in @people { has_shifts(result[person], shifts, @view(id)) }
  }

  claim if succeeds {
    every shift in shifts { lasts_at_most(shift, @longest_shift, @time_zone) }
  }

  var listed = List.filled(@people.size, List<(Span, Size)>())
  for at, shift in shifts {
    invariant every id, owner in @people {
      every entry in listed[owner] {
        entry.1 < at and @view(id).owns(shifts[entry.1], entry.0.start, entry.0.end)
      }
    }

    invariant every id, owner in @people {
      every done in 0..at {
        if shifts[done].person == id {
          any entry in listed[owner] { entry.1 == done }
        }
      }
    }

    (person, span) = @shift(shift) catch problem { fail Invalid { place: "shifts[{at}]", problem } }
    listed[person].push((span, at))
  }

  var sorted = List<List<Span>>()
  for person, own in listed {
    invariant sorted.size == person
    invariant every id, done in @people {
      if done < person { has_shifts(sorted[done], shifts, @view(id)) }
    }

    sorted.push(in_order(own))
  }

  sorted
}

// Sorts one person's shifts, each of which comes with its position in the version.
fn in_order(own: [(Span, Size)]) -> List<Span> {
  claim if succeeds {
    (every span in result {
      any entry in own { entry.0 == span }
    }) and every entry in own { result.has(entry.0) }
  }

  sorted = own.sorted_by(((span, _)) => span.start)
  for next in 1..sorted.size {
    (span, at) = sorted[next]
    if span.start < sorted[next - 1].0.end {
      fail Invalid { place: "shifts[{at}]", problem: :overlap }
    }
  }

  sorted.map(((span, _)) => span)
}

fn Reader.shift(self, shift: Shift) -> (Size, Span) {
  claim if succeeds {
    @people.get(shift.person) == result.0
      and @view(shift.person).owns(shift, result.1.start, result.1.end)
  }

  claim if succeeds { lasts_at_most(shift, @longest_shift, @time_zone) }

  person = @people.get(shift.person) else fail Problem.unknown_person
  start = @minute(shift.start)
  end = @minute(shift.end)
  if end <= start { fail Problem.empty_shift }
  if end - start > @longest_shift.minutes { fail Problem.long_shift }
  (person, Span { start, end })
}

fn Reader.minute(self, written: Time) -> Int {
  moment = written.moment_in(@time_zone) else fail Problem.unclear_time
  minute = minute_of(moment)
  if moment_of(minute) != moment { fail Problem.partial_minute }
  minute
}
