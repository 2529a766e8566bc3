// Works out the edits that each version made to one person's shifts.
import ./minutes { MinuteSet, Span, covers }
import ./pairing { Pairing }
import ./rosters { Roster }

// A move, a cancellation or an addition, as one version published it.
pub data Edit {
  version: Size,
  published: Moment,
  before: Span?,
  after: Span?,
  requested_by: List<Text>,
  is_requested: Bool,  // Whether the person whose shift it is asked for it.
  gained: MinuteSet,   // The minutes that were free and are now rostered.
  lost: MinuteSet,     // The minutes that were rostered and are now free.

  // The positions, in its version, of the person's own requests that list its shifts.
  own_requests: List<Size>,

  // The earlier edits that it wholly or partly withdrew, by position, each with any of that edit's
  // new minutes that it took back.
  withdraws: Map<Size, MinuteSet> = Map(),
}

pub spec fn Edit.has(self, minute: Int) -> Bool { @gained.has(minute) or @lost.has(minute) }

pub fn Edit.changes_nothing(self) -> Bool { @gained.is_empty() and @lost.is_empty() }

spec fn is_only_in(minute: Int, shift: Span?, others: [Span]) -> Bool {
  shift is some(span) and span.start <= minute < span.end and not covers(others, minute)
}

// Says that an edit's version removed and added its shifts, that it has just their changed minutes,
// and that it names who asked for them.
pub spec fn Edit.is_from(self, history: [Roster], person: Size) -> Bool {
  if not 1 <= @version < history.size { return false }
  roster = history[@version]
  earlier = history[@version - 1].shifts.get(person) else return false
  later = roster.shifts.get(person) else return false
  @published == roster.published
    and @withdraws.is_empty()
    and (@before is not none or @after is not none)
    and (if @before is some(shift) { earlier.has(shift) and not later.has(shift) })
    and (if @after is some(shift) { later.has(shift) and not earlier.has(shift) })
    and (every minute: Int { @gained.has(minute) == is_only_in(minute, @after, earlier) })
    and (every minute: Int { @lost.has(minute) == is_only_in(minute, @before, later) })
    and every name: Text {
      @requested_by.has(name)
        == (roster.is_asked(person, name, @before) or roster.is_asked(person, name, @after))
    }
}

pub spec fn are_within(edits: [Edit], a: Int, b: Int, window: Duration) -> Bool {
  0 <= a < edits.size
    and 0 <= b < edits.size
    and a != b
    and edits[max(a, b)].published - edits[min(a, b)].published <= window
}

// Says that the edits are in order of time, and that a version's were published together.
pub spec fn are_in_order(edits: [Edit]) -> Bool {
  every later in 0..edits.size {
    every earlier in 0..later {
      edits[earlier].published <= edits[later].published
        and if edits[earlier].version == edits[later].version {
          edits[earlier].published == edits[later].published
        }
    }
  }
}

// Says that each shift that a version removed or added without the person's asking is in an edit
// that doesn't count as asked for.
pub spec fn cover(edits: [Edit], history: [Roster], version: Int, person: Size, id: Str) -> Bool {
  if not 1 <= version < history.size { return false }
  earlier = history[version - 1].shifts.get(person) else return false
  later = history[version].shifts.get(person) else return false
  (every shift in earlier {
    later.has(shift) or history[version].is_asked(person, id, shift) or any found in edits {
      found.version == version and found.before == shift and not found.is_requested
    }
  })
    and every shift in later {
      earlier.has(shift) or history[version].is_asked(person, id, shift) or any found in edits {
        found.version == version and found.after == shift and not found.is_requested
      }
    }
}

// Returns the edits in order of version, and then of time.
pub fn of_person(history: [Roster], person: Size, id: Str, reach: Int) -> List<Edit> {
  claim every found in result { found.is_requested == found.requested_by.has(id) }
  claim every found in result { found.is_from(history, person) }
  claim if rosters.are_in_order(history) { are_in_order(result) }
  claim every version in 1..history.size { cover(result, history, version, person, id) }

  var edits = List<Edit>()
  for version in 1..history.size {
    invariant every found in edits { found.is_from(history, person) and found.version < version }

    edits.append(in_version(history, version, person, id, reach))
  }

  edits
}

fn in_version(history: [Roster], version: Size, person: Size, id: Str, reach: Int) -> List<Edit> {
  claim every found in result { found.is_requested == found.requested_by.has(id) }
  claim every found in result { found.is_from(history, person) and found.version == version }
  claim cover(result, history, version, person, id)

  roster = history[version]
  earlier = history[version - 1].shifts[person]
  later = roster.shifts[person]
  if earlier == later { return [] }

  was_rostered = MinuteSet.of(earlier)
  is_rostered = MinuteSet.of(later)
  var edits = List<Edit>()
  pairs = pairings(earlier, roster, person, id, reach)
  for at, paired in pairs {
    invariant every found in edits { found.is_from(history, person) }
    invariant edits.size == at and every done in 0..at {
      edits[done].before == pairs[done].before and edits[done].after == pairs[done].after
    }

    requested_by =
      merged(requesters(roster, person, paired.before), requesters(roster, person, paired.after))
    edits.push(Edit {
      version,
      published: roster.published,
      before: paired.before,
      after: paired.after,
      is_requested: requested_by.has(id),
      requested_by,
      own_requests: own_requests(roster, person, paired.before)
        + own_requests(roster, person, paired.after),
      gained: minutes_of(paired.after).without(was_rostered),
      lost: minutes_of(paired.before).without(is_rostered),
    })
  }

  edits
}

spec fn is_unasked(paired: Pairing, roster: Roster, person: Size, id: Str) -> Bool {
  not roster.is_asked(person, id, paired.before) and not roster.is_asked(person, id, paired.after)
}

// Pairs the person's `earlier` shifts that a roster removed with those that it added.
fn pairings(earlier: [Span], roster: Roster, person: Size, id: Str, reach: Int) -> List<Pairing> {
  claim every paired in result { paired.before is not none or paired.after is not none }
  claim every paired in result {
    (if paired.before is some(shift) {
      earlier.has(shift) and not roster.shifts[person].has(shift)
    })
      and (if paired.after is some(shift) {
        roster.shifts[person].has(shift) and not earlier.has(shift)
      })
  }

  claim every shift in earlier {
    roster.shifts[person].has(shift) or roster.is_asked(person, id, shift) or any paired in result {
      paired.before == shift and is_unasked(paired, roster, person, id)
    }
  }

  claim every shift in roster.shifts[person] {
    earlier.has(shift) or roster.is_asked(person, id, shift) or any paired in result {
      paired.after == shift and is_unasked(paired, roster, person, id)
    }
  }

  // A shift that the person gave up is never paired with one that the employer added, or the
  // reverse, since one edit would then hide the other.
  (given_up, removed) = by_request(missing_from(earlier, roster.shifts[person]), roster, person, id)
  (taken_on, added) = by_request(missing_from(roster.shifts[person], earlier), roster, person, id)
  found = pairing.pair(removed, added, reach) + pairing.pair(given_up, taken_on, reach)
  found.sorted_by(paired => (paired.before else paired.after)?.start else panic("it has a shift"))
}

// Returns the shifts that the person asked about, and then the others.
fn by_request(shifts: [Span], roster: Roster, person: Size, id: Str) -> (List<Span>, List<Span>) {
  claim every shift: Span {
    result.0.has(shift) == (shifts.has(shift) and roster.is_asked(person, id, shift))
      and result.1.has(shift) == (shifts.has(shift) and not roster.is_asked(person, id, shift))
  }

  (
    shifts.filter(shift => requesters(roster, person, shift).has(id)),
    shifts.filter(shift => not requesters(roster, person, shift).has(id)),
  )
}

fn merged(take names: List<Text>, more: [Text]) -> List<Text> {
  claim every name: Text {
    result.has(name) == ((old names).has(name) or more.has(name))
  }

  for name in more { names.push_unique(name) }
  names
}

fn missing_from(shifts: [Span], others: [Span]) -> List<Span> {
  claim every shift: Span {
    result.has(shift) == (shifts.has(shift) and not others.has(shift))
  }

  known = Set.of(others)
  shifts.filter(shift => not known.has(shift))
}

fn requesters(roster: Roster, person: Size, shift: Span?) -> List<Text> {
  roster.requested_by.get((person, shift else return [])) else []
}

fn own_requests(roster: Roster, person: Size, shift: Span?) -> List<Size> {
  roster.own_requests.get((person, shift else return [])) else []
}

pub fn minutes_of(shift: Span?) -> MinuteSet { MinuteSet.of([shift else return MinuteSet.new()]) }
