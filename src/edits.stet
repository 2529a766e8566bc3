// Works out the edits that each version made to one person's shifts.
import ./minutes { MinuteSet, Span }
import ./pairing
import ./rosters { Roster }

// A move, a cancellation or an addition, as one version published it.
pub data Edit {
  version: Size,
  published: Moment,
  before: Span?,
  after: Span?,
  requested_by: List<Text>,
  is_requested: Bool,  // Whether the person whose shift it is asked for it.
  gained: MinuteSet,   // The minutes that were free and are now rostered.
  lost: MinuteSet,     // The minutes that were rostered and are now free.

  // The earlier edits that it wholly or partly withdrew, by position, each with any of that edit's
  // new minutes that it took back.
  withdraws: Map<Size, MinuteSet> = Map(),
}

pub fn Edit.changes_nothing(self) -> Bool { @gained.is_empty() and @lost.is_empty() }

// Returns the edits in order of version, and then of time.
pub fn of_person(history: [Roster], person: Size, id: Str, reach: Int) -> List<Edit> {
  claim every found in result { found.is_requested == found.requested_by.has(id) }

  var edits = List<Edit>()
  for version in 1..history.size {
    roster = history[version]
    earlier = history[version - 1].shifts[person]
    later = roster.shifts[person]
    if earlier == later { continue }

    // A shift that the person gave up is never paired with one that the employer added, or the
    // reverse, since one edit would then hide the other.
    var pairings = List<pairing.Pairing>()
    for is_requested in [false, true] {
      removed = missing_from(earlier, later)
        .filter(shift => requesters(roster, person, shift).has(id) == is_requested)
      added = missing_from(later, earlier)
        .filter(shift => requesters(roster, person, shift).has(id) == is_requested)
      pairings.append(pairing.pair(removed, added, reach))
    }

    pairings.sort_by(
      paired => (paired.before else paired.after)?.start else panic("it has a shift")
    )
    was_rostered = MinuteSet.of(earlier)
    is_rostered = MinuteSet.of(later)
    for paired in pairings {
      var requested_by = requesters(roster, person, paired.before)
      for name in requesters(roster, person, paired.after) { requested_by.push_unique(name) }
      gained = minutes_of(paired.after).without(was_rostered)
      lost = minutes_of(paired.before).without(is_rostered)
      edits.push(Edit {
        version,
        published: roster.published,
        before: paired.before,
        after: paired.after,
        is_requested: requested_by.has(id),
        requested_by,
        gained,
        lost,
      })
    }
  }

  edits
}

fn missing_from(shifts: [Span], others: [Span]) -> List<Span> {
  known = Set.of(others)
  shifts.filter(shift => not known.has(shift))
}

fn requesters(roster: Roster, person: Size, shift: Span?) -> List<Text> {
  roster.requested_by.get((person, shift else return [])) else []
}

fn minutes_of(shift: Span?) -> MinuteSet { MinuteSet.of([shift else return MinuteSet.new()]) }
