// Finds the minutes of rest that short-notice changes took away.
import ./changes { Change }
import ./edits { Edit }
import ./minutes { MinuteSet, Span }

// The versions of a change's first edit, of its last in that one's window, and of its last of all.
data Versions { first: Size, in_time: Size, last: Size }

fn Versions.of(change: Change, all_edits: [Edit], window: Duration) -> Versions {
  made = change.edits.map(at => (all_edits[at].version, all_edits[at].published))
  in_time = made.count(((_, moment)) => moment - made[0].1 <= window)
  Versions { first: change.version, in_time: made[in_time - 1].0, last: made[made.size - 1].0 }
}

// A corrected change counts as made together with those of any version from its first to its last.
fn Versions.meet(self, other: Versions) -> Bool { @first <= other.last and other.first <= @last }

// Returns, for each change, its new minutes that cut into the minimum rest before or after its
// shift. Rest that was already short only counts as far as it got shorter.
//
// `paid` has the positions of the short-notice changes, in order. `lasting` has the person's
// minutes in each version, where a corrected change takes effect in its first.
pub fn lost(
  unrequested: [Change],
  paid: [Size],
  all_edits: [Edit],
  lasting: [MinuteSet],
  window: Duration,
  minimum: Int,
) -> List<MinuteSet> {
  claim result.size == unrequested.size
    and every at, part in result { part.is_within(unrequested[at].gained) }

  versions = unrequested.map(change => Versions.of(change, all_edits, window))
  listed_in = listings(lasting, all_edits)
  var paid_in = List.filled(lasting.size, List<Size>())
  for at in paid {
    for version in versions[at].first..=versions[at].last { paid_in[version].push(at) }
  }

  var found = List.filled(unrequested.size, MinuteSet.new())
  var without_paid = Map<(Size, Size), MinuteSet>()

  // If the shifts on both sides of a rest changed, it's only lost once. So this has the minutes
  // that later shifts have taken from each rest, by the minute at which that rest starts.
  var counted = Map<Int, List<(Versions, MinuteSet)>>()
  for at in reverse paid.sorted_by(at => unrequested[at].after?.start else 0) {
    (change, own) = (unrequested[at], versions[at])
    shift = change.after else continue
    taken_later = (counted.get(shift.end) else []).filter(((other, _)) => other.meet(own))
    already = MinuteSet.of(taken_later.flat_map(((_, taken)) => taken.spans)).count()

    // The shift is measured in its last edit's version. An edit that's too late for the first can't
    // mend what that earned, so those since count too. So do later ones, while a correction is
    // still to list a shift beside it.
    for version in own.in_time..lasting.size {
      made_by = min(version, own.last)
      before = without_paid.get_or_insert_by((own.first, made_by), () => {
        undone(lasting[made_by], paid_in[own.first..made_by + 1], unrequested)
      })

      (had_earlier, had_later) = rests_before(change.before, shift, before, minimum)
      around = within(lasting[made_by], shift.start - minimum, shift.end + minimum)
        .intersection(lasting[version])
      var listed = around.without(listed_in[version].ahead)
      is_complete = listed == around
      if version != own.last {
        listed = listed.without(listed_in[version].extensions(shift))
      }

      gained = change.gained.intersection(listed)
      (has_earlier, has_later) = rests_around(shift, listed, minimum)
      at_start = within(gained, shift.start, shift.start + had_earlier - has_earlier)
      at_end = within(gained, shift.end - (had_later - has_later - already), shift.end)
      if not at_start.is_empty() {
        counted.get_or_insert(shift.start - has_earlier, []).push((own, at_start))
      }

      found[at].add(at_start.union(at_end))
      if version >= own.last and is_complete { break }
    }
  }

  found
}

// What a version listed. `ahead` has the lasting minutes that it didn't, or only did by mistake,
// since a later correction put them on or back. `edited` has its shifts that weren't posted.
data Listing { ahead: MinuteSet = MinuteSet.new(), edited: List<Span> = [] }

// Returns the other minutes that a shift had in this version, which aren't a shift beside it.
fn Listing.extensions(self, shift: Span) -> MinuteSet {
  MinuteSet.of(@edited.filter(other => other.overlap(shift) > 0)).without(MinuteSet.of([shift]))
}

fn listings(lasting: [MinuteSet], all_edits: [Edit]) -> List<Listing> {
  var found = List.filled(lasting.size, Listing {})
  if all_edits.all(made => made.withdraws.is_empty()) { return found }

  var mistaken = List.filled(lasting.size, List<Span>())
  for made in all_edits {
    for at, taken_back in made.withdraws {
      for version in all_edits[at].version..made.version { mistaken[version] += taken_back.spans }
    }
  }

  var listed = copy lasting[0], edited = List<Span>()
  by_version = all_edits.group_by(made => made.version)
  for version in 1..lasting.size {
    if by_version.get(version) is some(own) {
      removed = Set.of(own.filter_map(made => made.before))
      added = own.filter_map(made => made.after)
      listed = listed.without(MinuteSet.of(removed.keys())).union(MinuteSet.of(added))
      edited = edited.filter(shift => not removed.has(shift)) + added
    }

    right = listed.without(MinuteSet.of(mistaken[version]))
    found[version] = Listing { ahead: lasting[version].without(right), edited }
  }

  found
}

// Returns the minutes without the changes at these positions, which are listed by version.
fn undone(take rostered: MinuteSet, positions: [List<Size>], unrequested: [Change]) -> MinuteSet {
  in_order = Set.of(positions.flat_map(own => own)).keys().sorted()
  for made in reverse in_order.chunks_by(at => unrequested[at].version) {
    gained = MinuteSet.of(made.flat_map(at => unrequested[at].gained.spans))
    given_up = MinuteSet.of(made.flat_map(at => unrequested[at].lost.spans))
    rostered = rostered.without(gained).union(given_up)
  }

  rostered
}

// Returns the rests that a shift had before it was changed. A new shift had the minimum.
fn rests_before(old_shift: Span?, shift: Span, rostered: MinuteSet, minimum: Int) -> (Int, Int) {
  whole = with_joined(old_shift else return (minimum, minimum), shift, rostered)
  rests_around(whole, rostered, minimum)
}

// Stretches an old shift over any other work that the new one takes in, since the rest that can be
// lost is the one beyond that.
fn with_joined(old_shift: Span, shift: Span, rostered: MinuteSet) -> Span {
  var start = old_shift.start, end = old_shift.end
  for work in rostered.spans {
    if shift.start <= work.start < shift.end { start = min(start, work.start) }
    if shift.start < work.end <= shift.end { end = max(end, work.end) }
  }

  Span { start, end }
}

// Returns the free minutes just before a shift and just after it, each counted up to `minimum`.
fn rests_around(shift: Span, rostered: MinuteSet, minimum: Int) -> (Int, Int) {
  earlier = within(rostered, shift.start - minimum, shift.start).spans.last()
  later = within(rostered, shift.end, shift.end + minimum).spans.first()
  (
    if earlier is some(work) { shift.start - work.end } else { minimum },
    if later is some(work) { work.start - shift.end } else { minimum },
  )
}

fn within(set: MinuteSet, start: Int, end: Int) -> MinuteSet {
  if start < end { MinuteSet.of([Span { start, end }]).intersection(set) } else { MinuteSet.new() }
}
