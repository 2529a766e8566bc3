// Follows one person's roster from version to version.
//
// What a version *listed* isn't always what *lasts* of it. A minute that's changed back in time
// never changed, and a corrected change takes effect in its first edit's version.
import ./calendar { Periods }
import ./changes { Change }
import ./edits { Edit }
import ./input { Band }
import ./minutes { MinuteSet, Span }
import ./notice_bands { is_short_notice }
import ./promises
import ./tallies { Tally, net_losses }

// `revisions` and `lasting` have an item for each version, up to the last that has an edit.
pub data Timeline {
  all_edits: [Edit],
  unrequested: [Change],
  revisions: List<Revision>,
  lasting: List<MinuteSet>,
}

// What one version did to the person's roster.
pub data Revision {
  taken_off: List<Span> = [],  // The shifts that it stopped listing.
  put_on: List<Span> = [],
  paid: List<Size> = [],      // The positions of its short-notice changes.
  unpaid: List<Change> = [],  // Those that were asked for, or had enough notice.
}

pub spec fn is_in_a_band(change: Change, bands: [Band]) -> Bool {
  any band in bands {
    any minute: Int {
      change.has(minute) and promises.is_under(band, change.published, minute)
    }
  }
}

pub spec fn are_short_notice(positions: [Size], unrequested: [Change], bands: [Band]) -> Bool {
  every at in positions {
    at < unrequested.size
      and any band in bands { unrequested[at].notice_minutes() < band.under.minutes }
  }
}

// Says that the revisions' paid changes are just those that had short notice.
spec fn pay_short_notice(revisions: [Revision], unrequested: [Change], bands: [Band]) -> Bool {
  (every revision in revisions { are_short_notice(revision.paid, unrequested, bands) })
    and every at, change in unrequested {
      if is_in_a_band(change, bands) {
        any revision in revisions { revision.paid.has(at) }
      }
    }
}

// `posted` is the person's minutes in the first version.
pub fn Timeline.of(
  posted: MinuteSet,
  all_edits: [Edit],
  unrequested: [Change],
  bands: [Band],
) -> Timeline {
  claim identical(result.unrequested, unrequested)
  claim pay_short_notice(result.revisions, unrequested, bands)

  revisions = revisions_of(all_edits, unrequested, bands)
  var lasting: List<MinuteSet> = [posted]
  for previous, revision in revisions[1..] {
    // The edits that earn nothing count as made first, so that nothing they cause is paid for.
    before = with_changes(lasting[previous], revision.unpaid)
    lasting.push(with_changes(before, revision.paid.map(at => unrequested[at])))
  }

  Timeline { all_edits, unrequested, revisions, lasting }
}

fn revisions_of(all_edits: [Edit], unrequested: [Change], bands: [Band]) -> List<Revision> {
  claim pay_short_notice(result, unrequested, bands)

  var revisions = List.filled((all_edits.last()?.version else 0) + 1, Revision {})
  for at, found in all_edits {
    edit revision = revisions[found.version]
    if found.before is some(shift) { revision.taken_off.push(shift) }
    if found.after is some(shift) { revision.put_on.push(shift) }
    if found.is_requested and not found.changes_nothing() {
      revision.unpaid.push(Change.of(at, found))
    }
  }

  for at, change in unrequested {
    edit revision = revisions[change.version]
    if is_short_notice(bands, change.notice()) {
      revision.paid.push(at)
    } else {
      revision.unpaid.push(change)
    }
  }

  revisions
}

fn with_changes(take rostered: MinuteSet, made: [Change]) -> MinuteSet {
  lost = made.flat_map(change => change.lost.spans)
  with_spans(rostered, lost, gained: made.flat_map(change => change.gained.spans))
}

fn with_spans(take rostered: MinuteSet, lost: [Span], gained: [Span]) -> MinuteSet {
  if not lost.is_empty() { rostered = rostered.without(MinuteSet.of(lost)) }
  if not gained.is_empty() { rostered.add(MinuteSet.of(gained)) }
  rostered
}

// What a version listed.
pub data Listing {
  minutes: MinuteSet,  // Without those that a later correction withdrew.
  edited: List<Span>,  // Its shifts that some edit put on, in order.
}

// Returns the edited shifts that overlap a span.
pub fn Listing.edited_during(self, span: Span) -> [Span] {
  first = @edited.partition_point(shift => shift.end <= span.start)
  @edited[first..@edited.partition_point(shift => shift.start < span.end)]
}

// Returns a Listing for each version.
pub fn Timeline.listings(self) -> List<Listing> {
  var found = List<Listing>(), edited = List<Span>()
  by_version = @rightly_listed()
  for version, minutes in take by_version {
    taken_off = Set.of(@revisions[version].taken_off)
    if not taken_off.is_empty() { edited.retain(shift => not taken_off.has(shift)) }
    edited.extend(@revisions[version].put_on)
    edited.sort_by(shift => shift.start)
    found.push(Listing { minutes, edited })
  }

  found
}

// Returns the minutes that each version listed, and not by mistake.
fn Timeline.rightly_listed(self) -> List<MinuteSet> {
  if not @has_withdrawals() { return @lasting }

  var mistaken = List.filled(@revisions.size, List<Span>())
  for made in @all_edits {
    for at, taken_back in made.withdraws {
      for version in @all_edits[at].version..made.version { mistaken[version] += taken_back.spans }
    }
  }

  var found = List<MinuteSet>(), listed = copy @lasting[0]
  for version, revision in @revisions {
    listed = with_spans(listed, lost: revision.taken_off, gained: revision.put_on)
    found.push(with_spans(listed, lost: mistaken[version], gained: []))
  }

  found
}

// Without any, every version listed just what lasts.
pub fn Timeline.has_withdrawals(self) -> Bool {
  @all_edits.any(found => not found.withdraws.is_empty())
}

// Returns, for each version, the last one that withdraws anything it listed or left out, or else
// itself.
pub fn Timeline.correcting_versions(self) -> List<Size> {
  var last = List.filled_by(@revisions.size, version => Size(version))
  for found in @all_edits {
    for at, _ in found.withdraws { last[@all_edits[at].version] = found.version }
  }

  for version in 1..last.size { last[version] = max(last[version], last[version - 1]) }
  last
}

// A version's net loss in one pay period since the posted roster. It's counted as it was `listed`,
// and as it lasts, which is the sum of what `paid` and `unpaid` changes did.
pub data Balance { listed: Int, paid: Int, unpaid: Int }

// Returns the minutes that the version listed beyond those that last. It's negative if it had
// fewer.
pub fn Balance.mistaken(self) -> Int { @paid + @unpaid - @listed }

// Returns each version's balance, in each period that has an edit.
pub fn Timeline.balances(self, periods: Periods) -> Map<Int, List<Balance>> {
  count = @revisions.size
  var listed = Tally.new(count), paid = Tally.new(count), unpaid = Tally.new(count)
  for version, revision in @revisions {
    (taken_off, put_on) = (MinuteSet.of(revision.taken_off), MinuteSet.of(revision.put_on))
    listed.add_all(version, net_losses(periods, taken_off, put_on))
    for at in revision.paid {
      paid.add_all(version, net_losses(periods, @unrequested[at].lost, @unrequested[at].gained))
    }

    for change in revision.unpaid {
      unpaid.add_all(version, net_losses(periods, change.lost, change.gained))
    }
  }

  Map.of(listed.periods(), period => {
    (as_listed, by_paid, by_unpaid) =
      (listed.totals(period), paid.totals(period), unpaid.totals(period))
    balances = List.filled_by(count, version => Balance {
      listed: as_listed[version],
      paid: by_paid[version],
      unpaid: by_unpaid[version],
    })

    (period, balances)
  })
}
