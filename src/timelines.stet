// Follows one person's roster from version to version.
//
// What a version *listed* isn't always what *lasts* of it. A minute that's changed back in time
// never changed, and a corrected change takes effect in its first edit's version.
import ./changes { Change }
import ./edits { Edit }
import ./input { Band }
import ./minutes { MinuteSet }
import ./notice_bands { is_short_notice }
import ./promises

// `revisions` and `lasting` have an item for each version, up to the last that has an edit.
pub data Timeline {
  all_edits: [Edit],
  unrequested: [Change],
  revisions: List<Revision>,
  lasting: List<MinuteSet>,
}

// What one version did to the person's roster.
pub data Revision {
  paid: List<Size> = [],      // The positions of its short-notice changes.
  unpaid: List<Change> = [],  // Those that were asked for, or had enough notice.
}

pub spec fn is_in_a_band(change: Change, bands: [Band]) -> Bool {
  any band in bands {
    any minute: Int {
      change.has(minute) and promises.is_under(band, change.published, minute)
    }
  }
}

pub spec fn are_short_notice(positions: [Size], unrequested: [Change], bands: [Band]) -> Bool {
  every at in positions {
    at < unrequested.size
      and any band in bands { unrequested[at].notice_minutes() < band.under.minutes }
  }
}

// Says that the revisions' paid changes are just those that had short notice.
spec fn pay_short_notice(revisions: [Revision], unrequested: [Change], bands: [Band]) -> Bool {
  (every revision in revisions { are_short_notice(revision.paid, unrequested, bands) })
    and every at, change in unrequested {
      if is_in_a_band(change, bands) {
        any revision in revisions { revision.paid.has(at) }
      }
    }
}

// `posted` is the person's minutes in the first version.
pub fn Timeline.of(
  posted: MinuteSet,
  all_edits: [Edit],
  unrequested: [Change],
  bands: [Band],
) -> Timeline {
  claim identical(result.unrequested, unrequested)
  claim pay_short_notice(result.revisions, unrequested, bands)

  revisions = revisions_of(all_edits, unrequested, bands)
  var lasting: List<MinuteSet> = [posted]
  for previous, revision in revisions[1..] {
    // The edits that earn nothing count as made first, so that nothing they cause is paid for.
    before = with_changes(lasting[previous], revision.unpaid)
    lasting.push(with_changes(before, revision.paid.map(at => unrequested[at])))
  }

  Timeline { all_edits, unrequested, revisions, lasting }
}

fn revisions_of(all_edits: [Edit], unrequested: [Change], bands: [Band]) -> List<Revision> {
  claim pay_short_notice(result, unrequested, bands)

  var revisions = List.filled((all_edits.last()?.version else 0) + 1, Revision {})
  for at, found in all_edits {
    edit revision = revisions[found.version]
    if found.is_requested and not found.changes_nothing() {
      revision.unpaid.push(Change.of(at, found))
    }
  }

  for at, change in unrequested {
    invariant every done in 0..at {
      if is_in_a_band(unrequested[done], bands) {
        revisions.get(unrequested[done].version) is some(found) and found.paid.has(done)
      }
    }

    edit revision = revisions[change.version]
    if is_short_notice(bands, change.notice()) {
      revision.paid.push(at)
    } else {
      revision.unpaid.push(change)
    }
  }

  revisions
}

fn with_changes(take rostered: MinuteSet, made: [Change]) -> MinuteSet {
  if made.is_empty() { return rostered }
  lost = MinuteSet.of(made.flat_map(change => change.lost.spans))
  gained = MinuteSet.of(made.flat_map(change => change.gained.spans))
  rostered.without(lost).union(gained)
}
