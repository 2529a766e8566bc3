// Counts the minutes that a version's short-notice edits took from each pay period when they were
// published, before any of them was withdrawn.
import ./calendar { Periods }
import ./changes { Change }
import ./edits { Edit, minutes_of }
import ./input { Band }
import ./notice_bands { was_short_notice }

// How many more minutes an edit took from each period than it gave.
type Removed = Map<Int, Int>

pub type FirstEdits {
  // The edits that were partly or wholly withdrawn. Those that had enough notice remove nothing.
  withdrawn: Map<Size, Removed>,
  replacements: Map<(Size, Int), Int>,  // By version and period.
}

pub fn FirstEdits.of(all_edits: [Edit], bands: [Band], periods: Periods) -> FirstEdits {
  positions = Set.of(all_edits.flat_map(found => found.withdraws.keys()))
  versions = Set.of(positions.map(at => all_edits[at].version))
  var withdrawn = Map<Size, Removed>()
  var replacements = Map<(Size, Int), Int>(), unpaid = Map<(Size, Int), Int>()
  for at, found in all_edits {
    if not versions.has(found.version) { continue }
    removed = removed_by(found, periods)
    is_paid = was_short_notice(found, bands)
    if positions.has(at) {
      withdrawn[at] = if is_paid { removed } else { Map() }
    }

    for period, count in removed {
      key = (found.version, period)
      if not found.withdraws.is_empty() {
        unpaid.get_or_insert(key, 0) += max(0, count)
      } else if not is_paid {
        unpaid.get_or_insert(key, 0) += count
      } else if positions.has(at) {
        replacements.get_or_insert(key, 0) += max(0, -count)
      }
    }
  }

  // Minutes that came with enough notice, or by request, first replace any that went the same way
  // or were withdrawn.
  for key, count in unpaid { replacements.get_or_insert(key, 0) += max(0, -count) }
  FirstEdits { withdrawn, replacements }
}

fn removed_by(found: Edit, periods: Periods) -> Removed {
  var removed: Removed = Map()
  for (shift, sign) in [(found.before, 1), (found.after, -1)] {
    for period, part in periods.split(minutes_of(shift)) {
      removed.get_or_insert(period, 0) += sign * part.count()
    }
  }

  removed
}

// Returns how many of the minutes that a change has `removed` from a period it did from the first.
// If it was corrected, any that it gave are among its version's `replaced` instead.
pub fn FirstEdits.removed(self, change: Change, period: Int, removed: Int) -> Int {
  if not change.edits.any(at => @withdrawn.has(at)) { return removed }
  first = @withdrawn.get(change.edits[0]) else return max(0, removed)
  max(0, min(removed, first.get(period) else 0))
}

// Returns how many minutes a version that was later corrected gave in place of those.
pub fn FirstEdits.replaced(self, version: Size, period: Int) -> Int {
  @replacements.get((version, period)) else 0
}
