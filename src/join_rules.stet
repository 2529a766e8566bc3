// The conditions for joining any correction to an earlier change, whether it edits the change's
// shift again or ends a detour.
import zone
import ./calendar
import ./changes { Change }
import ./edits { Edit }
import ./input { Agreement }
import ./minutes { MinuteSet, Span }
import ./pairing

// Joining a change puts an edit ahead of those in between, so it mustn't change their minutes
// again.
pub fn overtakes(next: Edit, change: Change, all_edits: [Edit]) -> Bool {
  all_edits.any(other => {
    change.version < other.version < next.version and share_minutes(other, next)
  })
}

fn share_minutes(earlier: Edit, later: Edit) -> Bool {
  not earlier.lost.intersection(later.gained).is_empty()
    or not earlier.gained.intersection(later.lost).is_empty()
}

// An edit can be in time to correct a correction, but too late for the change's first edit, whose
// pay has been earned. It then joins the change only if it does no more than replace the minutes
// that it took back, with ones that make up for no more of what was lost.
pub fn leaves_earned_pay(
  next: Edit,
  change: Change,
  all_edits: [Edit],
  agreement: Agreement,
  time_zone: zone.Zone,
) -> Bool {
  var replaced = MinuteSet.new()
  for index in change.edits { replaced.add(next.withdraws.get(index) else continue) }
  if not next.lost.is_empty() or next.gained.count() > replaced.count() { return false }

  reach = agreement.move_within.minutes
  if is_too_far(change.before, change.after, reach)
      and next.after is not none
      and not is_too_far(change.before, next.after, reach) {
    return false
  }

  gives_back = all_edits.any(other => {
    change.version <= other.version < next.version
      and not other.lost.intersection(next.gained).is_empty()
  })

  if gives_back { return false }

  if agreement.night is some(night)
      and not calendar.nights(change.lost, night, time_zone).is_empty() {
    had = calendar.nights(replaced, night, time_zone)
    if calendar.nights(next.gained, night, time_zone).count() > had.count() { return false }
  }

  periods = calendar.Periods.of(agreement.guarantee else return true, time_zone)
  had = periods.split(replaced)
  periods.split(next.gained).all((period, new) => {
    had.get(period) is some(old_minutes) and new.count() <= old_minutes.count()
  })
}

pub fn is_too_far(before: Span?, after: Span?, reach: Int) -> Bool {
  before is some(from) and after is some(to) and not pairing.can_move(from, to, reach)
}
