// The conditions for joining any correction to an earlier change, whether it edits the change's
// shift again or ends a detour.
import zone
import ./calendar
import ./changes { Change }
import ./edits { Edit }
import ./input { Agreement }
import ./minutes { MinuteSet, Span }
import ./pairing

// Joining a change puts an edit ahead of those in between, so it mustn't change their minutes
// again.
pub fn overtakes(next: Edit, change: Change, all_edits: [Edit]) -> Bool {
  all_edits.any(other => {
    change.version < other.version < next.version and share_minutes(other, next)
  })
}

fn share_minutes(earlier: Edit, later: Edit) -> Bool {
  not earlier.lost.intersection(later.gained).is_empty()
    or not earlier.gained.intersection(later.lost).is_empty()
}

// What a correction leaves in place of the shift that it withdraws, with the minutes that are new.
pub data Replacement { shift: Span?, gained: read MinuteSet }

// An edit can be in time to withdraw a correction, but too late for the change's first edit, whose
// pay has been earned. It then joins the change only if it does no more than replace the minutes
// that it took back, with ones that make up for no more of what was lost.
pub fn leaves_earned_pay(
  change: Change,
  withdrawal: Edit,
  replacement: Replacement,
  all_edits: [Edit],
  agreement: Agreement,
  time_zone: zone.Zone,
) -> Bool {
  Replacement { shift, gained } = replacement
  var taken_back = MinuteSet.new()
  for index in change.edits {
    taken_back.add(withdrawal.withdraws.get(index) else continue)
  }

  if not withdrawal.lost.is_empty() or gained.count() > taken_back.count() { return false }

  reach = agreement.move_within.minutes
  comes_back_in_reach = is_too_far(change.before, withdrawal.before, reach)
    and shift is not none
    and not is_too_far(change.before, shift, reach)
  if comes_back_in_reach { return false }

  gives_back = all_edits.any(other => {
    change.version <= other.version < withdrawal.version
      and not other.lost.intersection(gained).is_empty()
  })

  if gives_back { return false }

  if agreement.night is some(night)
      and not calendar.nights(change.lost, night, time_zone).is_empty() {
    had = calendar.nights(taken_back, night, time_zone)
    if calendar.nights(gained, night, time_zone).count() > had.count() { return false }
  }

  periods = calendar.Periods.of(agreement.guarantee else return true, time_zone)
  had = periods.split(taken_back)
  periods.split(gained).all((period, new) => {
    had.get(period) is some(old_minutes) and new.count() <= old_minutes.count()
  })
}

pub fn is_too_far(before: Span?, after: Span?, reach: Int) -> Bool {
  before is some(from) and after is some(to) and not pairing.can_move(from, to, reach)
}
