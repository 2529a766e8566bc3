// Erases the changes that were withdrawn within the correction window.
import ./edits { Edit }
import ./minutes { MinuteSet }

spec fn are_within(edits: [Edit], a: Int, b: Int, window: Duration) -> Bool {
  0 <= a < edits.size
    and 0 <= b < edits.size
    and a != b
    and edits[max(a, b)].published - edits[min(a, b)].published <= window
}

spec fn only_withdrawn(before: [Edit], after: [Edit], window: Duration) -> Bool {
  after.size == before.size and every at in 0..before.size {
    after[at].published == before[at].published
      and after[at].version == before[at].version
      and after[at].before == before[at].before
      and after[at].after == before[at].after
      and after[at].requested_by == before[at].requested_by
      and after[at].is_requested == before[at].is_requested
      and every minute: Int {
        if after[at].gained.has(minute) != before[at].gained.has(minute) {
          before[at].gained.has(minute) and any other in 0..before.size {
            are_within(before, at, other, window) and before[other].lost.has(minute)
          }
        }
      }
      and every minute: Int {
        if after[at].lost.has(minute) != before[at].lost.has(minute) {
          before[at].lost.has(minute) and any other in 0..before.size {
            are_within(before, at, other, window) and before[other].gained.has(minute)
          }
        }
      }
  }
}

// If one edit changes a minute and another changes it back within the window, neither counts as
// having changed it. The edits have to be in order of publication.
pub fn erase_withdrawn(edit published: List<Edit>, window: Duration) {
  // A changed minute only stops counting if an opposite edit was published within the window.
  claim only_withdrawn(old published, published, window)

  erase_reversed(edit published, window)
  erase_changed_back(edit published, window)
}

// Erases the employer's mistakes that it reversed exactly. This comes first, so that such a mistake
// doesn't withdraw any of an earlier edit, which would leave the reversal to be paid as a new one.
fn erase_reversed(edit published: List<Edit>, window: Duration) {
  claim only_withdrawn(old published, published, window)

  for later in 0..published.size {
    earlier = reversed_by(published, later, window) else continue
    published[later].withdraws[earlier] = published[earlier].gained
    erase_all(edit published[earlier])
    erase_all(edit published[later])
  }
}

// Returns the last edit that changed any of a later one's minutes the other way, if it's in the
// window, changed just those minutes, and neither was asked for.
fn reversed_by(published: [Edit], later: Size, window: Duration) -> Size? {
  fix = published[later]
  if fix.is_requested { return none }
  for earlier in reverse 0..later {
    mistake = published[earlier]
    if fix.published - mistake.published > window { break }
    given_back = fix.gained.intersection(mistake.lost)
    taken_back = fix.lost.intersection(mistake.gained)
    if given_back.is_empty() and taken_back.is_empty() { continue }
    is_exact = fix.gained == mistake.lost and fix.lost == mistake.gained
    return if is_exact and not mistake.is_requested { earlier } else { none }
  }

  none
}

// Each minute's window starts when it's changed, so publishing again doesn't extend it.
fn erase_changed_back(edit published: List<Edit>, window: Duration) {
  claim only_withdrawn(old published, published, window)

  for later in 0..published.size {
    // A minute is only matched with its latest change, even if that one can't be withdrawn.
    var gained = published[later].gained, lost = published[later].lost
    for earlier in reverse 0..later {
      invariant only_withdrawn(old published, published, window)
      invariant every minute: Int {
        if gained.has(minute) { (old published)[later].gained.has(minute) }
      }

      invariant every minute: Int {
        if lost.has(minute) { (old published)[later].lost.has(minute) }
      }

      if published[later].published - published[earlier].published > window { break }
      given_back = gained.intersection(published[earlier].lost)
      taken_back = lost.intersection(published[earlier].gained)
      if given_back.is_empty() and taken_back.is_empty() { continue }
      gained = gained.without(given_back)
      lost = lost.without(taken_back)
      if not can_withdraw(published[later], published[earlier]) { continue }

      erase(edit published[earlier], gained: taken_back, lost: given_back)
      erase(edit published[later], gained: given_back, lost: taken_back)
      published[later].withdraws[earlier] = taken_back
    }
  }
}

// A person who swaps a moved shift for a third one hasn't had the move withdrawn. So their own
// request only withdraws an edit that it exactly reverses.
fn can_withdraw(later: Edit, earlier: Edit) -> Bool {
  not later.is_requested or (later.before == earlier.after and later.after == earlier.before)
}

fn erase(edit found: Edit, gained: MinuteSet, lost: MinuteSet) {
  found.gained = found.gained.without(gained)
  found.lost = found.lost.without(lost)
}

fn erase_all(edit found: Edit) {
  found.gained = MinuteSet.new()
  found.lost = MinuteSet.new()
}
