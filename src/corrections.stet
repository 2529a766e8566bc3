// Erases the changes that were withdrawn within the correction window.
import ./edits { Edit }
import ./minutes { MinuteSet }

// If one edit changes a minute and another changes it back within the window, neither counts as
// having changed it. Each minute's window starts when it's changed, so publishing again doesn't
// extend it. The edits have to be in order of publication.
pub fn erase_withdrawn(edit published: List<Edit>, window: Duration) {
  for later in 0..published.size {
    // A minute is only matched with its latest change, even if that one can't be withdrawn.
    var gained = published[later].gained, lost = published[later].lost
    for earlier in reverse 0..later {
      if published[later].published - published[earlier].published > window { break }
      given_back = gained.intersection(published[earlier].lost)
      taken_back = lost.intersection(published[earlier].gained)
      if given_back.is_empty() and taken_back.is_empty() { continue }
      gained = gained.without(given_back)
      lost = lost.without(taken_back)
      if not can_withdraw(published[later], published[earlier]) { continue }

      erase(edit published[earlier], gained: taken_back, lost: given_back)
      erase(edit published[later], gained: given_back, lost: taken_back)
      published[later].withdraws.push(earlier)
    }
  }
}

// A person who swaps a moved shift for a third one hasn't had the move withdrawn. So their own
// request only withdraws an edit that it exactly reverses.
fn can_withdraw(later: Edit, earlier: Edit) -> Bool {
  not later.is_requested or (later.before == earlier.after and later.after == earlier.before)
}

fn erase(edit found: Edit, gained: MinuteSet, lost: MinuteSet) {
  found.gained = found.gained.without(gained)
  found.lost = found.lost.without(lost)
}
