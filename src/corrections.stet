// Erases the changes that were withdrawn within the correction window.
import ./edits { Edit, are_in_order, are_within }
import ./minutes { MinuteSet }
import ./swaps

// Says that an edit is as it was, except that it may have fewer changed minutes.
pub spec fn is_rest_of(now: Edit, was: Edit) -> Bool {
  now.version == was.version
    and now.published == was.published
    and now.before == was.before
    and now.after == was.after
    and now.requested_by == was.requested_by
    and now.is_requested == was.is_requested
    and (every minute: Int {
      if now.gained.has(minute) { was.gained.has(minute) }
    })
    and (every minute: Int {
      if now.lost.has(minute) { was.lost.has(minute) }
    })
}

pub spec fn only_withdrawn(before: [Edit], after: [Edit], window: Duration) -> Bool {
  after.size == before.size and every at in 0..before.size {
    is_rest_of(after[at], before[at])
      and every other: Size {
        if after[at].withdraws.has(other) {
          before[at].withdraws.has(other) or are_within(before, at, other, window)
        }
      }
      and every minute: Int {
        if before[at].gained.has(minute) and not after[at].gained.has(minute) {
          any other in 0..before.size {
            are_within(before, at, other, window)
              and before[other].lost.has(minute)
              and not after[other].lost.has(minute)
          }
        }
      }
      and every minute: Int {
        if before[at].lost.has(minute) and not after[at].lost.has(minute) {
          any other in 0..before.size {
            are_within(before, at, other, window)
              and before[other].gained.has(minute)
              and not after[other].gained.has(minute)
          }
        }
      }
  }
}

// How many more of the edits gain a minute than lose it.
spec fn net_change(edits: [Edit], minute: Int) -> Int {
  edits.count(found => found.gained.has(minute)) - edits.count(found => found.lost.has(minute))
}

spec fn are_balanced(before: [Edit], after: [Edit]) -> Bool {
  every minute: Int { net_change(after, minute) == net_change(before, minute) }
}

// Says that the edit at `later` is the employer's, and changes an earlier one's minute back in
// time.
spec fn changes_back(
  edits: [Edit],
  earlier: Int,
  later: Int,
  minute: Int,
  window: Duration,
) -> Bool {
  are_within(edits, earlier, later, window)
    and not edits[later].is_requested
    and ((edits[earlier].lost.has(minute) and edits[later].gained.has(minute))
      or (edits[earlier].gained.has(minute) and edits[later].lost.has(minute)))
}

// Says that a swap that stands changed this minute, in the edit at `earlier` or one after it and
// before `later`.
spec fn is_blocked_by_swap(
  edits: [Edit],
  earlier: Int,
  later: Int,
  minute: Int,
  window: Duration,
) -> Bool {
  any at, found in edits {
    earlier <= at < later and found.has(minute) and swaps.stands(found, edits, window)
  }
}

// Says that if the edit at `later` is the employer's, it changes back no minute of an edit whose
// window it's in, unless a swap that stands is in the way.
spec fn changes_nothing_back(before: [Edit], after: [Edit], later: Int, window: Duration) -> Bool {
  every earlier in 0..later {
    every minute: Int {
      if changes_back(after, earlier, later, minute, window) {
        is_blocked_by_swap(before, earlier, later, minute, window)
      }
    }
  }
}

// If one edit changes a minute and another changes it back within the window, neither counts as
// having changed it.
pub fn erase_withdrawn(edit all_edits: List<Edit>, window: Duration) {
  proved require are_in_order(all_edits)

  // A minute is only erased along with its opposite in an edit within the window, and one for one.
  claim only_withdrawn(old all_edits, all_edits, window)
  claim are_balanced(old all_edits, all_edits)

  // All that the employer changed back in time is erased, except in a swap that stands. A mistake
  // that was exactly reversed was never made, so it doesn't count toward undoing a swap.
  claim if without_reversed(old all_edits, window) returns made {
    every later in 0..all_edits.size { changes_nothing_back(made, all_edits, later, window) }
  }

  all_edits = without_reversed(all_edits, window)
  erase_changed_back(edit all_edits, window)
}

// Erases the employer's mistakes that it reversed exactly. This comes first, so that such a mistake
// doesn't withdraw any of an earlier edit, which would leave the reversal to be paid as a new one.
fn without_reversed(take all_edits: List<Edit>, window: Duration) -> List<Edit> {
  claim only_withdrawn(old all_edits, result, window)
  claim are_balanced(old all_edits, result)
  claim every at, found in old all_edits {
    if found.is_requested { result[at] == found }
  }

  for later in 0..all_edits.size {
    invariant only_withdrawn(old all_edits, all_edits, window)

    earlier = reversed_by(all_edits, later, window) else continue
    all_edits[later].withdraws[earlier] = all_edits[earlier].gained
    erase_all(edit all_edits[earlier])
    erase_all(edit all_edits[later])
  }

  all_edits
}

// Returns the last edit that changed any of a later one's minutes the other way, if it's in the
// window, changed just those minutes, and neither was asked for.
fn reversed_by(all_edits: [Edit], later: Size, window: Duration) -> Size? {
  claim if result is some(earlier) {
    are_within(all_edits, earlier, later, window)
      and not all_edits[earlier].is_requested
      and not all_edits[later].is_requested
      and all_edits[later].gained == all_edits[earlier].lost
      and all_edits[later].lost == all_edits[earlier].gained
  }

  fix = all_edits[later]
  if fix.is_requested { return none }
  for earlier in reverse 0..later {
    mistake = all_edits[earlier]
    if fix.published - mistake.published > window { break }
    if mistake.version == fix.version { continue }
    given_back = fix.gained.intersection(mistake.lost)
    taken_back = fix.lost.intersection(mistake.gained)
    if given_back.is_empty() and taken_back.is_empty() { continue }
    is_exact = fix.gained == mistake.lost and fix.lost == mistake.gained
    return if is_exact and not mistake.is_requested { earlier } else { none }
  }

  none
}

// Each minute's window starts when it's changed, so publishing again doesn't extend it.
fn erase_changed_back(edit all_edits: List<Edit>, window: Duration) {
  proved require are_in_order(all_edits)

  claim only_withdrawn(old all_edits, all_edits, window)
  claim are_balanced(old all_edits, all_edits)
  claim every later in 0..all_edits.size {
    changes_nothing_back(old all_edits, all_edits, later, window)
  }

  standing = swaps.broken(all_edits, window)
  for later in 0..all_edits.size {
    invariant only_withdrawn(old all_edits, all_edits, window)
    invariant every done in 0..later {
      leaves_only_standing(old all_edits, all_edits, done, standing, window)
    }

    withdraw_by(edit all_edits, later, standing, window)
  }
}

spec fn is_blocked(
  edits: [Edit],
  earlier: Int,
  later: Int,
  minute: Int,
  standing: Set<Size>,
) -> Bool {
  any at, found in edits {
    earlier <= at < later and found.has(minute) and standing.has(at)
  }
}

// This is `changes_nothing_back`, given the positions of the swaps that stand.
spec fn leaves_only_standing(
  before: [Edit],
  after: [Edit],
  later: Int,
  standing: Set<Size>,
  window: Duration,
) -> Bool {
  every earlier in 0..later {
    every minute: Int {
      if changes_back(after, earlier, later, minute, window) {
        is_blocked(before, earlier, later, minute, standing)
      }
    }
  }
}

// Erases the minutes that the edit at `later` changes back, from it and from the earlier edits.
// The employer can't withdraw the requested edits in `standing`.
fn withdraw_by(edit all_edits: List<Edit>, later: Size, standing: Set<Size>, window: Duration) {
  proved require are_in_order(all_edits)

  claim only_withdrawn(old all_edits, all_edits, window)
  claim are_balanced(old all_edits, all_edits)
  claim leaves_only_standing(old all_edits, all_edits, later, standing, window)

  // A minute is only matched with its latest change, even if that one can't be withdrawn.
  var gained = all_edits[later].gained, lost = all_edits[later].lost
  for earlier in reverse 0..later {
    invariant only_withdrawn(old all_edits, all_edits, window)
    invariant every minute: Int {
      (if gained.has(minute) { all_edits[later].gained.has(minute) })
        and (if lost.has(minute) { all_edits[later].lost.has(minute) })
    }

    invariant all_edits[later].is_requested or every minute: Int {
      is_blocked(old all_edits, earlier, later, minute, standing)
        or (gained.has(minute) == all_edits[later].gained.has(minute)
          and lost.has(minute) == all_edits[later].lost.has(minute))
    }

    invariant every done in earlier..later {
      every minute: Int {
        if changes_back(all_edits, done, later, minute, window) {
          is_blocked(old all_edits, done, later, minute, standing)
        }
      }
    }

    if all_edits[later].published - all_edits[earlier].published > window { break }
    given_back = gained.intersection(all_edits[earlier].lost)
    taken_back = lost.intersection(all_edits[earlier].gained)
    if given_back.is_empty() and taken_back.is_empty() { continue }
    gained = gained.without(given_back)
    lost = lost.without(taken_back)
    if not can_withdraw(all_edits[later], all_edits[earlier], standing.has(earlier)) { continue }

    erase(edit all_edits[earlier], gained: taken_back, lost: given_back)
    erase(edit all_edits[later], gained: given_back, lost: taken_back)
    all_edits[later].withdraws[earlier] = taken_back
  }
}

// A person who swaps a moved shift for a third one hasn't had the move withdrawn. So their own
// request only withdraws an edit that it exactly reverses.
fn can_withdraw(later: Edit, earlier: Edit, stands: Bool) -> Bool {
  if later.is_requested {
    later.before == earlier.after and later.after == earlier.before
  } else {
    not (earlier.is_requested and stands)
  }
}

fn erase(edit found: Edit, gained: MinuteSet, lost: MinuteSet) {
  found.gained = found.gained.without(gained)
  found.lost = found.lost.without(lost)
}

fn erase_all(edit found: Edit) {
  found.gained = MinuteSet.new()
  found.lost = MinuteSet.new()
}
