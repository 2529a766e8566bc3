// Joins each edit that a person didn't ask for to its corrections, which makes them one change.
import zone
import ./changes { Change, gain, is_imposed, is_sound }
import ./detours
import ./edits { Edit, are_within }
import ./input { Agreement }
import ./join_rules { Replacement, is_too_far, leaves_earned_pay, overtakes }
import ./minutes { MinuteSet }

pub spec fn keep_new_minutes(changes: [Change], found: Edit) -> Bool {
  found.is_requested or every minute: Int {
    if found.gained.has(minute) { gain(changes, minute, found.published) }
  }
}

// Says that the edit at `at` is the employer's cancellation, with only cancellations in its window.
pub spec fn stands_alone(all_edits: [Edit], at: Int, window: Duration) -> Bool {
  0 <= at < all_edits.size and not all_edits[at].is_requested and every other, found in all_edits {
    if other == at or are_within(all_edits, at, other, window) {
      found.before is not none and found.after is none
    }
  }
}

pub spec fn withdraw_in_time(all_edits: [Edit], window: Duration) -> Bool {
  every at, found in all_edits {
    every other: Size {
      if found.withdraws.has(other) { are_within(all_edits, at, other, window) }
    }
  }
}

// Says that a cancellation with only cancellations in its window is a change of its own.
pub spec fn keep_cancellations(changes: [Change], all_edits: [Edit], window: Duration) -> Bool {
  every at, found in all_edits {
    if stands_alone(all_edits, at, window) and not found.lost.is_empty() {
      any change in changes { change.is_just(at, found) }
    }
  }
}

// Returns the changes in order of version, and then of time. Withdrawn minutes have to be erased
// from the edits first.
pub fn unrequested(all_edits: [Edit], agreement: Agreement, time_zone: zone.Zone) -> List<Change> {
  proved require edits.are_in_order(all_edits)
  proved require withdraw_in_time(all_edits, agreement.correction_window.duration())

  claim every change in result { is_imposed(change, all_edits) }
  claim every change in result { change.is_made_of(all_edits) }
  claim every change in result { change.keeps_notice(all_edits) }
  claim every found in all_edits { keep_new_minutes(result, found) }
  claim keep_cancellations(result, all_edits, agreement.correction_window.duration())

  var changes = List<Change>(), has_withdrawal = false
  for at, next in all_edits {
    invariant every done in 0..at { keep_new_minutes(changes, all_edits[done]) }

    invariant every change in changes { is_sound(change, all_edits, at - 1) }

    add_edit(edit changes, at, all_edits, agreement, time_zone)
    if not next.is_requested and not next.withdraws.is_empty() { has_withdrawal = true }
    if has_withdrawal and all_edits.get(at + 1)?.version != next.version {
      changes = detours.join(changes, at, all_edits, agreement, time_zone)
      has_withdrawal = false
    }
  }

  split_far(changes, agreement.move_within.minutes)
    .filter(change => not (change.gained.is_empty() and change.lost.is_empty()))
}

// Says that each cancellation before `end` that stands alone is a change of its own.
spec fn keep_lone_edits(changes: [Change], all_edits: [Edit], end: Int, window: Duration) -> Bool {
  every at in 0..end {
    if stands_alone(all_edits, at, window) {
      any change in changes { change.is_just(at, all_edits[at]) }
    }
  }
}

// Joins the edit at `at` to the change that it corrects, or else makes it a change of its own.
fn add_edit(
  edit changes: List<Change>,
  at: Size,
  all_edits: [Edit],
  agreement: Agreement,
  time_zone: zone.Zone,
) {
  proved require edits.are_in_order(all_edits) and at < all_edits.size
  proved require withdraw_in_time(all_edits, agreement.correction_window.duration())
  proved require every change in changes { is_sound(change, all_edits, at - 1) }
  proved require every done in 0..at { keep_new_minutes(changes, all_edits[done]) }
  proved require keep_lone_edits(changes, all_edits, at, agreement.correction_window.duration())

  claim every change in changes { is_sound(change, all_edits, at) }
  claim every done in 0..at + 1 { keep_new_minutes(changes, all_edits[done]) }
  claim keep_lone_edits(changes, all_edits, at + 1, agreement.correction_window.duration())

  next = all_edits[at]
  if next.is_requested { return }
  corrected = if next.withdraws.is_empty() {
    none
  } else {
    changes.find_last_where(change => corrects(next, change, all_edits, agreement, time_zone))
  }

  if corrected is some(index) {
    changes[index].absorb(at, all_edits)
  } else {
    changes.push(Change.of(at, next))
  }
}

// A shift that's moved to the wrong time, and then to the right one, has moved once. On their own,
// what's left of those two edits would be a cancellation and an addition.
fn corrects(
  next: Edit,
  change: Change,
  all_edits: [Edit],
  agreement: Agreement,
  time_zone: zone.Zone,
) -> Bool {
  claim if result {
    next.before == change.after and any index in change.edits { next.withdraws.has(index) }
  }

  if next.before != change.after or not change.edits.any(index => next.withdraws.has(index)) {
    return false
  }

  if overtakes(next, change, all_edits) { return false }

  replacement = Replacement { shift: next.after, gained: next.gained }
  next.published - all_edits[change.edits[0]].published <= agreement.correction_window.duration()
    or leaves_earned_pay(change, next, replacement, all_edits, agreement, time_zone)
}

// Says that one of the parts has a change's new minutes, and is all of it if it leaves no shift.
spec fn is_kept(whole: Change, parts: [Change]) -> Bool {
  any part in parts {
    part.gained == whole.gained
      and part.published == whole.published
      and (whole.after is not none or part == whole)
  }
}

// Corrections can take a shift further than one move could, which makes it a cancellation and an
// addition.
fn split_far(changes: [Change], reach: Int) -> List<Change> {
  claim every part in result {
    any whole in changes { part.is_part_of(whole) }
  }

  claim every whole in changes { is_kept(whole, result) }

  var parts = List<Change>()
  for change in changes {
    if is_too_far(change.before, change.after, reach) {
      parts.push(Change { ..change, after: none, gained: MinuteSet.new() })
      parts.push(Change { ..change, before: none, lost: MinuteSet.new() })
    } else {
      parts.push(change)
    }
  }

  parts
}
