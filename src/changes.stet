// Picks out the changes that a person didn't ask for, and the notice that they had of each.
import zone
import ./calendar
import ./clock_times { moment_of }
import ./detours
import ./edits { Edit, are_within }
import ./input { Agreement }
import ./minutes { MinuteSet, Span }
import ./pairing

// An edit, together with any that corrected it. It takes effect in the first edit's version, as if
// that had been right, but its notice runs from the last one that still has a changed minute. Its
// other fields mean what an Edit's do.
pub data Change {
  edits: List<Size>,  // The positions of the edits that made it.
  version: Size,
  published: Moment,
  before: Span?,
  after: Span?,
  gained: MinuteSet,
  lost: MinuteSet,
}

// Says that a change is made of at least one edit, and that the person asked for none of them.
pub spec fn is_imposed(change: Change, all_edits: [Edit]) -> Bool {
  change.edits.size > 0
    and every index in change.edits { index < all_edits.size and not all_edits[index].is_requested }
}

pub spec fn Change.has(self, minute: Int) -> Bool { @gained.has(minute) or @lost.has(minute) }

// Says that a change has no minute that one of its edits doesn't.
pub spec fn Change.is_made_of(self, all_edits: [Edit]) -> Bool {
  every minute: Int {
    if @has(minute) {
      any index in @edits { index < all_edits.size and all_edits[index].has(minute) }
    }
  }
}

spec fn has_own_minute(all_edits: [Edit], at: Int) -> Bool {
  0 <= at < all_edits.size and all_edits[at].gained.spans.size + all_edits[at].lost.spans.size > 0
}

// Says that a change's notice runs from the last of its edits that still has a changed minute.
pub spec fn Change.keeps_notice(self, all_edits: [Edit]) -> Bool {
  (every index in @edits {
    if has_own_minute(all_edits, index) { all_edits[index].published <= @published }
  })
    and every minute: Int {
      if @has(minute) {
        any index in @edits {
          has_own_minute(all_edits, index) and all_edits[index].published == @published
        }
      }
    }
}

// Says that a change gained a minute, and wasn't published before `since`.
pub spec fn gain(changes: [Change], minute: Int, since: Moment) -> Bool {
  any change in changes { change.gained.has(minute) and change.published >= since }
}

pub spec fn keep_new_minutes(changes: [Change], found: Edit) -> Bool {
  found.is_requested or every minute: Int {
    if found.gained.has(minute) { gain(changes, minute, found.published) }
  }
}

pub spec fn Change.is_cancellation(self) -> Bool {
  @after is none and @gained.is_empty() and @before is some(shift) and @lost.is_inside(shift)
}

// Says that a cancellation that was published at this moment lost a minute.
pub spec fn cancel(changes: [Change], minute: Int, moment: Moment) -> Bool {
  any change in changes {
    change.is_cancellation() and change.lost.has(minute) and change.published == moment
  }
}

// Says that the edit at `at` is the employer's cancellation, with only cancellations in its window.
pub spec fn stands_alone(all_edits: [Edit], at: Int, window: Duration) -> Bool {
  0 <= at < all_edits.size and not all_edits[at].is_requested and every other, found in all_edits {
    if other == at or are_within(all_edits, at, other, window) {
      found.before is not none and found.after is none
    }
  }
}

pub spec fn withdraw_in_time(all_edits: [Edit], window: Duration) -> Bool {
  every at, found in all_edits {
    every other: Size {
      if found.withdraws.has(other) { are_within(all_edits, at, other, window) }
    }
  }
}

pub spec fn Change.is_just(self, at: Int, found: Edit) -> Bool {
  @edits.size == 1
    and @edits[0] == at
    and @published == found.published
    and @before == found.before
    and @after == found.after
    and @gained == found.gained
    and @lost == found.lost
}

// Says that a cancellation with only cancellations in its window is a change of its own.
pub spec fn keep_cancellations(changes: [Change], all_edits: [Edit], window: Duration) -> Bool {
  every at, found in all_edits {
    if stands_alone(all_edits, at, window) and not found.lost.is_empty() {
      any change in changes { change.is_just(at, found) }
    }
  }
}

// Returns the changes in order of version, and then of time. Withdrawn minutes have to be erased
// from the edits first.
pub fn unrequested(all_edits: [Edit], agreement: Agreement, time_zone: zone.Zone) -> List<Change> {
  proved require edits.are_in_order(all_edits)
  proved require withdraw_in_time(all_edits, agreement.correction_window.duration())

  claim every change in result { is_imposed(change, all_edits) }
  claim every change in result { change.is_made_of(all_edits) }
  claim every change in result { change.keeps_notice(all_edits) }
  claim every found in all_edits { keep_new_minutes(result, found) }
  claim keep_cancellations(result, all_edits, agreement.correction_window.duration())

  var changes = List<Change>(), has_withdrawal = false
  for at, next in all_edits {
    invariant every done in 0..at { keep_new_minutes(changes, all_edits[done]) }

    invariant every change in changes { detours.is_sound(change, all_edits, at - 1) }

    add_edit(edit changes, at, all_edits, agreement, time_zone)
    if not next.is_requested and not next.withdraws.is_empty() { has_withdrawal = true }
    if has_withdrawal and all_edits.get(at + 1)?.version != next.version {
      changes = detours.join(changes, at, all_edits, agreement, time_zone)
      has_withdrawal = false
    }
  }

  split_far(changes, agreement.move_within.minutes)
    .filter(change => not (change.gained.is_empty() and change.lost.is_empty()))
}

// Says that each cancellation before `end` that stands alone is a change of its own.
spec fn keep_lone_edits(changes: [Change], all_edits: [Edit], end: Int, window: Duration) -> Bool {
  every at in 0..end {
    if stands_alone(all_edits, at, window) {
      any change in changes { change.is_just(at, all_edits[at]) }
    }
  }
}

// Joins the edit at `at` to the change that it corrects, or else makes it a change of its own.
fn add_edit(
  edit changes: List<Change>,
  at: Size,
  all_edits: [Edit],
  agreement: Agreement,
  time_zone: zone.Zone,
) {
  proved require edits.are_in_order(all_edits) and at < all_edits.size
  proved require withdraw_in_time(all_edits, agreement.correction_window.duration())
  proved require every change in changes { detours.is_sound(change, all_edits, at - 1) }
  proved require every done in 0..at { keep_new_minutes(changes, all_edits[done]) }
  proved require keep_lone_edits(changes, all_edits, at, agreement.correction_window.duration())

  claim every change in changes { detours.is_sound(change, all_edits, at) }
  claim every done in 0..at + 1 { keep_new_minutes(changes, all_edits[done]) }
  claim keep_lone_edits(changes, all_edits, at + 1, agreement.correction_window.duration())

  next = all_edits[at]
  if next.is_requested { return }
  corrected = if next.withdraws.is_empty() {
    none
  } else {
    changes.find_last_where(change => corrects(next, change, all_edits, agreement, time_zone))
  }

  if corrected is some(index) {
    changes[index].absorb(at, next)
  } else {
    changes.push(Change.of(at, next))
  }
}

// A shift that's moved to the wrong time, and then to the right one, has moved once. On their own,
// what's left of those two edits would be a cancellation and an addition.
fn corrects(
  next: Edit,
  change: Change,
  all_edits: [Edit],
  agreement: Agreement,
  time_zone: zone.Zone,
) -> Bool {
  claim if result {
    next.before == change.after and any index in change.edits { next.withdraws.has(index) }
  }

  if next.before != change.after or not change.edits.any(index => next.withdraws.has(index)) {
    return false
  }

  if overtakes(next, change, all_edits) { return false }

  next.published - all_edits[change.edits[0]].published <= agreement.correction_window.duration()
    or leaves_earned_pay(next, change, all_edits, agreement, time_zone)
}

// Joining a change puts an edit ahead of those in between, so it mustn't change their minutes
// again.
pub fn overtakes(next: Edit, change: Change, all_edits: [Edit]) -> Bool {
  all_edits.any(other => {
    change.version < other.version < next.version and share_minutes(other, next)
  })
}

fn share_minutes(earlier: Edit, later: Edit) -> Bool {
  not earlier.lost.intersection(later.gained).is_empty()
    or not earlier.gained.intersection(later.lost).is_empty()
}

// An edit can be in time to correct a correction, but too late for the change's first edit, whose
// pay has been earned. It then joins the change only if it does no more than replace the minutes
// that it took back, with ones that make up for no more of what was lost.
pub fn leaves_earned_pay(
  next: Edit,
  change: Change,
  all_edits: [Edit],
  agreement: Agreement,
  time_zone: zone.Zone,
) -> Bool {
  var replaced = MinuteSet.new()
  for index in change.edits { replaced.add(next.withdraws.get(index) else continue) }
  if not next.lost.is_empty() or next.gained.count() > replaced.count() { return false }

  reach = agreement.move_within.minutes
  if is_too_far(change.before, change.after, reach)
      and next.after is not none
      and not is_too_far(change.before, next.after, reach) {
    return false
  }

  gives_back = all_edits.any(other => {
    change.version <= other.version < next.version
      and not other.lost.intersection(next.gained).is_empty()
  })

  if gives_back { return false }

  if agreement.night is some(night)
      and not calendar.nights(change.lost, night, time_zone).is_empty() {
    had = calendar.nights(replaced, night, time_zone)
    if calendar.nights(next.gained, night, time_zone).count() > had.count() { return false }
  }

  periods = calendar.Periods.of(agreement.guarantee else return true, time_zone)
  had = periods.split(replaced)
  periods.split(next.gained).all((period, new) => {
    had.get(period) is some(old_minutes) and new.count() <= old_minutes.count()
  })
}

pub fn is_too_far(before: Span?, after: Span?, reach: Int) -> Bool {
  before is some(from) and after is some(to) and not pairing.can_move(from, to, reach)
}

spec fn Change.is_part_of(self, whole: Change) -> Bool {
  @edits == whole.edits
    and @published == whole.published
    and @gained.is_within(whole.gained)
    and @lost.is_within(whole.lost)
}

// Says that one of the parts has a change's new minutes, and is all of it if it leaves no shift.
spec fn is_kept(whole: Change, parts: [Change]) -> Bool {
  any part in parts {
    part.gained == whole.gained
      and part.published == whole.published
      and (whole.after is not none or part == whole)
  }
}

// Corrections can take a shift further than one move could, which makes it a cancellation and an
// addition.
fn split_far(changes: [Change], reach: Int) -> List<Change> {
  claim every part in result {
    any whole in changes { part.is_part_of(whole) }
  }

  claim every whole in changes { is_kept(whole, result) }

  var parts = List<Change>()
  for change in changes {
    if is_too_far(change.before, change.after, reach) {
      parts.push(Change { ..change, after: none, gained: MinuteSet.new() })
      parts.push(Change { ..change, before: none, lost: MinuteSet.new() })
    } else {
      parts.push(change)
    }
  }

  parts
}

pub fn Change.of(at: Size, first: Edit) -> Change {
  Change {
    edits: [at],
    version: first.version,
    published: first.published,
    before: first.before,
    after: first.after,
    gained: first.gained,
    lost: first.lost,
  }
}

fn Change.absorb(edit self, at: Size, correction: Edit) {
  @edits.push(at)
  if not correction.changes_nothing() { @published = correction.published }
  @after = correction.after
  @gained.add(correction.gained)
  @lost.add(correction.lost)
}

// Notice runs to the start of the earliest shift that lost or gained minutes. It's negative if that
// shift had already begun.
pub fn Change.notice(self) -> Duration {
  claim every minute: Int {
    if @has(minute) { result.micros() <= minute * 60_000_000 - @published.micros() }
  }

  claim any start: Int {
    result.micros() == start * 60_000_000 - @published.micros()
      and (@has(start) or @before?.start == start or @after?.start == start)
  }

  first = @gained.union(@lost).spans.first() else panic("a change has changed minutes")
  var start = first.start
  if @before is some(shift) and not @lost.is_empty() { start = min(start, shift.start) }
  if @after is some(shift) and not @gained.is_empty() { start = min(start, shift.start) }
  moment_of(start) - @published
}

pub fn Change.notice_minutes(self) -> Int { @notice().round_down(1m) / 1m }
