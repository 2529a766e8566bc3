// A change that a person didn't ask for, and the notice that they had of it.
import ./clock_times { moment_of }
import ./edits { Edit }
import ./minutes { MinuteSet, Span }

// An edit, together with any that corrected it. It takes effect in the first edit's version, as if
// that had been right, but its notice runs from the last one that still has a changed minute. Its
// other fields mean what an Edit's do.
pub data Change {
  edits: List<Size>,  // The positions of the edits that made it.
  version: Size,
  published: Moment,
  before: Span?,
  after: Span?,
  gained: MinuteSet,
  lost: MinuteSet,
}

// Says that a change is made of at least one edit, and that the person asked for none of them.
pub spec fn is_imposed(change: Change, all_edits: [Edit]) -> Bool {
  change.edits.size > 0
    and every index in change.edits { index < all_edits.size and not all_edits[index].is_requested }
}

pub spec fn Change.has(self, minute: Int) -> Bool { @gained.has(minute) or @lost.has(minute) }

// Says that a change has no minute that one of its edits doesn't.
pub spec fn Change.is_made_of(self, all_edits: [Edit]) -> Bool {
  every minute: Int {
    if @has(minute) {
      any index in @edits { index < all_edits.size and all_edits[index].has(minute) }
    }
  }
}

spec fn has_own_minute(all_edits: [Edit], at: Int) -> Bool {
  0 <= at < all_edits.size and all_edits[at].gained.spans.size + all_edits[at].lost.spans.size > 0
}

// Says that a change's notice runs from the last of its edits that still has a changed minute.
pub spec fn Change.keeps_notice(self, all_edits: [Edit]) -> Bool {
  (every index in @edits {
    if has_own_minute(all_edits, index) { all_edits[index].published <= @published }
  })
    and every minute: Int {
      if @has(minute) {
        any index in @edits {
          has_own_minute(all_edits, index) and all_edits[index].published == @published
        }
      }
    }
}

// Says that a change is made of edits up to the one at `last`, and has their minutes and notice.
// If it has a new shift, one was put on no earlier than any of them.
pub spec fn is_sound(change: Change, all_edits: [Edit], last: Int) -> Bool {
  is_imposed(change, all_edits)
    and change.is_made_of(all_edits)
    and change.keeps_notice(all_edits)
    and (every index in change.edits { index <= last })
    and 0 <= last < all_edits.size
    and change.published <= all_edits[last].published
    and (change.after is none or every index in change.edits {
      any other in 0..last + 1 {
        all_edits[other].after is not none
          and all_edits[index].published <= all_edits[other].published
      }
    })
}

pub spec fn Change.is_just(self, at: Int, found: Edit) -> Bool {
  @edits.size == 1
    and @edits[0] == at
    and @published == found.published
    and @before == found.before
    and @after == found.after
    and @gained == found.gained
    and @lost == found.lost
}

pub spec fn Change.is_part_of(self, whole: Change) -> Bool {
  @edits == whole.edits
    and @published == whole.published
    and @gained.is_within(whole.gained)
    and @lost.is_within(whole.lost)
}

// Says that a change gained a minute, and wasn't published before `since`.
pub spec fn gain(changes: [Change], minute: Int, since: Moment) -> Bool {
  any change in changes { change.gained.has(minute) and change.published >= since }
}

pub spec fn Change.is_cancellation(self) -> Bool {
  @after is none and @gained.is_empty() and @before is some(shift) and @lost.is_inside(shift)
}

// Says that a cancellation that was published at this moment lost a minute.
pub spec fn cancel(changes: [Change], minute: Int, moment: Moment) -> Bool {
  any change in changes {
    change.is_cancellation() and change.lost.has(minute) and change.published == moment
  }
}

pub fn Change.of(at: Size, first: Edit) -> Change {
  Change {
    edits: [at],
    version: first.version,
    published: first.published,
    before: first.before,
    after: first.after,
    gained: first.gained,
    lost: first.lost,
  }
}

// Adds the edit at `at`, which changes this change's shift again.
pub fn Change.absorb(edit self, at: Size, all_edits: [Edit]) {
  correction = all_edits[at]
  @edits.push(at)
  @after = correction.after
  @gained.add(correction.gained)
  @lost.add(correction.lost)
  @restart_notice([at], all_edits)
}

// Starts the notice again at the last of these edits that still has a changed minute, if any has.
pub fn Change.restart_notice(edit self, positions: [Size], all_edits: [Edit]) {
  if positions.filter(at => not all_edits[at].changes_nothing()).max() is some(last) {
    @published = all_edits[last].published
  }
}

// Notice runs to the start of the earliest shift that lost or gained minutes. It's negative if that
// shift had already begun.
pub fn Change.notice(self) -> Duration {
  claim every minute: Int {
    if @has(minute) { result.micros() <= minute * 60_000_000 - @published.micros() }
  }

  claim any start: Int {
    result.micros() == start * 60_000_000 - @published.micros()
      and (@has(start) or @before?.start == start or @after?.start == start)
  }

  first = @gained.union(@lost).spans.first() else panic("a change has changed minutes")
  var start = first.start
  if @before is some(shift) and not @lost.is_empty() { start = min(start, shift.start) }
  if @after is some(shift) and not @gained.is_empty() { start = min(start, shift.start) }
  moment_of(start) - @published
}

pub fn Change.notice_minutes(self) -> Int { @notice().round_down(1m) / 1m }
