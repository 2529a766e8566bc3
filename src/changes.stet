// Picks out the changes that a person didn't ask for, and the notice that they had of each.
import ./clock_times { moment_of }
import ./edits { Edit }
import ./minutes { MinuteSet, Span }

// Its other fields mean what an Edit's do.
pub data Change {
  edits: List<Size>,  // The positions of the edits that made it.
  version: Size,
  published: Moment,
  before: Span?,
  after: Span?,
  gained: MinuteSet,
  lost: MinuteSet,
  shortened_by: Int,
}

// Returns the changes in order of version, and then of time.
pub fn unrequested(published: [Edit]) -> List<Change> {
  var changes = List<Change>()
  for at, next in published {
    if next.is_requested or next.changes_nothing() { continue }
    changes.push(Change {
      edits: [at],
      version: next.version,
      published: next.published,
      before: next.before,
      after: next.after,
      gained: next.gained,
      lost: next.lost,
      shortened_by: next.shortened_by,
    })
  }

  changes
}

// Notice runs to the start of the earliest shift that lost or gained minutes. It's negative if that
// shift had already begun.
pub fn Change.notice(self) -> Duration {
  first = @gained.union(@lost).spans.first() else panic("a change has changed minutes")
  var start = first.start
  if @before is some(shift) and not @lost.is_empty() { start = min(start, shift.start) }
  if @after is some(shift) and not @gained.is_empty() { start = min(start, shift.start) }
  moment_of(start) - @published
}
