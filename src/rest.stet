// Finds the minutes of rest that short-notice changes took away.
import ./changes { Change }
import ./edits { Edit }
import ./minutes { MinuteSet, Span }
import ./timelines { Listing, Timeline }

// The versions of a change's first edit, of its last in that one's window, and of its last of all.
data Versions { first: Size, in_time: Size, last: Size }

fn Versions.of(change: Change, all_edits: [Edit], window: Duration) -> Versions {
  made = change.edits.map(at => (all_edits[at].version, all_edits[at].published))
  in_time = made.count(((_, moment)) => moment - made[0].1 <= window)
  Versions { first: change.version, in_time: made[in_time - 1].0, last: made[made.size - 1].0 }
}

// A corrected change counts as made together with those of any version from its first to its last.
fn Versions.meet(self, other: Versions) -> Bool { @first <= other.last and other.first <= @last }

// Returns, for each change, its new minutes that cut into the minimum rest before or after its
// shift. Rest that was already short only counts as far as it got shorter.
pub fn lost(timeline: Timeline, window: Duration, minimum: Int) -> List<MinuteSet> {
  claim result.size == timeline.unrequested.size
    and every at, part in result { part.is_within(timeline.unrequested[at].gained) }

  unrequested = timeline.unrequested
  paid = timeline.revisions.flat_map(revision => revision.paid)
  var survey = Survey.of(timeline, paid, window, minimum), cuts = Cuts {}
  var found = List.filled(unrequested.size, MinuteSet.new())
  for at in reverse paid.sorted_by(at => unrequested[at].after?.start else 0) {
    shift = unrequested[at].after else continue
    already_cut = cuts.count(shift.end, survey.versions[at])
    for measured in survey.measure(at, shift) {
      Measurement { had, has, worked } = measured
      gained = unrequested[at].gained.intersection(worked)
      at_start = within(gained, shift.start, shift.start + had.before - has.before)
      at_end = within(gained, shift.end - (had.after - has.after - already_cut), shift.end)
      cuts.add(shift.start - has.before, survey.versions[at], at_start)
      found[at].add(at_start.union(at_end))
    }
  }

  found
}

// If the shifts on both sides of a rest changed, it's only lost once. So this has the minutes that
// later shifts have cut from each rest, by the minute at which that rest starts.
type Cuts { by_start: Map<Int, List<Cut>> = Map() }
data Cut { made_in: Versions, minutes: MinuteSet }

fn Cuts.add(edit self, start: Int, made_in: Versions, minutes: MinuteSet) {
  if not minutes.is_empty() {
    @by_start.get_or_insert(start, []).push(Cut { made_in, minutes })
  }
}

// Counts the minutes that were cut from a rest together with a change in these versions.
fn Cuts.count(self, start: Int, versions: Versions) -> Int {
  together = (@by_start.get(start) else return 0).filter(cut => cut.made_in.meet(versions))
  MinuteSet.of(together.flat_map(cut => cut.minutes.spans)).count()
}

// The free minutes just before a shift and just after it, each counted up to the minimum.
data Rests { before: Int, after: Int }

// The rests that a shift had without its change, and those that it has among the `worked` minutes.
data Measurement { had: Rests, has: Rests, worked: MinuteSet }

// Measures the rests around one person's changed shifts.
type Survey {
  timeline: read Timeline,
  minimum: Int,
  versions: List<Versions>,  // For each change.
  listings: List<Listing>,  // For each version.
  paid_in: List<List<Size>>,  // For each version, the short-notice changes that were being made.
  baselines: Map<(Size, Size), MinuteSet> = Map(),  // Saves rebuilding a roster for each change.
}

fn Survey.of(timeline: Timeline, paid: [Size], window: Duration, minimum: Int) -> Survey {
  versions = timeline.unrequested.map(change => Versions.of(change, timeline.all_edits, window))
  var paid_in = List.filled(timeline.revisions.size, List<Size>())
  for at in paid {
    for version in versions[at].first..=versions[at].last { paid_in[version].push(at) }
  }

  Survey { timeline, minimum, versions, listings: timeline.listings(), paid_in }
}

// Measures the new shift of the change at `at`, in each version that counts.
//
// That's its last edit's version. An edit that's too late for the first can't mend what that
// earned, so those since the last one in time count too. So do later ones, while a correction is
// still to list a shift beside it.
fn Survey.measure(edit self, at: Size, shift: Span) -> List<Measurement> {
  own = @versions[at]
  var found = List<Measurement>()
  for version in own.in_time..@listings.size {
    made_by = min(version, own.last)
    lasting = within(@timeline.lasting[made_by], shift.start - @minimum, shift.end + @minimum)
      .intersection(@timeline.lasting[version])
    listed = lasting.intersection(@listings[version].minutes)
    worked = listed.without(other_minutes_of(shift, @listings[version]))
    had = @old_rests(at, shift, made_by)
    found.push(Measurement { had, has: rests_around(shift, worked, @minimum), worked })
    if version >= own.last and listed == lasting { break }
  }

  found
}

// An edited shift that overlaps this one is the same shift at other times, so its other minutes
// aren't a shift beside it.
fn other_minutes_of(shift: Span, listing: Listing) -> MinuteSet {
  MinuteSet.of(listing.edited_during(shift)).without(MinuteSet.of([shift]))
}

// Returns the rests that a change's shift had without the short-notice changes that were made with
// it, up to the version `made_by`. A new shift had the minimum.
fn Survey.old_rests(edit self, at: Size, shift: Span, made_by: Size) -> Rests {
  old_shift = @timeline.unrequested[at].before
    else return Rests { before: @minimum, after: @minimum }
  first = @versions[at].first
  baseline = @baselines.get_or_insert_by((first, made_by), () => {
    undone(@timeline.lasting[made_by], @paid_in[first..made_by + 1], @timeline.unrequested)
  })

  rests_around(with_joined(old_shift, shift, baseline), baseline, @minimum)
}

// Returns the minutes without the changes at these positions, which are listed by version.
fn undone(take rostered: MinuteSet, positions: [List<Size>], unrequested: [Change]) -> MinuteSet {
  in_order = Set.of(positions.flat_map(own => own)).keys().sorted()
  for made in reverse in_order.chunks_by(at => unrequested[at].version) {
    gained = MinuteSet.of(made.flat_map(at => unrequested[at].gained.spans))
    given_up = MinuteSet.of(made.flat_map(at => unrequested[at].lost.spans))
    rostered = rostered.without(gained).union(given_up)
  }

  rostered
}

// Stretches an old shift over any other work that the new one takes in, since the rest that can be
// lost is the one beyond that.
fn with_joined(old_shift: Span, shift: Span, rostered: MinuteSet) -> Span {
  var start = old_shift.start, end = old_shift.end
  for work in rostered.spans {
    if shift.start <= work.start < shift.end { start = min(start, work.start) }
    if shift.start < work.end <= shift.end { end = max(end, work.end) }
  }

  Span { start, end }
}

fn rests_around(shift: Span, rostered: MinuteSet, minimum: Int) -> Rests {
  earlier = within(rostered, shift.start - minimum, shift.start).spans.last()
  later = within(rostered, shift.end, shift.end + minimum).spans.first()
  Rests {
    before: if earlier is some(work) { shift.start - work.end } else { minimum },
    after: if later is some(work) { work.start - shift.end } else { minimum },
  }
}

fn within(set: MinuteSet, start: Int, end: Int) -> MinuteSet {
  if start < end { MinuteSet.of([Span { start, end }]).intersection(set) } else { MinuteSet.new() }
}
