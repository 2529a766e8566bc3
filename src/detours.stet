// Finds the moves that went by way of a wrong shift. If that was too far from the old shift or the
// right one to be paired with it, the move is listed as cancellations and additions.
import zone
import ./changes { Change, is_too_far }
import ./edits { Edit, minutes_of }
import ./input { Agreement }
import ./minutes { MinuteSet }
import ./pairing

// Says that the old shift of the change at `from` became the new shift of the one at `to`. `by_way`
// has the positions of any others whose new shifts were withdrawn in between.
data Detour { from: Size, to: Size, by_way: List<Size> }

// Joins each shift that an earlier version took off to the one that `version` has finally put in
// its place, if they could be a move. `so_far` has the changes up to and including that version's.
pub fn join(
  so_far: [Change],
  version: Size,
  now: Moment,
  published: [Edit],
  agreement: Agreement,
  time_zone: zone.Zone,
) -> List<Change> {
  found = Search { so_far, version, now, published, agreement, time_zone }.detours()
  starts = Map.of(found, detour => (detour.from, detour))
  ends = Set.of(found.map(detour => detour.to))
  passed = Set.of(found.flat_map(detour => detour.by_way))
  var joined = List<Change>()
  for at, change in so_far {
    var left = copy change
    if starts.get(at) is some(detour) {
      joined.push(as_one(detour, so_far, published))
      left = Change { ..left, before: none, lost: MinuteSet.new() }
    }

    if ends.has(at) {
      left = Change { ..left, after: none, gained: MinuteSet.new() }
    }

    is_used = starts.has(at) or ends.has(at) or passed.has(at)
    if not (is_used and is_spent(left)) { joined.push(left) }
  }

  joined
}

fn is_spent(change: Change) -> Bool {
  change.before is none
    and change.after is none
    and change.gained.is_empty()
    and change.lost.is_empty()
}

fn as_one(detour: Detour, so_far: [Change], published: [Edit]) -> Change {
  (from, to) = (so_far[detour.from], so_far[detour.to])
  var edits = (from.edits + to.edits + detour.by_way.flat_map(at => so_far[at].edits)).sorted()
  edits.dedup()
  last = edits.last_where(at => not published[at].changes_nothing())
  Change {
    ..from,
    edits,
    published: if last is some(at) { published[at].published } else { from.published },
    after: to.after,
    gained: to.gained,
  }
}

type Search {
  so_far: [Change],
  version: Size,
  now: Moment,
  published: [Edit],
  agreement: read Agreement,
  time_zone: read zone.Zone,
}

fn Search.last_edit(self, at: Size) -> read Edit {
  @published[@so_far[at].edits.last() else panic("a change has an edit")]
}

fn Search.versions_of(self, at: Size) -> List<Size> {
  @so_far[at].edits.map(index => @published[index].version)
}

fn Search.positions(self, keep: fn(Size, Change) -> Bool) -> List<Size> {
  List.filled_by(@so_far.size, at => Size(at)).filter(at => keep(at, @so_far[at]))
}

fn Search.is_move(self, change: Change) -> Bool {
  change.before is not none
    and change.after is not none
    and not is_too_far(change.before, change.after, @agreement.move_within.minutes)
}

fn Search.detours(self) -> List<Detour> {
  var ends = @positions((at, change) => {
    change.after is not none and not @is_move(change) and @last_edit(at).version == @version
  }).sorted_by(at => @so_far[at].after?.start else 0)

  // The changes whose new shift was withdrawn. Each makes way for just one other, and they're used
  // from the end.
  var vacant = @positions((_, change) => change.after is none and change.edits.size > 1)
    .reversed()
    .sorted_by(at => (@so_far[at].version, @so_far[at].before is none))
  starts = @positions((at, change) => {
    change.before is not none
      and not @is_move(change)
      and change.version < @version
      and (@is_in_time(change) or @last_edit(at).version == @version)
  })

  // A shift that was paired with the wrong one has the first claim on its replacement.
  var found = List<Detour>()
  groups = starts.group_by(at => (@so_far[at].version, @so_far[at].edits.size > 1))
  for key in reverse groups.keys().sorted() {
    for (from, to) in @pairs(groups[key], ends, vacant) {
      by_way = @way_back(@so_far[to].version, @versions_of(from), vacant) else continue
      if not @can_join(from, to) { continue }
      found.push(Detour { from, to, by_way })
      ends.retain(at => at != to)
      vacant.retain(at => at != from and not by_way.has(at))
    }
  }

  // An addition that gives back some of a canceled shift has joined it already, but on its own.
  for at in @positions((_, change) => @is_move(change) and @is_in_time(change)) {
    if @last_edit(at).version != @version or @last_edit(at).before is not none { continue }
    versions = @versions_of(at)
    by_way = @way_back(@version, versions[..versions.size - 1], vacant) else continue
    found.push(Detour { from: at, to: at, by_way })
    vacant.retain(other => not by_way.has(other))
  }

  found
}

// Pairs the shifts that one version took off with the `ends` that can be traced back to it.
fn Search.pairs(self, starts: [Size], ends: [Size], vacant: [Size]) -> List<(Size, Size)> {
  versions = Set.of(starts.flat_map(at => @versions_of(at))).keys()
  traced = Set.of(ends.map(at => @so_far[at].version))
    .filter(version => @way_back(version, versions, vacant) is not none)
  removed = Map.of(starts, at => (@so_far[at].before else panic("it has an old shift"), at))
  added = Map.of(
    ends.filter(at => traced.has(@so_far[at].version)),
    at => (@so_far[at].after else panic("it has a new shift"), at),
  )

  in_order = removed.keys().sorted_by(shift => shift.start)
  pairing.pair(in_order, added.keys(), @agreement.move_within.minutes)
    .filter_map(paired => (removed[try paired.before], added[try paired.after]))
}

// Follows withdrawn shifts back from a version that put one on, to the latest of the `earlier` ones
// that it can. Each step is from the version that withdrew a shift to the one that put it on.
fn Search.way_back(self, version: Size, earlier: [Size], vacant: [Size]) -> List<Size>? {
  var ways = Map.of_pairs([(version, List<Size>())])
  for at in reverse vacant {
    if ways.has(@so_far[at].version) { continue }
    way = ways.get(@last_edit(at).version) else continue
    ways[@so_far[at].version] = way + [at]
  }

  ways[try earlier.filter(other => ways.has(other)).max()]
}

fn Search.is_in_time(self, change: Change) -> Bool {
  @now - @published[change.edits[0]].published <= @agreement.correction_window.duration()
}

// The conditions are those for any correction.
fn Search.can_join(self, from: Size, to: Size) -> Bool {
  (start, end) = (@so_far[from], @so_far[to])
  if end.edits.any(at => changes.overtakes(@published[at], start, @published)) { return false }

  // A shift that was put back whole hasn't moved to another time.
  kept = minutes_of(start.before).intersection(minutes_of(end.after))
  if start.lost.is_empty() and kept.is_empty() { return false }
  if @is_in_time(start) { return true }
  withdrawal = @last_edit(from)
  start.after is none
    and end.version == @version
    and changes.leaves_earned_pay(
      Edit { ..withdrawal, after: end.after, gained: end.gained },
      Change { ..start, after: withdrawal.before },
      @published,
      @agreement,
      @time_zone,
    )
}
