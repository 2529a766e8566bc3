// Finds the moves that went by way of a wrong shift. If that was too far from the old shift or the
// right one to be paired with it, the move is listed as cancellations and additions.
part lemmas/detours

import zone
import ./changes { Change, is_sound }
import ./edits { Edit, minutes_of }
import ./input { Agreement }
import ./join_rules { Replacement, is_too_far, leaves_earned_pay, overtakes }
import ./minutes { MinuteSet }
import ./pairing

// Says that a change's old shift became the new shift of the one at `to`. `by_way` has the
// positions of any others whose new shifts were withdrawn in between.
data Detour { to: Size, by_way: List<Size> }

// Joins each shift that an earlier version took off to the one that the latest has finally put in
// its place, if they could be a move. That version's edits end with the one at `last`.
pub fn join(
  so_far: [Change],
  last: Size,
  all_edits: [Edit],
  agreement: Agreement,
  time_zone: zone.Zone,
) -> List<Change> {
  proved require edits.are_in_order(all_edits) and last < all_edits.size
  proved require every change in so_far { is_sound(change, all_edits, last) }

  claim every change in result { is_sound(change, all_edits, last) }
  claim every change in so_far { carry_gains(result, change) }
  claim every change in so_far {
    if change.before is not none
        and change.after is none
        and not may_be_replaced(change, all_edits, agreement.correction_window.duration()) {
      result.has(change)
    }
  }

  latest =
    all_edits[..last + 1].find_last_where(made => made.after is not none) else return copy so_far
  if all_edits[latest].version != all_edits[last].version { return copy so_far }

  found = Search { so_far, latest, all_edits, agreement, time_zone }.detours()
  with_moves(so_far, found, last, all_edits)
}

// Puts a move in the place of each change that has a detour, and keeps what's left of the others.
fn with_moves(
  so_far: [Change],
  found: Map<Size, Detour>,
  last: Size,
  all_edits: [Edit],
) -> List<Change> {
  proved require edits.are_in_order(all_edits) and has_new_shift(all_edits, last)
  proved require every change in so_far { is_sound(change, all_edits, last) }
  proved require every from, _ in found { from < so_far.size }

  claim every change in result { is_sound(change, all_edits, last) }
  claim every at, change in so_far {
    carry_gains(result, change)
      and (is_involved(at, found) or change.before is none or result.has(change))
  }

  ends = starts_by_end(found)
  passed = Set.of(found.values().flat_map(detour => detour.by_way))
  var joined = List<Change>()
  for at, change in so_far {
    invariant every done in joined { is_sound(done, all_edits, last) }
    invariant every done in 0..at { ends.has(done) or carry_gains(joined, so_far[done]) }
    invariant every to, from in ends { from >= at or carry_gains(joined, so_far[to]) }
    invariant every done in 0..at {
      found.has(done) or ends.has(done) or so_far[done].before is none or joined.has(so_far[done])
    }

    var left = copy change
    if found.get(at) is some(detour) {
      move = as_one(at, detour, so_far, all_edits)
      proof move_is_sound(move, change, so_far[detour.to], so_far, all_edits, last)
      joined.push(move)
      left = Change { ..left, before: none, lost: MinuteSet.new() }
    }

    if ends.has(at) {
      left = Change { ..left, after: none, gained: MinuteSet.new() }
    }

    is_used = found.has(at) or ends.has(at) or passed.has(at)
    if not (is_used and is_spent(left)) { joined.push(left) }
  }

  joined
}

fn starts_by_end(found: Map<Size, Detour>) -> Map<Size, Size> {
  claim every to, from in result { found.get(from)?.to == to }

  var starts = Map<Size, Size>()
  for from, detour in found { starts[detour.to] = from }
  starts
}

fn is_spent(change: Change) -> Bool {
  change.before is none
    and change.after is none
    and change.gained.is_empty()
    and change.lost.is_empty()
}

fn as_one(at: Size, detour: Detour, so_far: [Change], all_edits: [Edit]) -> Change {
  proved require edits.are_in_order(all_edits)

  claim is_joined(result, so_far[at], so_far[detour.to], so_far, all_edits)

  (from, to) = (so_far[at], so_far[detour.to])
  made = Set.of(from.edits + to.edits + detour.by_way.flat_map(other => so_far[other].edits))
    .keys()
    .sorted()
  var move = Change { ..from, edits: made, after: to.after, gained: to.gained }
  move.restart_notice(made, all_edits)
  move
}

type Search {
  so_far: [Change],
  latest: Size,  // The position of the last edit that put a shift on.
  all_edits: [Edit],
  agreement: read Agreement,
  time_zone: read zone.Zone,
}

fn Search.version(self) -> Size { @all_edits[@latest].version }

fn Search.last_edit(self, at: Size) -> read Edit {
  @all_edits[@so_far[at].edits.last() else panic("a change has an edit")]
}

fn Search.is_just_edited(self, at: Size) -> Bool { @last_edit(at).version == @version() }

fn Search.versions_of(self, at: Size) -> List<Size> {
  @so_far[at].edits.map(index => @all_edits[index].version)
}

fn Search.positions(self, keep: fn(Size, Change) -> Bool) -> List<Size> {
  List.filled_by(@so_far.size, at => Size(at)).filter(at => keep(at, @so_far[at]))
}

fn Search.is_move(self, change: Change) -> Bool {
  change.before is not none
    and change.after is not none
    and not is_too_far(change.before, change.after, @agreement.move_within.minutes)
}

spec fn Search.has_latest(self) -> Bool {
  @all_edits.get(@latest) is some(added) and added.after is not none
}

spec fn Search.are_possible(self, found: Map<Size, Detour>) -> Bool {
  every from, detour in found {
    from < @so_far.size
      and @so_far.get(detour.to)?.after is not none
      and may_be_replaced(@so_far[from], @all_edits, @agreement.correction_window.duration())
  }
}

// The detours so far, and the positions of the `vacant` changes that none of them has used.
type Progress { found: Map<Size, Detour> = Map(), vacant: List<Size> }

// A wrong shift makes way for just one move.
fn Progress.add(edit self, from: Size, take detour: Detour) {
  @vacant.retain(at => at != from and not detour.by_way.has(at))
  @found[from] = detour
}

// Returns the detours by the position of the change that has the old shift.
//
// A move's old and new shifts are usually in separate changes. But if the new one gave back some of
// the old one's minutes, they're in one change already, which only lacks the wrong shifts between.
fn Search.detours(self) -> Map<Size, Detour> {
  proved require @has_latest()

  claim @are_possible(result)

  var progress = Progress { vacant: @vacant() }
  @trace_separate_shifts(edit progress)
  @trace_joined_shifts(edit progress)
  progress.found
}

fn Search.trace_separate_shifts(self, edit progress: Progress) {
  proved require @has_latest() and @are_possible(progress.found)

  claim @are_possible(progress.found)

  var ends = @ends()
  for starts in @starts() {
    invariant every at in ends { @so_far.get(at)?.after is not none }

    for (from, to) in @pairs(starts, ends, progress.vacant) {
      by_way = @way_back(@so_far[to].version, @versions_of(from), progress.vacant) else continue
      if not @can_join(from, to) { continue }
      progress.add(from, Detour { to, by_way })
      ends.retain(at => at != to)
    }
  }
}

fn Search.trace_joined_shifts(self, edit progress: Progress) {
  proved require @has_latest() and @are_possible(progress.found)

  claim @are_possible(progress.found)

  moves = @positions((at, change) => {
    @is_move(change)
      and @is_in_time(change)
      and @is_just_edited(at)
      and @last_edit(at).before is none
  })

  for at in moves {
    versions = @versions_of(at)
    by_way = @way_back(@version(), versions[..versions.size - 1], progress.vacant) else continue
    progress.add(at, Detour { to: at, by_way })
  }
}

// Returns the changes whose old shift could still move, in the groups that are paired together. The
// latest version's come first, and in each, those that were paired with the wrong shift.
fn Search.starts(self) -> List<List<Size>> {
  groups = @positions((at, change) => {
    change.before is not none
      and not @is_move(change)
      and change.version < @version()
      and (@is_in_time(change) or @is_just_edited(at))
  }).group_by(at => (@so_far[at].version, @so_far[at].edits.size > 1))

  groups.keys().sorted().reversed().map(key => groups[key])
}

// Returns the changes whose new shift could end a move, in order of time.
fn Search.ends(self) -> List<Size> {
  @positions((at, change) => {
    change.after is not none and not @is_move(change) and @is_just_edited(at)
  }).sorted_by(at => @so_far[at].after?.start else 0)
}

// Returns the changes whose new shift was withdrawn. They're used from the end.
fn Search.vacant(self) -> List<Size> {
  @positions((_, change) => change.after is none and change.edits.size > 1)
    .reversed()
    .sorted_by(at => (@so_far[at].version, @so_far[at].before is none))
}

// Pairs the shifts that one version took off with the `ends` that can be traced back to it.
fn Search.pairs(self, starts: [Size], ends: [Size], vacant: [Size]) -> List<(Size, Size)> {
  claim every pair in result { ends.has(pair.1) }

  versions = Set.of(starts.flat_map(at => @versions_of(at))).keys()
  traced = Set.of(ends.map(at => @so_far[at].version))
    .filter(version => @way_back(version, versions, vacant) is not none)
  removed = Map.of(starts, at => (@so_far[at].before else panic("it has an old shift"), at))
  added = Map.of(
    ends.filter(at => traced.has(@so_far[at].version)),
    at => (@so_far[at].after else panic("it has a new shift"), at),
  )

  in_order = removed.keys().sorted_by(shift => shift.start)
  pairing.pair(in_order, added.keys(), @agreement.move_within.minutes)
    .filter_map(paired => (removed[try paired.before], added[try paired.after]))
}

// Follows withdrawn shifts back from a version that put one on, to the latest of the `earlier` ones
// that it can. Each step is from the version that withdrew a shift to the one that put it on.
fn Search.way_back(self, version: Size, earlier: [Size], vacant: [Size]) -> List<Size>? {
  var ways = Map.of_pairs([(version, List<Size>())])
  for at in reverse vacant {
    if ways.has(@so_far[at].version) { continue }
    way = ways.get(@last_edit(at).version) else continue
    ways[@so_far[at].version] = way + [at]
  }

  ways[try earlier.filter(other => ways.has(other)).max()]
}

fn Search.is_in_time(self, change: Change) -> Bool {
  first = change.edits[0]
  window = @agreement.correction_window.duration()
  first < @latest and @all_edits[@latest].published - @all_edits[first].published <= window
}

// The conditions are those for any correction.
fn Search.can_join(self, from: Size, to: Size) -> Bool {
  claim if result {
    from < @so_far.size and (@so_far[from].edits.size > 1 or @is_in_time(@so_far[from]))
  }

  (start, end) = (@so_far[from], @so_far[to])
  if end.edits.any(at => overtakes(@all_edits[at], start, @all_edits)) { return false }

  // A shift that was put back whole hasn't moved to another time.
  kept = minutes_of(start.before).intersection(minutes_of(end.after))
  if start.lost.is_empty() and kept.is_empty() { return false }
  if @is_in_time(start) { return true }
  replacement = Replacement { shift: end.after, gained: end.gained }
  start.edits.size > 1
    and start.after is none
    and end.version == @version()
    and leaves_earned_pay(start, @last_edit(from), replacement, @all_edits, @agreement, @time_zone)
}
