// Compares the library with a slow model of README.md's rules, which looks at one minute at a time.
// The model takes the pairs of shifts from the statement, since pairing.tests checks those.
import random
import ./awards { Premium }
import ./histories { Duty, Nurse, Published, Script, differing, draw }
import ./input { Percent }
import ./minutes { Span }
import ./pairing
import ./weeks

// `before` and `after` each have one shift or none.
pub data ModelChange {
  edits: List<Int>,
  version: Int,
  published: Moment,
  is_asked: Bool,
  before: List<Duty>,
  after: List<Duty>,
  gained: List<Int>,
  lost: List<Int>,
  withdraws: List<Int> = [],
  taken_back: List<(Int, Int)> = [],  // An earlier edit's number, and a minute that it had gained.
}

fn ModelChange.reverses(self, earlier: ModelChange, window: Duration) -> Bool {
  not (@is_asked or earlier.is_asked)
    and @published - earlier.published <= window
    and @gained.size + @lost.size > 0
    and (@gained, @lost) == (earlier.lost, earlier.gained)
}

// What one minute is paid, and why.
data Paid { percent: Percent, premium: Premium, edits: List<Int>, notice_minutes: Int }

// One nurse's pay. `so_far` has the short-notice changes, `removed` how many minutes they've taken
// from each period, and `made_up` the minutes that the guarantee has paid.
type Model {
  script: Script,
  nurse: Nurse,
  history: List<Published>,
  changes: List<ModelChange> = [],
  as_published: List<ModelChange> = [],        // The edits, with all the minutes of their shifts.
  withdrawals: List<(ModelChange, Int)> = [],  // One of those, and a version that withdrew it.
  best: Map<Int, Paid> = Map(),
  so_far: List<ModelChange> = [],
  removed: Map<Int, Int> = Map(),
  removed_at_first: Map<Int, Int> = Map(),
  made_up: Set<Int> = Set(),
}

fn tail(minutes: [Int], count: Int) -> List<Int> { copy minutes.sorted().last_items(max(count, 0)) }

fn Model.notice_minutes(self, one: ModelChange) -> Int {
  changed = one.before.filter(_ => not one.lost.is_empty())
    + one.after.filter(_ => not one.gained.is_empty())
  start = (changed.map(shift => shift.start) + one.gained + one.lost).min()
    else panic("it changed a minute")
  (@script.terms.place.moment(start) - one.published).seconds().floor_div(60)
}

fn Model.is_short_notice(self, one: ModelChange) -> Bool {
  bands = @script.terms.agreement().notice_bands
  not one.is_asked and bands.any(band => @notice_minutes(one) < band.under.minutes)
}

fn Model.raise(edit self, one: ModelChange, minutes: [Int], premium: Premium, percent: Percent) {
  paid = Paid { percent, premium, edits: one.edits, notice_minutes: @notice_minutes(one) }
  for minute in minutes {
    if percent > (@best.get(minute)?.percent else 0) { @best[minute] = paid }
  }
}

// One version's paid changes, its others, and the minutes that are worked after it.
data Together { made: List<ModelChange>, unpaid: List<ModelChange>, worked: Set<Int> }

fn minutes_in(shifts: [Duty]) -> List<Int> { shifts.flat_map(shift => shift.minutes()) }

// Returns the changes that can be reached from one, through minutes that are or were worked.
fn Together.cluster_of(self, one: ModelChange) -> List<ModelChange> {
  all = @made + @unpaid
  var unseen = @worked.union(Set.of(all.flat_map(other => minutes_in(other.before + other.after))))
  var cluster = List<ModelChange>(), next = (one.before + one.after).map(shift => shift.start)
  while next.pop() is some(minute) {
    if not unseen.swap_remove(minute) { continue }
    next += [minute - 1, minute + 1]
    for other in all {
      starts = (other.before + other.after).map(shift => shift.start)
      if not starts.has(minute) { continue }
      cluster.push_unique(other)
      next += starts
    }
  }

  cluster.push_unique(one)
  cluster
}

// Returns how many more minutes of some kind a change lost than it gained, when it's `among` these.
fn Together.net_loss(self, one: ModelChange, among: [ModelChange], count: fn([Int]) -> Int) -> Int {
  cluster = @cluster_of(one).filter(other => among.has(other))
  by_shifts = cluster.map(other => count(minutes_in(other.before)) - count(minutes_in(other.after)))
  by_minutes = cluster.map(other => count(other.lost) - count(other.gained))
  var adds_up = by_shifts.sum() == by_minutes.sum()
  for at, other in cluster {
    if @made.has(other) and not -count(other.gained) <= by_shifts[at] <= count(other.lost) {
      adds_up = false
    }
  }

  own = cluster.find(one) else panic("a change is in its own cluster")
  if adds_up { by_shifts[own] } else { by_minutes[own] }
}

fn Model.pay_notice(edit self, version: Together) {
  for one in version.made {
    longer = -version.net_loss(one, version.made + version.unpaid, minutes => minutes.size)
    unreplaced = tail(one.lost, version.net_loss(one, version.made, minutes => minutes.size))
    moved = one.gained.sorted().first_items(one.gained.size - max(longer, 0))
      + unreplaced.first_items(max(0, unreplaced.size - max(-longer, 0)))
    for band in @script.terms.agreement().notice_bands {
      if @notice_minutes(one) >= band.under.minutes { continue }
      @raise(one, moved, :moved, band.moved)
      @raise(one, tail(one.lost, -longer), :canceled, band.canceled)
      @raise(one, tail(one.gained, longer), :added, band.added)
    }
  }
}

// The minutes that are worked without one version's paid changes, and with them.
data Rests { without: Set<Int>, worked: Set<Int>, minimum: Int }

// Counts free minutes, up to the minimum rest, going one way from `first`.
fn Rests.free(self, worked: Set<Int>, first: Int?, step: Int) -> Int {
  from = first else return @minimum
  var count = 0
  while count < @minimum and not worked.has(from + count * step) { count += 1 }
  count
}

// Returns the minutes just outside the old shift, and just past any old work in the new one.
fn Rests.old_edges(self, one: ModelChange, step: Int) -> List<Int> {
  shift = one.before.first() else return []
  last = minutes_in(one.after).filter(it => @without.has(it) and not @without.has(it + step))
  last.map(minute => minute + step) + [shift.start - 1, shift.end]
}

// Returns the minute at which the rest before a shift starts, and those that the shift took from
// it.
fn Rests.lost_at_start(self, one: ModelChange) -> (Int, List<Int>) {
  start = one.after[0].start
  had = @free(@without, @old_edges(one, -1).min(), -1)
  has = @free(@worked, start - 1, -1)
  (
    start - has,
    one.gained.filter(minute => @worked.has(minute) and 0 <= minute - start < had - has),
  )
}

fn Model.last_version(self, one: ModelChange) -> Int {
  @as_published[one.edits[one.edits.size - 1] - 1].version
}

// Returns the short-notice changes that had an edit both by `last`, and from `first` on.
fn Model.made_during(self, first: Int, last: Int) -> List<ModelChange> {
  @changes.filter(one => {
    @is_short_notice(one) and one.version <= last and @last_version(one) >= first
  })
}

// Returns the rosters that a change's rest is measured in. Each has the lasting minutes that one
// version listed, and not by mistake.
fn Model.rests_of(self, one: ModelChange, minimum: Int) -> List<Rests> {
  window = 1m * @script.terms.window.minutes
  first = one.edits
      .map(number => @as_published[number - 1].version)
      .filter(version => @history[version].at - @history[one.version].at <= window)
      .max()
    else panic("it has an edit")
  shift = one.after[0]
  var found = List<Rests>()
  for version in first..@history.size {
    last = min(version, @last_version(one))
    var without = @worked_in(last)
    for other in reverse @made_during(one.version, last) {
      apply(edit without, [ModelChange { ..other, gained: other.lost, lost: other.gained }])
    }

    mistaken = Set.of(@as_published.filter(other => other.version > version).flat_map(other => {
      other.taken_back
        .filter(((number, _)) => @as_published[number - 1].version <= version)
        .map(((_, minute)) => minute)
    }))

    near = @worked_in(last)
      .intersection(@worked_in(version))
      .filter(minute => shift.start - minimum <= minute < shift.end + minimum)
    listed = near.filter(it => @history[version].has_minute(@nurse, it) and not mistaken.has(it))
    grown = @history[version].shifts.filter(other => {
      other.nurse == @nurse and weeks.overlaps(other, [shift])
    })

    beyond = minutes_in(grown).filter(minute => not shift.start <= minute < shift.end)
    found.push(Rests { without, worked: listed.difference(Set.of(beyond)), minimum })
    if version >= @last_version(one) and listed == near { break }
  }

  found
}

fn Model.pay_rest(edit self, made: [ModelChange]) {
  (limit, share) = @script.terms.rest else return
  for one in made {
    end = (one.after.first() else continue).end
    var counted = Set<Int>()
    for other in @made_during(one.version, @last_version(one)) {
      if (other.after.first() else continue).start < end { continue }
      for rests in @rests_of(other, limit.minutes) {
        (start, taken) = rests.lost_at_start(other)
        if start == end { counted.extend(taken) }
      }
    }

    for rests in @rests_of(one, limit.minutes) {
      @raise(one, rests.lost_at_start(one).1, :lost_rest, share.percent)

      has = rests.free(rests.worked, end, 1)
      had = rests.free(rests.without, rests.old_edges(one, 1).max(), 1)
      short = had - has - counted.size
      at_end = one.gained.filter(it => rests.worked.has(it) and end - short <= it < end)
      @raise(one, at_end, :lost_rest, share.percent)
    }
  }
}

fn Model.nights(self, minutes: [Int]) -> List<Int> {
  (night, _) = @script.terms.night else return []
  minutes.filter(minute => {
    (@script.terms.place.clock(minute) - night.from).floor_mod(24 * 60)
      < (night.to - night.from).floor_mod(24 * 60)
  })
}

fn Model.pay_nights(edit self, version: Together) {
  (_, share) = @script.terms.night else return
  for one in version.made {
    fewer = version.net_loss(one, version.made + version.unpaid, minutes => @nights(minutes).size)
    @raise(one, tail(@nights(one.lost), fewer), :lost_night, share.percent)
  }
}

// Every pay period that a generated history can reach.
pub const periods = [-2, -1, 0, 1, 2, 3]

fn Model.in_period(self, minutes: [Int], period: Int) -> List<Int> {
  (first_day, days, _) = @script.terms.guarantee else return []
  minutes.filter(minute => {
    (@script.terms.place.clock(minute) / (24 * 60) - first_day).floor_div(days) == period
  })
}

fn Model.taken_from(self, one: ModelChange, period: Int) -> Int {
  @in_period(one.lost, period).size - @in_period(one.gained, period).size
}

// A version's minutes in a period, and how many short-notice changes have added by then.
data Count { all: Int, short_notice: Int }

fn Model.worked_in(self, version: Int) -> Set<Int> {
  var worked = Set.of(@history[0].minutes(@nurse))
  for at in 1..=version {
    apply(edit worked, @changes.filter(one => one.version == at))
  }

  worked
}

fn Model.lasting(self, version: Int, period: Int) -> Count {
  made = @changes.filter(one => one.version <= version and @is_short_notice(one))
  Count {
    all: @in_period(@worked_in(version).keys(), period).size,
    short_notice: -made.sum(one => @taken_from(one, period)),
  }
}

fn Model.listed(self, version: Int, period: Int) -> Int {
  @in_period(@history[version].minutes(@nurse), period).size
}

// Counts a version's withdrawn minutes too, as far as they're replaced, and leaves out those that
// were put back, as far as others went in their place, unless both had short notice.
fn Model.counted(self, version: Int, period: Int) -> Count {
  lasting = @lasting(version, period)
  later = @withdrawals.filter(((made, withdrawn)) => made.version <= version < withdrawn)
  settled = @counted(later.map(((_, withdrawn)) => withdrawn).max() else return lasting, period)
  listed = @listed(version, period)
  paid = settled.short_notice - lasting.short_notice
  unpaid = later.map(((made, _)) => made).filter(made => not @is_short_notice(made))
  put_back = unpaid.sum(made => @in_period(made.lost, period).size)
  all = if listed > lasting.all {
    max(lasting.all, min(listed, settled.all))
  } else {
    min(lasting.all, max(listed, max(settled.all, min(settled.all - paid, lasting.all - put_back))))
  }

  // Unless its replacement has short notice, a withdrawn shift first makes up for unpaid losses.
  standing = max(0, all - lasting.all)
  var right = version - 1
  while @listed(right, period) != @lasting(right, period).all { right -= 1 }
  had = @lasting(right, period)
  lost_unpaid = (had.all - had.short_notice) - (lasting.all - lasting.short_notice)
  Count {
    all,
    short_notice: lasting.short_notice + max(paid, standing - lost_unpaid).clamp(0, standing),
  }
}

fn Model.is_withdrawn(self, number: Int) -> Bool {
  @withdrawals.any(((made, _)) => made.edits[0] == number)
}

// Counts the minutes that a change still takes from a period, and did when it was published.
fn Model.taken_at_first(self, one: ModelChange, period: Int) -> Int {
  taken = @taken_from(one, period)
  if not one.edits.any(number => @is_withdrawn(number)) { return taken }
  if not @is_withdrawn(one.edits[0]) { return max(0, taken) }
  first = @as_published[one.edits[0] - 1]
  if @is_short_notice(first) { max(0, min(taken, @taken_from(first, period))) } else { 0 }
}

// Counts the minutes that a corrected version gave in place of those, when it was published.
fn Model.replaced_at_first(self, version: Int, period: Int) -> Int {
  if @withdrawals.all(((made, _)) => made.version != version) { return 0 }
  all = @as_published.filter(one => one.version == version)
  new = all.filter(one => one.withdraws.is_empty())
  taken_back = all.filter(one => not new.has(one)).sum(one => max(0, @taken_from(one, period)))
  paid = new.filter(one => @is_short_notice(one) and @is_withdrawn(one.edits[0]))
  unpaid = new.filter(one => not @is_short_notice(one))
  paid.sum(one => max(0, -@taken_from(one, period)))
    + max(0, -unpaid.sum(one => @taken_from(one, period)) - taken_back)
}

fn Model.pay_guarantee(edit self, made: [ModelChange], worked: Set<Int>) {
  guaranteed = @script.guaranteed_minutes(@nurse)
  version = made[0].version
  @so_far.extend(made)
  for period in periods {
    if made.all(one => @in_period(one.gained + one.lost, period).is_empty()) { continue }
    (counted, listed) = (@counted(version, period), @listed(version, period))

    // First as the version was published, less the hours that its corrections added.
    at_first = made.map(one => @taken_at_first(one, period))
    removed_then =
      at_first.sum() - @replaced_at_first(version, period) - max(0, counted.all - listed)
    @removed_at_first[period] = max(0, (@removed_at_first.get(period) else 0) + removed_then)
    short_then = min(@removed_at_first[period], guaranteed - max(listed, counted.all))
    earned = @make_up(period, removed_then, short_then, at_first, worked)

    // And then with its corrections.
    taken = made.map(one => @taken_from(one, period))
    @removed[period] = max(0, (@removed.get(period) else 0) + taken.sum())
    replaced = counted.short_notice - @lasting(version, period).short_notice
    short = min(@removed[period] - replaced, guaranteed - counted.all)
    _ = @make_up(period, taken.sum() - earned, short, taken, worked)
  }
}

// Pays what's left of a shortfall, up to the minutes `removed`, and returns how many were owed.
// `limits` has the most that each of the latest version's changes takes in the first round.
fn Model.make_up(
  edit self,
  period: Int,
  removed: Int,
  short: Int,
  limits: [Int],
  worked: Set<Int>,
) -> Int {
  (_, _, share) = @script.terms.guarantee else panic("it has a guarantee")
  total = max(0, min(removed, short - @in_period(@made_up.keys(), period).size))
  var owed = total
  for at, one in reverse @so_far + @so_far.last_items(limits.size) {
    most = limits.get(at - @so_far.size) else owed
    lost = @in_period(one.lost, period)
    taken = tail(lost.filter(it => not worked.has(it) and not @made_up.has(it)), min(owed, most))
    @raise(one, taken, :guarantee, share.percent)
    owed -= taken.size
    @made_up.extend(taken)
  }

  total
}

fn apply(edit worked: Set<Int>, changes: [ModelChange]) {
  for one in changes {
    for minute in one.lost { _ = worked.swap_remove(minute) }
    worked.extend(one.gained)
  }
}

fn model(script: Script, history: [Published], nurse: Nurse) -> Map<Int, Paid> {
  var pay = Model { script, nurse, history: copy history }
  pay.correct(changes_of(script, history, nurse))
  var worked = Set.of(history[0].minutes(nurse))
  for version in 1..history.size {
    all = pay.changes.filter(one => one.version == version)
    made = all.filter(one => pay.is_short_notice(one))
    unpaid = all.filter(one => not made.has(one))
    apply(edit worked, unpaid)
    if made.is_empty() { continue }
    apply(edit worked, made)
    pay.pay_notice(Together { made, unpaid, worked })
    pay.pay_rest(made)
    pay.pay_nights(Together { made, unpaid, worked })
    pay.pay_guarantee(made, worked)
  }

  pay.best
}

// Returns a change for each of the statement's edits.
pub fn changes_of(script: Script, history: [Published], nurse: Nurse) -> List<ModelChange> {
  script.owed(history, nurse).edits.map(listed => {
    version = listed.version.to_int() else panic("a version's id is its position")
    before = [listed.before].filter_map(shift => shift.map(it => script.duty(nurse, it)))
    after = [listed.after].filter_map(shift => shift.map(it => script.duty(nurse, it)))
    ModelChange {
      edits: [listed.number],
      version,
      published: history[version].at,
      is_asked: (before + after).any(shift => history[version].asked.has((nurse.name, shift))),
      before,
      after,
      gained: minutes_outside(after, history[version - 1]),
      lost: minutes_outside(before, history[version]),
    }
  })
}

// Returns the changes that the employer reversed exactly, and those that reversed them.
pub fn reversals(changes: [ModelChange], window: Duration) -> List<ModelChange> {
  var standing = List<ModelChange>(), found = List<ModelChange>()
  for one in changes {
    minutes = Set.of(one.gained + one.lost)
    last = standing.find_last_where(other => (other.gained + other.lost).any(it => minutes.has(it)))
    if last is some(at) and one.reverses(standing[at], window) {
      found += [standing.remove(at), one]
    } else {
      standing.push(one)
    }
  }

  found
}

// Says whether a version exactly reverses one of the employer's edits in the window. That's a
// withdrawal and not a mistake, so to go back on it is to make the edit again, with less notice.
pub fn reverses_an_edit(script: Script, history: [Published], nurse: Nurse, version: Int) -> Bool {
  edits = changes_of(script, history, nurse)
  edits.any(
    later => later.version == version and edits.any(earlier => {
      earlier.version < version and later.reverses(earlier, 1m * script.terms.window.minutes)
    })
  )
}

// Says whether requested edits come to nothing, apart from what the employer changed back in time.
fn come_to_nothing(asked: [ModelChange], edits: [ModelChange], window: Duration) -> Bool {
  left = asked.map(one => not_changed_back(one, edits, window))
  left.flat_map(one => one.gained).sorted() == left.flat_map(one => one.lost).sorted()
}

fn not_changed_back(one: ModelChange, edits: [ModelChange], window: Duration) -> ModelChange {
  later = edits.filter(other => {
    not other.is_asked and other.version > one.version and other.published - one.published <= window
  })

  taken = Set.of(later.flat_map(other => other.lost))
  given = Set.of(later.flat_map(other => other.gained))
  ModelChange {
    ..one,
    gained: one.gained.filter(minute => not taken.has(minute)),
    lost: one.lost.filter(minute => not given.has(minute)),
  }
}

// Returns the numbers of the edits in swaps that the employer changed only part of.
fn Model.broken_swaps(self, edits: [ModelChange], window: Duration) -> List<Int> {
  asked = edits.filter(one => one.is_asked)
  asked.flat_map(one => {
    request = asked.filter(
      other => other == one or (@script.has_long_requests and other.version == one.version)
    )
    nearby = asked.filter(other => -window <= other.published - one.published <= window)
    is_broken = not_changed_back(one, edits, window) != one
      and request.sum(other => other.gained.size) > 0
      and request.sum(other => other.lost.size) > 0
      and not come_to_nothing(request, edits, window)
      and not come_to_nothing(nearby, edits, window)
    request.filter(_ => is_broken).map(other => other.edits[0])
  })
}

// Follows each minute through the edits, and takes it out of any two that cancel out.
fn Model.without_withdrawn(self, edits: [ModelChange], window: Duration) -> List<ModelChange> {
  var left = copy edits, changed_by = Map<Int, List<Int>>()
  for pair in reversals(edits, window).chunks(2) {
    for one in pair {
      left[one.edits[0] - 1] = ModelChange { ..one, gained: [], lost: [] }
    }

    edit fix = left[pair[1].edits[0] - 1]
    fix.withdraws = pair[0].edits
    fix.taken_back = pair[0].gained.map(minute => (pair[0].edits[0], minute))
  }

  broken = @broken_swaps(left, window)
  for at, one in copy left {
    for index, minute in one.gained + one.lost {
      edit standing = changed_by.get_or_insert(minute, [])
      if standing.last() is some(last)
          and one.published - left[last].published <= window
          and (one.is_asked or not broken.has(left[last].edits[0]))
          and (not one.is_asked
            or (one.before, one.after) == (left[last].after, left[last].before)) {
        _ = standing.pop()
        left[at].withdraws.push_unique(left[last].edits[0])
        if index >= one.gained.size { left[at].taken_back.push((left[last].edits[0], minute)) }
      } else {
        standing.push(at)
      }
    }
  }

  for at in 0..left.size {
    left[at].gained.retain(minute => changed_by[minute].has(at))
    left[at].lost.retain(minute => changed_by[minute].has(at))
  }

  left
}

fn Model.is_too_far(self, before: [Duty], after: [Duty]) -> Bool {
  before.any(from => after.any(to => {
    (from.start - to.start).abs() > @script.terms.reach.minutes
      and min(from.end, to.end) <= max(from.start, to.start)
  }))
}

// Says whether an edit only swaps minutes that it took back from a change for ones like them.
fn Model.is_like_for_like(
  self,
  one: ModelChange,
  change: ModelChange,
  left: [ModelChange],
) -> Bool {
  taken =
    one.taken_back.filter(((number, _)) => change.edits.has(number)).map(((_, minute)) => minute)
  since = left.filter(other => change.version <= other.version < one.version)
  lost = Set.of(since.flat_map(other => other.lost))
  comes_in_reach = @is_too_far(change.before, change.after)
    and not one.after.is_empty()
    and not @is_too_far(change.before, one.after)
  one.lost.is_empty()
    and not comes_in_reach
    and one.gained.size <= taken.size
    and not one.gained.any(minute => lost.has(minute))
    and (@nights(change.lost).is_empty() or @nights(one.gained).size <= @nights(taken).size)
    and periods.all(period => @in_period(one.gained, period).size <= @in_period(taken, period).size)
}

fn jumps_ahead(one: ModelChange, change: ModelChange, left: [ModelChange]) -> Bool {
  left.any(other => {
    change.version < other.version < one.version
      and (Set.of(other.lost).has_any(Set.of(one.gained))
        or Set.of(other.gained).has_any(Set.of(one.lost)))
  })
}

// The changes up to a version, and what's left of every edit.
data Latest { changes: List<ModelChange>, left: List<ModelChange>, version: Int }

fn Latest.versions(self, one: ModelChange) -> List<Int> {
  one.edits.map(number => @left[number - 1].version)
}

fn Latest.last(self, one: ModelChange) -> ModelChange { @left[one.edits[one.edits.size - 1] - 1] }

// Returns the withdrawn shifts that lead back from a version to an `earlier` one, if any do.
fn Latest.trail(self, version: Int, earlier: Int, gone: [ModelChange]) -> List<ModelChange>? {
  if version == earlier { return [] }
  put_on = gone.filter(one => one.version == earlier).sorted_by(one => one.before.size)
  for one in put_on {
    if @trail(version, @last(one).version, gone) is some(rest) { return rest + [one] }
  }

  none
}

fn Latest.shortest_trail(
  self,
  version: Int,
  earlier: [Int],
  gone: [ModelChange],
) -> List<ModelChange>? {
  earlier.reversed().filter_map(other => @trail(version, other, gone)).first()
}

fn spans_of(shifts: [Duty]) -> List<Span> {
  shifts.map(shift => Span { start: shift.start, end: shift.end }).sorted_by(span => span.start)
}

fn Model.is_move(self, one: ModelChange) -> Bool {
  one.before.size + one.after.size == 2 and not @is_too_far(one.before, one.after)
}

fn Model.is_open(self, one: ModelChange, latest: Latest) -> Bool {
  @history[latest.version].at - @history[one.version].at <= 1m * @script.terms.window.minutes
}

fn Model.can_become(self, from: ModelChange, to: ModelChange, latest: Latest) -> Bool {
  last = latest.last(from)
  made = latest.left.filter(one => to.edits.has(one.edits[0]))
  is_put_back = from.lost.is_empty()
    and not minutes_in(from.before).any(minute => { to.after[0].start <= minute < to.after[0].end })

  not is_put_back
    and not made.any(one => jumps_ahead(one, from, latest.left))
    and (@is_open(from, latest)
      or (from.after.is_empty()
        and to.version == latest.version
        and @is_like_for_like(
          ModelChange { ..last, after: to.after, gained: to.gained },
          ModelChange { ..from, after: last.before },
          latest.left,
        )))
}

// Returns each old shift's change, that of the shift that it ended as, and those in between.
fn Model.detours(self, latest: Latest) -> List<List<ModelChange>> {
  own = latest.changes.filter(one => not one.is_asked)
  edited = own.filter(one => latest.last(one).version == latest.version)
  var ends = edited.filter(one => not one.after.is_empty() and not @is_move(one))
  var gone = own.filter(one => one.after.is_empty() and one.edits.size > 1)
  var found = List<List<ModelChange>>()
  rounds = List.filled_by(latest.version, version => [(version, false), (version, true)])
  for (version, was_corrected) in reverse rounds.flat_map(both => copy both[..]) {
    starts = own.filter(one => {
      (one.version, one.edits.size > 1) == (version, was_corrected)
        and not (one.before.is_empty() or @is_move(one))
        and (@is_open(one, latest) or edited.has(one))
    })

    versions = starts.flat_map(one => latest.versions(one))
    traced = ends.filter(one => latest.shortest_trail(one.version, versions, gone) is not none)
    moves = pairing.pair(
      spans_of(starts.flat_map(one => one.before)),
      spans_of(traced.flat_map(one => one.after)),
      @script.terms.reach.minutes,
    )
      .filter_map(
        move => (
          try starts.first_where(one => spans_of(one.before)[0] == move.before),
          try traced.first_where(one => spans_of(one.after)[0] == move.after),
        )
      )

    for (from, to) in moves {
      trail = latest.shortest_trail(to.version, latest.versions(from), gone) else continue
      if not @can_become(from, to, latest) { continue }
      found.push(trail + [to, from])
      ends.retain(one => one != to)
      gone.retain(one => one != from and not trail.has(one))
    }
  }

  for one in edited {
    if not (@is_move(one) and @is_open(one, latest) and latest.last(one).before.is_empty()) {
      continue
    }

    earlier = latest.versions(one)[..one.edits.size - 1]
    trail = latest.shortest_trail(latest.version, earlier, gone) else continue
    found.push(trail + [one, one])
    gone.retain(other => not trail.has(other))
  }

  found.map(parts => parts.reversed())
}

// Makes one move of each shift that was taken off, and the one that finally took its place.
fn Model.with_detours(self, latest: Latest) -> List<ModelChange> {
  withdraws = latest.left.any(one => {
    one.version == latest.version and not one.is_asked and not one.withdraws.is_empty()
  })

  found = @detours(latest).filter(_ => withdraws)
  latest.changes.flat_map(one => {
    moves = found.filter(parts => parts[0] == one).map(parts => ModelChange {
      ..one,
      edits: Set.of(parts.flat_map(part => part.edits)).keys().sorted(),
      after: parts[1].after,
      gained: parts[1].gained,
    })

    var rest = copy one
    if not moves.is_empty() { rest = ModelChange { ..rest, before: [], lost: [] } }
    if found.any(parts => parts[1] == one) { rest = ModelChange { ..rest, after: [], gained: [] } }
    is_empty = rest.before.size + rest.after.size + rest.gained.size + rest.lost.size == 0
    moves + [rest].filter(_ => not (is_empty and found.any(parts => parts.has(one))))
  })
}

// Joins each of the employer's corrections to the change that it corrects.
fn Model.correct(edit self, edits: [ModelChange]) {
  window = 1m * @script.terms.window.minutes
  left = @without_withdrawn(edits, window)
  var changes = List<ModelChange>()
  for count, one in left {
    found = changes.find_last_where(change => {
      not (one.is_asked or change.is_asked)
        and change.after == one.before
        and one.withdraws.any(number => change.edits.has(number))
        and not jumps_ahead(one, change, left)
        and (one.published - edits[change.edits[0] - 1].published <= window
          or @is_like_for_like(one, change, left))
    })

    if found is some(at) {
      changes[at].edits += one.edits
      changes[at].after = one.after
      changes[at].gained += one.gained
      changes[at].lost += one.lost
    } else {
      changes.push(one)
    }

    if left.get(count + 1)?.version != one.version {
      changes = @with_detours(Latest { changes, left, version: one.version })
    }
  }

  for edit change in changes {
    with_minutes =
      left.filter(one => change.edits.has(one.edits[0]) and one.gained.size + one.lost.size > 0)
    if with_minutes.last() is some(last) { change.published = last.published }
  }

  for at, one in reverse copy changes {
    if not @is_too_far(one.before, one.after) { continue }
    changes[at] = ModelChange { ..one, after: [], gained: [] }
    changes.insert(at + 1, ModelChange { ..one, before: [], lost: [] })
  }

  @changes = changes.filter(one => one.gained.size + one.lost.size > 0)
  @as_published = left.map(made => ModelChange {
    ..made,
    gained: minutes_in(made.after),
    lost: minutes_in(made.before),
  })

  for one in left {
    for number in one.withdraws { @withdrawals.push((@as_published[number - 1], one.version)) }
  }
}

fn minutes_outside(shifts: [Duty], roster: Published) -> List<Int> {
  shifts.flat_map(
    shift => shift.minutes().filter(minute => not roster.has_minute(shift.nurse, minute))
  )
}

pub fn expect_model(script: Script, history: [Published], nurse: Nurse) {
  owed = script.owed(history, nurse)
  var expected = model(script, history, nurse)

  // Exact amounts are in 60,000,000ths of a cent.
  exact_total =
    expected.map((minute, paid) => paid.percent.units * script.rate_at(nurse, minute).units).sum()
  expect owed.total.units == (exact_total + 30_000_000) / 60_000_000
  for payment in owed.payments {
    minutes = script.paid_minutes(nurse, payment)
    exact = minutes.size * payment.percent.units * script.rate_at(nurse, minutes[0]).units
    expect minutes.all(minute => script.raised_on(minute) == script.raised_on(minutes[0]))
    expect payment.minutes == minutes.size
    expect (payment.amount.units * 60_000_000 - exact).abs() < 60_000_000
    paid = Paid {
      percent: payment.percent,
      premium: payment.premium,
      edits: payment.edits,
      notice_minutes: payment.notice_minutes,
    }

    for minute in minutes { expect expected.swap_remove(minute) == paid }
  }

  expect expected.is_empty()
}

test "every minute is paid what the model says, for the same edits" (script: Script) {
  for nurse in Nurse.all { expect_model(script, script.play(), nurse) }
}

test "and so it is over a whole week" (seed: u64) {
  var rng = random.new(seed)
  expect_model(weeks.week(draw(edit rng, [8, 12, 16, 30])), weeks.draw_history(edit rng), :ann)
}

test "the edits list each shift that was removed or added, and who asked for it" (script: Script) {
  history = script.play()
  for nurse in Nurse.all {
    listed = script.owed(history, nurse).edits
    changes = changes_of(script, history, nurse)
    for version in 1..history.size {
      made = changes.filter(one => one.version == version)
      edited = differing(history[version - 1].shifts, history[version].shifts)
        .filter(shift => shift.nurse == nurse)
      expect made.sum(one => one.before.size + one.after.size) == edited.size
      for shift in edited {
        is_added = history[version].shifts.has(shift)
        expect made.any(one => (if is_added { one.after } else { one.before }).has(shift))
      }
    }

    for at, one in changes {
      asked = history[one.version].asked.filter(((_, shift)) => (one.before + one.after).has(shift))
      expect listed[at].requested_by.sorted()
        == Set.of(asked.map(((name, _)) => name)).keys().sorted()
      outcome = listed[at].outcome
      if outcome != :withdrawn { expect (outcome == :requested) == one.is_asked }
    }
  }
}
