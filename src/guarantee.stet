// Finds the guaranteed minutes that changes took away.
//
// readings.stet counts what each version took from each pay period, and stand_ins.stet allows for
// its mistakes. This module works out how far that deepens a shortfall, and which minutes to pay.
import zone
import ./awards { Award }
import ./calendar { Periods }
import ./changes { Change }
import ./input { Band, Guarantee, Percent, Person }
import ./minutes { MinuteSet }
import ./readings { Reading, Readings }
import ./timelines { Timeline }

// How one person's guarantee is counted, in minutes, and what a shortfall earns.
pub type Terms {
  periods: Periods,
  guaranteed: Int,
  pub readonly percent: Percent,
  readings: Readings,
}

pub fn Terms.of(
  rule: Guarantee,
  person: Person,
  timeline: Timeline,
  bands: [Band],
  time_zone: zone.Zone,
) -> Terms {
  periods = Periods.of(rule, time_zone)
  Terms {
    periods,
    guaranteed: person.guaranteed_hours.minutes,
    percent: rule.percent,
    readings: Readings.of(timeline, bands, periods),
  }
}

// What one person's short-notice changes have done so far.
pub type Ledger {
  pub readonly positions: List<Size>,  // Those of the changes, in order.
  shortfalls: Map<Int, Shortfall>,     // By period.
}

// What they've done to one period.
type Shortfall {
  lost: MinuteSet = MinuteSet.new(),
  falls: [Int; 2] = [0, 0],  // For each Stage, how far they've brought it down from its highest.
  made_up: MinuteSet = MinuteSet.new(),
}

pub fn Ledger.new() -> Ledger { Ledger { positions: [], shortfalls: Map() } }

// Minutes that are made up, by the position of the change that lost them.
type Shares = Map<Size, MinuteSet>

spec fn is_lost_by(at: Size, minutes: MinuteSet, unrequested: [Change]) -> Bool {
  at < unrequested.size and minutes.is_within(unrequested[at].lost)
}

spec fn are_lost_by(found: Shares, positions: [Size], unrequested: [Change]) -> Bool {
  every at, minutes in found { positions.has(at) and is_lost_by(at, minutes, unrequested) }
}

// Records one version's short-notice changes, and returns awards for as far as they deepened a
// shortfall.
pub fn Ledger.make_up(edit self, timeline: Timeline, version: Size, terms: Terms) -> List<Award> {
  claim every award in result {
    is_lost_by(award.change, award.minutes, timeline.unrequested)
  }

  claim @positions == old @positions + timeline.revisions[version].paid
  claim every award in result {
    @positions.has(award.change) and award.premium == :guarantee and award.percent == terms.percent
  }

  unrequested = timeline.unrequested
  paid = timeline.revisions[version].paid
  @positions.extend(paid)
  lost = MinuteSet.of(paid.flat_map(at => unrequested[at].lost.spans))
  for period, part in terms.periods.split(lost) {
    @shortfalls.get_or_insert(period, Shortfall {}).lost.add(part)
  }

  var found: Shares = Map()
  rostered = terms.periods.split(timeline.lasting[version])
  for period, stages in terms.readings.by_period(version) {
    edit shortfall = @shortfalls.get_or_insert(period, Shortfall {})
    left = rostered.get(period) else MinuteSet.new()
    var earned = 0
    for reading in stages {
      // A version earns no more than it took away.
      outstanding = shortfall.record(reading, terms.guaranteed - left.count())
      owed = min(outstanding, reading.net_loss - earned)
      if owed <= 0 { continue }
      shortfall.share_out(owed, reading.by_change, left, @positions, unrequested, edit found)
      earned += owed
    }
  }

  found.map((at, minutes) => Award {
    change: at,
    premium: :guarantee,
    percent: terms.percent,
    minutes,
  })
}

// Records a version whose lasting minutes are `short_by` this many. Returns how much of the
// shortfall is the doing of short-notice changes, and hasn't been made up. So hours that were made
// up once aren't owed again if they're restored and then canceled again.
fn Shortfall.record(edit self, reading: Reading, short_by: Int) -> Int {
  edit fall = @falls[Int(reading.stage)]
  fall = max(0, fall + reading.net_loss)
  caused = fall - reading.extra_for_paid
  below_guarantee = short_by - reading.extra
  min(caused, below_guarantee) - @made_up.count()
}

// Picks the minutes to pay, from the latest change back. `left` has those that are still rostered.
fn Shortfall.share_out(
  edit self,
  owed: Int,
  by_change: Map<Size, Int>,
  left: MinuteSet,
  positions: [Size],
  unrequested: [Change],
  edit found: Shares,
) {
  proved require are_lost_by(found, positions, unrequested)

  claim are_lost_by(found, positions, unrequested)

  // This version's changes come first, each up to its own net loss.
  var remaining = owed
  for at in reverse positions {
    if remaining == 0 { return }
    most = min(remaining, by_change.get(at) else continue)
    remaining -= @pay(at, unrequested[at], most, left, edit found)
  }

  // A minute is only paid once. If some of theirs were already made up, any change takes the rest.
  for at in reverse positions {
    if remaining == 0 { return }
    remaining -= @pay(at, unrequested[at], remaining, left, edit found)
  }
}

// Makes up at `most` this many of a change's minutes that are still lost, and returns how many.
fn Shortfall.pay(
  edit self,
  at: Size,
  change: Change,
  most: Int,
  left: MinuteSet,
  edit found: Shares,
) -> Int {
  if most <= 0 { return 0 }
  taken = change.lost.intersection(@lost).without(left).without(@made_up).last_minutes(most)
  @made_up.add(taken)
  found.get_or_insert(at, MinuteSet.new()).add(taken)
  taken.count()
}
