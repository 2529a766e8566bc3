// Finds the guaranteed minutes that changes took away.
import zone
import ./awards { Award }
import ./calendar { Periods }
import ./changes { Change }
import ./first_edits { FirstEdits }
import ./input { Band, Guarantee, Percent, Person }
import ./minutes { MinuteSet }
import ./stand_ins { StandIn }
import ./timelines { Timeline }

// How one person's guarantee is counted, in minutes, and what a shortfall earns.
pub type Terms {
  periods: Periods,
  guaranteed: Int,
  pub readonly percent: Percent,
  stand_ins: Map<(Size, Int), StandIn>,  // By version and period.
  first_edits: FirstEdits,
}

pub fn Terms.of(
  rule: Guarantee,
  person: Person,
  timeline: Timeline,
  bands: [Band],
  time_zone: zone.Zone,
) -> Terms {
  periods = Periods.of(rule, time_zone)
  Terms {
    periods,
    guaranteed: person.guaranteed_hours.minutes,
    percent: rule.percent,
    stand_ins: stand_ins.find(timeline, bands, periods),
    first_edits: FirstEdits.of(timeline.all_edits, bands, periods),
  }
}

// What one person's short-notice changes have done so far.
pub type Ledger {
  pub readonly positions: List<Size>,  // Those of the changes, in order.
  shortfalls: Map<Int, Shortfall>,     // By period.
}

type Shortfall {
  lost: MinuteSet = MinuteSet.new(),
  removed: Int = 0,           // How many minutes they took away, less those that were given since.
  removed_at_first: Int = 0,  // The same, going by their edits as those were published.
  made_up: MinuteSet = MinuteSet.new(),
}

pub fn Ledger.new() -> Ledger { Ledger { positions: [], shortfalls: Map() } }

// Minutes that are made up, by the position of the change that lost them.
type Shares = Map<Size, MinuteSet>

spec fn is_lost_by(at: Size, minutes: MinuteSet, unrequested: [Change]) -> Bool {
  at < unrequested.size and minutes.is_within(unrequested[at].lost)
}

spec fn are_lost_by(found: Shares, positions: [Size], unrequested: [Change]) -> Bool {
  every at, minutes in found { positions.has(at) and is_lost_by(at, minutes, unrequested) }
}

// Records one version's short-notice changes, which are at `positions`, and returns awards for as
// far as they deepened a shortfall. `rostered` is the person's minutes after them.
pub fn Ledger.make_up(
  edit self,
  unrequested: [Change],
  version: Size,
  positions: [Size],
  rostered: MinuteSet,
  terms: Terms,
) -> List<Award> {
  claim every award in result { is_lost_by(award.change, award.minutes, unrequested) }
  claim @positions == old @positions + positions
  claim every award in result {
    @positions.has(award.change) and award.premium == :guarantee and award.percent == terms.percent
  }

  @positions.extend(positions)

  // For each period, the changes in it and how many more minutes each lost than it gained.
  var removed = Map<Int, Map<Size, Int>>()
  for at in positions {
    for period, lost in terms.periods.split(unrequested[at].lost) {
      removed.get_or_insert(period, Map())[at] = lost.count()
      @shortfalls.get_or_insert(period, Shortfall {}).lost.add(lost)
    }

    for period, gained in terms.periods.split(unrequested[at].gained) {
      removed.get_or_insert(period, Map()).get_or_insert(at, 0) -= gained.count()
    }
  }

  var found: Shares = Map()
  left = terms.periods.split(rostered)
  for period, by_change in removed {
    invariant are_lost_by(found, @positions, unrequested)

    edit shortfall = @shortfalls.get_or_insert(period, Shortfall {})
    in_period = left.get(period) else MinuteSet.new()
    stand_in = terms.stand_ins.get((version, period)) else StandIn {}
    short_by = terms.guaranteed - in_period.count() - stand_in.minutes

    // What the version earned when it was published comes first, so that it stays on the same
    // changes however the others are corrected.
    at_first = Map.of_pairs(by_change.map((at, count) => {
      (at, terms.first_edits.removed(unrequested[at], period, count))
    }))

    replaced = terms.first_edits.replaced(version, period)
    earned = shortfall.record_first(at_first.values().sum() - replaced, short_by, stand_in)
    shortfall.share_out(earned, unrequested, @positions, at_first, in_period, edit found)

    owed = shortfall.record(by_change.values().sum(), earned, short_by, stand_in)
    shortfall.share_out(owed, unrequested, @positions, by_change, in_period, edit found)
  }

  found.map((at, minutes) => Award {
    change: at,
    premium: :guarantee,
    percent: terms.percent,
    minutes,
  })
}

// Returns how many minutes a version earned when it was published, less any that its corrections
// have added. Those that they took away don't count yet.
fn Shortfall.record_first(edit self, removed: Int, short_by: Int, stand_in: StandIn) -> Int {
  still_removed = removed - stand_in.restored
  @removed_at_first = max(0, @removed_at_first + still_removed)
  @owed(still_removed, min(@removed_at_first, short_by - stand_in.dropped))
}

// Returns how many more minutes a version is owed, with its corrections, than it `earned` at first.
fn Shortfall.record(edit self, removed: Int, earned: Int, short_by: Int, stand_in: StandIn) -> Int {
  @removed = max(0, @removed + removed)
  @owed(removed - earned, min(@removed - stand_in.for_paid, short_by))
}

// Hours that were made up once aren't owed again if they're restored and then canceled again.
fn Shortfall.owed(self, removed: Int, shortfall: Int) -> Int {
  max(0, min(removed, shortfall - @made_up.count()))
}

// Picks the minutes to pay. A minute is only paid once, so where this version's changes lost
// minutes that were already made up, the rest goes on others that are still lost, from the latest
// change back.
fn Shortfall.share_out(
  edit self,
  owed: Int,
  unrequested: [Change],
  positions: [Size],
  by_change: Map<Size, Int>,
  left: MinuteSet,
  edit found: Shares,
) {
  proved require are_lost_by(found, positions, unrequested)

  claim are_lost_by(found, positions, unrequested)

  if owed == 0 { return }
  limits = positions.map(at => (at, owed)) + positions.map(at => (at, by_change.get(at) else 0))
  var remaining = owed
  for (at, most) in reverse limits {
    if remaining <= 0 { break }
    if most <= 0 { continue }
    unpaid = unrequested[at].lost.intersection(@lost).without(left).without(@made_up)
    taken = unpaid.last_minutes(min(remaining, most))
    remaining -= taken.count()
    @made_up.add(taken)
    found.get_or_insert(at, MinuteSet.new()).add(taken)
  }
}
