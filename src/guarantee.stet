// Finds the guaranteed minutes that changes took away.
import zone
import ./awards { Award }
import ./calendar { Periods }
import ./changes { Change }
import ./edits { Edit }
import ./input { Guarantee, Percent, Person }
import ./minutes { MinuteSet }
import ./stand_ins

// How one person's guarantee is counted, in minutes, and what a shortfall earns.
pub type Terms {
  periods: Periods,
  guaranteed: Int,
  pub readonly percent: Percent,
  stand_ins: List<Map<Int, Int>>,  // By version and period.
}

pub fn Terms.of(
  rule: Guarantee,
  person: Person,
  published: [Edit],
  unrequested: [Change],
  time_zone: zone.Zone,
) -> Terms {
  periods = Periods.of(rule, time_zone)
  Terms {
    periods,
    guaranteed: person.guaranteed_hours.minutes,
    percent: rule.percent,
    stand_ins: stand_ins.by_version(published, unrequested, periods),
  }
}

// What one person's short-notice changes have done so far.
pub type Ledger {
  pub readonly positions: List<Size>,  // Those of the changes, in order.
  accounts: Map<Int, Account>,         // By period.
}

type Account {
  lost: MinuteSet = MinuteSet.new(),
  removed: Int = 0,  // How many minutes they took away, less those that were given since.
  made_up: MinuteSet = MinuteSet.new(),
}

pub fn Ledger.new() -> Ledger { Ledger { positions: [], accounts: Map() } }

// Minutes that are made up, by the position of the change that lost them.
type Shares = Map<Size, MinuteSet>

spec fn is_lost_by(at: Size, minutes: MinuteSet, unrequested: [Change]) -> Bool {
  at < unrequested.size and minutes.is_within(unrequested[at].lost)
}

spec fn are_lost_by(found: Shares, positions: [Size], unrequested: [Change]) -> Bool {
  every at, minutes in found { positions.has(at) and is_lost_by(at, minutes, unrequested) }
}

// Records one version's short-notice changes, which are at `positions`, and returns awards for as
// far as they deepened a shortfall. `rostered` is the person's minutes after them.
pub fn Ledger.make_up(
  edit self,
  unrequested: [Change],
  version: Size,
  positions: [Size],
  rostered: MinuteSet,
  terms: Terms,
) -> List<Award> {
  claim every award in result { is_lost_by(award.change, award.minutes, unrequested) }
  claim @positions == old @positions + positions
  claim every award in result {
    @positions.has(award.change) and award.premium == :guarantee and award.percent == terms.percent
  }

  @positions.extend(positions)

  // For each period, the changes in it and how many more minutes each lost than it gained.
  var removed = Map<Int, Map<Size, Int>>()
  for at in positions {
    for period, lost in terms.periods.split(unrequested[at].lost) {
      removed.get_or_insert(period, Map())[at] = lost.count()
      @accounts.get_or_insert(period, Account {}).lost.add(lost)
    }

    for period, gained in terms.periods.split(unrequested[at].gained) {
      removed.get_or_insert(period, Map()).get_or_insert(at, 0) -= gained.count()
    }
  }

  var found: Shares = Map()
  left = terms.periods.split(rostered)
  for period, by_change in removed {
    invariant are_lost_by(found, @positions, unrequested)

    edit account = @accounts.get_or_insert(period, Account {})
    in_period = left.get(period) else MinuteSet.new()
    standing_in = terms.stand_ins[version].get(period) else 0
    owed =
      account.record(by_change.values().sum(), terms.guaranteed - in_period.count(), standing_in)
    account.share_out(owed, unrequested, @positions, by_change, in_period, edit found)
  }

  found.map((at, minutes) => Award {
    change: at,
    premium: :guarantee,
    percent: terms.percent,
    minutes,
  })
}

// Returns how many minutes are newly owed. Hours that were made up once aren't owed again if
// they're restored and then canceled again.
fn Account.record(edit self, removed: Int, short_by: Int, standing_in: Int) -> Int {
  @removed = max(0, @removed + removed)
  min(removed, min(@removed, short_by) - standing_in - @made_up.count())
}

// Picks the minutes to pay. A minute is only paid once, so where this version's changes lost
// minutes that were already made up, the rest goes on others that are still lost, from the latest
// change back.
fn Account.share_out(
  edit self,
  owed: Int,
  unrequested: [Change],
  positions: [Size],
  by_change: Map<Size, Int>,
  left: MinuteSet,
  edit found: Shares,
) {
  proved require are_lost_by(found, positions, unrequested)

  claim are_lost_by(found, positions, unrequested)

  limits = positions.map(at => (at, owed)) + positions.map(at => (at, by_change.get(at) else 0))
  var remaining = owed
  for (at, most) in reverse limits {
    if remaining <= 0 { break }
    if most <= 0 { continue }
    unpaid = unrequested[at].lost.intersection(@lost).without(left).without(@made_up)
    taken = unpaid.last_minutes(min(remaining, most))
    remaining -= taken.count()
    @made_up.add(taken)
    found.get_or_insert(at, MinuteSet.new()).add(taken)
  }
}
