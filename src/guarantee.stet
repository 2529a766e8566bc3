// Finds the guaranteed minutes that changes took away.
import zone
import ./awards { Award }
import ./calendar { Periods }
import ./changes { Change }
import ./edits { Edit }
import ./input { Guarantee, Percent, Person }
import ./minutes { MinuteSet }
import ./stand_ins

// How one person's guarantee is counted, in minutes, and what a shortfall earns.
pub type Terms {
  periods: Periods,
  guaranteed: Int,
  percent: Percent,
  stand_ins: List<Map<Int, Int>>,  // By version and period.
}

pub fn Terms.of(
  rule: Guarantee,
  person: Person,
  published: [Edit],
  unrequested: [Change],
  time_zone: zone.Zone,
) -> Terms {
  periods = Periods.of(rule, time_zone)
  Terms {
    periods,
    guaranteed: person.guaranteed_hours.minutes,
    percent: rule.percent,
    stand_ins: stand_ins.by_version(published, unrequested, periods),
  }
}

// What one person's short-notice changes have done so far, by period.
pub type Ledger { accounts: Map<Int, Account> }

type Account {
  positions: List<Size> = [],  // Those of the changes that lost minutes, in order.
  lost: MinuteSet = MinuteSet.new(),
  removed: Int = 0,  // How many minutes they took away, less those that were given since.
  made_up: MinuteSet = MinuteSet.new(),
}

pub fn Ledger.new() -> Ledger { Ledger { accounts: Map() } }

spec fn are_for_lost_minutes(found: [Award], unrequested: [Change]) -> Bool {
  every award in found {
    award.change < unrequested.size and award.minutes.is_within(unrequested[award.change].lost)
  }
}

// Records one version's short-notice changes, which are at `positions`, and returns awards for as
// far as they deepened a shortfall. `rostered` is the person's minutes after them.
pub fn Ledger.make_up(
  edit self,
  unrequested: [Change],
  version: Size,
  positions: [Size],
  rostered: MinuteSet,
  terms: Terms,
) -> List<Award> {
  claim are_for_lost_minutes(result, unrequested)

  // For each period, the changes in it and how many more minutes each lost than it gained.
  var removed = Map<Int, Map<Size, Int>>()
  for at in positions {
    for period, lost in terms.periods.split(unrequested[at].lost) {
      removed.get_or_insert(period, Map())[at] = lost.count()
      edit account = @accounts.get_or_insert(period, Account {})
      account.positions.push(at)
      account.lost.add(lost)
    }

    for period, gained in terms.periods.split(unrequested[at].gained) {
      removed.get_or_insert(period, Map()).get_or_insert(at, 0) -= gained.count()
    }
  }

  var found = List<Award>()
  left = terms.periods.split(rostered)
  for period, by_change in removed {
    edit account = @accounts.get_or_insert(period, Account {})
    in_period = left.get(period) else MinuteSet.new()
    standing_in = terms.stand_ins[version].get(period) else 0
    found.append(account.make_up(unrequested, by_change, in_period, standing_in, terms))
  }

  found
}

fn Account.make_up(
  edit self,
  unrequested: [Change],
  by_change: Map<Size, Int>,
  left: MinuteSet,
  standing_in: Int,
  terms: Terms,
) -> List<Award> {
  claim are_for_lost_minutes(result, unrequested)

  // Hours that were made up once aren't owed again if they're restored and then canceled again.
  removed_now = by_change.values().sum()
  @removed = max(0, @removed + removed_now)
  caused = min(@removed, terms.guaranteed - left.count()) - standing_in
  var owed = min(removed_now, caused - @made_up.count())

  // A minute is only paid once. So where this version's changes lost minutes that were already made
  // up, the rest goes on others that are still lost, from the latest change back.
  shares = @positions.map(at => (at, owed)) + by_change.map((at, count) => (at, count))
  var found = List<Award>()
  for (at, most) in reverse shares {
    if owed <= 0 { break }
    unpaid = unrequested[at].lost.intersection(@lost).without(left).without(@made_up)
    minutes = unpaid.last_minutes(min(owed, most))
    owed -= minutes.count()
    @made_up.add(minutes)
    found.push(Award { change: at, premium: :guarantee, percent: terms.percent, minutes })
  }

  found
}
