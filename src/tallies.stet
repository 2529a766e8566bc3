// Counts minutes by version and pay period. Every count is a *net loss*: the minutes that were lost
// less those that were gained, so it's negative if the person ended up with more.
import ./calendar { Periods }
import ./minutes { MinuteSet }

// Returns the net loss in each period that has any of these minutes.
pub fn net_losses(periods: Periods, lost: MinuteSet, gained: MinuteSet) -> Map<Int, Int> {
  var found = Map<Int, Int>()
  for period, part in periods.split(lost) { found[period] = part.count() }
  for period, part in periods.split(gained) { found.get_or_insert(period, 0) -= part.count() }
  found
}

pub type Tally { versions: Size, by_period: Map<Int, List<Int>> }

pub fn Tally.new(versions: Size) -> Tally { Tally { versions, by_period: Map() } }

pub fn Tally.add(edit self, version: Size, period: Int, net_loss: Int) {
  versions = @versions
  @by_period.get_or_insert_by(period, () => List.filled(versions, 0))[version] += net_loss
}

pub fn Tally.add_all(edit self, version: Size, by_period: Map<Int, Int>) {
  for period, net_loss in by_period { @add(version, period, net_loss) }
}

pub fn Tally.periods(self) -> List<Int> { @by_period.keys() }

pub fn Tally.at(self, version: Size, period: Int) -> Int {
  (@by_period.get(period) else return 0)[version]
}

// Returns each version's net loss in a period since the posted roster.
pub fn Tally.totals(self, period: Int) -> List<Int> {
  var totals = @by_period.get(period) else List.filled(@versions, 0)
  for version in 1..totals.size { totals[version] += totals[version - 1] }
  totals
}
