// Finds the guaranteed minutes that changes took away.
import ./calendar { Periods }
import ./changes { Change }
import ./minutes { MinuteSet }

// Returns, for each of one version's changes, its lost minutes that took a period below the
// guarantee, starting from the last change. `rostered` is the person's minutes after the changes.
// `paid` has the minutes that earlier versions made up, by period, and these are added to it.
pub fn shortfall(
  made: [Change],
  rostered: MinuteSet,
  periods: Periods,
  guaranteed: Int,
  edit paid: Map<Int, Int>,
) -> List<MinuteSet> {
  claim result.size == made.size and every at, part in result { part.is_within(made[at].lost) }

  var found = List.filled(made.size, MinuteSet.new())
  lost = made.map(change => periods.split(change.lost))
  gained = made.map(change => periods.split(change.gained))
  left = periods.split(rostered)
  for period in Set.of(lost.flat_map(by_period => by_period.keys())) {
    removed = List.filled_by(made.size, at => count(lost[at], period) - count(gained[at], period))
    edit made_up = paid.get_or_insert(period, 0)
    var owed = newly_owed(guaranteed, count(left, period), removed.sum(), made_up)
    for at in reverse 0..made.size {
      taken = (lost[at].get(period) else continue).last_minutes(min(owed, removed[at]))
      found[at].add(taken)
      owed -= taken.count()
      made_up += taken.count()
    }
  }

  found
}

// Hours that were made up once aren't owed again if they're restored and then canceled again.
fn newly_owed(guaranteed: Int, left: Int, removed: Int, made_up: Int) -> Int {
  max(0, min(removed, guaranteed - left - made_up))
}

fn count(by_period: Map<Int, MinuteSet>, period: Int) -> Int {
  (by_period.get(period) else return 0).count()
}
