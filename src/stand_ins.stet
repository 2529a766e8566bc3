// A shift that's published by mistake stands in for the one that replaces it. Once it's erased, the
// person would otherwise look short of hours until the version with the right shift.
import ./calendar { Periods }
import ./changes { Change }
import ./edits { Edit, minutes_of }
import ./minutes { MinuteSet }

// Returns, for each version up to the last edit's, how many minutes stand in for others, by period.
pub fn by_version(
  published: [Edit],
  unrequested: [Change],
  periods: Periods,
) -> List<Map<Int, Int>> {
  versions = (published.last() else return []).version + 1
  var listed = Tally { periods, versions }, lasting = Tally { periods, versions }
  for found in published {
    listed.add(found.version, minutes_of(found.after), minutes_of(found.before))
    if found.is_requested { lasting.add(found.version, found.gained, found.lost) }
  }

  for change in unrequested { lasting.add(change.version, change.gained, change.lost) }

  settled_by = settling_versions(published, versions)
  var stand_ins = List.filled(versions, Map<Int, Int>())
  for period in listed.steps.keys() {
    as_listed = listed.totals(period)
    var counted = lasting.totals(period)
    for version in reverse 0..versions {
      kept = min(as_listed[version], counted[settled_by[version]])
      if kept <= counted[version] { continue }
      stand_ins[version][period] = kept - counted[version]
      counted[version] = kept
    }
  }

  stand_ins
}

// Returns, for each version, the last one that withdraws anything in it, or else itself.
fn settling_versions(published: [Edit], versions: Size) -> List<Int> {
  var last = List.filled_by(versions, version => Int(version))
  for found in published {
    for at, _ in found.withdraws { last[published[at].version] = found.version }
  }

  for version in 1..versions { last[version] = max(last[version], last[version - 1]) }
  last
}

// `steps` has, for each period, how many minutes each version added to it.
type Tally { periods: Periods, versions: Size, steps: Map<Int, List<Int>> = Map() }

fn Tally.add(edit self, version: Size, gained: MinuteSet, lost: MinuteSet) {
  for (set, sign) in [(gained, 1), (lost, -1)] {
    for period, part in @periods.split(set) {
      @steps.get_or_insert(period, List.filled(@versions, 0))[version] += sign * part.count()
    }
  }
}

// Returns how many more minutes each version has in a period than the first does.
fn Tally.totals(self, period: Int) -> List<Int> {
  var totals = @steps.get(period) else List.filled(@versions, 0)
  for version in 1..totals.size { totals[version] += totals[version - 1] }
  totals
}
