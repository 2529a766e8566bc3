// A shift that's published by mistake stands in for the one that replaces it. Once it's erased, the
// person would otherwise look short of hours until the version with the right shift. In the same
// way, a shift that's removed by mistake stands in for the one that should have been.
import ./calendar { Periods }
import ./changes { Change }
import ./edits { Edit, minutes_of }
import ./first_edits
import ./input { Band }
import ./minutes { MinuteSet }
import ./notice_bands { is_short_notice }

// How many minutes a version counts as having in a period, beyond those that last.
pub data StandIn {
  minutes: Int = 0,   // It's negative if they were removed.
  for_paid: Int = 0,  // Those that replace minutes that were lost at short notice.
  unlisted: Int = 0,  // How many more it then counts as having than it listed.
}

// Returns the stand-ins for each version up to the last edit's, by period.
pub fn by_version(
  all_edits: [Edit],
  unrequested: [Change],
  bands: [Band],
  periods: Periods,
) -> List<Map<Int, StandIn>> {
  versions = (all_edits.last() else return []).version + 1
  var listed = Tally { periods, versions }, lasting = Tally { periods, versions }
  for found in all_edits {
    listed.add(found.version, minutes_of(found.after), minutes_of(found.before))
    if found.is_requested { lasting.add(found.version, found.gained, found.lost) }
  }

  var short_notice = Tally { periods, versions }
  for change in unrequested {
    lasting.add(change.version, change.gained, change.lost)
    if is_short_notice(bands, change.notice()) {
      short_notice.add(change.version, change.gained, change.lost)
    }
  }

  taken_off = unpaid_removals(all_edits, bands, Tally { periods, versions })
  settled_by = settling_versions(all_edits, versions)
  var stand_ins = List.filled(versions, Map<Int, StandIn>())
  for period in listed.steps.keys() {
    (as_listed, wrongly_off) = (listed.totals(period), taken_off.totals(period))
    var counted = lasting.totals(period), paid = short_notice.totals(period)
    lost_unpaid = unpaid_losses(as_listed, counted, paid)
    for version in reverse 0..versions {
      mistaken = as_listed[version] - counted[version]
      if mistaken == 0 { continue }
      given = counted[settled_by[version]] - counted[version]
      given_paid = paid[settled_by[version]] - paid[version]
      var found = StandIn {}
      if mistaken > 0 {
        found.minutes = given.clamp(0, mistaken)
        found.for_paid =
          max(given_paid, found.minutes - lost_unpaid[version]).clamp(0, found.minutes)
      } else {
        // If the wrong shift and the right one both had short notice, the right one is made up.
        found.minutes =
          max(given, min(given - given_paid, -wrongly_off[version])).clamp(mistaken, 0)
      }

      found.unlisted = found.minutes - mistaken
      stand_ins[version][period] = found
      counted[version] += found.minutes
      paid[version] += found.for_paid
    }
  }

  stand_ins
}

// Returns, for each version, how many minutes have gone with enough notice or by request, since the
// last one before it that had no mistake.
fn unpaid_losses(listed: [Int], lasting: [Int], paid: [Int]) -> List<Int> {
  var losses = List<Int>(), had = 0
  for version in 0..listed.size {
    has = lasting[version] - paid[version]
    losses.push(had - has)
    if listed[version] == lasting[version] { had = has }
  }

  losses
}

// Counts each shift that was taken off with enough notice, or by request, until that's withdrawn.
fn unpaid_removals(all_edits: [Edit], bands: [Band], take tally: Tally) -> Tally {
  for found in all_edits {
    for at, _ in found.withdraws {
      if first_edits.was_short_notice(all_edits[at], bands) { continue }
      shift = minutes_of(all_edits[at].before)
      tally.add(all_edits[at].version, gained: shift, lost: MinuteSet.new())
      tally.add(found.version, gained: MinuteSet.new(), lost: shift)
    }
  }

  tally
}

// Returns, for each version, the last one that withdraws anything in it, or else itself.
fn settling_versions(all_edits: [Edit], versions: Size) -> List<Int> {
  var last = List.filled_by(versions, version => Int(version))
  for found in all_edits {
    for at, _ in found.withdraws { last[all_edits[at].version] = found.version }
  }

  for version in 1..versions { last[version] = max(last[version], last[version - 1]) }
  last
}

// `steps` has, for each period, how many minutes each version added to it.
type Tally { periods: Periods, versions: Size, steps: Map<Int, List<Int>> = Map() }

fn Tally.add(edit self, version: Size, gained: MinuteSet, lost: MinuteSet) {
  for (set, sign) in [(gained, 1), (lost, -1)] {
    for period, part in @periods.split(set) {
      @steps.get_or_insert(period, List.filled(@versions, 0))[version] += sign * part.count()
    }
  }
}

// Returns how many more minutes each version has in a period than the first does.
fn Tally.totals(self, period: Int) -> List<Int> {
  var totals = @steps.get(period) else List.filled(@versions, 0)
  for version in 1..totals.size { totals[version] += totals[version - 1] }
  totals
}
