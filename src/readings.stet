// Counts what a version's short-notice changes took from each pay period, for the guarantee.
import ./calendar { Periods }
import ./changes { Change }
import ./edits { minutes_of }
import ./input { Band }
import ./notice_bands { was_short_notice }
import ./stand_ins { StandIn }
import ./tallies { Tally, net_losses }
import ./timelines { Timeline }

// A version is read in two ways. What it earned as published is made up first, so that it stays on
// the same changes however the others are corrected. That's less any minutes that its corrections
// added. Those that they took away only count once it's read as corrected.
pub type Stage = as_published | as_corrected

// One way of counting a version in one period.
pub data Reading {
  stage: Stage,
  by_change: Map<Size, Int>,  // The net loss of each short-notice change, by its position.
  net_loss: Int,              // That of the version.
  extra: Int,                 // The minutes that count as rostered, beyond those that last.
  extra_for_paid: Int = 0,    // Those of them that replace minutes lost at short notice.
}

pub type Readings {
  timeline: read Timeline,
  periods: Periods,
  stand_ins: Map<(Size, Int), StandIn>,  // By version and period.
  first_edits: FirstEdits,
}

pub fn Readings.of(timeline: Timeline, bands: [Band], periods: Periods) -> Readings {
  Readings {
    timeline,
    periods,
    stand_ins: stand_ins.find(timeline, bands, periods),
    first_edits: FirstEdits.of(timeline, bands, periods),
  }
}

// Returns a Reading for each stage, in each period that a version's short-notice changes touch.
pub fn Readings.by_period(self, version: Size) -> Map<Int, [Reading; 2]> {
  var touched = Map<Int, Map<Size, Int>>()
  for at in @timeline.revisions[version].paid {
    change = @timeline.unrequested[at]
    for period, net_loss in net_losses(@periods, change.lost, change.gained) {
      touched.get_or_insert(period, Map())[at] = net_loss
    }
  }

  Map.of_pairs(touched.map((period, by_change) => (period, @in_period(version, period, by_change))))
}

fn Readings.in_period(self, version: Size, period: Int, by_change: Map<Size, Int>) -> [Reading; 2] {
  stand_in = @stand_ins.get((version, period)) else StandIn {}
  at_first = Map.of_pairs(by_change.map((at, lasting) => {
    (at, @first_edits.net_loss(@timeline.unrequested[at], period, lasting))
  }))

  [
    Reading {
      stage: :as_published,
      net_loss: at_first.values().sum() + @first_edits.offset(version, period) - stand_in.restored,
      by_change: at_first,
      extra: stand_in.minutes + stand_in.dropped,
    },
    Reading {
      stage: :as_corrected,
      net_loss: by_change.values().sum(),
      by_change,
      extra: stand_in.minutes,
      extra_for_paid: stand_in.for_paid,
    },
  ]
}

// The net losses of the versions that were later corrected, going by their edits' own shifts.
type FirstEdits {
  // Each edit that was partly or wholly withdrawn, by period. It has none if it was unpaid.
  withdrawn: Map<Size, Map<Int, Int>>,
  withdrawn_gains: Tally,  // Just those of them that gave more than they took.
  unpaid: Tally,           // Unpaid edits, and what the version took back from earlier ones.
}

fn FirstEdits.of(timeline: Timeline, bands: [Band], periods: Periods) -> FirstEdits {
  positions = Set.of(timeline.all_edits.flat_map(found => found.withdraws.keys()))
  corrected = Set.of(positions.map(at => timeline.all_edits[at].version))
  empty = Tally.new(timeline.revisions.size)
  var first = FirstEdits { withdrawn: Map(), withdrawn_gains: empty, unpaid: empty }
  for at, found in timeline.all_edits {
    if not corrected.has(found.version) { continue }
    by_period = net_losses(periods, minutes_of(found.before), minutes_of(found.after))
    is_paid = was_short_notice(found, bands)
    for period, net_loss in by_period {
      if not found.withdraws.is_empty() {
        if net_loss > 0 { first.unpaid.add(found.version, period, net_loss) }
      } else if not is_paid {
        first.unpaid.add(found.version, period, net_loss)
      } else if positions.has(at) and net_loss < 0 {
        first.withdrawn_gains.add(found.version, period, net_loss)
      }
    }

    if positions.has(at) {
      first.withdrawn[at] = if is_paid { by_period } else { Map() }
    }
  }

  first
}

// Returns as much of a change's `lasting` net loss in a period as it had from the first. If it was
// corrected, any minutes that it gave are in its version's `offset` instead.
fn FirstEdits.net_loss(self, change: Change, period: Int, lasting: Int) -> Int {
  if not change.edits.any(at => @withdrawn.has(at)) { return lasting }
  if lasting <= 0 { return 0 }
  first = @withdrawn.get(change.edits[0]) else return lasting
  (first.get(period) else 0).clamp(0, lasting)
}

// Counts the minutes that a corrected version gave in place of those, so it's never above 0. Any
// that came unpaid first replace those that went the same way, or were withdrawn.
fn FirstEdits.offset(self, version: Size, period: Int) -> Int {
  @withdrawn_gains.at(version, period) + min(0, @unpaid.at(version, period))
}
