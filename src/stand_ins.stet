// A shift that's published by mistake stands in for the one that replaces it. Once it's erased, the
// person would otherwise look short of hours until the version with the right shift. In the same
// way, a shift that's removed by mistake stands in for the one that should have been.
import ./calendar { Periods }
import ./edits { minutes_of }
import ./input { Band }
import ./notice_bands { was_short_notice }
import ./tallies { Tally }
import ./timelines { Balance, Timeline }

// How one version's mistakes count in one period.
pub data StandIn {
  minutes: Int = 0,   // Those that count beyond the lasting ones. It's negative for a removal.
  for_paid: Int = 0,  // Those of them that replace minutes that were lost at short notice.
  dropped: Int = 0,   // The rest of a wrong shift, which was withdrawn with nothing in its place.
  restored: Int = 0,  // The rest of a wrong removal, which was put back with nothing taken instead.
}

// The net loss from a version to the one that corrects it, by paid changes and by unpaid ones.
data Correction { paid: Int, unpaid: Int }

fn Correction.net_loss(self) -> Int { @paid + @unpaid }

// Returns the stand-ins by version and period.
pub fn find(timeline: Timeline, bands: [Band], periods: Periods) -> Map<(Size, Int), StandIn> {
  var found = Map<(Size, Int), StandIn>()
  if not timeline.has_withdrawals() { return found }

  corrected_in = timeline.correcting_versions()
  removals = wrong_unpaid_removals(timeline, bands, periods)
  for period, balances in timeline.balances(periods) {
    (lost_unpaid, removed_unpaid) = (recent_unpaid_losses(balances), removals.totals(period))

    // A correction can be a mistake too, so this works backward, and counts the later stand-ins.
    var counted = copy balances
    for version, balance in reverse balances {
      mistaken = balance.mistaken()
      if mistaken == 0 { continue }
      later = counted[corrected_in[version]]
      correction = Correction {
        paid: later.paid - balance.paid,
        unpaid: later.unpaid - balance.unpaid,
      }

      stand_in = if mistaken > 0 {
        for_wrong_shift(mistaken, correction, lost_unpaid[version])
      } else {
        for_wrong_removal(-mistaken, correction, removed_unpaid[version])
      }

      counted[version].paid -= stand_in.for_paid
      counted[version].unpaid -= stand_in.minutes - stand_in.for_paid
      found[(version, period)] = stand_in
    }
  }

  found
}

fn for_wrong_shift(wrong: Int, correction: Correction, lost_unpaid: Int) -> StandIn {
  // A withdrawn shift still counts, as far as its correction left other minutes in its place.
  replaced = (-correction.net_loss()).clamp(0, wrong)

  // Unless those had short notice, it first makes up for minutes that went unpaid.
  replaced_at_short_notice = -correction.paid
  left_over = replaced - lost_unpaid
  for_paid = max(replaced_at_short_notice, left_over)
  StandIn { minutes: replaced, for_paid: for_paid.clamp(0, replaced), dropped: wrong - replaced }
}

fn for_wrong_removal(wrong: Int, correction: Correction, removed_unpaid: Int) -> StandIn {
  // A shift that's put back still counts as gone, as far as its correction removed others.
  exchanged = correction.net_loss().clamp(0, wrong)

  // But if both removals had short notice, it's the others that are made up.
  either_unpaid = max(removed_unpaid, correction.unpaid)
  gone = either_unpaid.clamp(0, exchanged)
  StandIn { minutes: -gone, restored: wrong - gone }
}

// Returns, for each version, how many minutes have gone with enough notice or by request, since the
// last one before it that had no mistake.
fn recent_unpaid_losses(balances: [Balance]) -> List<Int> {
  var found = List<Int>(), when_right = 0
  for balance in balances {
    found.push(balance.unpaid - when_right)
    if balance.mistaken() == 0 { when_right = balance.unpaid }
  }

  found
}

// Counts each shift that was taken off with enough notice, or by request, until that's withdrawn.
fn wrong_unpaid_removals(timeline: Timeline, bands: [Band], periods: Periods) -> Tally {
  var tally = Tally.new(timeline.revisions.size)
  for withdrawal in timeline.all_edits {
    for at, _ in withdrawal.withdraws {
      mistake = timeline.all_edits[at]
      if was_short_notice(mistake, bands) { continue }
      for period, part in periods.split(minutes_of(mistake.before)) {
        tally.add(mistake.version, period, part.count())
        tally.add(withdrawal.version, period, -part.count())
      }
    }
  }

  tally
}
