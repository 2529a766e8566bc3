// Works out every premium that a person's changes earn, before the highest is chosen.
import ./awards { Award }
import ./changes { Change }
import ./input { Agreement, Band }

// Every band applies to a change that was published after its shift began.
fn applies(band: Band, notice: Duration) -> Bool { notice < band.under.duration() }

// Only a change in one of the bands earns any premium.
pub fn is_short_notice(bands: [Band], notice: Duration) -> Bool {
  bands.any(band => applies(band, notice))
}

// Returns the awards in the order that they were earned. They may overlap.
pub fn earned(unrequested: [Change], agreement: Agreement) -> List<Award> {
  var awards = List<Award>()
  for at, change in unrequested {
    awards.append(for_notice(at, change, agreement.notice_bands))
  }

  awards.filter(award => award.percent > 0)
}

// A move is paid on its new minutes, and not on those that they replace. If the shift also got
// shorter or longer, the difference is canceled or added, and is taken from the end.
fn for_notice(at: Size, change: Change, bands: [Band]) -> List<Award> {
  canceled = change.lost.last_minutes(change.shortened_by)
  added = change.gained.last_minutes(-change.shortened_by)
  moved = change.gained.without(added)
  notice = change.notice()
  bands.filter(band => applies(band, notice)).flat_map(band => [
    Award { change: at, premium: :moved, percent: band.moved, minutes: moved },
    Award { change: at, premium: :canceled, percent: band.canceled, minutes: canceled },
    Award { change: at, premium: :added, percent: band.added, minutes: added },
  ])
}
