// Says which of the agreement's bands a length of notice is in.
import ./clock_times { moment_of }
import ./edits { Edit, minutes_of }
import ./input { Band }

// Every band applies to a change that was published after its shift began.
pub fn applies(band: Band, notice: Duration) -> Bool { notice < band.under.duration() }

// Only a change in one of the bands earns any premium.
pub fn is_short_notice(bands: [Band], notice: Duration) -> Bool {
  bands.any(band => applies(band, notice))
}

// Says that an edit was imposed at short notice, going by its own times.
pub fn was_short_notice(found: Edit, bands: [Band]) -> Bool {
  start = minutes_of(found.before).union(minutes_of(found.after)).spans[0].start
  not found.is_requested and is_short_notice(bands, moment_of(start) - found.published)
}
