// Says which of the agreement's bands a length of notice is in.
import ./input { Band }

// Every band applies to a change that was published after its shift began.
pub fn applies(band: Band, notice: Duration) -> Bool { notice < band.under.duration() }

// Only a change in one of the bands earns any premium.
pub fn is_short_notice(bands: [Band], notice: Duration) -> Bool {
  bands.any(band => applies(band, notice))
}
