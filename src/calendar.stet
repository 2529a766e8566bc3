// Places minutes on the hospital's clocks and calendar.
import time
import zone
import ./clock_times { minute_of, moment_of }
import ./input { Guarantee, Night }
import ./minutes { MinuteSet, Span }

const minutes_per_day = 24 * 60

// Minutes of one local day, during which the clocks don't change. `day` counts from the start of
// 1970, and `midnight` is the minute at which the day would begin by these clocks.
data Stretch { span: Span, day: Int, midnight: Int }

spec fn is_inside(part: Span, set: MinuteSet) -> Bool {
  any span in set.spans { span.start <= part.start and part.end <= span.end }
}

fn stretches(set: MinuteSet, time_zone: zone.Zone) -> List<Stretch> {
  claim every stretch in result { is_inside(stretch.span, set) }

  var found = List<Stretch>()
  for span in set.spans {
    var start = span.start
    while start < span.end {
      local = start + time_zone.offset_at(moment_of(start)).seconds.floor_div(60)
      midnight = start - local.floor_mod(minutes_per_day)
      var end = min(span.end, midnight + minutes_per_day)
      if time_zone.next_change(moment_of(start)) is some(change) {
        end = min(end, minute_of(change.round_up(1m)))
      }

      found.push(Stretch {
        span: Span { start, end },
        day: local.floor_div(minutes_per_day),
        midnight,
      })

      start = end
    }
  }

  found
}

// Returns the minutes at which the clocks show from `from` up to `to`, both counted in minutes
// after midnight. If `to` is the earlier, it's on the next day.
pub fn between_times(set: MinuteSet, time_zone: zone.Zone, from: Int, to: Int) -> MinuteSet {
  claim result.is_within(set)

  windows: List<(Int, Int)> = if from <= to {
    [(from, to)]
  } else {
    [(0, to), (from, minutes_per_day)]
  }

  var found = List<Span>()
  for stretch in stretches(set, time_zone) {
    invariant every span in found { is_inside(span, set) }

    for (opens, closes) in windows {
      start = max(stretch.span.start, stretch.midnight + opens)
      end = min(stretch.span.end, stretch.midnight + closes)
      if start < end { found.push(Span { start, end }) }
    }
  }

  MinuteSet.of(found)
}

pub fn nights(set: MinuteSet, night: Night, time_zone: zone.Zone) -> MinuteSet {
  from = night.from.hour * 60 + night.from.minute
  to = night.to.hour * 60 + night.to.minute
  between_times(set, time_zone, from, to)
}

// Pay periods of `days` days, which start at local midnight. Period 0 starts on `first_day`.
pub data Periods { time_zone: read zone.Zone, first_day: time.Date, days: Int } where days >= 1

pub fn Periods.of(rule: Guarantee, time_zone: zone.Zone) -> Periods {
  Periods { time_zone, first_day: rule.period_start, days: rule.period_days }
}

// Sorts minutes by their period's number.
pub fn Periods.split(self, set: MinuteSet) -> Map<Int, MinuteSet> {
  claim every _, part in result { part.is_within(set) }

  var spans = Map<Int, List<Span>>()
  for stretch in stretches(set, @time_zone) {
    invariant every _, found in spans {
      every span in found { is_inside(span, set) }
    }

    period = (stretch.day - @first_day.day_number()).floor_div(@days)
    spans.get_or_insert(period, []).push(stretch.span)
  }

  Map.of_pairs(spans.map((period, found) => (period, MinuteSet.of(found))))
}
