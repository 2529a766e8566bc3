// Times and lengths of time, as payroll writes them.
import time
import zone

// A time with an offset, as in 2027-03-01T07:00-05:00, or on the hospital's clocks, as in
// 2027-03-01T07:00.
pub type Time = exact(Moment) | local(zone.LocalTime)

pub Time is Shown {
  fn text(self) -> Text {
    match self {
      :exact(moment) => time.format(moment)
      :local(wall) => "{wall}"
    }
  }
}

pub Time is FromText {
  misfit = "must be a time such as 2027-03-01T07:00, with or without an offset"

  fn read(text: Str) -> Time? {
    // A date alone would be read as midnight, which would overstate the notice.
    if not text.has(':') { return none }
    parsed = try zone.parse_iso8601(text)
    if parsed.offset is none { return :local(parsed.local_time()) }
    :exact(try parsed.moment())
  }
}

// Returns none for a local time that a clock change skips or repeats.
pub fn Time.moment_in(self, time_zone: zone.Zone) -> Moment? {
  match self {
    :exact(moment) => moment
    :local(wall) => if time_zone.to_moment(wall) is :unique(moment) { moment } else { none }
  }
}

// A whole number of minutes, written as in 30m, 37h30m, 37.5h or 14d.
pub data Length { minutes: Size }

pub fn Length.duration(self) -> Duration { 1m * @minutes }

pub Length is Shown {
  fn text(self) -> Text {
    hours = @minutes / 60
    rest = @minutes % 60
    if rest == 0 { "{hours}h" } else if hours == 0 { "{rest}m" } else { "{hours}h{rest}m" }
  }
}

pub Length is FromText {
  misfit = "must be a whole number of minutes, such as 30m, 37h30m or 14d"

  fn read(text: Str) -> Length? {
    duration = try time.parse_duration(text)
    if duration.round_down(1m) != duration { return none }
    Length { minutes: try Size.of(duration / 1m) }
  }
}

// Returns the minute that a moment is in.
pub fn minute_of(moment: Moment) -> Int { moment.seconds().floor_div(60) }

pub fn moment_of(minute: Int) -> Moment { Moment.from_seconds(minute * 60) }
