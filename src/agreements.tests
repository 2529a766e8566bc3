// Builds generated agreements, for three days that have a clock change. In the tests that use it, a
// minute is counted from the local midnight that starts the first day.
import time
import ./clock_times { Length }
import ./input { Agreement, Band, ClockTime, Guarantee, Night, Percent, Rest }

// The clocks jump by `jump` minutes at the minute `jump_at`.
pub table Place | zone: Str             | first_day: Str | offset: Str | jump_at: Int | jump: Int {
  spring        | "America/Toronto"     | "2027-03-13"   | "-05:00"    | 26 * 60      | 60
  fall          | "America/Toronto"     | "2027-11-06"   | "-04:00"    | 26 * 60      | -60
  santiago      | "America/Santiago"    | "2027-04-03"   | "-03:00"    | 24 * 60      | -60
  lord_howe     | "Australia/Lord_Howe" | "2027-10-02"   | "+10:30"    | 26 * 60      | 30
  utc           | "UTC"                 | "2027-03-06"   | "Z"         | 0            | 0
}

pub fn Place.moment(self, minute: Int) -> Moment {
  (time.parse("{@first_day}T00:00:00{@offset}") else panic("it's a time")) + 1m * minute
}

// Returns what the clocks show, in minutes since they showed the start of the first day.
pub fn Place.clock(self, minute: Int) -> Int {
  if minute >= @jump_at { minute + @jump } else { minute }
}

// With so few percentages, premiums often tie.
pub table Share | percent: Percent {
  usual         | 45
  full          | 100
  half          | 50
  low           | 20
  odd           | 33.33
  nothing       | 0
}

pub table Window | minutes: Size {
  half_hour      | 30
  hour           | 60
  no_window      | 0
}

pub table Limit | minutes: Size {
  day           | 24 * 60
  eleven_hours  | 11 * 60
  uneven        | 7 * 60 + 30
  zero          | 0
}

pub table Nights  | from: Int    | to: Int {
  overnight       | 23 * 60      | 7 * 60
  evening         | 18 * 60 + 30 | 0
  around_the_jump | 90           | 150
}

pub type Bands = nested | uneven | single
pub type Day = Int where 0 <= it <= 2
pub type PeriodDays = Int where 1 <= it <= 7

pub data Terms {
  place: Place,
  window: Window,
  reach: Limit,
  bands: Bands,
  rest: (Limit, Share)?,
  night: (Nights, Share)?,
  guarantee: (Day, PeriodDays, Share)?,
}

fn band(under: Size, moved: Percent, canceled: Percent, added: Percent) -> Band {
  Band { under: Length { minutes: under }, moved, canceled, added }
}

// Every agreement pays at least 25% for a new minute, and 50% for a canceled one, under 24h notice.
fn Bands.list(self) -> List<Band> {
  match self {
    :nested => [band(72 * 60, 5, 15, 10), band(24 * 60, 25, 50, 40)]
    :uneven => [band(24 * 60, 45, 20, 25), band(50 * 60 + 30, 12.5, 50, 0)]
    :single => [band(120 * 60, 50, 50, 50)]
  }
}

fn clock_time(minute: Int) -> ClockTime { time.time_of_day(Moment.epoch() + 1m * minute) }

pub fn Terms.agreement(self) -> Agreement {
  first_day = time.Date.read(@place.first_day) else panic("it's a date")
  Agreement {
    time_zone: @place.zone,
    move_within: Length { minutes: @reach.minutes },
    correction_window: Length { minutes: @window.minutes },
    notice_bands: @bands.list(),
    rest: @rest.map(((limit, share)) => Rest {
      minimum: Length { minutes: limit.minutes },
      percent: share.percent,
    }),
    night: @night.map(((nights, share)) => Night {
      from: clock_time(nights.from),
      to: clock_time(nights.to),
      percent: share.percent,
    }),
    guarantee: @guarantee.map(((day, period_days, share)) => Guarantee {
      period_start: time.date(first_day.start_of_day() + 24h * day),
      period_days,
      percent: share.percent,
    }),
  }
}
