import ./input

// Each has a clock change on its day: forward, back, back at midnight, and by half an hour.
table Place | zone_name: Str        | date: Str {
  spring    | "America/Toronto"     | "2027-03-14"
  fall      | "America/Toronto"     | "2027-11-07"
  santiago  | "America/Santiago"    | "2027-04-04"
  lord_howe | "Australia/Lord_Howe" | "2027-10-03"
}

// The three days around the clock change.
fn days_around(place: Place) -> Span {
  date = time.Date.read(place.date) else panic("the date is valid")
  start = minute_of(date.start_of_day()) - minutes_per_day
  Span { start, end: start + 3 * minutes_per_day }
}

fn minutes_where(span: Span, is_wanted: fn(Moment) -> Bool) -> MinuteSet {
  var found = List<Span>()
  for start in span.start..span.end {
    if is_wanted(moment_of(start)) { found.push(Span { start, end: start + 1 }) }
  }

  MinuteSet.of(found)
}

test "night minutes are those at which the clocks show a night time" {
  place = each(Place.all)
  (from, to) = each((23 * 60, 7 * 60), (90, 150), (23 * 60 + 30, 0), (0, 6 * 60))
  time_zone = input.load_zone(place.zone_name)
  span = days_around(place)
  expect between_times(MinuteSet.of([span]), time_zone, from, to) == minutes_where(span, moment => {
    shown = time_zone.to_local(moment).time.ms_since_midnight() / 60_000
    if from < to { from <= shown < to } else { shown >= from or shown < to }
  })
}

test "a period has the minutes of its local dates" {
  place = each(Place.all)
  time_zone = input.load_zone(place.zone_name)
  first_day = time.Date.read(place.date) else panic("the date is valid")
  span = days_around(place)
  split = Periods { time_zone, first_day, days: 7 }.split(MinuteSet.of([span]))
  expect split == Map.of_pairs([
    (-1, minutes_where(span, moment => time_zone.to_local(moment).date < first_day)),
    (0, minutes_where(span, moment => time_zone.to_local(moment).date >= first_day)),
  ])
}
