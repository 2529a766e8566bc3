import time
import ./change_pay
import ./clock_times { Length }
import ./samples { asked, corrected, corrected_twice, pay, posted, sample, version }

const day: Str = "ann 10 07:00-15:00"

test corrected {
  day, "ann 10 23:00-07:00", "ann 10 15:00-23:00"               => "ann #1#2 moved 8h 120.00"
  day, "ann 10 19:00-03:00", "ann 10 08:00-16:00"               => "ann #1#2 moved 1h 15.00"
  day, "ann 10 15:00-23:00", ""                                 => "ann #1#2 canceled 8h 240.00"
  day, "", "ann 10 09:00-17:00"                                 => "ann #1#2 moved 2h 30.00"
  day, "{day}, ann 10 16:00-18:00", "{day}, ann 10 20:00-22:00" => "ann #1#2 added 2h 12.00"
}

test "notice runs from the correction, and to the shift that was meant" {
  late = "ann 10 15:00-23:00"
  expect pay(sample([
    posted(day),
    version("09 06:50", "ann 10 23:00-07:00"),
    version("09 07:10", late),
  ])) == "ann #1#2 moved 8h 120.00"
  expect pay(sample([
    posted(day),
    version("09 06:00", "ann 09 15:00-23:00"),
    version("09 06:10", late),
  ])) == "ann #1#2 moved 8h 24.00"
}

test "a correction can't walk a shift further than a move can go" {
  expect corrected(day, "ann 11 07:00-15:00", "ann 12 07:00-15:00")
    == "ann #1#2 canceled 8h 240.00, ann #1#2 added 8h 48.00"
}

test "a chain of corrections can't cancel a shift for free" {
  given = sample([
    posted(day),
    version("09 12:00", "ann 10 15:00-23:00"),
    version("09 12:20", "ann 10 23:00-07:00"),
    version("09 12:40", ""),
  ])

  expect pay(given) == "ann #1#2#3 canceled 8h 240.00"
}

test "a third edit joins the first two only if it just replaces the second's minutes" {
  (meant, expected) = each(
    ("ann 11 07:00-15:00", "ann #1#2#3 moved 8h 120.00"),
    ("ann 10 22:00-06:00", "ann #1#2#3 moved 8h 120.00"),
    ("ann 10 23:00-03:00", "ann #1#2#3 canceled 4h 120.00, ann #1#2#3 moved 4h 60.00"),
    (day, "ann #1#2 canceled 8h 240.00"),
    ("ann 11 07:00-16:00", "ann #1#2 canceled 8h 240.00, ann #3 added 9h 54.00"),
  )
  expect corrected_twice(day, "ann 10 15:00-23:00", "ann 10 23:00-07:00", meant) == expected
}

test "a third move that comes back in reach is too late to undo the cancellation" {
  expect corrected_twice(day, "ann 10 15:00-23:00", "ann 11 15:00-23:00", "ann 11 07:00-15:00")
    == "ann #1#2 canceled 8h 240.00, ann #3 added 8h 48.00"
}

test "correcting a requested edit doesn't make the request earn anything" {
  shorter = "ann 10 07:00-09:00"
  given = sample([
    posted(day),
    asked(version("09 12:00", shorter), "ann", "{day}, {shorter}"),
    version("09 12:10", "ann 10 07:00-10:00"),
  ])

  expect pay(given) == ""
}

test "a correction that could join either of two changes joins the later" {
  (late, night) = ("ann 10 15:00-23:00", "ann 10 23:00-07:00")
  expect pay(sample([
    posted("{day}, {night}"),
    version("09 12:00", "{late}, {night}"),
    asked(version("09 12:05", night), "ann", late),
    version("09 12:10", late),
    version("09 12:15", "ann 11 00:00-08:00"),
  ])) == "ann #1 canceled 8h 240.00, ann #3#4 moved 1h 3.00"
}

// The pay and its notice, when an edit just meets the 24h deadline and its correction just misses.
fn across_deadline(first: Str, second: Str, third: Str) -> Text {
  given = sample([posted(first), version("09 06:50", second), version("09 07:10", third)])
  [payment] = change_pay.calculate(given).people[0].payments else panic("there's one payment")
  "{pay(given)} at {Length { minutes: payment.notice_minutes }}"
}

test across_deadline {
  day, "", "ann 10 07:00-11:00"                   => "ann #1#2 canceled 4h 36.00 at 24h10m"
  day, "", "ann 10 11:00-15:00"                   => "ann #1#2 canceled 4h 36.00 at 24h10m"
  "", "ann 10 07:00-19:00", day                   => "ann #1#2 added 8h 48.00 at 24h10m"
  "", "ann 10 03:00-15:00", day                   => "ann #1#2 added 8h 48.00 at 24h10m"
  day, "ann 10 15:00-23:00", ""                   => "ann #1#2 canceled 8h 72.00 at 24h10m"
  day, "ann 10 16:00-00:00", "ann 10 15:00-23:00" => "ann #1#2 moved 8h 120.00 at 23h50m"
  "", "ann 10 07:01-19:00", day                   => "ann #1#2 added 8h 192.00 at 23h50m"
}

test "notice runs from a correction for as long as it keeps a minute of its own" {
  (last, expected) =
    each(("ann 10 07:00-15:01", "ann #1#2#3 added 8h1m 192.40"), (day, "ann #1#2#3 added 8h 48.00"))
  expect pay(sample([
    posted(""),
    version("09 06:50", "ann 10 06:00-15:00"),
    version("09 07:05", "ann 10 07:00-17:00"),
    version("09 07:15", last),
  ])) == expected
}

test "a change that had enough notice earns no premium of any kind when it's partly taken back" {
  (evening, night) = ("ann 09 15:00-23:00", "ann 10 23:00-07:00")
  var given = sample(
    each(
      [posted(night), version("07 22:50", ""), version("07 23:10", "ann 10 23:00-03:00")],
      [posted(day), version("07 06:50", ""), version("07 07:10", "ann 10 07:00-11:00")],
      [
        posted(evening),
        version("07 06:50", "{evening}, ann 10 07:00-19:00"),
        version("07 07:10", "{evening}, {day}"),
      ],
    )
  )

  period_start = time.Date.read("2027-03-01") else panic("it's a date")
  given.agreement.rest = input.Rest { minimum: samples.hours(11), percent: 100 }
  given.agreement.night = samples.overnight()
  given.agreement.guarantee = input.Guarantee { period_start, period_days: 7, percent: 100 }
  given.staff[0].guaranteed_hours = samples.hours(8)
  expect pay(given) == ""
  expect change_pay.calculate(given).people[0].edits.map(found => found.outcome)
    == [:enough_notice, :enough_notice]
}

// This is the exception to the rule that taking minutes back never shortens the notice.
test "a correction that also joins an earlier shift has its notice run to that one's start" {
  morning = "ann 10 11:00-15:00"
  (listed, expected) = each(
    ("{morning}, ann 10 15:00-21:00", "ann #1#2 added 6h 36.00"),
    ("ann 10 11:00-21:00", "ann #1#3 added 6h 144.00"),
  )
  expect pay(sample([
    posted(morning),
    version("09 12:00", "{morning}, ann 10 15:00-23:00"),
    version("09 12:10", listed),
  ])) == expected
}

// In these two, a late third edit lowers pay after the first edit's window has closed.
test "the short notice of a wrong shift goes when its correction is withdrawn" {
  versions = [
    posted("ann 10 15:00-23:00"),
    version("09 12:00", "ann 10 03:00-07:00"),
    version("09 12:25", "ann 10 07:00-11:00"),
    version("09 12:50", ""),
  ]

  expect pay(sample(versions[..3])) == "ann #1#2 canceled 4h 120.00, ann #1#2 moved 4h 60.00"
  expect pay(sample(versions)) == "ann #1#2#3 canceled 8h 72.00"
}

test "a late withdrawal of a correction's shift leaves the first edit's notice" {
  versions = [
    posted(day),
    version("09 06:50", "ann 10 03:00-07:00"),
    version("09 07:15", "ann 10 15:00-19:00"),
    version("09 07:40", ""),
  ]

  expect pay(sample(versions[..2])) == "ann #1 canceled 4h 120.00, ann #1 moved 4h 60.00"
  expect pay(sample(versions[..3])) == "ann #1#2 canceled 4h 120.00, ann #1#2 moved 4h 60.00"
  expect pay(sample(versions)) == "ann #1#2#3 canceled 8h 72.00"
}
